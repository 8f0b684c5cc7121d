// Refusing a name that someone may not choose.
import error
import server/members { Members }
import ./name { ShownName, objection_to }
import ./state { Player, State }

// Fails if nobody may choose this name. That tells a visitor nothing about who is at the club.
pub fn check_is_allowed(name: ShownName) {
  if objection_to(name) is some(reason) { fail bad_name(reason) }
}

// Saves the row of the account `id`. If that gives it a new name which it may not have, this fails,
// and so undoes the change.
pub fn save_player(edit db: State, accounts: Members, id: Str, player: Player) {
  (old_name, name) = (db.players.get(id)?.name(), player.name())
  db.players.put(id, player)
  if old_name == name { return }

  check_is_allowed(name)
  if db.is_name_taken(accounts, id, name) { fail bad_name("That name is taken. Choose another.") }
}

// This isn't a CallError, since the change that adds an account can't fail with one.
fn bad_name(reason: Literal) -> error.Error {
  error.with_field(error.bad_request("{reason}"), "name")
}
