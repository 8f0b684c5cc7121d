// Who may see and do what. Queries and mutations get their rows from these functions, and don't
// test the user themselves.
import server/backend { User }
import ./state { Player, State }

// The user's fellow players who are still at the club, with their ids.
pub fn clubmates(db: State, user: User) -> List<(Text, Player)> {
  db.players.all().to_list().filter(((id, player)) => id != user.id and not player.has_left)
}
