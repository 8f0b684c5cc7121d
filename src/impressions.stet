// Saying how a hit felt.
import calls
import server/backend { Tx, User }
import ../share/impression { Impression }
import ./access
import ./mail/partner_mail
import ./result { agreed_result }
import ./state { State }

// The second impression of a hit also saves its result, if the two agree.
export mutation give(user: User, edit db: State, edit tx: Tx, id: Text, said: Impression) {
  // A refusal undoes the user's answer, so it mustn't come after a look at their partner's.
  claim if fails { State.impression never called }

  // What's sealed is what the user said.
  claim if succeeds { db.impression(user, id, user.id) == said }

  hit = access.hit_for(db, user, tx.now, id, :rate)
  if db.results.has(id) {
    panic("a hit has no result until both players have answered")
  }

  db.seal(id, user.id, said)
  host_says = db.impression(user, id, hit.host)
  guest_says = db.impression(user, id, hit.guest)
  if host_says is none or guest_says is none { partner_mail.tell(edit db, edit tx, hit, :rated) }

  if agreed_result(id, hit, host_says, guest_says) is some(agreed) { db.results.insert(id, agreed) }
}
