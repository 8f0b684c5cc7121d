// A player's side of an introduction.
import server/backend { Now, Tx, User }
import ../share/play_time { PlayTime, shared_times }
import ./access
import ./endings
import ./partners { Partner }
import ./state { State }

// This says nothing of why the coach chose the pair, or how.
pub data Recommendation { id: Text, partner: Partner, shared_times: List<PlayTime> }

// This is none while an invitation between the two awaits an answer, since that has its own card.
export query mine(user: User, db: State, now: Now) -> Recommendation? {
  // A player is only shown an open introduction of their own.
  claim if succeeds and result is some(shown) {
    db.introductions.row(shown.id) is some(saved)
      and saved.is_between(user.id, shown.partner.id)
      and saved.saved_as is :open
      and now - saved.at < 24h * 14
  }

  (id, made) = try db.open_introduction(user.id, now)
  partner_id = made.partner_of(user.id)
  partner = Partner(partner_id, db.player(partner_id), access.own_hits(db, user, now))
  if partner.is_planned { return none }
  my_times = db.player(user.id).times
  Recommendation { id, partner, shared_times: shared_times(partner.times, my_times) }
}

// Says "No thanks".
export mutation pass(user: User, edit db: State, edit tx: Tx, id: Text) {
  made = access.introduction_to_pass(db, user, tx.now, id)
  endings.end(edit db, id, made, :passed, tx.now)
}
