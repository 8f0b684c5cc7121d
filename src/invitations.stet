// Arranging a hit: inviting someone, answering, and changing one's mind.
import calls
import server/backend { Tx, User }
import ./access { HitAction, OwnHit }
import ./endings
import ./hit { Hit, Plan, Status, min_hours_apart }
import ./mail/partner_mail
import ./state { State }

const max_days_ahead = 90
const max_days_ago = 7
const max_invitations_a_day = 20

const double_booked =
  "You already have a hit together that begins less than {min_hours_apart} hours from that time."

// Returns the new hit's id.
export mutation send(user: User, edit db: State, edit tx: Tx, guest: Text, plan: Plan) -> Text {
  if plan.starts <= tx.now {
    fail calls.invalid("That time has already passed.", field: "starts")
  }

  if plan.starts > tx.now + 24h * max_days_ahead {
    fail calls.invalid("Choose a time in the next {max_days_ahead} days.", field: "starts")
  }

  add_hit(user, edit db, edit tx, guest, plan)
}

// The same for a hit that was played on the spur of the moment.
export mutation record(user: User, edit db: State, edit tx: Tx, guest: Text, plan: Plan) -> Text {
  if not (tx.now - 24h * max_days_ago <= plan.starts <= tx.now) {
    fail calls.invalid("Choose a time in the last {max_days_ago} days.", field: "starts")
  }

  add_hit(user, edit db, edit tx, guest, plan)
}

fn add_hit(user: User, edit db: State, edit tx: Tx, guest: Str, plan: Plan) -> Text {
  access.check_may_invite(db, tx.members, user, guest)
  invitation = Hit { host: user.id, guest, plan, sent_at: tx.now }
  check_fits_in(invitation, access.own_hits(db, user, tx.now))
  id = tx.new_id()
  db.hits.insert(id, invitation)
  partner_mail.tell(
    edit db,
    edit tx,
    invitation,
    if invitation.is_recorded() { :recorded } else { :invited },
  )
  id
}

// Compares a new invitation with its host's other hits.
fn check_fits_in(invitation: Hit, others: [OwnHit]) {
  for other in others {
    if other.partner_id != invitation.guest { continue }
    if other.stage is :to_answer {
      fail calls.invalid("They've already invited you. Answer that first.")
    }

    if other.stage is :sent {
      fail calls.invalid("They haven't answered your last invitation yet.")
    }

    if other.hit.blocks(invitation.plan.starts) {
      fail calls.invalid(double_booked, field: "starts")
    }
  }

  sent_today = others.count(
    other => other.hit.host == invitation.host and other.hit.sent_at > invitation.sent_at - 24h
  )
  if sent_today >= max_invitations_a_day {
    fail calls.invalid(
      "You've sent {max_invitations_a_day} invitations in a day. Try again tomorrow."
    )
  }
}

export mutation accept(user: User, edit db: State, edit tx: Tx, id: Text) {
  hit = access.hit_for(db, user, tx.now, id, :accept)

  // `check_fits_in` isn't enough. An earlier release may have sent this, or it may have lapsed and
  // be open again because the clock was set back.
  is_taken = access.own_hits(db, user, tx.now)
    .any(other => other.partner_id == hit.host and other.hit.blocks(hit.plan.starts))
  if is_taken { fail calls.invalid(double_booked) }

  db.hits.put(id, Hit { ..hit, status: :accepted })
  endings.end_for_hit(edit db, id, hit, tx.now)
  partner_mail.tell(edit db, edit tx, hit, :accepted)
}

export mutation decline(user: User, edit db: State, edit tx: Tx, id: Text) {
  hit = access.hit_for(db, user, tx.now, id, :decline)
  db.hits.put(id, Hit { ..hit, status: :declined })
  partner_mail.tell(edit db, edit tx, hit, :declined)
}

export mutation withdraw(user: User, edit db: State, edit tx: Tx, id: Text) {
  hit = access.hit_for(db, user, tx.now, id, :withdraw)
  db.hits.put(id, Hit { ..hit, status: :withdrawn })
  partner_mail.tell(edit db, edit tx, hit, :withdrawn)
}

// This is also how a player says, after its time, that a hit didn't happen.
export mutation call_off(user: User, edit db: State, edit tx: Tx, id: Text) {
  hit = access.hit_for(db, user, tx.now, id, :call_off)
  db.hits.put(id, Hit { ..hit, status: :called_off })
  partner_mail.tell(edit db, edit tx, hit, :called_off)
}
