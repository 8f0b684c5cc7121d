// What follows when a player leaves the club, or comes back.
import server/backend { Tx }
import ./endings
import ./mail/news { Envelope, Unsent }
import ./mail/partner_mail
import ./state { State }

pub fn set_has_left(edit db: State, edit tx: Tx, id: Str, has_left: Bool) {
  if db.player(id).has_left != has_left { announce(edit db, edit tx, id, has_left) }
  _ = db.players.update(id, player => { player.has_left = has_left })
  if has_left { endings.end_for_player(edit db, id, :withdrawn, tx.now) }
}

// Queues one mail to each partner who is expecting to play this player.
fn announce(edit db: State, edit tx: Tx, id: Str, has_left: Bool) {
  unsent = Unsent { news: if has_left { :left } else { :back }, since: tx.now }
  for to in partners_expecting(db, id, tx.now) {
    invariant db.extends_lines_of(old db)

    // This is asked again when the mail is sent, but by then they may be back.
    if not db.player(to).gets_mail() { continue }
    partner_mail.queue(edit db, edit tx, Envelope { from: id, to }, unsent)
  }
}

fn partners_expecting(db: State, id: Str, now: Moment) -> Set<Text> {
  claim every partner: Text {
    result.has(partner) == any hit_id: Text {
      db.hits.row(hit_id) is some(hit)
        and hit.is_between(id, partner)
        and hit.status is :accepted
        and now < hit.plan.starts
    }
  }

  booked = db.hits
    .all_with_key(it => it.player, id)
    .to_list()
    .filter(((_, hit)) => hit.status is :accepted and not hit.is_played(now))
  partners = booked.map(((_, hit)) => Text(hit.partner_of(id)))
  prove every (hit_id, hit) in booked {
    db.hits.row(hit_id) == hit and hit.is_between(id, hit.partner_of(id))
  }

  prove every hit_id: Text {
    if db.hits.row(hit_id) is some(hit)
        and hit.has_player(id)
        and hit.status is :accepted
        and now < hit.plan.starts {
      booked.has((hit_id, hit)) and partners.has(hit.partner_of(id))
    }
  }

  Set.of(partners)
}
