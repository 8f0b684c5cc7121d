// Where a hit has got to. Only its Status is saved, and `Hit.is_planned` and `Hit.is_played` add
// the time to that. A player is shown a Stage, which also goes by who has answered and who has
// left. A coach may not know who has answered, so they're shown an Outcome instead, from
// outcome.stet.
import ../share/stage { Stage }
import ./hit { Hit }
import ./state { State }

pub fn stage_of(db: State, player: Str, now: Moment, id: Str, hit: Hit) -> Stage {
  // Until this player has answered, a Stage only differs from its hit if their partner has left.
  spec is_partner_here = db.players.row(hit.partner_of(player))?.has_left == false
  claim if not db.has_rated(id, player) {
    result.expects_to_meet() == (hit.is_planned(now) and is_partner_here)
      and result.has_met() == (hit.is_played(now) and is_partner_here)
  }

  partner_id = hit.partner_of(player)
  has_rated = db.has_rated(id, player)
  match hit.status {
    :declined => :declined
    :withdrawn => :withdrawn
    :called_off => :called_off
    :accepted if has_rated and db.has_rated(id, partner_id) => :finished
    _ if db.player(partner_id).has_left => :partner_left
    :accepted if has_rated => :waiting
    :accepted => if hit.is_played(now) { :to_rate } else { :booked }
    :invited if not hit.is_planned(now) => :lapsed
    :invited => if player == hit.guest { :to_answer } else { :sent }
  }
}
