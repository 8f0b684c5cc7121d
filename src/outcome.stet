// What came of an Arranged introduction. A coach may know nothing of impressions but an agreed
// result, so a hit that its players disagree on is `waiting`, like one that they haven't answered.
import fields
import ./hit { Hit }
import ./introduction { Introduction }
import ./state { State }
import ./wording { result_summary }

pub type Outcome = booked(Moment) | waiting | reminded | closed | called_off | agreed(Text)

pub Outcome is fields.Fields

// The hit whose acceptance arranged this introduction, with its id.
pub fn arranged_hit(db: State, id: Str, made: Introduction) -> (Text, Hit)? {
  claim if made.saved_as is not :arranged {
    result is none
  } else if made.hit_id is not none {
    result?.0 == made.hit_id
  }

  claim if result is some((found_id, found)) { db.hits.row(found_id) == found }

  if made.saved_as is not :arranged { return none }
  hit_id = made.hit_id else return first_accepted_since(db, id, made)
  (hit_id, db.hits.get(hit_id) else panic("a hit is never removed"))
}

// For one that an earlier release saved. A pair have no hit planned when they're introduced, and
// then one unanswered invitation at a time, so the first to be accepted is also the first to be
// sent of those that were. Ids are in the order that they were made, even within a millisecond.
fn first_accepted_since(db: State, id: Str, made: Introduction) -> (Text, Hit)? {
  for row in db.hits.all_with_key(it => it.player, made.one).after(id) {
    hit = row.value()
    if hit.has_player(made.other) and hit.status is :accepted | :called_off {
      return (row.key(), hit)
    }
  }

  none
}

pub fn outcome_of(db: State, now: Moment, hit_id: Str, hit: Hit) -> Outcome {
  spec has_lost_a_player =
    db.players.row(hit.host)?.has_left == true or db.players.row(hit.guest)?.has_left == true
  spec is_settled = db.results.row(hit_id) is not none or hit.status is :called_off

  // A hit never looks on when it's off.
  claim if result is :booked(_) | :waiting | :reminded { not has_lost_a_player and not is_settled }

  // It's closed for just as long as a player is away, whether or not it has begun.
  claim (result is :closed) == (has_lost_a_player and not is_settled)

  if db.results.get(hit_id) is some(agreed) {
    return :agreed(result_summary(db, agreed.first, agreed.second, agreed.is_even))
  }

  if hit.status is :called_off { return :called_off }
  if db.player(hit.host).has_left or db.player(hit.guest).has_left { return :closed }
  if not hit.is_played(now) { return :booked(hit.plan.starts) }
  if db.reminders.has(hit_id) { :reminded } else { :waiting }
}
