// What the coach is shown of why a loop is flagged.
import ../share/pair { Pair }
import ./ranking/circles { Circle, find_cures }
import ./ranking/evidence { Evidence }
import ./state { State }
import ./wording { result_summary }

// A result which says that `from` is even with the next player, or stronger. If it `is_cure`,
// setting it aside ends the whole loop.
pub data Leg {
  key hit_id: Text,
  pair: Pair,
  from: Text,
  summary: Text,
  is_even: Bool,
  played_at: Moment,
  is_cure: Bool,
}

pub data Contradiction { legs: List<Leg> }

// One upset can make hundreds of contradictions. review.stet lists the results on the rest.
const max_shown = 12

// `found` is all of one loop's circles, shortest first.
pub fn describe(db: State, part: Evidence, found: [Circle]) -> List<Contradiction> {
  cures = find_cures(part.network, found)
  found[..min(found.size, max_shown)].map(circle => Contradiction {
    legs: circle.map(step => {
      agreed = part.results[step.link]
      Leg {
        hit_id: agreed.hit_id,
        pair: Pair { one: part.players[step.from], other: part.players[step.to] },
        from: db.player(part.players[step.from]).name(),
        summary: result_summary(db, part.players[step.from], part.players[step.to], agreed.is_even),
        is_even: agreed.is_even,
        played_at: agreed.played_at,
        is_cure: cures.has(step.link),
      }
    }),
  })
}
