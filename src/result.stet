// A result is what both players of a hit agreed on.
import ../share/impression { Impression }
import ../share/pair { Pair }
import ./hit { Hit }

// Unless the game was even, `first` is the stronger player.
pub data Result { hit_id: Text, first: Text, second: Text, is_even: Bool, played_at: Moment }
  where first != second

// Returns the hit's result, or none if an impression is missing or the two don't agree.
pub fn agreed_result(
  hit_id: Str,
  hit: Hit,
  host_says: Impression?,
  guest_says: Impression?,
) -> Result? {
  claim (result is not none)
    == ((host_says == :even and guest_says == :even)
      or (host_says == :weaker and guest_says == :stronger)
      or (host_says == :stronger and guest_says == :weaker))

  // A result never says anything about a player that they didn't say themselves.
  claim if result is some(agreed) {
    host_says == agreed.as_said_by(hit.host)
      and guest_says == agreed.as_said_by(hit.guest)
      and hit.has_player(agreed.first)
      and hit.has_player(agreed.second)
      and agreed.hit_id == hit_id
      and agreed.played_at == hit.plan.starts
  }

  (first, second) = match (try host_says, try guest_says) {
    (:even, :even) | (:weaker, :stronger) => (hit.host, hit.guest)
    (:stronger, :weaker) => (hit.guest, hit.host)
    else => return none
  }

  Result { hit_id, first, second, is_even: host_says == :even, played_at: hit.plan.starts }
}

// What one of its two players said of the other.
spec fn Result.as_said_by(self, player: Str) -> Impression {
  if @is_even { :even } else if @first == player { :weaker } else { :stronger }
}

// The other player, or none if this isn't one of `player`'s results.
pub fn Result.partner_of(self, player: Str) -> Text? {
  if @first == player { @second } else if @second == player { @first } else { none }
}

// Its two players, in an order that doesn't depend on who was stronger or who invited whom.
pub fn Result.pair(self) -> Pair {
  claim result.one <= result.other
    and (result == Pair { one: @first, other: @second }
      or result == Pair { one: @second, other: @first })

  Pair.in_id_order(@first, @second)
}

// Each pair's latest result, unless its hit is among those `set_aside`.
pub fn in_use(results: [Result], set_aside: Set<Text>) -> List<Result> {
  claim every used in result { results.has(used) and not set_aside.has(used.hit_id) }

  // No result is used if its pair has a later one, even one that has been set aside.
  claim every used in result {
    every other in results {
      if other.pair() == used.pair() { other.played_at <= used.played_at }
    }
  }

  // Even if two of a pair's hits began together, the pair has at most one result in use, and it
  // only has none if one of its latest has been set aside.
  claim result.all_distinct(used => used.pair())
  claim every agreed in results {
    (any used in result { used.pair() == agreed.pair() }) or any last in results {
      last.pair() == agreed.pair()
        and last.played_at >= agreed.played_at
        and set_aside.has(last.hit_id)
    }
  }

  latest_by_pair(results).values().filter(latest => not set_aside.has(latest.hit_id))
}

// Each pair's latest result. That goes by when they played, and not by when they answered.
fn latest_by_pair(results: [Result]) -> Map<Pair, Result> {
  claim every pair, kept in result { results.has(kept) and kept.pair() == pair }
  claim every other in results {
    result.get(other.pair()) is some(kept) and other.played_at <= kept.played_at
  }

  var latest = Map<Pair, Result>()
  for next in results {
    if latest.get(next.pair()) is some(kept) and kept.played_at > next.played_at { continue }
    latest[next.pair()] = next
  }

  latest
}
