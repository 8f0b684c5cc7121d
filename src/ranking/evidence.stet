// Ties the numbers in a Network to the players and results that they stand for.
part evidence_lemmas

import ../result { Result }
import ./circles { Circle, contradiction_is_a_loop, find_circles, is_contradiction, is_denied }
import ./loops { has_chain, is_in_loop }
import ./network { Link, Network, only_joins_as }

// Player n is `players[n]`, and link n is `results[n]`. Nobody without a result has a number.
pub type Evidence {
  pub readonly players: List<Text>,
  pub readonly results: List<Result>,
  pub readonly network: Network,
}
  claim @network.size == @players.size and @players.all_distinct(id => id)
  claim @network.links.size == @results.size
    and every at, link in @network.links { stands_for(link, @results[at], @players) }

pub fn Evidence.new(take results: List<Result>) -> Evidence {
  claim result.results == old results

  var numbers = Map<Text, Size>(), links = List<Link>()
  for done, agreed in results {
    invariant links.size == done

    // A player keeps their number, so the earlier links stay right.
    invariant every at, link in links { stands_for(link, results[at], numbers.keys()) }

    first = number_of(edit numbers, agreed.first)
    second = number_of(edit numbers, agreed.second)
    links.push(Link { first, second, is_even: agreed.is_even })
  }

  Evidence { players: numbers.keys(), results, network: Network { size: numbers.size, links } }
}

fn number_of(edit numbers: Map<Text, Size>, player: Str) -> Size {
  proved require is_numbered(numbers)
  claim is_numbered(numbers) and numbers.keys().get(result) == player
  claim (old numbers).keys().is_prefix_of(numbers.keys())

  next = numbers.size
  numbers.get_or_insert(player, next)
}

// Splits it into the groups of players that no result connects, with the largest first.
pub fn Evidence.parts(self) -> List<Evidence> {
  all_even = Network {
    size: @network.size,
    links: @network.links.map(link => Link { ..link, is_even: true }),
  }

  part_of = all_even.bands()
  var by_part = Map<Size, List<Result>>()
  for at, link in @network.links {
    by_part.get_or_insert(part_of[link.first], []).push(@results[at])
  }

  by_part.values().map(results => Evidence(results)).sorted_by(part => -part.players.size)
}

// The others in this player's band.
pub fn Evidence.bandmates(self, player: Str) -> List<Text> {
  claim every id: Text {
    result.has(id) == (id != player and are_joined(@results, player, id))
  }

  own = @players.find(player) else {
    proof is_alone(self, player)
    return []
  }

  band_of = @network.bands()
  proof band_is_joined(self, band_of, own)
  proof band_is_whole(self, band_of, own)
  var mates = List<Text>()
  for number, id in @players {
    invariant every mate: Text {
      mates.has(mate)
        == (@players[..number].has(mate) and mate != player and are_joined(@results, player, mate))
    }

    if number != own and band_of[number] == band_of[own] { mates.push(id) }
  }

  mates
}

// For each player, the partners whom both they and this one have found even, if there are any.
pub fn Evidence.evens_in_common(self, player: Str) -> Map<Text, List<Text>> {
  own_evens = Set.of(@even_with(player))
  var found = Map<Text, List<Text>>()
  for agreed in @results {
    if not agreed.is_even { continue }
    if own_evens.has(agreed.first) { found.get_or_insert(agreed.second, []).push(agreed.first) }
    if own_evens.has(agreed.second) { found.get_or_insert(agreed.first, []).push(agreed.second) }
  }

  found
}

// Those with whom this player's own result is even.
fn Evidence.even_with(self, player: Str) -> List<Text> {
  @results.filter_map(agreed => if agreed.is_even { agreed.partner_of(player) } else { none })
}

// The hits whose results are on the circles that explain the loops.
pub fn Evidence.contradicted(self) -> Set<Text> {
  claim every hit_id in result { @is_in_a_contradiction(hit_id) and @is_in_a_loop(hit_id) }
  claim every hit_id: Text {
    if @denies(hit_id) { result.has(hit_id) }
  }

  circles = find_circles(@network)
  prove every circle in circles {
    every step in circle {
      is_in_loop(@network, step.from) and is_in_loop(@network, step.to)
    }
  } by {
    contradiction_is_a_loop(@network, circle)
  }

  var hit_ids = Set<Text>()
  steps = circles.flat_map(circle => circle)
  for done, step in steps {
    invariant every earlier in steps[..done] { hit_ids.has(@results[earlier.link].hit_id) }

    hit_ids.add(@results[step.link].hit_id)
  }

  hit_ids
}

// ## What the claims mean

spec fn stands_for(link: Link, agreed: Result, players: [Text]) -> Bool {
  players.get(link.first) == agreed.first
    and players.get(link.second) == agreed.second
    and link.is_even == agreed.is_even
}

spec fn is_numbered(numbers: Map<Text, Size>) -> Bool {
  every id, number in numbers { numbers.keys().get(number) == id }
}

// A chain of even results joins two players if no group can have one without the other, unless it
// splits the players of an even result.
pub spec fn are_joined(results: [Result], one: Str, other: Str) -> Bool {
  every group: List<Text> {
    if splits_no_evens(results, group) and group.has(one) { group.has(other) }
  }
}

pub spec fn splits_no_evens(results: [Result], group: [Text]) -> Bool {
  every agreed in results {
    if agreed.is_even { group.has(agreed.first) == group.has(agreed.second) }
  }
}

// Whether a chain of results leads from one player to the other. Both need a result for that.
pub spec fn Evidence.reaches(self, one: Str, other: Str) -> Bool {
  @players.find(one) is some(from)
    and @players.find(other) is some(to)
    and has_chain(@network, from, to)
}

pub spec fn Evidence.is_in_a_contradiction(self, hit_id: Str) -> Bool {
  any circle: Circle {
    is_contradiction(@network, circle)
      and any step in circle { @results.get(step.link)?.hit_id == hit_id }
  }
}

// Whether this hit's result is in use, and both of its players are flagged.
pub spec fn Evidence.is_in_a_loop(self, hit_id: Str) -> Bool {
  any at, link in @network.links {
    @results[at].hit_id == hit_id
      and is_in_loop(@network, link.first)
      and is_in_loop(@network, link.second)
  }
}

// Whether this hit's result is an uneven one in use, which a chain of the others denies.
pub spec fn Evidence.denies(self, hit_id: Str) -> Bool {
  any at, link in @network.links { @results[at].hit_id == hit_id and is_denied(@network, link) }
}
