// Ties the numbers in a Network to the players and results that they stand for.
import ../result { Result }
import ./circles { find_circles }
import ./network { Link, Network }

// Player n is `players[n]`, and link n is `results[n]`. Nobody without a result has a number.
pub data Evidence { players: List<Text>, results: List<Result>, network: Network }

pub fn Evidence.new(take results: List<Result>) -> Evidence {
  var numbers = Map<Text, Size>(), links = List<Link>()
  for agreed in results {
    first = number_of(edit numbers, agreed.first)
    second = number_of(edit numbers, agreed.second)
    links.push(Link { first, second, is_even: agreed.is_even })
  }

  Evidence { players: numbers.keys(), results, network: Network { size: numbers.size, links } }
}

fn number_of(edit numbers: Map<Text, Size>, player: Str) -> Size {
  next = numbers.size
  numbers.get_or_insert(player, next)
}

// Splits it into the groups of players that no result connects, with the largest first.
pub fn Evidence.parts(self) -> List<Evidence> {
  all_even = Network {
    size: @network.size,
    links: @network.links.map(link => Link { ..link, is_even: true }),
  }

  part_of = all_even.bands()
  var by_part = Map<Size, List<Result>>()
  for at, link in @network.links {
    by_part.get_or_insert(part_of[link.first], []).push(@results[at])
  }

  by_part.values().map(results => Evidence(results)).sorted_by(part => -part.players.size)
}

// The others in this player's band.
pub fn Evidence.bandmates(self, player: Str) -> List<Text> {
  own = @players.find(player) else return []
  band_of = @network.bands()
  var mates = List<Text>()
  for number, id in @players {
    if number != own and band_of[number] == band_of[own] { mates.push(id) }
  }

  mates
}

// Those with whom this player's own result is even.
pub fn Evidence.even_with(self, player: Str) -> List<Text> {
  @results.filter_map(agreed => if agreed.is_even { agreed.partner_of(player) } else { none })
}

pub fn Evidence.is_on_a_circle(self, hit_id: Str) -> Bool {
  find_circles(@network).any(circle => circle.any(step => @results[step.link].hit_id == hit_id))
}
