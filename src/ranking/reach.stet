// Who reaches whom. One player reaches another if a chain of results leads from the first to the
// second, with each step even or from stronger to weaker.
import ./evidence { Evidence }
import ./loops { find_reach, has_chain }

// `chains[from][to]` says whether one numbered player reaches another.
pub type Reach { pub readonly club: Evidence, numbers: Map<Text, Size>, chains: List<List<Bool>> }
  claim every id: Text { @numbers.get(id) == @club.players.find(id) }
  claim @chains.size == @club.players.size and every from, row in @chains {
    row.size == @chains.size
      and every to in 0..row.size { row[to] == has_chain(@club.network, from, to) }
  }

pub fn Reach.new(take club: Evidence) -> Reach {
  claim identical(result.club, old club)

  var numbers = Map<Text, Size>()
  for number, id in club.players { numbers[id] = number }

  Reach { chains: find_reach(club.network), numbers, club }
}

// Whether just one of the two reaches the other.
pub fn Reach.is_one_way(self, one: Str, other: Str) -> Bool {
  claim result == (@club.reaches(one, other) != @club.reaches(other, one))

  (some(first), some(second)) = (@numbers.get(one), @numbers.get(other)) else return false
  @chains[first][second] != @chains[second][first]
}

// How many others this player reaches, minus how many reach them.
pub fn Reach.standing(self, player: Str) -> Int {
  own = @numbers.get(player) else return 0

  // Both of these count the player too, which cancels out.
  Int(@chains[own].count(is_reached => is_reached)) - @chains.count(row => row[own])
}
