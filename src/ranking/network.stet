// The results in use, as links between numbered players, and the bands that those make.

// Unless it's even, `first` is the stronger player.
pub data Link { first: Size, second: Size, is_even: Bool }

// The players are numbered from 0 up to `size`.
pub data Network { size: Size, links: List<Link> }
  where links.all(link => link.first < size and link.second < size)

// Gives each player their band's number, which is that of one of its players.
pub fn Network.bands(self) -> List<Size> {
  // The two players of an even game are in one band.
  claim @keeps_evens_together(result)

  // No two players share a band unless every grouping that does that would join them too.
  claim every other: List<Size> {
    if @keeps_evens_together(other) { only_joins_as(result, other) }
  }

  var band_of = List.filled_by(@size, player => Size(player))
  for link in @links {
    if link.is_even { join(edit band_of, link) }
  }

  band_of
}

pub spec fn Network.keeps_evens_together(self, group_of: [Size]) -> Bool {
  group_of.size == @size and every link in @links {
    if link.is_even { group_of[link.first] == group_of[link.second] }
  }
}

pub spec fn only_joins_as(group_of: [Size], other: [Size]) -> Bool {
  group_of.size == other.size and every a in 0..other.size {
    every b in 0..other.size {
      if group_of[a] == group_of[b] { other[a] == other[b] }
    }
  }
}

// Makes one group of the two that a link's players are in.
fn join(edit group_of: List<Size>, link: Link) {
  (kept, dropped) = (group_of[link.first], group_of[link.second])
  if kept != dropped {
    group_of = group_of.map(group => if group == dropped { kept } else { group })
  }
}
