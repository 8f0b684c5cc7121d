// The results in use, as links between numbered players, and the bands that those make.
import graph

// Unless it's even, `first` is the stronger player.
pub data Link { first: Size, second: Size, is_even: Bool }

// The players are numbered from 0 up to `size`.
pub data Network { size: Size, links: List<Link> }
  where links.all(link => link.first < size and link.second < size)

// Gives each player their band's number, which is that of one of its players.
pub fn Network.bands(self) -> List<Size> {
  // The two players of an even game are in one band.
  claim @keeps_evens_together(result)

  // No two players share a band unless every grouping that does that would join them too.
  claim every other: List<Size> {
    if @keeps_evens_together(other) { only_joins_as(result, other) }
  }

  var joined = graph.UnionFind.new()
  for done, link in @links {
    invariant every earlier in @links[..done] {
      if earlier.is_even {
        joined.smallest_in_set(earlier.first) == joined.smallest_in_set(earlier.second)
      }
    }

    invariant every other: List<Size> {
      if @keeps_evens_together(other) {
        every a in 0..@size {
          every b in 0..@size {
            if joined.smallest_in_set(a) == joined.smallest_in_set(b) { other[a] == other[b] }
          }
        }
      }
    }

    if link.is_even { _ = joined.union(link.first, link.second) }
  }

  joined.labels(@size)
}

pub spec fn Network.keeps_evens_together(self, group_of: [Size]) -> Bool {
  group_of.size == @size and every link in @links {
    if link.is_even { group_of[link.first] == group_of[link.second] }
  }
}

pub spec fn only_joins_as(group_of: [Size], other: [Size]) -> Bool {
  group_of.size == other.size and every a in 0..other.size {
    every b in 0..other.size {
      if group_of[a] == group_of[b] { other[a] == other[b] }
    }
  }
}
