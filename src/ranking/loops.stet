// Finds where the results contradict each other. A chain goes from player to player, by results
// which say that each is at least as strong as the next. A loop is a chain that comes back to its
// start and has an uneven game in it, so that everyone on it is stronger than themselves.
import ./exits { Step, are_exits, exits_of, has_exits_for }
import ./network { Network }

// Gives each player a number that's the same for everyone in their loop, or none if they're in no
// loop. Loops that share a player count as one.
pub fn find_loops(net: Network) -> List<Size?> {
  claim result.size == net.size
  claim every player in 0..net.size { (result[player] is not none) == is_in_loop(net, player) }

  // Two players share a loop exactly when chains lead both ways between them.
  claim every one in 0..net.size {
    every other in 0..net.size {
      if result[one] is not none {
        (result[one] == result[other])
          == (has_chain(net, one, other) and has_chain(net, other, one))
      }
    }
  }

  reach = find_reach(net)
  List.filled_by(net.size, player => {
    net.links.find_where(
      link => not link.is_even and reach[player][link.first] and reach[link.second][player]
    )
  })
}

// Says for each two players whether a chain leads from the first to the second.
pub fn find_reach(net: Network) -> List<List<Bool>> {
  claim result.size == net.size and every from, row in result {
    row.size == net.size and every to in 0..net.size { row[to] == has_chain(net, from, to) }
  }

  exits = exits_of(net)
  List.filled_by(net.size, player => reached_from(net, exits, player))
}

// Says for each player whether a chain leads to them from `start`.
fn reached_from(net: Network, exits: [List<Step>], start: Int) -> List<Bool> {
  proved require are_exits(net, exits) and has_exits_for(net.links, exits)
  require 0 <= start < net.size
  claim result.size == net.size
  claim every player in 0..net.size { result[player] == has_chain(net, start, player) }

  var reached = List.filled_by(net.size, player => player == start)
  var waiting: List<Size> = [Size(start)]
  while waiting.pop() is some(player) {
    invariant is_search_from(net, start, reached, waiting)
    invariant every other in 0..net.size {
      waiting.has(other) or is_followed(exits, reached, other)
    }

    for tried, step in exits[player] {
      invariant is_search_from(net, start, reached, waiting) and reached[player]
      invariant every other in 0..net.size {
        other == player or waiting.has(other) or is_followed(exits, reached, other)
      }

      invariant every earlier in exits[player][..tried] { reached[earlier.to] }

      if reached[step.to] { continue }
      reached[step.to] = true
      waiting.push(step.to)
    }
  }

  // No link leads out of those who were reached, so no chain does.
  prove has_no_way_out(net, reached)
  reached
}

// The search has begun, and has only reached those whom a chain leads to.
spec fn is_search_from(net: Network, start: Int, reached: [Bool], waiting: [Size]) -> Bool {
  reached.size == net.size
    and reached.get(start) == true
    and (every player in waiting { reached.get(player) == true })
    and every player in 0..net.size {
      if reached[player] { has_chain(net, start, player) }
    }
}

// If it has reached this player, it has also reached everyone who is one step on.
spec fn is_followed(exits: [List<Step>], reached: [Bool], player: Int) -> Bool {
  if reached.get(player) == true and exits.get(player) is some(steps) {
    every step in steps { reached.get(step.to) == true }
  }
}

// ## What the claims mean

pub spec fn is_in_loop(net: Network, player: Int) -> Bool {
  any link in net.links {
    not link.is_even and has_chain(net, player, link.first) and has_chain(net, link.second, player)
  }
}

// A chain leads from one player to another if no group can shut the first in without the second.
pub spec fn has_chain(net: Network, from: Int, to: Int) -> Bool {
  every group: List<Bool> {
    if has_no_way_out(net, group) and group.get(from) == true { group.get(to) == true }
  }
}

pub spec fn has_no_way_out(net: Network, group: [Bool]) -> Bool {
  group.size == net.size and every link in net.links {
    (if group[link.first] { group[link.second] })
      and (if link.is_even and group[link.second] { group[link.first] })
  }
}

// There's no false alarm: if the players could have levels that fit every result, nobody is
// flagged.
pub proof fn consistent_results_have_no_loop(net: Network, levels: List<Int>, player: Size) {
  require levels.size == net.size and player < net.size
  require every link in net.links {
    if link.is_even {
      levels[link.first] == levels[link.second]
    } else {
      levels[link.first] > levels[link.second]
    }
  }

  claim not is_in_loop(net, player)

  prove has_no_way_out(net, levels.map(level => level <= levels[player]))
  prove has_no_way_out(net, levels.map(level => level < levels[player]))
}
