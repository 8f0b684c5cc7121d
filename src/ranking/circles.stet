// Explains a loop as circles of results, each of which can't all be true.
part circle_lemmas

import graph
import ./exits { Step, are_exits, exits_of, has_exits_for, is_step }
import ./loops { has_chain, has_no_way_out, is_in_loop }
import ./network { Link, Network }

// Each step begins where the one before it ended, and the first is an uneven game.
pub type Circle = List<Step>

// For each uneven result that the others contradict, the shortest circle that shows it. The
// shortest of those comes first.
pub fn find_circles(net: Network) -> List<Circle> {
  claim every circle in result { is_contradiction(net, circle) }
  claim every at, link in net.links {
    if is_denied(net, link) { is_on_one_of(result, at) }
  }

  exits = exits_of(net)
  var circles = List<Circle>(), seen = Set<List<Size>>()
  for at in 0..net.links.size {
    invariant every done in 0..at {
      if is_denied(net, net.links[done]) { is_on_one_of(circles, done) }
    }

    invariant every known in seen {
      every link in known { is_on_one_of(circles, link) }
    }

    circle = circle_through(net, exits, at) else continue
    links = circle.map(step => step.link).sorted()
    if seen.has(links) { continue }
    seen.add(links)
    circles.push(circle)
  }

  circles.sorted_by(circle => circle.size)
}

// The links that would each end a whole loop if they were set aside. `circles` are all of that
// loop's.
pub fn find_cures(net: Network, circles: [Circle]) -> List<Size> {
  shortest = circles.first() else return []
  suspects = Set.of(circles.flat_map(circle => circle.map(step => step.link)))
  shortest.map(step => step.link).filter(cure => {
    // Two players have the same label if chains still lead both ways between them.
    rest = graph.Graph.of(exits_of(net, without: cure), (edges, steps) => {
      for step in steps { edges.add(step.to) }
    })

    labels = rest.strongly_connected_components().labels
    suspects.all(at => {
      link = net.links[at]
      at == cure or link.is_even or labels[link.first] != labels[link.second]
    })
  })
}

// Searches outward from a link's weaker player for a way back to its stronger one.
fn circle_through(net: Network, exits: [List<Step>], at: Size) -> Circle? {
  proved require are_exits(net, exits)
  claim if result is some(circle) { is_contradiction(net, circle) and circle[0].link == at }
  claim if has_exits_for(net.links, exits)
      and net.links.get(at) is some(own)
      and is_denied(net, own) {
    result is not none
  }

  link = net.links[at]
  if link.is_even { return none }
  var came_by = List<Step?>.filled(net.size, none), waiting = Deque<Size>()
  came_by[link.second] = Step { link: at, from: link.first, to: link.second }
  waiting.push_back(link.second)
  while waiting.pop_front() is some(player) {
    invariant is_search_from(net, at, came_by, waiting.items())
    invariant every other in 0..net.size {
      waiting.items().has(other) or is_searched(exits, came_by, other)
    }

    for tried, step in exits[player] {
      invariant is_search_from(net, at, came_by, waiting.items()) and is_reached(came_by, player)
      invariant every other in 0..net.size {
        other == player or waiting.items().has(other) or is_searched(exits, came_by, other)
      }

      invariant every earlier in exits[player][..tried] { is_reached(came_by, earlier.to) }

      if came_by[step.to] is not none { continue }
      came_by[step.to] = step
      if step.to == link.first { return retrace(came_by, link.first) }
      waiting.push_back(step.to)
    }
  }

  proof search_missed_nobody(net, exits, came_by, link.second, link.first)
  none
}

fn retrace(came_by: [Step?], start: Size) -> Circle {
  proved require every to, way_in in came_by {
    if way_in is some(step) { step.to == to }
  }

  claim is_round(result) and result[0].from == start
  claim every step in result { came_by.get(step.to) == some(some(step)) }

  var steps = List<Step>(), player = start
  loop {
    invariant player == (steps.last()?.from else start)

    step = came_by[player] else panic("the search came through this player")
    steps.push(step)
    player = step.from
    if player == start {
      proof way_back_has_no_repeat(came_by, start, steps)
      return steps.reversed()
    }
  }
}

// ## What the claims mean

// Results that lead from a player back to themselves, beginning with an uneven one.
pub spec fn is_contradiction(net: Network, circle: [Step]) -> Bool {
  is_round(circle)
    and (every step in circle { is_step(net, step) })
    and not net.links[circle[0].link].is_even
}

// An uneven result whose weaker player is, by a chain of others, at least as strong.
pub spec fn is_denied(net: Network, link: Link) -> Bool {
  not link.is_even and link.first != link.second and has_chain(net, link.second, link.first)
}

pub spec fn is_on_one_of(circles: [Circle], link: Int) -> Bool {
  any circle in circles {
    any step in circle { step.link == link }
  }
}

// Nobody is passed twice, so a result that only hangs off a circle isn't part of it.
pub spec fn is_round(steps: [Step]) -> Bool {
  steps.size > 0
    and steps[0].from == steps[steps.size - 1].to
    and (every at in 1..steps.size { steps[at].from == steps[at - 1].to })
    and steps.all_distinct(step => step.to)
}
