// Explains a loop as circles of results, each of which can't all be true.
import ./network { Network }

// One result, taken from a player to someone who is even with them or weaker.
pub data Step { link: Size, from: Size, to: Size }

// Each step begins where the one before it ended, and the first is an uneven game.
pub type Circle = List<Step>

// For each uneven result that the others contradict, the shortest circle that shows it. The
// shortest of those comes first.
pub fn find_circles(net: Network) -> List<Circle> {
  exits = exits_of(net)
  var circles = List<Circle>(), seen = Set<List<Size>>()
  for at in 0..net.links.size {
    circle = circle_through(net, exits, at) else continue
    links = circle.map(step => step.link).sorted()
    if seen.has(links) { continue }
    seen.add(links)
    circles.push(circle)
  }

  circles.sorted_by(circle => circle.size)
}

// The links that would each end a whole loop if they were set aside. `circles` are all of that
// loop's.
pub fn find_cures(net: Network, circles: [Circle]) -> List<Size> {
  shortest = circles.first() else return []
  suspects = Set.of(circles.flat_map(circle => circle.map(step => step.link)))
  shortest.map(step => step.link).filter(cure => {
    exits = exits_of(net, without: cure)
    suspects.all(at => at == cure or circle_through(net, exits, at) is none)
  })
}

// The steps that can be taken from each player.
fn exits_of(net: Network, without: Size? = none) -> List<List<Step>> {
  var exits = List.filled(net.size, List<Step>())
  for at, link in net.links {
    if without == at { continue }
    exits[link.first].push(Step { link: at, from: link.first, to: link.second })
    if link.is_even {
      exits[link.second].push(Step { link: at, from: link.second, to: link.first })
    }
  }

  exits
}

// Searches outward from a link's weaker player for a way back to its stronger one.
fn circle_through(net: Network, exits: [List<Step>], at: Size) -> Circle? {
  link = net.links[at]
  if link.is_even { return none }
  var came_by = List<Step?>.filled(net.size, none), waiting = Deque<Size>()
  came_by[link.second] = Step { link: at, from: link.first, to: link.second }
  waiting.push_back(link.second)
  while waiting.pop_front() is some(player) {
    for step in exits[player] {
      if came_by[step.to] is not none { continue }
      came_by[step.to] = step
      if step.to == link.first { return retrace(came_by, link.first) }
      waiting.push_back(step.to)
    }
  }

  none
}

fn retrace(came_by: [Step?], start: Size) -> Circle {
  var steps = List<Step>(), player = start
  loop {
    step = came_by[player] else panic("the search came through this player")
    steps.push(step)
    player = step.from
    if player == start { return steps.reversed() }
  }
}
