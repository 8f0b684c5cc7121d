// What the search for a circle keeps true, and the lemmas that its claims need.
part of circles

spec fn are_exits(net: Network, exits: [List<Step>]) -> Bool {
  exits.size == net.size and every player, steps in exits {
    every step in steps { is_step(net, step) and step.from == player }
  }
}

spec fn are_ways_in(net: Network, came_by: [Step?]) -> Bool {
  came_by.size == net.size and every player, way_in in came_by {
    if way_in is some(step) { is_step(net, step) and step.to == player }
  }
}

// Until the search gets back to `start`, it has only left there by its first link.
spec fn only_leaves_by(came_by: [Step?], start: Size, first_link: Size) -> Bool {
  came_by.get(start) is some(some(_)) or every way_in in came_by {
    if way_in is some(step) and step.from == start { step.link == first_link }
  }
}

spec fn is_way_back(came_by: [Step?], start: Size, steps: [Step]) -> Bool {
  every at, step in steps {
    came_by.get(step.to) == some(some(step))
      and step.to == if at == 0 { start } else { steps[at - 1].from }
  }
}

// A way back that passed someone twice would go round for ever, and never get to its start.
proof fn way_back_has_no_repeat(came_by: [Step?], start: Size, steps: [Step]) {
  require is_way_back(came_by, start, steps)
  require every at, step in steps { (step.from == start) == (at == steps.size - 1) }
  claim steps.all_distinct(step => step.to)

  prove every later in 0..steps.size {
    every at in 0..later { steps[at].to != steps[later].to }
  } by {
    steps_differ(came_by, start, steps, at, later)
  }
}

proof fn steps_differ(came_by: [Step?], start: Size, steps: [Step], one: Int, later: Int) {
  require is_way_back(came_by, start, steps) and 0 <= one < later < steps.size
  require every at, step in steps { (step.from == start) == (at == steps.size - 1) }
  claim steps[one].to != steps[later].to
  decreases steps.size - later

  if later + 1 < steps.size { steps_differ(came_by, start, steps, one + 1, later + 1) }
}

// Everyone on a contradiction is flagged.
pub proof fn contradiction_is_a_loop(net: Network, circle: [Step]) {
  require is_contradiction(net, circle)
  claim every step in circle { is_in_loop(net, step.from) and is_in_loop(net, step.to) }

  prove every at in 0..circle.size {
    has_chain(net, circle[0].to, circle[at].to) and has_chain(net, circle[at].to, circle[0].from)
  } by {
    steps_make_a_chain(net, circle, 0, at)
    steps_make_a_chain(net, circle, at, circle.size - 1)
  }

  prove every at in 0..circle.size { is_in_loop(net, circle[at].to) }
}

proof fn steps_make_a_chain(net: Network, circle: [Step], from: Int, to: Int) {
  require is_contradiction(net, circle) and 0 <= from <= to < circle.size
  claim has_chain(net, circle[from].to, circle[to].to)

  if from < to { steps_make_a_chain(net, circle, from, to - 1) }
}
