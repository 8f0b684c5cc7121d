// What the search for a circle keeps true, and the lemmas that its claims need.
part of circles

spec fn is_reached(came_by: [Step?], player: Int) -> Bool { came_by.get(player) is some(some(_)) }

// The search began with link `at`, has taken only real steps, and hasn't yet got back.
spec fn is_search_from(net: Network, at: Size, came_by: [Step?], waiting: [Size]) -> Bool {
  net.links.get(at) is some(link)
    and came_by.size == net.size
    and is_reached(came_by, link.second)
    and (link.first == link.second or not is_reached(came_by, link.first))
    and (every player in waiting { is_reached(came_by, player) })
    and every player, way_in in came_by {
      if way_in is some(step) {
        is_step(net, step)
          and step.to == player
          and (step.link == at or is_reached(came_by, step.from))
      }
    }
}

// If the search has reached this player, it has also reached everyone who is one step on.
spec fn is_searched(exits: [List<Step>], came_by: [Step?], player: Int) -> Bool {
  if is_reached(came_by, player) and exits.get(player) is some(steps) {
    every step in steps { is_reached(came_by, step.to) }
  }
}

proof fn search_missed_nobody(
  net: Network,
  exits: [List<Step>],
  came_by: [Step?],
  from: Size,
  to: Size,
) {
  require came_by.size == net.size
    and from < net.size
    and to < net.size
    and came_by[from] is not none
  require every player in 0..net.size { is_searched(exits, came_by, player) }
  claim if has_exits_for(net.links, exits) and has_chain(net, from, to) { came_by[to] is not none }

  prove if has_exits_for(net.links, exits) {
    has_no_way_out(net, came_by.map(way_in => way_in is not none))
  }
}

spec fn is_way_back(came_by: [Step?], start: Size, steps: [Step]) -> Bool {
  every at, step in steps {
    came_by.get(step.to) == some(some(step))
      and step.to == if at == 0 { start } else { steps[at - 1].from }
  }
}

// A way back that passed someone twice would go round for ever, and never get to its start.
proof fn way_back_has_no_repeat(came_by: [Step?], start: Size, steps: [Step]) {
  require is_way_back(came_by, start, steps)
  require every at, step in steps { (step.from == start) == (at == steps.size - 1) }
  claim steps.all_distinct(step => step.to)
}

// Everyone on a contradiction is flagged.
pub proof fn contradiction_is_a_loop(net: Network, circle: [Step]) {
  require is_contradiction(net, circle)
  claim every step in circle { is_in_loop(net, step.from) and is_in_loop(net, step.to) }

  prove every at in 0..circle.size {
    has_chain(net, circle[0].to, circle[at].to) and has_chain(net, circle[at].to, circle[0].from)
  } by {
    steps_make_a_chain(net, circle, 0, at)                // from the uneven game to this player
    steps_make_a_chain(net, circle, at, circle.size - 1)  // and on round to that game
  }
}

proof fn steps_make_a_chain(net: Network, circle: [Step], from: Int, to: Int) {
  require is_contradiction(net, circle) and 0 <= from <= to < circle.size
  claim has_chain(net, circle[from].to, circle[to].to)

  if from < to { steps_make_a_chain(net, circle, from, to - 1) }
}
