// Puts the players who aren't in a loop on the rungs of a ladder. The top rung is number 1.
import ./loops { has_chain, has_no_way_out, is_in_loop }
import ./network { Link, Network }

// The rungs that the results leave open for a player.
pub data Span { highest: Int, lowest: Int }

// We take the middle. Otherwise a beginner who had only outplayed another would be on the top rung.
pub fn Span.rung(self) -> Int { (@highest + @lowest).floor_div(2) }

// `loop_of` is what `find_loops` gave.
pub fn find_spans(net: Network, loop_of: [Size?]) -> List<Span?> {
  proved require loop_of.size == net.size
  proved require every player in 0..net.size {
    (loop_of[player] is not none) == is_in_loop(net, player)
  }

  // Everyone is ranked, apart from those in a loop.
  claim result.size == net.size
  claim every player in 0..net.size { (result[player] is none) == is_in_loop(net, player) }

  // Even players share a rung.
  claim every link in net.links {
    if link.is_even and result[link.first] is some(one) and result[link.second] is some(other) {
      one == other
    }
  }

  // A stronger player is above the weaker one, and above everyone whom a chain leads to from there.
  claim every link in net.links {
    every player in 0..net.size {
      if not link.is_even
          and has_chain(net, link.second, player)
          and result[link.first] is some(upper)
          and result[player] is some(lower) {
        upper.rung() < lower.rung()
      }
    }
  }

  highest = settle(net, loop_of, List.filled(net.size, 1), :down)
  lowest = settle(net, loop_of, at_the_foot(loop_of, highest), :up)
  List.filled_by(net.size, player => {
    if loop_of[player] is not none { return none }
    some(Span { highest: highest[player], lowest: lowest[player] })
  })
}

// Puts the ranked players on the last rung, and those in a loop below it, since they take up none.
fn at_the_foot(loop_of: [Size?], highest: [Int]) -> List<Int> {
  var last_rung = 1
  for player, own_loop in loop_of {
    if own_loop is none { last_rung = max(last_rung, highest[player]) }
  }

  loop_of.map(own_loop => if own_loop is none { last_rung } else { last_rung + 1 })
}

type Direction = down | up

// Moves the players from the rungs that they start on, in one direction, until they fit every
// result. This ends, since the players in a loop can all be level.
fn settle(
  net: Network,
  loop_of: [Size?],
  take start: List<Int>,
  direction: Direction,
) -> List<Int> {
  require loop_of.size == net.size and start.size == net.size
  claim result.size == net.size
  claim every link in net.links { fits(link, loop_of, result) }
  claim every from in 0..net.size {
    every to in 0..net.size {
      if has_chain(net, from, to) { result[from] <= result[to] }
    }
  }

  var rung_of = start
  while not net.links.all(link => fits(link, loop_of, rung_of)) {
    for link in net.links {
      if not fits(link, loop_of, rung_of) {
        make_fit(link, gap(link, loop_of), direction, edit rung_of)
      }
    }
  }

  prove every from in 0..net.size {
    has_no_way_out(net, rung_of.map(rung => rung >= rung_of[from]))
  }

  rung_of
}

// A loop takes up no rung of its own.
fn gap(link: Link, loop_of: [Size?]) -> Int {
  if link.is_even or loop_of[link.first] is not none { 0 } else { 1 }
}

fn fits(link: Link, loop_of: [Size?], rung_of: [Int]) -> Bool {
  (first, second) = (rung_of[link.first], rung_of[link.second])
  if link.is_even { first == second } else { first + gap(link, loop_of) <= second }
}

fn make_fit(link: Link, rungs_apart: Int, direction: Direction, edit rung_of: List<Int>) {
  is_turned = rung_of[link.first] < rung_of[link.second]
  (too_low, too_high) = if is_turned {
    (link.second, link.first)
  } else {
    (link.first, link.second)
  }

  match direction {
    :down => rung_of[too_high] = rung_of[too_low] + rungs_apart
    :up => rung_of[too_low] = rung_of[too_high] - rungs_apart
  }
}
