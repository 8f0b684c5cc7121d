import ./loops { find_loops }
import ./network { network_of }

fn spans(size: Size, results: Str) -> List<Span?> {
  net = network_of(size, results)
  find_spans(net, find_loops(net))
}

// Writes each player's rung, or a dot if they have none.
fn rungs(size: Size, results: Str) -> Text {
  spans(size, results)
    .map(found => if found is some(span) { "{span.rung()}" } else { "." })
    .join("")
}

expect rungs(0, "") == ""
expect rungs(4, "c>d a=b b>c") == "1123"

test "a band goes below the longest chain that's above it" {
  expect rungs(4, "a>d c>d b>c a>b") == "1234"
}

test "bands that haven't been compared can share a rung" {
  expect rungs(4, "a>b a>c b>d c>d") == "1223"
}

test "outplaying only the bottom band doesn't put a player on top" {
  expect rungs(5, "a>b b>c c>d e>d") == "12342"
  expect spans(5, "a>b b>c c>d e>d")[4] == Span { highest: 1, lowest: 3 }
}

test "a loop has no rung, and the bands around it keep their order" {
  expect rungs(5, "a>b b>c c>d d>b d>e") == "1...2"
  expect rungs(3, "a=b b=c a>c") == "..."
}

test "a loop at the foot of the ladder neither adds a rung to a span nor takes one away" {
  // g is stronger than h, so it can't be on the last of the three rungs.
  below_all = spans(8, "a>b b>c c>d d>e e>f f>d a>h g>h")
  expect below_all[6..] == [Span { highest: 1, lowest: 2 }, Span { highest: 2, lowest: 3 }]

  // g is only stronger than the loop, so it can.
  expect spans(7, "a>b b>c a>g g>d d>e e>f f>d")[6] == Span { highest: 2, lowest: 3 }
}
