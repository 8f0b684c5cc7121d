import ./network { network_of }

// Writes a letter for each player's loop, and a dot for a player who is in none.
fn flags(size: Size, results: Str) -> Text {
  found = find_loops(network_of(size, results))
  found
    .map(own => if own is none { "." } else { "{Char(u8('a' + (found.find(own) else 0)))}" })
    .join("")
}

expect flags(0, "") == ""
expect flags(4, "a>b b>c a>c c=d") == "...."

test "bands that are each stronger than the next make a loop" {
  expect flags(3, "a>b b>c c>a") == "aaa"
  expect flags(4, "a=b c=d a>c d>b") == "aaaa"
}

test "an uneven game within a band flags all of that band" {
  expect flags(4, "a=b b=c a>c c=d") == "aaaa"
}

test "those who are only above, below or between loops aren't flagged" {
  expect flags(5, "a>b b>c c>d d>b d>e") == ".bbb."
  expect flags(7, "a>b b>c c>a c>d d>e e=f f=g g>e") == "aaa.eee"
}
