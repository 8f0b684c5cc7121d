// Reads results such as "a=b b>c", among players who are named from a onward.
pub fn network_of(size: Size, results: Str) -> Network {
  links = results.words().list().map(word => Link {
    first: Size(word[0] - 'a'),
    second: Size(word[2] - 'a'),
    is_even: word[1] == '=',
  })

  Network { size, links }
}

test "a chain of even games makes one band, and an uneven game joins nobody" {
  [a, b, c, d, e, f] = network_of(6, "a=b c=d d>e d=b").bands() else panic("there are six")
  expect a == b and b == c and c == d
  expect Set.of([a, e, f]).size == 3
}
