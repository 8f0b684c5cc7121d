import ./loops { find_loops }
import ./network { Link, network_of }

fn circles_in(size: Size, results: Str) -> List<Text> {
  net = network_of(size, results)
  find_circles(net).map(
    circle => circle
      .map(step => {
        "{Char(u8('a' + step.from))}{if net.links[step.link].is_even { "=" } else { ">" }}"
      })
      .join("")
  )
}

fn cures_in(size: Size, results: Str) -> List<Text> {
  net = network_of(size, results)
  find_cures(net, find_circles(net)).map(at => Text(results.words().list()[at]))
}

expect circles_in(3, "a>b b>c a>c").is_empty()
expect circles_in(3, "a=b b=c a=c").is_empty()

test "a circle is found once, without the results that only hang off it" {
  expect circles_in(5, "a>b b>c c>a c=d d>e") == ["a>b>c>"]
}

test "the shortest circle comes first" {
  expect circles_in(5, "b=a b=c c=d d=e a>e b>d") == ["b>d=c=", "a>e=d=c=b="]
}

test "a result only cures a loop if there's no other way round" {
  expect cures_in(3, "a>b b=c c>a") == ["a>b", "b=c", "c>a"]
  expect cures_in(4, "a=b b=c a=d d=c a>c") == ["a>c"]
  expect cures_in(5, "a>b b>c c>a c>d d>e e>c").is_empty()
}

type Verdict = unplayed | even | first_stronger | second_stronger

// Gives each of the ten pairs among five players its verdict.
fn club_of_five(verdicts: [Verdict; 10]) -> Network {
  var links = List<Link>(), pair = 0
  for first in 0..5 {
    for second in 0..first {
      match verdicts[pair] {
        :unplayed => {}
        :even => links.push(Link { first, second, is_even: true })
        :first_stronger => links.push(Link { first, second, is_even: false })
        :second_stronger => links.push(Link { first: second, second: first, is_even: false })
      }

      pair += 1
    }
  }

  Network { size: 5, links }
}

test "every loop has a circle, and every circle is a real contradiction" (verdicts: [Verdict; 10]) {
  net = club_of_five(verdicts)
  (loop_of, circles) = (find_loops(net), find_circles(net))
  for own in loop_of {
    expect own is none or circles.any(circle => loop_of[circle[0].from] == own)
  }

  for circle in circles {
    expect not net.links[circle[0].link].is_even
    for at, step in circle {
      link = net.links[step.link]
      expect step.to == circle[(at + 1) % circle.size].from
      expect (step.from, step.to) == (link.first, link.second)
        or (link.is_even and (step.to, step.from) == (link.first, link.second))
    }
  }
}

// The fewest results in a chain between two players, or none if there's no chain.
fn shortest_chain(net: Network, from: Size, to: Size) -> Int? {
  var ends: List<Size> = [from]
  for length in 0..net.size {
    if ends.has(to) { return length }
    ends = net.links.filter(link => ends.has(link.first)).map(link => link.second)
      + net.links.filter(link => link.is_even and ends.has(link.second)).map(link => link.first)
  }

  none
}

test "each denied result is on a circle that's as short as any" (verdicts: [Verdict; 10]) {
  net = club_of_five(verdicts)
  for at, link in net.links {
    if link.is_even { continue }
    own = find_circles(net).filter(circle => circle.any(step => step.link == at))
    expect own.map(circle => circle.size - 1).min() == shortest_chain(net, link.second, link.first)
  }
}

// Five players are too few for two separate loops.
test "the cures are just the results without which nobody is flagged" (verdicts: [Verdict; 10]) {
  net = club_of_five(verdicts)
  circles = find_circles(net)
  if circles.is_empty() { return }
  for at, link in net.links {
    rest = Network { size: 5, links: net.links.filter(other => other != link) }
    expect find_cures(net, circles).has(at) == find_loops(rest).all(own => own is none)
  }
}
