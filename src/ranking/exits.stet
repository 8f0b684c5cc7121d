// The ways on from each player, for the searches that follow chains of results.
import ./network { Link, Network }

// One result, taken from a player to someone who is even with them or weaker.
pub data Step { link: Size, from: Size, to: Size }

// The steps that can be taken from each player.
pub fn exits_of(net: Network, without: Size? = none) -> List<List<Step>> {
  claim are_exits(net, result)
  claim if without is none { has_exits_for(net.links, result) }

  var exits = List.filled(net.size, List<Step>())
  for at, link in net.links {
    if without == at { continue }
    exits[link.first].push(Step { link: at, from: link.first, to: link.second })
    if link.is_even {
      exits[link.second].push(Step { link: at, from: link.second, to: link.first })
    }
  }

  exits
}

// ## What the claims mean

pub spec fn is_step(net: Network, step: Step) -> Bool {
  net.links.get(step.link) is some(link)
    and ((step.from == link.first and step.to == link.second)
      or (link.is_even and step.from == link.second and step.to == link.first))
}

pub spec fn are_exits(net: Network, exits: [List<Step>]) -> Bool {
  exits.size == net.size and every player, steps in exits {
    every step in steps { is_step(net, step) and step.from == player }
  }
}

pub spec fn has_exits_for(links: [Link], exits: [List<Step>]) -> Bool {
  every link in links {
    has_exit(exits, link.first, link.second)
      and (if link.is_even { has_exit(exits, link.second, link.first) })
  }
}

spec fn has_exit(exits: [List<Step>], from: Size, to: Size) -> Bool {
  exits.get(from) is some(steps) and any step in steps { step.to == to }
}
