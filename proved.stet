// This file is only here for its proofs, and the package's users can't import it. It shows that the
// claims about single calls add up to the spec's promises about a whole plan.

part proofs/crossings

import ./job { Plan, crossings, held_after, never_overdrawn }
import ./leveling {
  Link, Loads, Node, Transfer, can_be_leveled, is_level, is_rounded_by, plan, can_be_level_by,
  kept_until, levels, ordinary_reserves, plan_by,
}
import ./network { joins }
import ./regions { one_move_loses_height, total_height }
import ./rounds {
  holds_reserves, is_allowed, is_held_up, received, sent, spares_reserves, units_in, uses_of,
}

// It may use no clock, random numbers or other port, so the same input gives the same rounds.
pub fn all_rounds(nodes: [Node], links: [Link]) -> List<List<Transfer>> uses nothing {
  // Every valid network gets a plan, and its rounds come to an end.
  claim never panics
  claim terminates
  claim succeeds == can_be_leveled(nodes, links)

  // No round sends more than a node holds or a link can carry.
  claim if succeeds {
    every at, round in result { is_allowed(round, loads_after(nodes, result[..at]), links) }
  }

  // A node only sends from what it held above its reserve.
  claim if succeeds {
    sends_above(kept_until(loads_after(nodes, result), nodes), result, nodes)
  }

  // No node is ever below its reserve, unless it started as low or ends as low. One that ends
  // below its reserve may drop that far at once, even if it's refilled later.
  claim if succeeds { never_dips(result, nodes) }

  // The total load never changes.
  claim if succeeds {
    every count in 0..=result.size {
      loads_after(nodes, result[..count]).sum() == nodes.sum(node => node.load)
    }
  }

  // After the last round, every node is within one unit of its share.
  claim if succeeds { is_level(loads_after(nodes, result), nodes, links) }

  // Units never go both ways between two nodes, even by different links or in different rounds. So
  // a link from a node to itself is never used.
  claim if succeeds { goes_one_way(result) }

  // Units go no further than they need to. No transfers could bring every node to within one unit
  // of its share with fewer crossings of a link, even if they ignored the limits and what each node
  // holds.
  claim if succeeds {
    every other: List<Transfer> {
      if follows_links(other, links)
          and is_level(moved(loads_after(nodes, []), other), nodes, links) {
        result.sum(round => units_in(round)) <= units_in(other)
      }
    }
  }

  // So a network that's already level gets no rounds.
  claim if succeeds and is_level(loads_after(nodes, []), nodes, links) { result.size == 0 }

  // No round is empty, and a link has at most one transfer in each.
  claim if succeeds {
    every round in result {
      round.size > 0 and every link in 0..links.size { uses_of(round, link) <= 1 }
    }
  }

  // No transfer is put off. In each earlier round, its link was full or its node sent all it may.
  claim if succeeds {
    every at, round in result {
      every each in round {
        was_held_up(
          result[..at],
          each.link,
          each.from,
          kept_until(loads_after(nodes, result), nodes),
          nodes,
          links,
        )
      }
    }
  }

  var rounds = plan(nodes, links), done = List<List<Transfer>>()
  spec targets = rounds.targets
  spec kept = rounds.reserves
  spec heights = rounds.slope()
  while rounds.next() is some(round) {
    decreases rounds.units_left()
    invariant rounds.links == links and rounds.targets == targets and rounds.is_ordinary()
    invariant rounds.loads == loads_after(nodes, done)
    invariant rounds.reserves == kept and sends_above(kept, done, nodes)
    invariant rounds.loads.sum() == nodes.sum(node => node.load)
    invariant every count in 0..done.size {
      loads_after(nodes, done[..count]).sum() == nodes.sum(node => node.load)
    }

    invariant rounds.slope() == heights and every earlier in done {
      every each in earlier {
        each.from < heights.size
          and each.to < heights.size
          and heights[each.from] > heights[each.to]
      }
    }

    // Each round so far kept the rules, which is what `next` claims of one round.
    invariant every at, each in done { is_allowed(each, loads_after(nodes, done[..at]), links) }

    // None was empty, or used a link twice.
    invariant every earlier in done {
      earlier.size > 0 and every link in 0..links.size { uses_of(earlier, link) <= 1 }
    }

    invariant every link, flow in rounds.unsent() {
      flow.amount == 0 or was_held_up(done, link, flow.from, kept, nodes, links)
    }

    invariant every at, earlier in done {
      every each in earlier {
        was_held_up(done[..at], each.link, each.from, kept, nodes, links)
      }
    }

    invariant done.sum(earlier => units_in(earlier))
      == total_height(loads_after(nodes, []), heights)
        - total_height(loads_after(nodes, done), heights)

    spec earlier_rounds = done
    proof height_lost(round, loads_after(nodes, done), heights)
    prove loads_after(nodes, done + [round]) == moved(loads_after(nodes, done), round)
    done.push(round)
    prove every count in 0..done.size { done[..count] == earlier_rounds[..count] }
  }

  prove every other: List<Transfer> {
    if follows_links(other, links)
        and is_level(moved(loads_after(nodes, []), other), nodes, links) {
      done.sum(round => units_in(round)) <= units_in(other)
    }
  } by {
    height_lost(other, loads_after(nodes, []), heights)
    targets_are_highest(
      Loads { loads: moved(loads_after(nodes, []), other) },
      targets,
      heights,
      nodes,
      links,
    )
  }

  prove if is_level(loads_after(nodes, []), nodes, links) { done.size == 0 } by {
    targets_are_highest(Loads { loads: loads_after(nodes, []) }, targets, heights, nodes, links)
    prove every at, round in done { units_in(round) > 0 }
  }

  done
}

// Does the same for a plan to a deadline.
pub fn all_rounds_by(nodes: [Node], links: [Link], deadline: Int) -> List<List<Transfer>>
    uses nothing {
  // A deadline is met whenever any plan that keeps the reserves could meet it.
  claim never panics
  claim terminates
  claim succeeds
    == (can_be_leveled(nodes, links)
      and 0 <= deadline <= 1000
      and can_be_level_by(deadline, nodes, links))

  // Every node is level by that round.
  claim if succeeds {
    result.size <= deadline and is_level(loads_after(nodes, result), nodes, links)
  }

  // No round sends more than a node holds or a link can carry.
  claim if succeeds {
    every at, round in result { is_allowed(round, loads_after(nodes, result[..at]), links) }
  }

  // A node only sends from what it held above its reserve.
  claim if succeeds {
    sends_above(kept_until(loads_after(nodes, result), nodes), result, nodes)
  }

  // No node is ever below its reserve, unless it started as low or ends as low. One that ends
  // below its reserve may drop that far at once, even if it's refilled later.
  claim if succeeds { never_dips(result, nodes) }

  // The total load never changes.
  claim if succeeds {
    every count in 0..=result.size {
      loads_after(nodes, result[..count]).sum() == nodes.sum(node => node.load)
    }
  }

  // No reserve gives way further than it does in the ordinary plan.
  claim if succeeds {
    holds_reserves(loads_after(nodes, result), ordinary_reserves(nodes, links))
  }

  // No plan that keeps the reserves and meets the same deadline has fewer crossings.
  claim if succeeds {
    every other: Plan {
      if other.rounds.size <= deadline and levels(other.rounds, nodes, links) {
        crossings(result) <= crossings(other.rounds)
      }
    }
  }

  // So a network that's already level gets no rounds.
  claim if succeeds and is_level(loads_after(nodes, []), nodes, links) { result.size == 0 }

  // No round is empty, and a link has at most one transfer in each.
  claim if succeeds {
    every round in result {
      round.size > 0 and every link in 0..links.size { uses_of(round, link) <= 1 }
    }
  }

  var rounds = plan_by(nodes, links, deadline), done = List<List<Transfer>>()
  spec first = rounds
  spec kept = rounds.reserves
  loop {
    decreases rounds.units_left()
    invariant identical(rounds, first.after(done.size)) and done.size <= deadline
    invariant rounds.links == links and rounds.targets == first.targets
    invariant rounds.loads == loads_after(nodes, done)
    invariant crossings(done) + rounds.units_left() == first.units_left()
      and crossings(done) >= done.size
    invariant every at, each in done { is_allowed(each, loads_after(nodes, done[..at]), links) }
    invariant rounds.reserves == kept and sends_above(kept, done, nodes)
    invariant rounds.loads.sum() == nodes.sum(node => node.load)
    invariant every count in 0..done.size {
      loads_after(nodes, done[..count]).sum() == nodes.sum(node => node.load)
    }

    invariant every earlier in done {
      earlier.size > 0
        and (every each in earlier { each.from != each.to })
        and every link in 0..links.size { uses_of(earlier, link) <= 1 }
    }

    spec following = rounds.advanced()
    round = rounds.next() else break
    prove identical(rounds, following)
    prove loads_after(nodes, done + [round]) == moved(loads_after(nodes, done), round)
    done.push(round)
  }

  proof rounds_level(Plan { rounds: done }, nodes, links)
  prove if is_level(loads_after(nodes, []), nodes, links) { done.size == 0 } by {
    rounds_level(Plan { rounds: [] }, nodes, links)
  }

  done
}

// A deadline is judged among all the plans that keep each reserve in full, or all that a node
// starts with. So with every reserve at 0, no plan is ruled out.
pub proof fn full_reserves_are_enough(other: Plan, nodes: [Node], links: [Link]) {
  spec loads = nodes.map(node => node.load)

  require can_be_leveled(nodes, links), is_level(held_after(loads, other.rounds), nodes, links)
  require every at, round in other.rounds {
    held = held_after(loads, other.rounds[..at])
    is_allowed(round, held, links)
      and spares_reserves(round, held, nodes.map(node => min(node.reserve, node.load)))
      and every each in round { each.from != each.to }
  }

  claim levels(other.rounds, nodes, links)

  prove every node, given in nodes {
    held_after(loads, other.rounds)[node] >= min(given.reserve, given.load)
  } by {
    never_overdrawn(other.rounds, links, node, given.load - min(given.reserve, given.load))
  }
}

proof fn rounds_level(done: Plan, nodes: [Node], links: [Link]) {
  spec ends = loads_after(nodes, done.rounds)

  require is_level(ends, nodes, links), holds_reserves(ends, ordinary_reserves(nodes, links))
  require sends_above(kept_until(ends, nodes), done.rounds, nodes)
  require every at, round in done.rounds {
    is_allowed(round, loads_after(nodes, done.rounds[..at]), links)
      and every each in round { each.from != each.to }
  }

  claim levels(done.rounds, nodes, links)

  loads_are_held(nodes, done.rounds)
}

proof fn loads_are_held(nodes: [Node], rounds: [List<Transfer>]) {
  decreases rounds.size
  claim loads_after(nodes, rounds) == held_after(nodes.map(node => node.load), rounds)

  if rounds.size > 0 { loads_are_held(nodes, rounds[..rounds.size - 1]) }
}

// What each node holds once these rounds have been carried out.
spec fn loads_after(nodes: [Node], rounds: [List<Transfer>]) -> [Int] {
  claim result.size == nodes.size

  last = rounds.last() else return nodes.map(node => node.load)
  moved(loads_after(nodes, rounds[..rounds.size - 1]), last)
}

spec fn moved(loads: [Int], transfers: [Transfer]) -> [Int] {
  range_list(0, loads.size)
    .map(node => loads[node] - sent(transfers, node) + received(transfers, node))
}

spec fn follows_links(transfers: [Transfer], links: [Link]) -> Bool {
  every each in transfers {
    each.amount >= 0
      and links.get(each.link) is some(link)
      and link.limit > 0
      and joins(link, each.from, each.to)
  }
}

spec fn goes_one_way(rounds: [List<Transfer>]) -> Bool {
  every first in rounds {
    every second in rounds {
      every out in first {
        every back in second { back.from != out.to or back.to != out.from }
      }
    }
  }
}

spec fn sends_above(kept: [Int], rounds: [List<Transfer>], nodes: [Node]) -> Bool {
  every at, round in rounds {
    spares_reserves(round, loads_after(nodes, rounds[..at]), kept)
  }
}

spec fn never_dips(rounds: [List<Transfer>], nodes: [Node]) -> Bool {
  every at, round in rounds {
    every node, given in nodes {
      left = loads_after(nodes, rounds[..at])[node] - sent(round, node)
      left >= given.reserve or left >= given.load or left >= loads_after(nodes, rounds)[node]
    }
  }
}

// Whether a node couldn't have sent more over a link in any of these rounds.
spec fn was_held_up(
  rounds: [List<Transfer>],
  link: Int,
  from: Int,
  kept: [Int],
  nodes: [Node],
  links: [Link],
) -> Bool {
  every at, round in rounds {
    is_held_up(round, link, from, loads_after(nodes, rounds[..at]), kept, links)
  }
}
