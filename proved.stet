// This file is only here for its proofs, and the package's users can't import it. It shows that the
// claims about single calls add up to the spec's promises about a whole plan.

import ./leveling { Link, Node, Transfer, can_be_leveled, is_level, plan }
import ./rounds { is_allowed, received, sent }

pub fn all_rounds(nodes: [Node], links: [Link]) -> List<List<Transfer>> {
  claim succeeds == can_be_leveled(nodes, links)

  // No round sends more than a node holds or a link can carry.
  claim if succeeds {
    every at, round in result { is_allowed(round, loads_after(nodes, result[..at]), links) }
  }

  // The total load never changes.
  claim if succeeds {
    every count in 0..=result.size {
      loads_after(nodes, result[..count]).sum() == nodes.sum(node => node.load)
    }
  }

  // After the last round, every node is within one unit of its share.
  claim if succeeds { is_level(loads_after(nodes, result), nodes, links) }

  var rounds = plan(nodes, links), done = List<List<Transfer>>()
  spec targets = rounds.targets
  while rounds.next() is some(round) {
    decreases rounds.units_left()
    invariant rounds.links == links and rounds.targets == targets
    invariant rounds.loads == loads_after(nodes, done)
    invariant every at, each in done { is_allowed(each, loads_after(nodes, done[..at]), links) }
    invariant every count in 0..=done.size {
      loads_after(nodes, done[..count]).sum() == nodes.sum(node => node.load)
    }

    done.push(round)
  }

  done
}

// What each node holds once these rounds have been carried out.
spec fn loads_after(nodes: [Node], rounds: [List<Transfer>]) -> [Int] {
  last = rounds.last() else return nodes.map(node => node.load)
  before = loads_after(nodes, rounds[..rounds.size - 1])
  range_list(0, before.size).map(node => before[node] - sent(last, node) + received(last, node))
}
