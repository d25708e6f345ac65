// Decides how many units each node should end up with.

part proofs/shares

import ./network { Node, Problem, are_valid_nodes }

type Totals { load: Int = 0, capacity: Int = 0 }

// A node's exact share is `whole`, plus `remainder` divided by its group's capacity.
type Share { whole: Int, remainder: Int }

// Returns each node's share of its group's load, rounded up or down so that a group's targets add
// up to its load.
pub fn find_targets(nodes: [Node], groups: [Size]) -> List<Int> fails Problem {
  proved require are_valid_nodes(nodes), groups.size == nodes.size
  proved require every group in groups { group < nodes.size }
  claim never panics
  claim terminates
  claim fails == any at, node in nodes {
    node.load > 0 and group_capacity(nodes, groups, groups[at]) == 0
  }

  claim if fails problem {
    problem is :no_capacity(at)
      and at < nodes.size
      and nodes[at].load > 0
      and group_capacity(nodes, groups, groups[at]) == 0
      and every i in 0..at {
        nodes[i].load == 0 or group_capacity(nodes, groups, groups[i]) != 0
      }
  }

  claim if succeeds {
    result.size == nodes.size and every at, node in nodes {
      result[at] >= 0
        and is_near_share(
          result[at],
          node.capacity,
          group_load(nodes, groups, groups[at]),
          group_capacity(nodes, groups, groups[at]),
        )
    }
  }

  claim if succeeds {
    every group in 0..nodes.size {
      group_sum(result, groups, group) == group_load(nodes, groups, group)
    }
  }

  totals = add_up(nodes, groups)
  for at, node in nodes {
    if node.load > 0 and totals[groups[at]].capacity == 0 { fail :no_capacity(at) }
  }

  prove every at, node in nodes { node.capacity <= totals[groups[at]].capacity } by {
    member_is_within_group(nodes, groups, at)
  }

  shares = List.filled_by(nodes.size, at => share_of(nodes[at].capacity, totals[groups[at]]))
  var targets = shares.map(share => share.whole)
  prove every group, total in totals {
    0
      <= total.load - group_sum(targets, groups, group)
      <= fractions_in(range_list(0, nodes.size), shares, groups, group)
  } by {
    spare_units_fit(nodes, shares, groups, group)
  }

  var spare = totals.map(total => total.load)
  for at, share in shares {
    invariant spare.size == totals.size and every group, total in totals {
      spare[group]
        == total.load
          - range_list(0, at).sum(i => if groups.get(i) == group { targets[i] } else { 0 })
    }

    spare[groups[at]] -= share.whole
  }

  order = rounding_order(nodes, shares)
  prove every group in 0..nodes.size {
    fractions_in(order, shares, groups, group)
      == fractions_in(range_list(0, nodes.size), shares, groups, group)
  }

  for turn, at in order {
    invariant targets.size == shares.size and spare.size == totals.size
    invariant every later in turn..order.size {
      targets[order[later]] == shares[order[later]].whole
    }

    invariant every group, total in totals {
      group_sum(targets, groups, group) + spare[group] == total.load
    }

    // Each spare unit still has a node to go to, so none is left at the end.
    invariant every group, count in spare {
      0 <= count <= fractions_in(order[turn..], shares, groups, group)
    }

    // Only a share that has a fraction is rounded up, so no target is a whole unit away.
    invariant every node, share in shares {
      targets[node] == share.whole or (share.remainder > 0 and targets[node] == share.whole + 1)
    }

    if shares[at].remainder > 0 and spare[groups[at]] > 0 {
      proof one_amount_changes(targets, groups, at, shares[at].whole + 1)
      targets[at] = shares[at].whole + 1
      spare[groups[at]] -= 1
    }
  }

  targets
}

// Returns the totals of each group, at the position that names it.
fn add_up(nodes: [Node], groups: [Size]) -> List<Totals> {
  proved require are_valid_nodes(nodes), groups.size == nodes.size
  proved require every group in groups { group < nodes.size }
  claim never panics
  claim result.size == nodes.size
  claim every group, total in result {
    total.load == group_load(nodes, groups, group)
      and total.load >= 0
      and total.capacity == group_capacity(nodes, groups, group)
      and total.capacity >= 0
  }

  var totals = List.filled(nodes.size, Totals {})
  for at, node in nodes {
    invariant totals.size == nodes.size
    invariant every group, total in totals {
      total.load >= 0
        and total.load
          == range_list(0, at).sum(i => if groups[i] == group { nodes[i].load } else { 0 })
    }

    invariant every group, total in totals {
      total.capacity >= 0
        and total.capacity
          == range_list(0, at).sum(i => if groups[i] == group { nodes[i].capacity } else { 0 })
    }

    proof group_is_within_network(nodes, groups, groups[at], at + 1)
    totals[groups[at]].load += node.load
    totals[groups[at]].capacity += node.capacity
  }

  totals
}

fn share_of(capacity: Int, group: Totals) -> Share {
  proved require 0 <= capacity <= group.capacity, group.load >= 0
  claim never panics
  claim is_share(result, capacity, group.load, group.capacity)

  if group.capacity == 0 { return Share { whole: 0, remainder: 0 } }
  product = i128(group.load) * capacity
  Share { whole: Int(product / group.capacity), remainder: Int(product % group.capacity) }
}

// Returns the nodes in the order in which they're offered a spare unit. Those that already hold it
// come first, so that a level network stays as it is. After that, the larger fraction wins.
fn rounding_order(nodes: [Node], shares: [Share]) -> List<Int> {
  proved require shares.size == nodes.size, every share in shares { share.remainder >= 0 }
  claim never panics
  claim is_permutation(result, range_list(0, nodes.size))
  claim every at in result { 0 <= at < nodes.size }
  claim every j in 0..result.size {
    every i in 0..j { result[i] != result[j] }
  }

  var order = List.filled_by(nodes.size, at => at)
  order.sort_by(at => (nodes[at].load <= shares[at].whole, -shares[at].remainder))
  order
}

// Whether `amount` is less than one unit from `total_load * capacity / total_capacity`.
pub spec fn is_near_share(
  amount: Int,
  capacity: Int,
  total_load: Int,
  total_capacity: Int,
) -> Bool {
  if total_capacity == 0 { return amount == 0 }
  (amount - 1) * total_capacity < total_load * capacity < (amount + 1) * total_capacity
}

pub spec fn group_load(nodes: [Node], groups: [Size], group: Int) -> Int {
  range_list(0, nodes.size).sum(i => if groups.get(i) == group { nodes[i].load } else { 0 })
}

pub spec fn group_capacity(nodes: [Node], groups: [Size], group: Int) -> Int {
  range_list(0, nodes.size).sum(i => if groups.get(i) == group { nodes[i].capacity } else { 0 })
}

pub spec fn group_sum(amounts: [Int], groups: [Size], group: Int) -> Int {
  range_list(0, amounts.size).sum(i => if groups.get(i) == group { amounts[i] } else { 0 })
}
