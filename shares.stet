// Works out each node's share of its group's load.

part proofs/shares

import ./network { Node, Problem, are_valid_nodes }

type Totals { load: Int = 0, capacity: Int = 0 }

// A node's exact share is `whole`, plus `remainder` divided by its group's capacity.
pub data Share { whole: Int, remainder: Int }

// How much a node may end with beyond `whole`. Only a share that has a fraction can be rounded up.
pub fn Share.room(self) -> Int { Int(@remainder > 0) }

// Which shares are rounded up is left to the routing.
pub fn find_shares(nodes: [Node], groups: [Size]) -> List<Share> fails Problem {
  proved require are_valid_nodes(nodes), groups.size == nodes.size
  proved require every group in groups { group < nodes.size }
  claim never panics
  claim terminates
  claim fails == any at, node in nodes {
    node.load > 0 and group_capacity(nodes, groups, groups[at]) == 0
  }

  claim if fails problem {
    problem is :no_capacity(at)
      and at < nodes.size
      and nodes[at].load > 0
      and group_capacity(nodes, groups, groups[at]) == 0
      and every i in 0..at {
        nodes[i].load == 0 or group_capacity(nodes, groups, groups[i]) != 0
      }
  }

  claim if succeeds {
    result.size == nodes.size and every at, node in nodes {
      is_share(
        result[at],
        node.capacity,
        group_load(nodes, groups, groups[at]),
        group_capacity(nodes, groups, groups[at]),
      )
    }
  }

  // There are at least as many fractions in a group as units that were rounded off.
  claim if succeeds {
    every group in 0..nodes.size {
      0
        <= group_load(nodes, groups, group)
          - group_sum(result.map(share => share.whole), groups, group)
        <= group_sum(result.map(share => share.room()), groups, group)
    }
  }

  totals = add_up(nodes, groups)
  for at, node in nodes {
    if node.load > 0 and totals[groups[at]].capacity == 0 { fail :no_capacity(at) }
  }

  prove every at, node in nodes { node.capacity <= totals[groups[at]].capacity }

  shares = List.filled_by(nodes.size, at => share_of(nodes[at].capacity, totals[groups[at]]))
  prove every group in 0..nodes.size {
    0
      <= group_load(nodes, groups, group)
        - group_sum(shares.map(share => share.whole), groups, group)
      <= group_sum(shares.map(share => share.room()), groups, group)
  } by {
    spare_units_fit(nodes, shares, groups, group)
    fractions_are_room(shares, groups, group)
  }

  shares
}

// Returns the totals of each group, at the position that names it.
fn add_up(nodes: [Node], groups: [Size]) -> List<Totals> {
  proved require are_valid_nodes(nodes), groups.size == nodes.size
  proved require every group in groups { group < nodes.size }
  claim never panics
  claim result.size == nodes.size
  claim every group, total in result {
    total.load == group_load(nodes, groups, group)
      and total.load >= 0
      and total.capacity == group_capacity(nodes, groups, group)
      and total.capacity >= 0
  }

  var totals = List.filled(nodes.size, Totals {})
  for at, node in nodes {
    invariant totals.size == nodes.size
    invariant every group, total in totals {
      total.load >= 0
        and total.load
          == range_list(0, at).sum(i => if groups[i] == group { nodes[i].load } else { 0 })
    }

    invariant every group, total in totals {
      total.capacity >= 0
        and total.capacity
          == range_list(0, at).sum(i => if groups[i] == group { nodes[i].capacity } else { 0 })
    }

    proof group_is_within_network(nodes, groups, groups[at], at + 1)
    totals[groups[at]].load += node.load
    totals[groups[at]].capacity += node.capacity
  }

  totals
}

fn share_of(capacity: Int, group: Totals) -> Share {
  proved require 0 <= capacity <= group.capacity, group.load >= 0
  claim never panics
  claim is_share(result, capacity, group.load, group.capacity)

  if group.capacity == 0 { return Share { whole: 0, remainder: 0 } }
  product = i128(group.load) * capacity
  Share { whole: Int(product / group.capacity), remainder: Int(product % group.capacity) }
}

pub spec fn is_share(share: Share, capacity: Int, total_load: Int, total_capacity: Int) -> Bool {
  if total_capacity == 0 { return share.whole == 0 and share.remainder == 0 }
  share.whole * total_capacity + share.remainder == total_load * capacity
    and 0 <= share.remainder < total_capacity
    and 0 <= share.whole <= total_load
    and (share.remainder == 0 or share.whole < total_load)
}

// Whether `amount` is less than one unit from `total_load * capacity / total_capacity`.
pub spec fn is_near_share(
  amount: Int,
  capacity: Int,
  total_load: Int,
  total_capacity: Int,
) -> Bool {
  if total_capacity == 0 { return amount == 0 }
  (amount - 1) * total_capacity < total_load * capacity < (amount + 1) * total_capacity
}

pub spec fn group_load(nodes: [Node], groups: [Size], group: Int) -> Int {
  range_list(0, nodes.size).sum(i => if groups.get(i) == group { nodes[i].load } else { 0 })
}

pub spec fn group_capacity(nodes: [Node], groups: [Size], group: Int) -> Int {
  range_list(0, nodes.size).sum(i => if groups.get(i) == group { nodes[i].capacity } else { 0 })
}

pub spec fn group_sum(amounts: [Int], groups: [Size], group: Int) -> Int {
  range_list(0, amounts.size).sum(i => if groups.get(i) == group { amounts[i] } else { 0 })
}
