// Why the routing is always given room for the spare units, and why what it absorbs is level.
// Then why doing the job that a deadline is given is the same as leveling the network.

part of leveling

spec fn are_shares(shares: [Share], nodes: [Node], links: [Link]) -> Bool {
  shares.size == nodes.size and every at, node in nodes {
    is_share(
      shares[at],
      node.capacity,
      connected_load(nodes, links, at),
      connected_capacity(nodes, links, at),
    )
  }
}

proof fn spare_units_add_up(nodes: [Node], node_groups: [Size], shares: [Share], surplus: [Int]) {
  require shares.size == nodes.size, surplus.size == nodes.size
  require every node, amount in surplus { amount == nodes[node].load - shares[node].whole }
  claim every group in 0..nodes.size {
    group_sum(surplus, node_groups, group)
      == group_load(nodes, node_groups, group)
        - group_sum(shares.map(share => share.whole), node_groups, group)
  }
}

proof fn targets_are_level(
  nodes: [Node],
  links: [Link],
  shares: [Share],
  absorbed: [Int],
  heights: [Int],
  targets: [Int],
) {
  require are_shares(shares, nodes, links), targets.size == nodes.size
  require highest_absorb(absorbed, shares.map(share => share.room()), heights, 0)
  require every node, target in targets { target == shares[node].whole + absorbed[node] }
  claim is_level(targets, nodes, links) and is_rounded_by(heights, targets, nodes, links)
}

proof fn targets_add_up(
  nodes: [Node],
  node_groups: [Size],
  surplus: [Int],
  absorbed: [Int],
  targets: [Int],
) {
  require surplus.size == nodes.size, absorbed.size == nodes.size, targets.size == nodes.size
  require every node, target in targets {
    target == nodes[node].load - surplus[node] + absorbed[node]
  }

  claim every group in 0..nodes.size {
    group_sum(targets, node_groups, group)
      == group_load(nodes, node_groups, group)
        - group_sum(surplus, node_groups, group)
        + group_sum(absorbed, node_groups, group)
  }
}

// Whether these are the connected groups and each node's share, with room for what's rounded off.
spec fn is_shared_out(node_groups: [Size], shares: [Share], nodes: [Node], links: [Link]) -> Bool {
  node_groups.size == nodes.size
    and are_valid_nodes(nodes)
    and are_valid_links(links, nodes.size)
    and are_shares(shares, nodes, links)
    and (every share in shares { share.whole + share.room() <= Int.max_value() })
    and (every node, group in node_groups {
      group < nodes.size and are_connected(links, node, group)
    })
    and (every a in 0..nodes.size {
      every b in 0..nodes.size {
        (node_groups[a] == node_groups[b]) == are_connected(links, a, b)
      }
    })
    and (every link in links {
      link.limit == 0 or node_groups[link.a] == node_groups[link.b]
    })
    and every group in 0..nodes.size {
      0
        <= group_load(nodes, node_groups, group)
          - group_sum(shares.map(share => share.whole), node_groups, group)
        <= group_sum(shares.map(share => share.room()), node_groups, group)
    }
}

// Whether a job begins with these nodes, and may end with just the loads that are level and hold
// what the ordinary plan keeps.
spec fn is_job_of(whole: Job, nodes: [Node], links: [Link]) -> Bool {
  whole.is_valid()
    and whole.links == links
    and whole.loads == nodes.map(node => node.load)
    and whole.reserves == nodes.map(node => min(node.reserve, node.load))
    and every other: Loads {
      (is_level(other.loads, nodes, links)
          and holds_reserves(other.loads, ordinary_reserves(nodes, links)))
        == whole.may_end_with(other.loads)
    }
}

spec fn is_least(least: [Int], shares: [Share], nodes: [Node], links: [Link]) -> Bool {
  least.size == nodes.size and shares.size == nodes.size and every at, share in shares {
    least[at] == max(share.whole, ordinary_reserves(nodes, links)[at])
  }
}

proof fn reserves_are_within_shares(shares: [Share], nodes: [Node], links: [Link]) {
  require are_valid_nodes(nodes), are_shares(shares, nodes, links)
  claim every at, kept in ordinary_reserves(nodes, links) {
    0 <= kept <= min(nodes[at].reserve, nodes[at].load)
      and kept <= shares[at].whole + shares[at].room()
  }
}

// The ordinary plan's targets show that a group has enough for all that its nodes must end with.
proof fn groups_have_enough(
  least: [Int],
  node_groups: [Size],
  shares: [Share],
  nodes: [Node],
  links: [Link],
) {
  require is_shared_out(node_groups, shares, nodes, links), is_least(least, shares, nodes, links)
  claim every group in 0..nodes.size {
    group_sum(least, node_groups, group) <= group_load(nodes, node_groups, group)
  } by {
    if ordinary_targets(nodes, links) is some(ordinary) {
      targets = ordinary.loads
      prove every at, amount in least { amount <= targets[at] }
      prove group_sum(least, node_groups, group) <= group_sum(targets, node_groups, group)
      if node_groups.find(group) is some(node) {
        prove connected_sum(targets, links, node) == group_sum(targets, node_groups, group)
        prove connected_load(nodes, links, node) == group_load(nodes, node_groups, group)
      }
    } else {
      prove least == shares.map(share => share.whole)
    }
  }
}

proof fn shares_make_a_job(
  whole: Job,
  node_groups: [Size],
  shares: [Share],
  nodes: [Node],
  links: [Link],
) {
  require is_shared_out(node_groups, shares, nodes, links)
  require whole.links == links, whole.loads == nodes.map(node => node.load)
  require whole.reserves == nodes.map(node => min(node.reserve, node.load))
  require is_least(whole.least, shares, nodes, links), whole.room.size == nodes.size
  require every at, share in shares {
    whole.least[at] + whole.room[at] == share.whole + share.room()
  }

  claim can_split(whole, node_groups) and is_job_of(whole, nodes, links)

  reserves_are_within_shares(shares, nodes, links)
  groups_have_enough(whole.least, node_groups, shares, nodes, links)
  prove every group in 0..nodes.size {
    group_sum(whole.loads, node_groups, group) == group_load(nodes, node_groups, group)
  }
}

proof fn ordinary_ends_highest(
  whole: Job,
  targets: [Int],
  heights: [Int],
  nodes: [Node],
  links: [Link],
) {
  require is_job_of(whole, nodes, links), is_level(targets, nodes, links)
  require is_rounded_by(heights, targets, nodes, links)
  require holds_reserves(targets, ordinary_reserves(nodes, links))
  claim whole.may_end_with(targets) and ends_highest(whole, targets, heights)

  prove every other: Plan {
    if whole.is_done_by(other.rounds) {
      every node, load in held_after(whole.loads, other.rounds) {
        load * heights[node] <= targets[node] * heights[node]
      }
    }
  } by {
    ends = Loads { loads: held_after(whole.loads, other.rounds) }
    prove whole.may_end_with(ends.loads)
  }
}

proof fn job_is_to_level(whole: Job, nodes: [Node], links: [Link]) {
  require is_job_of(whole, nodes, links)
  claim every other: Plan {
    whole.is_done_by(other.rounds) == levels(other.rounds, nodes, links)
  } by {
    ends = Loads { loads: held_after(whole.loads, other.rounds) }
    prove whole.may_end_with(ends.loads)
      == (is_level(ends.loads, nodes, links)
        and holds_reserves(ends.loads, ordinary_reserves(nodes, links)))
  }
}

internal proof fn less_can_be_leveled(lighter: [Node], nodes: [Node], links: [Link]) {
  require can_be_leveled(nodes, links), lighter.size == nodes.size
  require every at, node in lighter {
    0 <= node.load <= nodes[at].load and node.capacity == nodes[at].capacity and node.reserve >= 0
  }

  claim can_be_leveled(lighter, links)

  prove are_valid_nodes(lighter)
  prove every at in 0..nodes.size {
    connected_capacity(lighter, links, at) == connected_capacity(nodes, links, at)
  }
}
