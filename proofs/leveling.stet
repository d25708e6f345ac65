// Why the routing is always given room for the spare units, and why what it keeps is level.

part of leveling

spec fn are_shares(shares: [Share], nodes: [Node], links: [Link]) -> Bool {
  shares.size == nodes.size and every at, node in nodes {
    is_share(
      shares[at],
      node.capacity,
      connected_load(nodes, links, at),
      connected_capacity(nodes, links, at),
    )
  }
}

proof fn spare_units_add_up(nodes: [Node], node_groups: [Size], shares: [Share], surplus: [Int]) {
  require shares.size == nodes.size, surplus.size == nodes.size
  require every node, amount in surplus { amount == nodes[node].load - shares[node].whole }
  claim every group in 0..nodes.size {
    group_sum(surplus, node_groups, group)
      == group_load(nodes, node_groups, group)
        - group_sum(shares.map(share => share.whole), node_groups, group)
  }
}

proof fn targets_are_level(
  nodes: [Node],
  links: [Link],
  shares: [Share],
  kept: [Int],
  heights: [Int],
  targets: [Int],
) {
  require are_shares(shares, nodes, links), targets.size == nodes.size
  require highest_keep(kept, shares.map(share => share.room()), heights, 0)
  require every node, target in targets { target == shares[node].whole + kept[node] }
  claim is_level(targets, nodes, links) and is_rounded_by(heights, targets, nodes, links)
}

proof fn targets_add_up(
  nodes: [Node],
  node_groups: [Size],
  surplus: [Int],
  kept: [Int],
  targets: [Int],
) {
  require surplus.size == nodes.size, kept.size == nodes.size, targets.size == nodes.size
  require every node, target in targets { target == nodes[node].load - surplus[node] + kept[node] }
  claim every group in 0..nodes.size {
    group_sum(targets, node_groups, group)
      == group_load(nodes, node_groups, group)
        - group_sum(surplus, node_groups, group)
        + group_sum(kept, node_groups, group)
  }
}
