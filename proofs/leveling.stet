// Why the routing is always given surpluses that its deficits can take.

part of leveling

// A region that no open link leaves is made of whole groups, and each of those is balanced.
proof fn groups_are_balanced(
  nodes: [Node],
  links: [Link],
  node_groups: [Size],
  targets: [Int],
  surplus: [Int],
) {
  require node_groups.size == nodes.size, targets.size == nodes.size, surplus.size == nodes.size
  require are_valid_links(links, nodes.size)
  require every node, group in node_groups {
    group < nodes.size and are_connected(links, node, group)
  }

  require every node, amount in surplus { amount == nodes[node].load - targets[node] }
  require every group in 0..nodes.size {
    group_sum(targets, node_groups, group) == group_load(nodes, node_groups, group)
  }

  claim is_balanced(surplus, links)

  prove every group in 0..nodes.size { group_sum(surplus, node_groups, group) == 0 } by {
    prove group_sum(surplus, node_groups, group)
      == group_load(nodes, node_groups, group) - group_sum(targets, node_groups, group)
  }

  prove every region: Region {
    if region.is_inside.size == surplus.size and is_closed(region.is_inside, links) {
      sum_inside(surplus, region.is_inside) == 0
    }
  } by {
    prove every node, group in node_groups {
      region.is_inside[node] == region.is_inside[group]
    } by {
      stays_inside(links, region.is_inside, node, group)
    }

    whole_groups_add_up(surplus, node_groups, region.is_inside, surplus.size)
  }
}

// The same for those of the first `count` groups that are in the region.
proof fn whole_groups_add_up(surplus: [Int], node_groups: [Size], is_inside: [Bool], count: Int) {
  require node_groups.size == surplus.size,
    is_inside.size == surplus.size,
    0 <= count <= surplus.size
  require every node, group in node_groups {
    group < surplus.size and is_inside[node] == is_inside[group]
  }

  require every group in 0..surplus.size { group_sum(surplus, node_groups, group) == 0 }
  decreases count
  claim range_list(0, surplus.size).sum(node => {
    if is_inside[node] and node_groups[node] < count { surplus[node] } else { 0 }
  }) == 0

  if count > 0 {
    whole_groups_add_up(surplus, node_groups, is_inside, count - 1)
    prove group_sum(surplus, node_groups, count - 1) == 0
    cases is_inside[count - 1]
  }
}
