// Why rounding can always make a group's targets add up to its load.

part of shares

// How many of these nodes are in the group, and have a share that could be rounded up.
spec fn fractions_in(members: [Int], shares: [Share], groups: [Size], group: Int) -> Int {
  members.count(
    i => groups.get(i) == group and shares.get(i) is some(share) and share.remainder > 0
  )
}

proof fn fractions_are_room(shares: [Share], groups: [Size], group: Int) {
  claim fractions_in(range_list(0, shares.size), shares, groups, group)
    == group_sum(shares.map(share => share.room()), groups, group)
}

proof fn group_is_within_network(nodes: [Node], groups: [Size], group: Int, count: Int) {
  require are_valid_nodes(nodes), groups.size == nodes.size, 0 <= count <= nodes.size
  claim range_list(0, count).sum(i => if groups[i] == group { nodes[i].load } else { 0 })
    <= nodes[..count].sum(node => node.load)
    <= Int.max_value()
  claim range_list(0, count).sum(i => if groups[i] == group { nodes[i].capacity } else { 0 })
    <= nodes[..count].sum(node => node.capacity)
    <= Int.max_value()
}

// The fractions that were rounded off add up to the spare units, and each is less than 1. So there
// are at least as many fractions as spare units.
proof fn spare_units_fit(nodes: [Node], shares: [Share], groups: [Size], group: Int) {
  spec load = group_load(nodes, groups, group)
  spec capacity = group_capacity(nodes, groups, group)
  spec spare = load - group_sum(shares.map(share => share.whole), groups, group)

  require are_valid_nodes(nodes), groups.size == nodes.size, shares.size == nodes.size
  require every at, node in nodes {
    if groups[at] == group {
      is_share(shares[at], node.capacity, load, capacity) and (node.load == 0 or capacity != 0)
    }
  }

  claim 0 <= spare <= fractions_in(range_list(0, nodes.size), shares, groups, group)

  if capacity != 0 {
    fractions_add_up(nodes, shares, groups, group, load, capacity, nodes.size)
    prove group_sum(shares.map(share => share.whole), groups, group)
      == range_list(0, nodes.size).sum(i => if groups[i] == group { shares[i].whole } else { 0 })
  }
}

// The same for the first `count` nodes, with each fraction multiplied by the group's capacity.
proof fn fractions_add_up(
  nodes: [Node],
  shares: [Share],
  groups: [Size],
  group: Int,
  load: Int,
  capacity: Int,
  count: Int,
) {
  spec members = range_list(0, count)

  require groups.size == nodes.size,
    shares.size == nodes.size,
    0 <= count <= nodes.size,
    capacity != 0
  require every at, node in nodes {
    if groups[at] == group { is_share(shares[at], node.capacity, load, capacity) }
  }

  decreases count

  claim 0
    <= load * members.sum(i => if groups.get(i) == group { nodes[i].capacity } else { 0 })
      - capacity * members.sum(i => if groups[i] == group { shares[i].whole } else { 0 })
    <= capacity * fractions_in(members, shares, groups, group)

  if count > 0 {
    fractions_add_up(nodes, shares, groups, group, load, capacity, count - 1)
    cases groups[count - 1] == group, shares[count - 1].remainder > 0
  }
}
