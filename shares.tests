// Returns the least and the most that each node may end with.
fn bounds(nodes: [Node], groups: [Size]) -> List<(Int, Int)> {
  find_shares(nodes, groups).map(share => (share.whole, share.whole + share.room()))
}

// The same for one group, given each node's load and capacity.
fn bounds_of(members: [(Int, Int)]) -> List<(Int, Int)> {
  nodes = members.map(((load, capacity)) => Node { load, capacity })
  bounds(nodes, List.filled(nodes.size, Size(0)))
}

test "shares follow capacity, and a node with none is emptied" {
  expect bounds_of([(0, 1), (0, 3), (40, 0)]) == [(10, 10), (30, 30), (0, 0)]
}

test "a share that's a whole number isn't rounded up" {
  expect bounds_of([(2, 2), (0, 1), (0, 1)]) == [(1, 1), (0, 1), (0, 1)]
}

test "each group shares only its own load" {
  nodes = [Node { load: 10 }, Node { load: 0 }, Node { load: 0 }, Node { load: 3 }]
  expect bounds(nodes, [0, 1, 0, 1]) == [(5, 5), (1, 2), (5, 5), (1, 2)]
}

test "a group with no capacity is refused only if it has a load" {
  expect bounds_of([(0, 0), (0, 0)]) == [(0, 0), (0, 0)]
  expect bounds_of([(0, 0), (1, 0)]) fails :no_capacity(1)
}

test "shares are exact at the largest totals" {
  most = Int.max_value()
  expect bounds_of([(most, 1), (0, most - 1)]) == [(1, 1), (most - 1, most - 1)]
  expect bounds_of([(0, 1 << 61), (most, 1 << 61)]) == List.filled(2, (most / 2, most / 2 + 1))
}
