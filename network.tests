const most = Int.max_value()

test "a refusal names the node at fault" {
  expect check_nodes([Node { load: 1 }, Node { load: -1 }]) fails :negative_load(1)
  expect check_nodes([Node { load: 1, capacity: -1 }]) fails :negative_capacity(0)
}

test "the totals may reach the largest Int, but not pass it" {
  full = Node { load: most, capacity: most }
  check_nodes([full, Node { load: 0, capacity: 0 }])
  expect check_nodes([full, Node { load: 1, capacity: 0 }]) fails :load_overflow(1)
  expect check_nodes([full, Node { load: 0, capacity: 1 }]) fails :capacity_overflow(1)
}

test "a negative reserve comes after a node's load and capacity, and before the totals" {
  full = Node { load: most, capacity: most, reserve: most }
  bad = Node { load: 1, reserve: -1 }
  expect check_nodes([full, Node { ..bad, load: -1 }]) fails :negative_load(1)
  expect check_nodes([full, Node { ..bad, capacity: -1 }]) fails :negative_capacity(1)
  expect check_nodes([full, bad]) fails :negative_reserve(1)
}

test "reserves may add up to more than an Int holds" {
  check_nodes(List.filled(2, Node { load: 1, reserve: most }))
}

test "a refusal names the link at fault" {
  good = Link { a: 0, b: 1, limit: 0 }
  check_links([good], 2)
  expect check_links([good, Link { ..good, a: each(-1, 2) }], 2) fails :unknown_node(1)
  expect check_links([Link { ..good, b: each(-1, 2) }], 2) fails :unknown_node(0)
  expect check_links([good, Link { ..good, limit: -1 }], 2) fails :negative_limit(1)
}

test "each problem is put in its own words" {
  expect "{Problem.negative_load(1)}" == "node 1 has a negative load"
  expect "{Problem.negative_capacity(2)}" == "node 2 has a negative capacity"
  expect "{Problem.negative_reserve(2)}" == "node 2 has a negative reserve"
  expect "{Problem.unknown_node(3)}" == "link 3 names a node that doesn't exist"
  expect "{Problem.negative_limit(4)}" == "link 4 has a negative limit"
  expect "{Problem.no_capacity(5)}" == "node 5 has a load, but its group has no capacity"
  expect "{Problem.deadline_out_of_range}" == "the deadline must be from 0 to 1000 rounds"
  expect "{Problem.too_soon(5, 4)}" == "the group of node 5 can't be level by round 4"
  expect "{Problem.load_overflow(6)}" == "the loads up to node 6 add up to more than an Int holds"
  expect "{Problem.capacity_overflow(7)}"
    == "the capacities up to node 7 add up to more than an Int holds"
}
