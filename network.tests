const most = Int.max_value()

test "a refusal names the node at fault" {
  expect check_nodes([Node { load: 1 }, Node { load: -1 }]) fails :negative_load(1)
  expect check_nodes([Node { load: 1, capacity: -1 }]) fails :negative_capacity(0)
}

test "the totals may reach the largest Int, but not pass it" {
  full = Node { load: most, capacity: most }
  check_nodes([full, Node { load: 0, capacity: 0 }])
  expect check_nodes([full, Node { load: 1, capacity: 0 }]) fails :load_overflow(1)
  expect check_nodes([full, Node { load: 0, capacity: 1 }]) fails :capacity_overflow(1)
}

test "a refusal names the link at fault" {
  good = Link { a: 0, b: 1, limit: 0 }
  check_links([good], 2)
  expect check_links([good, Link { ..good, a: each(-1, 2) }], 2) fails :unknown_node(1)
  expect check_links([Link { ..good, b: each(-1, 2) }], 2) fails :unknown_node(0)
  expect check_links([good, Link { ..good, limit: -1 }], 2) fails :negative_limit(1)
}

expect "{Problem.unknown_node(3)}" == "link 3 names a node that doesn't exist"
