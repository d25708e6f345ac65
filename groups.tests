import ./helpers { link }

expect find_groups([], 0) == []

test "a chain of links makes a group, whichever way round they're given" {
  expect find_groups([link(4, 2), link(1, 3), link(0, 4)], 6) == [0, 1, 0, 1, 0, 5]
}

test "a link that carries nothing connects nothing" {
  expect find_groups([link(0, 1, limit: 0), link(1, 1)], 2) == [0, 1]
}
