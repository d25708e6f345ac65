import ./helpers { link }

// Nodes 0 and 2 are one group, and nodes 1, 3 and 4 another.
const groups: List<Size> = [0, 1, 0, 1, 1]
const links: List<Link> = [link(4, 1, 7), link(0, 1, 0), link(2, 0, 8), link(3, 3), link(3, 4, 9)]

test "a group gets its own nodes and open links, in the order that they had" {
  split = Split.new(links, groups)
  expect split.links_of(0) == [link(1, 0, 8)]
  expect split.links_of(1) == [link(2, 0, 7), link(1, 2, 9)]
  expect split.amounts_of([10, 11, 12, 13, 14], 1) == [11, 13, 14]
  expect split.find_link(4) == (1, 1) and split.find_link(each(1, 3)) is none
}

test "a group's numbers lead back to those of the whole network" {
  split = Split.new(links, groups)
  node = each(0..5)
  (group, place) = split.find_node(node)
  expect split.whole_node(group, place) == node
  expect split.whole_link(0, 0) == 2 and split.whole_link(1, 1) == 4
}
