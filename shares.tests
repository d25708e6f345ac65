// Returns the targets for one group, given each node's load and capacity.
fn targets_of(members: [(Int, Int)]) -> List<Int> {
  nodes = members.map(((load, capacity)) => Node { load, capacity })
  find_targets(nodes, List.filled(nodes.size, Size(0)))
}

test "targets follow capacity, and a node with none is emptied" {
  expect targets_of([(0, 1), (0, 3), (40, 0)]) == [10, 30, 0]
}

test "a spare unit stays where it is" {
  expect targets_of([(0, 9), (1, 1)]) == [0, 1]
  expect targets_of([(0, 1), (0, 1), (7, 1)]) == [2, 2, 3]
}

test "a spare unit that has to move goes to the largest fraction, and then to the first node" {
  expect targets_of([(1, 0), (0, 1), (0, 2), (0, 2)]) == [0, 0, 1, 0]
}

test "a share that's a whole number isn't rounded up" {
  expect targets_of([(2, 2), (0, 1), (0, 1)]) == [1, 1, 0]
}

test "each group shares only its own load" {
  nodes = [Node { load: 10 }, Node { load: 0 }, Node { load: 0 }, Node { load: 3 }]
  expect find_targets(nodes, [0, 1, 0, 1]) == [5, 1, 5, 2]
}

test "a group with no capacity is refused only if it has a load" {
  expect targets_of([(0, 0), (0, 0)]) == [0, 0]
  expect targets_of([(0, 0), (1, 0)]) fails :no_capacity(1)
}

test "shares are exact at the largest totals" {
  most = Int.max_value()
  expect targets_of([(most, 1), (0, most - 1)]) == [1, most - 1]
  expect targets_of([(0, 1 << 61), (most, 1 << 61)]) == [most / 2, most / 2 + 1]
}

type Few = Int where 0 <= it < 5

test "spare units go to holders, then the largest fractions, then the first nodes" (
  members: List<(Few, Few)>,
) {
  before = members.map(((load, capacity)) => (Int(load), Int(capacity))) + [(0, 1)]
  load = before.sum(member => member.0)
  capacity = before.sum(member => member.1)

  // Round every share down, and hand out what's left a unit at a time.
  var expected = before.map(member => load * member.1 / capacity)
  while expected.sum() < load {
    var best: (Bool, Int, Int)? = none
    for at, (held, weight) in before {
      short_by = load * weight - expected[at] * capacity
      rank = (held * capacity > load * weight, short_by, -at)
      if short_by > 0 and (best is none or rank > (best else rank)) { best = rank }
    }

    (_, _, negated_at) = best else panic("some share has a fraction")
    expected[-negated_at] += 1
  }

  expect targets_of(before) == expected
}

test "targets add up to the load, and are their own targets" (members: List<(u32, u8)>) {
  // The last node makes sure that the group has some capacity.
  before = members.map(((load, capacity)) => (Int(load), Int(capacity))) + [(0, 1)]
  targets = targets_of(before)
  expect targets.sum() == before.sum(member => member.0)
  expect targets_of(List.filled_by(before.size, at => (targets[at], before[at].1))) == targets
}
