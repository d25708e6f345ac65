import ./helpers { described, link }
import ./routing { route }

fn rounds_between(links: [Link], loads: [Int], targets: [Int]) -> Rounds {
  surplus = List.filled_by(loads.size, node => loads[node] - targets[node])
  zeros = loads.map(_ => 0)
  schedule(links, loads, zeros, targets, route(links, surplus, zeros))
}

test "a link carries no more than its limit in a round" {
  expect described(rounds_between([link(1, 0, 4)], [10, 0], [0, 10])) == ["0>1:4", "0>1:4", "0>1:2"]
}

test "an empty relay waits for units, and then passes them on as more arrive" {
  rounds = rounds_between([link(0, 1, 2), link(1, 2, 9)], [4, 0, 0], [0, 0, 4])
  expect described(rounds) == ["0>1:2", "0>1:2 1>2:2", "1>2:2"]
}

test "a relay that holds units sends those at once" {
  rounds = rounds_between([link(0, 1, 9), link(1, 2, 9)], [6, 3, 0], [3, 3, 3])
  expect described(rounds) == ["0>1:3 1>2:3"]
}

test "the loads follow the rounds, and stay put after the last" {
  var rounds = rounds_between([link(0, 1, 2)], [3, 0], [0, 3])
  expect rounds.next() is not none and rounds.loads == [1, 2]
  expect rounds.next() is not none and rounds.loads == [0, 3]
  expect rounds.next() is none and rounds.next() is none and rounds.loads == [0, 3]
}

test "a node that's short of units serves a chain of relays before a neighbor that only keeps them" {
  (to_keeper, to_relay) = (link(1, 2, 1), link(1, 3, 1))
  branches = each([to_keeper, to_relay], [to_relay, to_keeper])
  links = [link(0, 1, 1), link(3, 4, 1), link(4, 5, 1)][..] + branches
  rounds = rounds_between(links, [2, 0, 0, 0, 0, 0], [0, 0, 1, 0, 0, 1])
  expect described(rounds) == ["0>1:1", "0>1:1 1>3:1", "3>4:1 1>2:1", "4>5:1"]
}

test "a node that's short of units keeps its slowest link busy" {
  (fast, slow) = (link(1, 2, 2), link(1, 3, 1))
  links = [link(0, 1, 2)][..] + each([fast, slow], [slow, fast])
  expect rounds_between(links, [200, 0, 0, 0], [0, 0, 100, 100]).count() == 101
}

test "looking ahead finds a later round, and uses none up" {
  rounds = rounds_between([link(0, 1, 2)], [3, 0], [0, 3])
  expect rounds.round_after(1) == [Transfer { link: 0, from: 0, to: 1, amount: 1 }]
  expect rounds.round_after(each(2, 9)) is none and rounds.loads == [3, 0]
}

test "one group follows a timetable, while another's flows run beside it" {
  var rounds = rounds_between([link(0, 1, 1), link(2, 3, 5)], [3, 0, 9, 0], [0, 3, 0, 9])
  out = Transfer { link: 1, from: 2, to: 3, amount: 5 }
  rounds.follow(
    [[out], [Transfer { ..out, from: 3, to: 2, amount: 1 }]],
    [false, false, true, true],
    [0, 0, 0, 0],
  )
  expect rounds.targets == [0, 3, 5, 4]
  expect described(rounds) == ["0>1:1 2>3:5", "0>1:1 3>2:1", "0>1:1"]
  expect rounds.next() is not none and rounds.loads == [2, 1, 4, 5]
}

test "a group that's stopped stays as it is, while another goes on" {
  var rounds = rounds_between([link(0, 1, 1), link(2, 3, 1)], [2, 0, 9, 0], [0, 2, 0, 9])
  expect rounds.next() is not none
  rounds.stop([false, false, true, true])
  expect rounds.targets == [0, 2, 8, 1] and described(rounds) == ["0>1:1"]
}
