import ./routing { route }

fn link(a: Int, b: Int, limit: Int) -> Link { Link { a, b, limit } }

fn rounds_between(links: [Link], loads: [Int], targets: [Int]) -> Rounds {
  surplus = List.filled_by(loads.size, node => loads[node] - targets[node])
  Rounds.new(links, loads, targets, route(links, surplus))
}

// Writes each round as text, with its transfers in the order of their links.
fn described(take rounds: Rounds) -> List<Text> {
  (take rounds).map(round => {
    round.sorted_by(each => each.link).map(each => "{each.from}>{each.to}:{each.amount}").join(" ")
  })
}

test "a link carries no more than its limit in a round" {
  expect described(rounds_between([link(1, 0, 4)], [10, 0], [0, 10])) == ["0>1:4", "0>1:4", "0>1:2"]
}

test "an empty relay waits for units, and then passes them on as more arrive" {
  rounds = rounds_between([link(0, 1, 2), link(1, 2, 9)], [4, 0, 0], [0, 0, 4])
  expect described(rounds) == ["0>1:2", "0>1:2 1>2:2", "1>2:2"]
}

test "a relay that holds units sends those at once" {
  rounds = rounds_between([link(0, 1, 9), link(1, 2, 9)], [6, 3, 0], [3, 3, 3])
  expect described(rounds) == ["0>1:3 1>2:3"]
}

test "the loads follow the rounds, and stay put after the last" {
  var rounds = rounds_between([link(0, 1, 2)], [3, 0], [0, 3])
  expect rounds.next() is not none and rounds.loads == [1, 2]
  expect rounds.next() is not none and rounds.loads == [0, 3]
  expect rounds.next() is none and rounds.next() is none and rounds.loads == [0, 3]
}
