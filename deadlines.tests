import ./leveling { Link, Node, fewest_rounds, plan, plan_by }

type Network { nodes: List<Node>, links: List<Link> }

// Each link is its two ends and its limit. Capacities are 1 unless they're given.
fn make_network(loads: [Int], links: [(Int, Int, Int)], capacities: [Int] = []) -> Network {
  Network {
    nodes: List.filled_by(loads.size, at => {
      Node { load: loads[at], capacity: capacities.get(at) else 1 }
    }),
    links: links.map(((a, b, limit)) => Link { a, b, limit }),
  }
}

fn Network.fewest(self) -> Int { fewest_rounds(@nodes, @links) }

fn pair(first: Int, second: Int) -> Network { make_network([first, second], [(0, 1, 1)]) }

const exa = 1_000_000_000_000_000_000
const most = Int.max_value()

const slow_cable = make_network([100, 0, 50], [(0, 1, 1), (0, 2, 50), (2, 1, 50)])
const empty_relay = make_network([20, 0, 0], [(0, 1, 2), (0, 2, 5), (2, 1, 5)], [0, 1, 0])
const slow_end = make_network([6, 5, 3, 7], [(0, 1, 5), (1, 2, 5), (2, 3, 1)])

const lender = make_network(
  [4, 0, 0, 0, 4, 0],
  [(0, 1, 4), (1, 2, 4), (2, 3, 4), (3, 4, 4), (3, 5, 1)],
  [0, 0, 0, 0, 1, 1],
)

const three_groups =
  make_network([6, 0, 100, 0, 50, 0, 10], [(0, 1, 1), (2, 3, 1), (5, 6, 1), (2, 4, 50), (4, 3, 50)])

const in_bytes = make_network([exa, 0, exa / 2], [(0, 1, 1), (0, 2, most), (2, 1, most)])

test "the fewest rounds may need a detour, another rounding or a loan" {
  expect slow_cable.fewest() == 1 and in_bytes.fewest() == 1
  expect empty_relay.fewest() == 4
  expect slow_end.fewest() == 1
  expect lender.fewest() == 5
}

test "the fewest rounds are the slowest group's" { expect three_groups.fewest() == 5 }

test "the fewest rounds are 0 for a network that's level or has no nodes" {
  expect pair(3, 4).fewest() == 0 and fewest_rounds([], []) == 0
}

test "the fewest rounds are refused if 1,000 are too few" {
  expect pair(2001, 0).fewest() == 1000
  expect pair(each(2002, exa), 0).fewest() fails :too_soon(0, 1000)
}

data Outcome { targets: List<Int>, rounds: List<List<Transfer>> }

fn Outcome.crossings(self) -> Int { @rounds.sum(round => round.sum(transfer => transfer.amount)) }

// What goes from one node to another in each round.
fn Outcome.sent(self, from: Int, to: Int) -> List<Int> {
  @rounds.map(round => round.sum(made => made.amount * Int(made.from == from and made.to == to)))
}

// Carries out a plan, and checks the rules of a round. Transfers are put in order of their links.
fn Network.carry_out(self, take planned: Rounds) -> Outcome {
  var loads = @nodes.map(node => node.load), done = List<List<Transfer>>()
  expect planned.loads == loads
  while planned.next() is some(round) {
    expect not round.is_empty() and Set.of(round.map(transfer => transfer.link)).size == round.size
    for transfer in round {
      used = @links[transfer.link]
      expect [Int(transfer.from), transfer.to][..].sorted() == [used.a, used.b][..].sorted()
      expect used.a != used.b and 1 <= transfer.amount <= min(used.limit, loads[transfer.from])
      loads[transfer.from] -= transfer.amount
    }

    for transfer in round { loads[transfer.to] += transfer.amount }
    expect planned.loads == loads
    done.push(round.sorted_by(transfer => transfer.link))
  }

  expect planned.targets == loads and planned.next() is none
  Outcome { targets: loads, rounds: done }
}

fn Network.ordinary(self) -> Outcome { @carry_out(plan(@nodes, @links)) }

fn Network.within(self, deadline: Int) -> Outcome {
  outcome = @carry_out(plan_by(@nodes, @links, deadline))
  expect outcome.rounds.size <= deadline
  outcome
}

test "the later the deadline, the less goes around a slow link" {
  at_once = slow_cable.within(1)
  expect at_once.sent(0, 1) == [1] and at_once.sent(0, 2) == [49] and at_once.sent(2, 1) == [49]
  expect slow_cable.within(10).rounds.size == 10 and slow_cable.within(10).crossings() == 90

  ordinary = slow_cable.ordinary()
  expect ordinary.rounds.size == 50 and ordinary.crossings() == 50
  expect slow_cable.within(each(50, 1000)) == ordinary
  expect slow_cable.within(0) fails :too_soon(0, 0)
}

test "a relay has nothing to pass on in the first round" {
  expect empty_relay.within(3) fails :too_soon(0, 3)
  outcome = empty_relay.within(4)
  expect outcome.sent(0, 1).sum() == 8 and outcome.sent(2, 1).sum() == 12
  expect outcome.crossings() == 32
}

test "a deadline may change which share is rounded up" {
  expect slow_end.ordinary().targets == [6, 5, 5, 5] and slow_end.ordinary().rounds.size == 2
  outcome = slow_end.within(1)
  expect outcome.targets == [5, 5, 5, 6]
  expect outcome.sent(0, 1) == [1] and outcome.sent(1, 2) == [1] and outcome.sent(3, 2) == [1]
}

test "a node lends units, and gets them back later" {
  outcome = lender.within(5)
  expect outcome.targets == [0, 0, 0, 0, 4, 4] and outcome.crossings() == 20
  expect outcome.sent(4, 3).sum() == 2 and outcome.sent(3, 4).sum() == 2
  expect lender.within(6).crossings() == 18
  expect lender.within(7) == lender.ordinary() and lender.ordinary().crossings() == 16
}

test "only a late group is hurried, and a refusal names the lowest node that can't be" {
  outcome = three_groups.within(5)
  expect outcome.targets == [3, 3, 50, 50, 50, 5, 5] and outcome.crossings() == 103
  expect outcome.sent(0, 1) == [1, 1, 1, 0, 0]
  expect three_groups.within(4) fails :too_soon(5, 4)
  expect three_groups.within(2) fails :too_soon(0, 2)
}

test "loads may be counted in bytes" {
  expect in_bytes.within(3).rounds.size == 3 and in_bytes.within(3).crossings() == exa - 3
}

test "the largest load can take a detour, though its crossings don't fit in an Int" {
  largest = make_network([most, 0, 0], [(0, 1, 1), (0, 2, most), (2, 1, most)], [0, 1, 0])
  expect largest.fewest() == 2 and largest.within(2).sent(2, 1) == [0, most - 2]
}

test "a deadline runs from 0 to 1,000" {
  expect pair(3, 4).within(0) == Outcome { targets: [3, 4], rounds: [] }
  expect pair(2001, 0).within(1000).targets == [1001, 1000]
  expect pair(3, 4).within(each(-1, 1001)) fails :deadline_out_of_range
}

test "what the ordinary plan refuses is reported before the deadline" {
  (broken, problem) = each(
    (pair(3, -4), Problem.negative_load(1)),
    (make_network([3], [(0, 1, 1)]), Problem.unknown_node(0)),
    (make_network([exa, 0, 1], [(0, 1, 1)], [1, 1, 0]), Problem.no_capacity(2)),
  )

  expect broken.within(each(-1, 0, 1001)) fails found and found == problem
  expect broken.fewest() fails first and first == problem
}
