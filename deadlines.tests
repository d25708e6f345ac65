import ./leveling { Link, Node, fewest_rounds }

type Network { nodes: List<Node>, links: List<Link> }

// Each link is its two ends and its limit. Capacities are 1 unless they're given.
fn make_network(loads: [Int], links: [(Int, Int, Int)], capacities: [Int] = []) -> Network {
  Network {
    nodes: List.filled_by(loads.size, at => {
      Node { load: loads[at], capacity: capacities.get(at) else 1 }
    }),
    links: links.map(((a, b, limit)) => Link { a, b, limit }),
  }
}

fn Network.fewest(self) -> Int { fewest_rounds(@nodes, @links) }

fn pair(first: Int, second: Int) -> Network { make_network([first, second], [(0, 1, 1)]) }

const exa = 1_000_000_000_000_000_000
const most = Int.max_value()

const slow_cable = make_network([100, 0, 50], [(0, 1, 1), (0, 2, 50), (2, 1, 50)])
const empty_relay = make_network([20, 0, 0], [(0, 1, 2), (0, 2, 5), (2, 1, 5)], [0, 1, 0])
const slow_end = make_network([6, 5, 3, 7], [(0, 1, 5), (1, 2, 5), (2, 3, 1)])

const lender = make_network(
  [4, 0, 0, 0, 4, 0],
  [(0, 1, 4), (1, 2, 4), (2, 3, 4), (3, 4, 4), (3, 5, 1)],
  [0, 0, 0, 0, 1, 1],
)

const three_groups =
  make_network([6, 0, 100, 0, 50, 0, 10], [(0, 1, 1), (2, 3, 1), (5, 6, 1), (2, 4, 50), (4, 3, 50)])

const in_bytes = make_network([exa, 0, exa / 2], [(0, 1, 1), (0, 2, most), (2, 1, most)])

test "the fewest rounds may need a detour, another rounding or a loan" {
  expect slow_cable.fewest() == 1 and in_bytes.fewest() == 1
  expect empty_relay.fewest() == 4
  expect slow_end.fewest() == 1
  expect lender.fewest() == 5
}

test "the fewest rounds are the slowest group's" { expect three_groups.fewest() == 5 }

test "the fewest rounds are 0 for a network that's level or has no nodes" {
  expect pair(3, 4).fewest() == 0 and fewest_rounds([], []) == 0
}

test "the fewest rounds are refused if 1,000 are too few" {
  expect pair(2001, 0).fewest() == 1000
  expect pair(each(2002, exa), 0).fewest() fails :too_soon(0, 1000)
}
