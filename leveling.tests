import random
import ./cheapest { ample_rounds, fewest_crossings }
import ./helpers { Network, carried_by, chain, described, link }

fn equal_nodes(loads: [Int]) -> List<Node> { loads.map(load => Node { load }) }

test "a surplus is relayed along a chain" {
  rounds = plan(equal_nodes([9, 0, 0]), [link(0, 1, 4), link(1, 2, 4)])
  expect rounds.targets == [3, 3, 3]
  expect rounds.list() == [
    [Transfer { link: 0, from: 0, to: 1, amount: 4 }],
    [
      Transfer { link: 0, from: 0, to: 1, amount: 2 },
      Transfer { link: 1, from: 1, to: 2, amount: 3 },
    ],
  ]
}

test "the README's example" {
  nodes = [Node { load: 12 }, Node { load: 0 }, Node { load: 0, capacity: 2 }]
  rounds = plan(nodes, [link(0, 1, 5), link(1, 2, 5)])
  expect rounds.targets == [3, 3, 6]
  lines = rounds.map(round => {
    round.map(each => "{each.amount} from {each.from} to {each.to}").join(", ")
  })

  expect lines == ["5 from 0 to 1", "4 from 0 to 1, 5 from 1 to 2", "1 from 1 to 2"]
}

test "a network that's empty, unlinked or level needs no rounds" {
  expect plan([], []).count() == 0
  expect plan(equal_nodes([9, 0]), []).count() == 0
  expect plan(equal_nodes([9, 0]), [link(0, 1, 0), link(0, 0, 5)]).count() == 0
  expect plan(equal_nodes([4, 5]), [link(0, 1, 5)]).count() == 0
}

test "a network that can't be leveled is refused" {
  expect plan(equal_nodes([-1]), []) fails :negative_load(0)
  expect plan(equal_nodes([1]), [link(0, 1, 1)]) fails :unknown_node(0)
  expect plan(
    [Node { load: 0 }, Node { load: 1, capacity: 0 }],
    [link(0, 1, 0)],
  ) fails :no_capacity(1)
}

test "the nodes are reported first, then the links, and then a group with no capacity" {
  stranded = Node { load: 1, capacity: 0 }
  bad_links = [link(0, 0, 1), link(0, 0, -1), link(0, 9, 1)]
  bad_nodes = [stranded, Node { load: 0, capacity: -1 }, Node { load: -1 }]
  expect plan(bad_nodes, bad_links) fails :negative_capacity(1)
  expect plan([stranded, Node { load: Int.max_value() }], bad_links) fails :load_overflow(1)
  expect plan([stranded, stranded], bad_links) fails :negative_limit(1)
  expect plan([stranded, stranded], bad_links[2..]) fails :unknown_node(0)
  expect plan([stranded, stranded], bad_links[..1]) fails :no_capacity(0)
}

test "a plan can be started though it has more rounds than would fit in memory" {
  var rounds = plan(equal_nodes([Int.max_value(), 0]), [link(0, 1, 1)])
  expect rounds.next() == [Transfer { link: 0, from: 0, to: 1, amount: 1 }]
}

test "the largest load can be moved whole, or a unit at a time" {
  most = Int.max_value()
  nodes = [
    Node { load: most, capacity: 0 },
    Node { load: 0, capacity: 0 },
    Node { load: 0, capacity: most },
  ]
  expect ordinary_ends(nodes, [link(0, 1, most), link(2, 1, most), link(1, 2, most)])
    == [0, 0, most]
  expect plan(nodes, [link(0, 1, 1), link(1, 2, 1)]).get(2)?.size == 2
}

// Returns the targets for one group on a chain, given each node's load and capacity.
fn targets_of(members: [(Int, Int)]) -> List<Int> {
  plan(members.map(((load, capacity)) => Node { load, capacity }), chain(members.size)).targets
}

test "a spare unit stays where it is" {
  expect targets_of([(0, 9), (1, 1)]) == [0, 1]
  expect targets_of([(0, 1), (0, 1), (7, 1)]) == [2, 2, 3]
}

test "a spare unit that has to move goes to the nearest node that can absorb it" {
  rounds = plan(equal_nodes([5, 5, 5, 5, 7]), chain(5))
  expect rounds.targets == [5, 5, 5, 6, 6] and described(rounds) == ["4>3:1"]
}

test "a spare unit leaves a neighbor free for one that has no other" {
  rounds = plan(equal_nodes([0, 0, 2, 0, 2]), chain(5))
  expect rounds.targets == [0, 1, 1, 1, 1] and described(rounds) == ["2>1:1 4>3:1"]
}

test "a node that began above its share may be rounded down" {
  rounds = plan(equal_nodes([4, 6, 5, 5, 7]), chain(5))
  expect rounds.targets == [5, 5, 5, 6, 6] and described(rounds) == ["1>0:1 4>3:1"]
}

test "the smallest fraction is rounded up if it's the nearest" {
  nodes = [(0, 2), (0, 3), (0, 1), (2, 2)].map(((load, capacity)) => Node { load, capacity })
  rounds = plan(nodes, chain(4))
  expect rounds.targets == [0, 0, 1, 1] and described(rounds) == ["3>2:1"]
}

test "a spare unit passes a node that has no capacity" {
  nodes = [(0, 1), (0, 1), (0, 0), (2, 1)].map(((load, capacity)) => Node { load, capacity })
  rounds = plan(nodes, chain(4))
  expect rounds.targets == [0, 1, 0, 1] and described(rounds) == ["3>2:1", "2>1:1"]
}

test "if every fourth node of a long chain holds 2, each only sends 1 to a neighbor" {
  nodes = List.filled_by(1000, at => Node { load: if at % 4 == 0 { 2 } else { 0 } })
  [round] = plan(nodes, chain(1000)).list() else panic("there should be one round")
  expect round.size == 250 and round.all(transfer => transfer.amount == 1)
}

test "the largest load is rounded up nearest to where it began" {
  most = Int.max_value()
  expect targets_of([(0, 1 << 61), (most, 1 << 61)]) == [most / 2, most / 2 + 1]
  expect targets_of([(most, 0), (0, 1), (0, 1)]) == [0, most / 2 + 1, most / 2]

  long = targets_of(List.filled_by(1000, at => (if at == 0 { most } else { 0 }, 1)))
  expect long == List.filled_by(1000, at => most / 1000 + Int(at < most % 1000))
}

test "targets add up to the load, and are their own targets" (members: List<(u32, u8)>) {
  // The last node makes sure that the group has some capacity.
  before = members.map(((load, capacity)) => (Int(load), Int(capacity))) + [(0, 1)]
  targets = targets_of(before)
  expect targets.sum() == before.sum(member => member.0)
  expect targets_of(List.filled_by(before.size, at => (targets[at], before[at].1))) == targets
}

// Returns the last round in which a node is sent anything, counting from 1.
fn last_round_to(node: Int, rounds: [List<Transfer>]) -> Int? {
  1 + try rounds.find_last_where(round => round.any(transfer => transfer.to == node))
}

test "parallel links are all used, though a slow pair is planned with them" {
  links = [link(0, 1, 1), link(0, 1, 10), link(0, 1, 10), link(2, 3, 1)]
  planned = plan(equal_nodes([67, 0, 200, 0]), links)
  expect planned.targets == [34, 33, 100, 100]
  rounds = planned.list()
  expect rounds.size == 100 and last_round_to(1, rounds) == 2 and last_round_to(0, rounds) is none
}

test "the faster of two routes takes more, though a slow pair is planned with them" {
  nodes = [(22, 0), (0, 0), (0, 0), (0, 1), (200, 1), (0, 1)].map(((load, capacity)) => Node {
    load,
    capacity,
  })

  links = [link(0, 1, 1), link(1, 3, 1), link(4, 5, 1), link(0, 2, 10), link(2, 3, 10)]
  planned = plan(nodes, links)
  expect planned.targets == [0, 0, 0, 22, 100, 100]
  rounds = planned.list()
  expect rounds.size == 100 and last_round_to(3, rounds) == 3
  expect carried_by(links, rounds) == [2, 2, 100, 20, 20]
}

// Takes each node's load and reserve.
fn reserving(members: [(Int, Int)]) -> List<Node> {
  members.map(((load, reserve)) => Node { load, reserve })
}

test "a relay only sends what it held above its reserve" {
  var rounds = plan(reserving([(20, 0), (10, 6), (0, 0)]), [link(0, 1, 10), link(1, 2, 10)])
  expect rounds.targets == [10, 10, 10] and described(rounds) == ["0>1:10 1>2:4", "1>2:6"]
  expect rounds.next() is not none and rounds.loads == [10, 16, 4]
}

test "a relay whose whole load is reserved waits for a delivery" {
  links = [link(0, 1, 10), link(1, 2, 10)]
  expect plan(equal_nodes([20, 10, 0]), links).count() == 1
  expect described(plan(reserving([(20, 10), (10, 10), (0, 10)]), links)) == ["0>1:10", "1>2:10"]
}

test "a node that starts below its reserve keeps what it starts with, and no more" {
  rounds = plan(reserving([(27, 0), (3, 8), (0, 0)]), [link(0, 1, 6), link(1, 2, 6)])
  expect rounds.reserves == [0, 3, 0]
  expect described(rounds) == ["0>1:6", "0>1:6 1>2:6", "0>1:5 1>2:4"]
}

test "a reserve gives way as far as its node's target, and no further" {
  nodes = reserving([(15, 0), (15, each(11, 15, Int.max_value())), (0, 0)])
  rounds = plan(nodes, [link(0, 1, 10), link(1, 2, 10)])
  expect rounds.targets == [10, 10, 10] and rounds.reserves == [0, 10, 0]
  expect described(rounds) == ["0>1:5 1>2:5", "1>2:5"]
}

test "a node with no capacity is emptied, whatever its reserve" {
  nodes = [Node { load: 2, capacity: 0, reserve: 2 }, Node { load: 0 }]
  expect ordinary_ends(nodes, chain(2)) == [0, 2]
}

// What follows is a referee that's written from the spec, and uses none of the package's helpers.

fn reachable_from(start: Int, links: [Link]) -> Set<Int> {
  var found = Set.of([start])
  for _ in links {
    for each_link in links {
      if each_link.limit > 0 and (found.has(each_link.a) or found.has(each_link.b)) {
        found.extend([each_link.a, each_link.b])
      }
    }
  }

  found
}

// Carries out the ordinary plan, and returns the loads that are left. On top of the rules of any
// round, it checks that each link is only used one way, and that no transfer is put off.
fn ordinary_ends(nodes: [Node], links: [Link]) -> List<Int> {
  given = Network { nodes, links }
  outcome = given.carry_out(plan(nodes, links))
  kept = given.kept_until(outcome.targets)
  var loads = nodes.map(node => node.load), senders = Map<Int, Int>()

  // Each link and end that had both room and units to spare in some round, so can't be needed
  // later.
  var idled = Set<(Int, Int)>()
  for round in outcome.rounds {
    for transfer in round {
      expect senders.get_or_insert(transfer.link, transfer.from) == transfer.from
      expect not idled.has((transfer.link, transfer.from))
      loads[transfer.from] -= transfer.amount
    }

    for at, each_link in links {
      if round.any(transfer => transfer.link == at and transfer.amount == each_link.limit) {
        continue
      }

      for end in [each_link.a, each_link.b] {
        if loads[end] > kept[end] { idled.add((at, end)) }
      }
    }

    for transfer in round { loads[transfer.to] += transfer.amount }
  }

  loads
}

fn referee(nodes: [Node], links: [Link]) {
  members = List.filled_by(nodes.size, node => reachable_from(node, links).keys())
  loads = members.map(group => group.sum(node => nodes[node].load))
  capacities = members.map(group => group.sum(node => nodes[node].capacity))
  for at, node in nodes {
    if node.load > 0 and capacities[at] == 0 {
      expect plan(nodes, links) fails :no_capacity(found) and found == at
      return
    }
  }

  ends = ordinary_ends(nodes, links)
  for at, node in nodes {
    expect members[at].sum(member => ends[member]) == loads[at]
    error = i128(ends[at]) * capacities[at] - i128(loads[at]) * node.capacity
    expect capacities[at] == 0 or -capacities[at] < error < capacities[at]
  }

  again = List.filled_by(nodes.size, at => Node { ..nodes[at], load: ends[at] })
  expect plan(again, links).count() == 0
}

test "every small triangle is leveled by the rules" {
  nodes = [
    Node { load: 0, capacity: 0 },
    Node { load: 0, capacity: 2 },
    Node { load: 1 },
    Node { load: 3, capacity: 0 },
    Node { load: 7, capacity: 3 },
  ]
  for x in nodes {
    for y in nodes {
      for z in nodes {
        for limits in 0..27 {
          referee(
            [x, y, z],
            [link(0, 1, limits % 3), link(2, 1, limits / 3 % 3), link(2, 0, limits / 9)],
          )
        }
      }
    }
  }
}

test "random networks are leveled by the rules, with small numbers or huge ones" (seed: Int) {
  var rng = random.new(seed)
  for scale in [1, 1 << 50] {
    node_count = rng.between(1, 20)
    nodes = List.filled_by(node_count, _ => {
      Node { load: rng.below(2) * rng.below(100 * scale), capacity: rng.below(4 * scale) }
    })

    // A limit grows with the loads, or there would be too many rounds to go through.
    links = List.filled_by(rng.below(2 * node_count), _ => {
      link(
        rng.below(node_count),
        rng.below(node_count),
        rng.below(12) * rng.between(scale, 2 * scale - 1),
      )
    })

    referee(nodes, links)
    referee(nodes.map(node => Node { ..node, reserve: rng.below(50 * scale) }), links)
  }
}

// Most of these have several groups, whose nodes and links are mixed up with each other's.
fn random_network(seed: Int) -> Network {
  var rng = random.new(seed)
  node_count = rng.between(1, 30)
  sites = rng.between(1, 3)
  nodes = List.filled_by(node_count, _ => Node { load: rng.below(60), capacity: rng.between(1, 4) })
  var links = List.filled_by(rng.below(3 * sites * node_count), _ => {
    link(rng.below(node_count), rng.below(node_count), rng.below(8))
  })

  links.retain(made => made.limit == 0 or made.a % sites == made.b % sites)
  Network { nodes, links }
}

test "each group's rounds are as short as the cheapest flow, and its busiest link the least busy" (
  seed: Int,
) {
  Network { nodes, links } = random_network(seed)
  planned = plan(nodes, links)
  targets = planned.targets
  carried = carried_by(links, planned.list())
  for first in 0..nodes.size {
    group = reachable_from(first, links)
    if group.any(node => node < first) { continue }

    var crossings = 0, busiest = 0
    for at, amount in carried {
      if amount == 0 or not group.has(links[at].a) { continue }
      crossings += amount
      busiest = max(busiest, amount.ceil_div(links[at].limit))
    }

    surplus = List.filled_by(nodes.size, at => {
      if group.has(at) { nodes[at].load - targets[at] } else { 0 }
    })

    expect fewest_crossings(links, surplus, ample_rounds) == crossings
    expect busiest == 0 or fewest_crossings(links, surplus, busiest - 1) != crossings
  }
}

test "reserves change no target, and no link's total" (seed: Int) {
  Network { nodes, links } = random_network(seed)
  var rng = random.new(~seed)
  bare = plan(nodes, links)
  reserved = plan(nodes.map(node => Node { ..node, reserve: rng.below(60) }), links)
  expect reserved.targets == bare.targets
  expect carried_by(links, reserved.list()) == carried_by(links, bare.list())
}

// This tries every way to round the shares up or down, so it knows nothing of heights or room.
test "no other rounding could be reached with fewer crossings" (seed: Int) {
  var rng = random.new(seed)
  (node_count, largest) = (rng.between(1, 8), rng.between(1, 12))
  var nodes = List.filled_by(node_count, _ => {
    Node { load: rng.between(0, largest), capacity: rng.below(4) }
  })

  nodes[rng.below(node_count)].capacity += 1
  var links = List.filled_by(node_count - 1, at => link(rng.between(at / 2, at), at + 1, 3))
  for _ in 0..rng.below(4) {
    links.push(link(rng.below(node_count), rng.below(node_count), rng.below(3)))
  }

  (load, capacity) = (nodes.sum(node => node.load), nodes.sum(node => node.capacity))
  var options = List<Int>()
  for choice in 0..1 << node_count {
    surplus = List.filled_by(node_count, at => {
      exact = load * nodes[at].capacity
      nodes[at].load
        - if ((choice >> at) & 1) == 1 { exact.ceil_div(capacity) } else { exact / capacity }
    })

    if surplus.sum() == 0 and fewest_crossings(links, surplus, ample_rounds) is some(crossings) {
      options.push(crossings)
    }
  }

  expect carried_by(links, plan(nodes, links).list()).sum() == options.min()
}

// Describes each transfer that's sent from one of these nodes, which are numbered from 0 again.
fn sent_by(members: [Int], rounds: [List<Transfer>]) -> List<(Int, Int, Int, Int)> {
  var sent = List<(Int, Int, Int, Int)>()
  for at, round in rounds {
    for transfer in round {
      from = members.find(transfer.from) else continue
      to = members.find(transfer.to) else panic("a transfer left its group")
      sent.push((at, from, to, transfer.amount))
    }
  }

  sent.sorted()
}

test "a group gets the same targets and transfers as if it were alone" (seed: Int) {
  Network { nodes, links } = random_network(seed)
  members = reachable_from(nodes.size / 2, links).keys().sorted()
  own_links = links.filter_map(each_link => {
    link(try members.find(each_link.a), try members.find(each_link.b), each_link.limit)
  })

  alone = plan(members.map(node => nodes[node]), own_links)
  together = plan(nodes, links)
  expect members.map(node => together.targets[node]) == alone.targets
  expect sent_by(members, together.list())
    == sent_by(List.filled_by(members.size, at => at), alone.list())
}
