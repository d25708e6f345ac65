import random
import ./helpers { Network, Outcome, carried_by }
import ./leveling { fewest_rounds, plan_by }

// Each link is its two ends and its limit. Capacities are 1 unless they're given.
fn make_network(loads: [Int], links: [(Int, Int, Int)], capacities: [Int] = []) -> Network {
  Network {
    nodes: List.filled_by(loads.size, at => {
      Node { load: loads[at], capacity: capacities.get(at) else 1 }
    }),
    links: links.map(((a, b, limit)) => Link { a, b, limit }),
  }
}

fn Network.reserving(take self, reserves: [Int]) -> Network {
  for at, reserve in reserves { @nodes[at].reserve = reserve }
  self
}

fn Network.fewest(self) -> Int { fewest_rounds(@nodes, @links) }

fn pair(first: Int, second: Int) -> Network { make_network([first, second], [(0, 1, 1)]) }

const exa = 1_000_000_000_000_000_000
const most = Int.max_value()

const slow_cable = make_network([100, 0, 50], [(0, 1, 1), (0, 2, 50), (2, 1, 50)])
const empty_relay = make_network([20, 0, 0], [(0, 1, 2), (0, 2, 5), (2, 1, 5)], [0, 1, 0])
const slow_end = make_network([6, 5, 3, 7], [(0, 1, 5), (1, 2, 5), (2, 3, 1)])

const lender = make_network(
  [4, 0, 0, 0, 4, 0],
  [(0, 1, 4), (1, 2, 4), (2, 3, 4), (3, 4, 4), (3, 5, 1)],
  [0, 0, 0, 0, 1, 1],
)

const three_groups =
  make_network([6, 0, 100, 0, 50, 0, 10], [(0, 1, 1), (2, 3, 1), (5, 6, 1), (2, 4, 50), (4, 3, 50)])

const in_bytes = make_network([exa, 0, exa / 2], [(0, 1, 1), (0, 2, most), (2, 1, most)])

test "the fewest rounds may need a detour, another rounding or a loan" {
  expect slow_cable.fewest() == 1 and in_bytes.fewest() == 1
  expect empty_relay.fewest() == 4
  expect slow_end.fewest() == 1
  expect lender.fewest() == 5
}

test "the fewest rounds are the slowest group's" { expect three_groups.fewest() == 5 }

test "the fewest rounds are 0 for a network that's level or has no nodes" {
  expect pair(3, 4).fewest() == 0 and fewest_rounds([], []) == 0
}

test "the fewest rounds are refused if 1,000 are too few" {
  expect pair(2001, 0).fewest() == 1000
  expect pair(each(2002, exa), 0).fewest() fails :too_soon(0, 1000)
}

test "a refusal names the lowest node, though a later group is more plainly too slow" {
  links = [(3, 5, 1), (1, 5, 1), (2, 4, 1)]
  network = make_network([7, 0, exa, 1000, 0, 0], links, [1, 1, 1, 0, 1, 0])
  expect network.fewest() fails :too_soon(1, 1000)
  expect network.within(1000) fails :too_soon(1, 1000)
}

fn Outcome.crossings(self) -> Int { @rounds.sum(round => round.sum(transfer => transfer.amount)) }

// What goes from one node to another in each round.
fn Outcome.sent(self, from: Int, to: Int) -> List<Int> {
  @rounds.map(round => round.sum(made => made.amount * Int(made.from == from and made.to == to)))
}

fn Network.ordinary(self) -> Outcome { @carry_out(plan(@nodes, @links)) }

fn Network.within(self, deadline: Int) -> Outcome {
  outcome = @carry_out(plan_by(@nodes, @links, deadline))
  expect outcome.rounds.size <= deadline
  outcome
}

test "the later the deadline, the less goes around a slow link" {
  at_once = slow_cable.within(1)
  expect at_once.sent(0, 1) == [1] and at_once.sent(0, 2) == [49] and at_once.sent(2, 1) == [49]
  expect slow_cable.within(10).rounds.size == 10 and slow_cable.within(10).crossings() == 90

  ordinary = slow_cable.ordinary()
  expect ordinary.rounds.size == 50 and ordinary.crossings() == 50
  expect slow_cable.within(each(50, 1000)) == ordinary
  expect slow_cable.within(0) fails :too_soon(0, 0)
}

test "a relay has nothing to pass on in the first round" {
  expect empty_relay.within(3) fails :too_soon(0, 3)
  outcome = empty_relay.within(4)
  expect outcome.sent(0, 1).sum() == 8 and outcome.sent(2, 1).sum() == 12
  expect outcome.crossings() == 32
}

test "a deadline may change which share is rounded up" {
  expect slow_end.ordinary().targets == [6, 5, 5, 5] and slow_end.ordinary().rounds.size == 2
  outcome = slow_end.within(1)
  expect outcome.targets == [5, 5, 5, 6]
  expect outcome.sent(0, 1) == [1] and outcome.sent(1, 2) == [1] and outcome.sent(3, 2) == [1]
}

test "a node lends units, and gets them back later" {
  outcome = lender.within(5)
  expect outcome.targets == [0, 0, 0, 0, 4, 4] and outcome.crossings() == 20
  expect outcome.sent(4, 3).sum() == 2 and outcome.sent(3, 4).sum() == 2
  expect lender.within(6).crossings() == 18
  expect lender.within(7) == lender.ordinary() and lender.ordinary().crossings() == 16
}

test "only a late group is hurried, and a refusal names the lowest node that can't be" {
  outcome = three_groups.within(5)
  expect outcome.targets == [3, 3, 50, 50, 50, 5, 5] and outcome.crossings() == 103
  expect outcome.sent(0, 1) == [1, 1, 1, 0, 0]
  expect three_groups.within(4) fails :too_soon(5, 4)
  expect three_groups.within(2) fails :too_soon(0, 2)
}

fn fast_chain(loads: [Int]) -> Network {
  make_network(loads, List.filled_by(loads.size - 1, at => (at, at + 1, 1_000_000_000)))
}

test "a unit goes one link in a round, however much a short node already holds" {
  far = fast_chain([99, 0, 0, 0, each(0, 1)])
  expect far.fewest() == 4 and far.within(4).rounds.size == 4
  expect far.within(3) fails :too_soon(0, 3)
}

test "a group that only just misses a deadline is named before a later one that's hopeless" {
  fast = 1_000_000_000
  network =
    make_network([7, 0, 1, 0, 1_000_000, 0], [(0, 1, fast), (1, 2, fast), (2, 3, fast), (4, 5, 1)])
  expect network.within(2) fails :too_soon(0, 2)
  expect network.within(3) fails :too_soon(4, 3)
}

test "loads may be counted in bytes" {
  expect in_bytes.within(3).rounds.size == 3 and in_bytes.within(3).crossings() == exa - 3
}

test "the largest load can take a detour, though its crossings don't fit in an Int" {
  largest = make_network([most, 0, 0], [(0, 1, 1), (0, 2, most), (2, 1, most)], [0, 1, 0])
  expect largest.fewest() == 2 and largest.within(2).sent(2, 1) == [0, most - 2]
}

test "a deadline runs from 0 to 1,000" {
  expect pair(3, 4).within(0) == Outcome { targets: [3, 4], rounds: [] }
  expect pair(2001, 0).within(1000).targets == [1001, 1000]
  expect pair(3, 4).within(each(-1, 1001)) fails :deadline_out_of_range
}

test "what the ordinary plan refuses is reported before the deadline" {
  (broken, problem) = each(
    (pair(3, -4), Problem.negative_load(1)),
    (make_network([3], [(0, 1, 1)]), Problem.unknown_node(0)),
    (make_network([exa, 0, 1], [(0, 1, 1)], [1, 1, 0]), Problem.no_capacity(2)),
  )

  expect broken.within(each(-1, 0, 1001)) fails found and found == problem
  expect broken.fewest() fails first and first == problem
}

test "a relay's reserve adds to the fewest rounds" {
  bare = make_network([20, 10, 0], [(0, 1, 10), (1, 2, 10)])
  reserved = bare.reserving(each([0, 6, 0], [10, 10, 10]))
  expect bare.fewest() == 1 and reserved.fewest() == 2
  expect reserved.within(2) == reserved.ordinary()
  expect reserved.within(1) fails problem
    and "{problem}" == "the group of node 0 can't be level by round 1"
}

test "a node that starts below its reserve needn't fill it before it relays" {
  expect make_network([27, 3, 0], [(0, 1, 6), (1, 2, 6)]).reserving([0, 8, 0]).fewest() == 3
}

test "a detour can't use its relay's reserve" {
  (small, large) = (slow_cable.reserving([0, 0, 1]), slow_cable.reserving([0, 0, 2]))
  expect small.fewest() == 1 and large.fewest() == 2 and large.within(2).crossings() == 98
  expect small.ordinary() == slow_cable.ordinary() and large.ordinary() == slow_cable.ordinary()
}

test "a node doesn't lend its reserve" {
  (reserve, rounds, crossings) = each((2, 5, 20), (3, 6, 18), (4, 7, 16))
  reserved = lender.reserving([0, 0, 0, 0, reserve, 0])
  expect reserved.fewest() == rounds and reserved.within(rounds).crossings() == crossings
}

test "reserves may be counted in bytes" {
  bare = make_network([2 * exa, exa, 0], [(0, 1, most), (1, 2, most)])
  reserved = bare.reserving([0, exa - 1, 0])
  outcome = reserved.ordinary()
  expect outcome.sent(0, 1) == [exa, 0] and outcome.sent(1, 2) == [1, exa - 1]
  expect reserved.fewest() == 2
}

test "a reserve above a whole share gives way to it, and the node is hurried like any other" {
  reserved = slow_cable.reserving([each(51, most), 0, 0])
  expect reserved.fewest() == 1 and reserved.within(1) == slow_cable.within(1)
}

test "a deadline can't round a node below a reserve that the ordinary plan keeps" {
  reserved = slow_end.reserving([6, 0, 0, 0])
  expect reserved.fewest() == 2
  expect reserved.within(1) fails :too_soon(0, 1)
}

test "a deadline may keep a reserve that the ordinary plan rounds away" {
  reserved = slow_end.reserving([0, 0, 0, 6])
  expect reserved.ordinary().targets[3] == 5 and reserved.within(2) == reserved.ordinary()
  expect reserved.fewest() == 1 and reserved.within(1).targets[3] == 6
}

// To be level in one round, node 3 has to end with 6, and pass on 1 from node 4 as it does.
test "a reserve that the ordinary plan rounds away still can't be lent" {
  links = [(0, 1, 5), (1, 2, 5), (2, 3, 1), (3, 4, 1)]
  bare = make_network([6, 5, 3, 6, 1], links, [1, 1, 1, 1, 0])
  reserved = bare.reserving([0, 0, 0, 6, 0])
  expect bare.ordinary().targets[3] == 5 and bare.within(1).targets[3] == 6
  expect reserved.fewest() == 2
  expect reserved.within(1) fails :too_soon(0, 1)
}

test "every call refuses a negative reserve, unless that node's load is negative too" {
  (broken, text) = each(
    (pair(3, -4).reserving([-1, 0]), "node 0 has a negative reserve"),
    (pair(3, -4).reserving([0, -1]), "node 1 has a negative load"),
  )

  expect broken.ordinary() fails first and "{first}" == text
  expect broken.fewest() fails second and "{second}" == text
  expect broken.within(1001) fails third and "{third}" == text
}

test "a deadline uses parallel links, and neither closed ones nor those from a node to itself" {
  links = [(0, 0, 9), (0, 1, 0), (0, 1, 1), (1, 0, 2), (0, 2, 20), (2, 1, 20)]
  network = make_network([30, 0, 15], links)
  expect network.ordinary().rounds.size == 5 and network.fewest() == 1
  expect carried_by(network.links, network.within(2).rounds) == [0, 0, 2, 4, 9, 9]
}

test "a reserve above its target gives way at once, even at a relay that's refilled later" {
  bare = make_network([20, 10, 20, 0], [(0, 1, 10), (1, 2, 10), (2, 3, 10)], [1, 1, 1, 2])
  reserved = bare.reserving([0, 10, 15, 0])
  var planned = plan(reserved.nodes, reserved.links), held = List<Int>()
  while planned.next() is not none { held.push(planned.loads[2]) }
  expect planned.reserves == [0, 10, 10, 0] and held == [10, 20, 10]
  expect reserved.fewest() == 3
}

test "a relay with no capacity keeps none of its reserve on a detour" {
  bare = make_network([20, 0, 6], [(0, 1, 2), (0, 2, 9), (2, 1, 9)], [0, 1, 0])
  reserved = bare.reserving([0, 0, 6])
  outcome = reserved.within(3)
  expect outcome.targets == [0, 26, 0] and outcome.crossings() == 40
  expect plan_by(reserved.nodes, reserved.links, 3).reserves == [0, 0, 0]
  expect reserved.within(2) fails :too_soon(0, 2)
}

test "one more reserved unit can put a group past the latest deadline" {
  bare = make_network([2000, 1000, 0], [(0, 1, 1), (1, 2, 1)])
  expect bare.reserving([0, 999, 0]).fewest() == 1000

  reserved = bare.reserving([0, 1000, 0])
  expect reserved.ordinary().rounds.size == 1001
  expect reserved.fewest() fails :too_soon(0, 1000)
  expect reserved.within(1000) fails :too_soon(0, 1000)
}

test "a hopeless group is only named once every group before it can meet the deadline" {
  links = [(0, 1, 1), (0, 2, 50), (2, 1, 50), (3, 4, 9), (4, 5, 9), (5, 6, 9), (7, 8, 1)]
  network = make_network([100, 0, 50, 7, 0, 1, 0, 3000, 0], links)
  (deadline, named) = each((0, 0), (1, 3), (2, 3), (3, 7))
  expect network.within(deadline) fails problem and problem == :too_soon(named, deadline)
  expect network.fewest() fails :too_soon(7, 1000)
}

test "a group with no load and no capacity meets any deadline" {
  links = [(0, 1, 5), (1, 2, 0), (2, 3, 1), (2, 4, 50), (4, 3, 50)]
  network = make_network([0, 0, 100, 0, 50], links, [0, 0])
  expect network.within(0) fails :too_soon(2, 0)
  expect network.within(1).targets == [0, 0, 50, 50, 50] and network.within(1).crossings() == 99
}

test "a plan to a deadline can be copied partway, and each copy goes on by itself" {
  var original = plan_by(slow_cable.nodes, slow_cable.links, 10)
  for _ in 0..4 { expect original.next() is not none }
  loads = copy original.loads

  var rest = copy original
  for _ in 0..6 { expect rest.next() is not none }
  expect rest.loads == [50, 50, 50] and rest.next() is none
  expect original.loads == loads and (take original).count() == 6
}

test "a network with no nodes meets any deadline that's in range" {
  nothing = make_network([], [])
  expect nothing.within(each(0, 1000)).rounds.is_empty()
  expect nothing.within(each(most, Int.min_value())) fails :deadline_out_of_range
}

// What follows is a slow model of the rules in NOTES.md and README.md. It tries every round that
// they allow, so knows nothing of flows or heights.

// Partway through a round: what each node may still send, and what it'll hold afterward.
data Moment { free: List<Int>, loads: List<Int> }

fn keep_fewer<K: Key + Copy>(edit crossings: Map<K, Int>, take key: K, count: Int) {
  edit fewest = crossings.get_or_insert(key, count)
  fewest = min(fewest, count)
}

// Takes the fewest crossings that lead to each list of loads, and allows one more round.
fn one_round_later(
  reached: Map<List<Int>, Int>,
  links: [Link],
  kept: [Int],
) -> Map<List<Int>, Int> {
  var moments = Map<Moment, Int>()
  for loads, count in reached {
    free = List.filled_by(loads.size, at => loads[at] - kept[at])
    moments[Moment { free, loads }] = count
  }

  for link in links {
    var next = Map<Moment, Int>()
    for moment, count in moments {
      for amount in -min(link.limit, moment.free[link.b])..=min(link.limit, moment.free[link.a]) {
        var after = copy moment
        after.free[if amount > 0 { link.a } else { link.b }] -= amount.abs()
        after.loads[link.a] -= amount
        after.loads[link.b] += amount
        keep_fewer(edit next, after, count + amount.abs())
      }
    }

    moments = next
  }

  var later = Map<List<Int>, Int>()
  for moment, count in moments { keep_fewer(edit later, moment.loads, count) }
  later
}

fn is_level_group(loads: [Int], nodes: [Node]) -> Bool {
  (load, capacity) = (loads.sum(), nodes.sum(node => node.capacity))
  List
    .filled_by(nodes.size, at => loads[at] * capacity - load * nodes[at].capacity)
    .all(error => error.abs() < capacity)
}

// Makes one connected group, with slow links and fast ones, and its load mostly on a few nodes.
fn random_group(node_count: Int, load: Int, edit rng: random.Rng) -> Network {
  var nodes = List.filled_by(node_count, _ => Node { load: 0, capacity: rng.below(3) })
  nodes[node_count - 1].capacity += 1
  for _ in 0..load { nodes[rng.between(0, rng.below(node_count))].load += 1 }

  var ends = List.filled_by(node_count - 1, at => (rng.between(0, at), at + 1))
  for _ in 0..node_count { ends.push((rng.below(node_count), rng.below(node_count))) }
  Network { nodes, links: ends.map(((a, b)) => Link { a, b, limit: 1 + 3 * rng.below(2) }) }
}

fn Network.with_random_reserves(self, edit rng: random.Rng) -> Network {
  @reserving(@nodes.map(node => rng.between(0, node.load + 1)))
}

// Lists the level loads in which no reserve has given way further than in the ordinary plan.
fn allowed_ends(group: Network) -> List<List<Int>> {
  (load, capacity) = (group.nodes.sum(node => node.load), group.nodes.sum(node => node.capacity))
  var options: List<List<Int>> = [[]]
  for at, kept in group.kept_until(group.ordinary().targets) {
    down = load * group.nodes[at].capacity / capacity
    choices = [down, down + 1].filter(end => end >= kept)
    options = options.flat_map(ends => choices.map(end => ends + [end]))
  }

  options.filter(ends => ends.sum() == load and is_level_group(ends, group.nodes))
}

fn compare_with_every_plan(group: Network) {
  // For each deadline, the fewest crossings to each of the ends that can be reached by then.
  var by_deadline = List.filled(group.ordinary().rounds.size + 1, List<Int>())
  for ends in allowed_ends(group) {
    var reached = Map.of_pairs([(group.nodes.map(node => node.load), 0)])
    for deadline in 0..by_deadline.size {
      if deadline > 0 {
        reached = one_round_later(reached, group.links, group.kept_until(ends))
      }

      if reached.get(ends) is some(crossings) { by_deadline[deadline].push(crossings) }
    }
  }

  for deadline, options in by_deadline {
    if options.min() is some(crossings) {
      outcome = group.within(deadline)
      expect allowed_ends(group).has(outcome.targets) and outcome.crossings() == crossings
      expect group.fewest() <= deadline
    } else {
      expect group.within(deadline) fails :too_soon(0, found) and found == deadline
      expect group.fewest() > deadline
    }
  }
}

test "the fewest rounds and crossings are those of trying every plan" (seed: Int) {
  var rng = random.new(seed)
  group = random_group(rng.between(2, 4), rng.between(1, 8), edit rng)
  compare_with_every_plan(group)
  compare_with_every_plan(group.with_random_reserves(edit rng))
}

test "each group gets what it would alone, which is its ordinary plan if that's in time" (
  seed: Int,
) {
  var rng = random.new(seed)
  size = rng.between(2, 8)
  parts = List.filled_by(3, _ => random_group(size, rng.below(60), edit rng))
  compare_with_each_alone(parts)
  compare_with_each_alone(parts.map(group => group.with_random_reserves(edit rng)))
}

fn compare_with_each_alone(parts: [Network]) {
  // The groups take turns in the lists of nodes and links.
  together = Network {
    nodes: List.filled_by(3 * parts[0].nodes.size, at => parts[at % 3].nodes[at / 3]),
    links: List.filled_by(3 * parts[0].links.size, at => {
      own = parts[at % 3].links[at / 3]
      Link { ..own, a: 3 * own.a + at % 3, b: 3 * own.b + at % 3 }
    }) + [Link { a: 0, b: 1, limit: 0 }],
  }

  fewest = parts.map(group => group.fewest())
  expect together.fewest() == fewest.max()
  for deadline in fewest + fewest.map(count => max(count - 1, 0)) + [together.fewest() + 1] {
    if fewest.find_where(count => count > deadline) is some(first) {
      expect together.within(deadline) fails :too_soon(node, _) and node == first
      continue
    }

    outcome = together.within(deadline)
    for at, group in parts {
      alone = group.within(deadline)
      expect outcome.every_third(at) == alone
      expect (alone == group.ordinary()) == (group.ordinary().rounds.size <= deadline)
    }
  }
}

// Picks out one of three groups, up to its last round, and numbers it from 0 again.
fn Outcome.every_third(self, first: Int) -> Outcome {
  var own = @rounds.map(round => {
    round.filter(made => made.from % 3 == first).map(made => {
      Transfer { ..made, link: made.link / 3, from: made.from / 3, to: made.to / 3 }
    })
  })

  while own.last()?.size == 0 { _ = own.pop() }
  Outcome {
    targets: List.filled_by(@targets.size / 3, at => @targets[3 * at + first]),
    rounds: own,
  }
}
