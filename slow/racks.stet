// Checks the slowest deadlines that are known for 1,000 nodes. A fast chain with slow shortcuts has
// detours of every length, and uneven loads leave most of its relays with nothing to lend.
import leveling { Link, Node }
import random
import /test/deadlines { check_calls, scaled }
import /test/shapes { Shape }
import /test/stopwatch { timed_rounds }

const node_count = 1000

// The chain's links come first, and then shortcuts of many speeds.
fn racks(chain_limit: Int) -> List<Link> {
  var shortcuts = Shape.rack_shortcuts.links(node_count, 0)
  for k in 0..shortcuts.size { shortcuts[k].limit = 1 << (7 * k % 30) }
  Shape.chain.links(node_count, chain_limit) + shortcuts
}

fn check_fewest(name: Str, nodes: [Node], links: [Link], expected: Int, limit: Duration) {
  fewest = timed_rounds("{name}, the fewest", limit, () => leveling.fewest_rounds(nodes, links))
  used =
    timed_rounds("{name}, by then", limit, () => leveling.plan_by(nodes, links, fewest).count())
  sooner = timed_rounds("{name}, sooner", limit, () => {
    leveling.plan_by(nodes, links, fewest - 1).count() catch :too_soon(0, _) { 0 }
  })

  if fewest != expected or used != expected or sooner != 0 { panic("that isn't the right answer") }
}

fn check_stocked_racks() {
  nodes = List.filled_by(node_count, i => {
    capacity = 1 << (2 * i * i % 991 % 30)
    reserve = if i % 2 == 0 { Int.max_value() } else { 0 }
    Node { load: (1 << (i * i % 997 % 44)) + 11_398 * capacity, capacity, reserve }
  })

  check_fewest("stocked racks", nodes, racks(1 << 40), 91, 40s)
}

fn check_random_racks(seed: Int) {
  var rng = random.new(seed)
  var links = racks(1 << rng.between(28, 36))
  for edit link in links[node_count - 1..] { link.limit = 1 << rng.below(24) }

  (stock, rarity) = (rng.below(3), rng.between(1, 9))
  nodes = List.filled_by(node_count, _ => {
    capacity = 1 << rng.below(10)
    reserve = if rng.below(rarity) == 0 { Int.max_value() } else { 0 }
    Node { load: (1 << rng.below(12)) + stock * capacity, capacity, reserve }
  })

  check_calls("racks {seed}", scaled(nodes, links, rng.between(30, 80)), links, 100, 40s)
}

// These need over 100 rounds, for which NOTES.md promises no time.
fn check_longer_plans() {
  bare = List.filled_by(node_count, i => Node {
    load: 1 << (i * i % 997 % 44),
    capacity: 1 << (i * i % 991 % 30),
  })

  check_fewest("bare racks", bare, racks(1 << 38), 132, 10m)

  unit = 47_453_132
  var links = List<Link>()
  for b in reverse 0..node_count {
    limit = unit * (3 + b % 2 * ((b << 25) / node_count))
    for a in [b - 31, b - 2] {
      if a >= 0 { links.push(Link { a, b, limit }) }
    }
  }

  for b in reverse 1..node_count {
    speed = F64(2).pow(F64(17 * b) / 1000.0).to_int() else panic("that's less than 2^17")
    links.push(Link { a: b - 1, b, limit: unit * speed })
  }

  nodes = List.filled_by(node_count, i => Node {
    load: 83_820_061 * if i < 204 { 65_599 } else { 63 },
    capacity: 511 + 1024 * i / node_count,
  })

  check_fewest("a widening chain", nodes, links, 274, 10m)
}

fn main() {
  check_stocked_racks()
  for seed in 0..16 { check_random_racks(seed) }
  check_longer_plans()
}
