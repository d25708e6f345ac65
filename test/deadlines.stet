// Checks how long a deadline and the fewest rounds take, with loads counted in bytes and about
// three links for each node.
import leveling { Link, Node }
import random
import ./shapes { Shape }
import ./stopwatch { timed, timed_rounds }

const tried_shapes: List<Shape> = [:triple_chain, :braid, :diagonal_grid, :mesh, :racks]

pub type Pattern = heap | half_full | any_load | mostly_relays
pub type Limits = alike | any_magnitude

fn make_links(shape: Shape, limits: Limits, node_count: Int, edit rng: random.Rng) -> List<Link> {
  shape.random_links(node_count, edit rng, (edit source) => {
    most = if limits is :alike { 1 << 30 } else { 1 << source.between(16, 36) }
    source.between(most / 10, most)
  })
}

fn make_node(pattern: Pattern, node: Int, count: Int, edit rng: random.Rng) -> Node {
  match pattern {
    :heap => Node { load: if node == 0 { 999 } else { 0 } }
    :half_full => Node { load: if node < count / 2 { 999 } else { 0 } }
    :any_load => Node { load: rng.below(1000), capacity: rng.between(1, 4) }
    :mostly_relays => Node {
      load: rng.below(1000) * Int(node % 7 == 0),
      capacity: Int(node % 10 == 9),
    }
  }
}

// Multiplies the loads until the links need about so many rounds. That's when one round would just
// do, if the links were that many times as fast and every node had plenty to lend.
pub fn scaled(nodes: [Node], links: [Link], rounds: Int) -> List<Node> {
  (load, capacity) = (nodes.sum(node => node.load), nodes.sum(node => node.capacity))
  faster = links.map(link => Link { ..link, limit: link.limit * rounds })
  var scale = 1
  for bit in reverse 0..32 {
    trial = scale + (1 << bit)
    stocked = nodes.map(node => {
      Node { load: (1 << 50) + node.load * trial - load * trial * node.capacity / capacity }
    })

    _ = leveling.plan_by(stocked, faster, 1) catch :too_soon(_, _) { continue }
    scale = trial
  }

  nodes.map(node => Node { ..node, load: node.load * scale })
}

// The reserves leave each node anything from no units to send at first, to plenty.
fn check_network(name: Str, nodes: [Node], links: [Link], deadline: Int, limit: Duration) {
  var rng = random.new(1)
  reserved = nodes.map(node => {
    Node { ..node, reserve: max(node.load - rng.below(1 << rng.below(50)), 0) }
  })

  check_calls(name, nodes, links, deadline, limit)
  check_calls("{name}, with reserves", reserved, links, deadline, limit)
}

pub fn check_calls(name: Str, nodes: [Node], links: [Link], deadline: Int, limit: Duration) {
  // On a long network, units may have further to go than there are rounds.
  used = timed_rounds("{name}, by round {deadline}", limit, () => {
    leveling.plan_by(nodes, links, deadline).count() catch :too_soon(_, _) { 0 }
  })

  if used == 0 { return }
  fewest = timed_rounds("{name}, the fewest", limit, () => leveling.fewest_rounds(nodes, links))
  tight =
    timed_rounds("{name}, by then", limit, () => leveling.plan_by(nodes, links, fewest).count())
  if not (tight == fewest and fewest <= used <= deadline) { panic("the answers don't agree") }
}

pub fn check_kind(
  shape: Shape,
  limits: Limits,
  pattern: Pattern,
  node_count: Int,
  deadline: Int,
  limit: Duration,
) {
  var rng = random.new(1)
  links = make_links(shape, limits, node_count, edit rng)
  nodes = List.filled_by(node_count, node => make_node(pattern, node, node_count, edit rng))
  name = "{node_count} nodes, {shape}, {limits}, {pattern}"
  check_network(name, scaled(nodes, links, deadline * 9 / 10), links, deadline, limit)
}

pub fn check_size(node_count: Int, deadline: Int, limit: Duration) {
  for shape in tried_shapes {
    for limits in Limits.all {
      for pattern in Pattern.all {
        check_kind(shape, limits, pattern, node_count, deadline, limit)
      }
    }
  }

  check_shortcuts(node_count, deadline, limit)
}

// A fast chain with slow shortcuts has detours of every length, and the cheapest plan needs them
// all. slow/racks.stet has slower networks of this kind, whose loads are uneven too.
fn check_shortcuts(node_count: Int, deadline: Int, limit: Duration) {
  var rng = random.new(1)
  var links = Shape.chain.links(node_count, Int.max_value())
  for skip in [2, 7] {
    links += Shape.skips(skip).random_links(node_count, edit rng, (edit source) => {
      source.between(1, 1 << source.below(40))
    })
  }

  var nodes = List.filled(node_count, Node { load: 1 << 50 })
  nodes[0].load *= 2
  nodes[node_count - 1].load = 0
  check_network("{node_count} nodes, shortcuts", nodes, links, deadline, limit)
}

// A large group that's in time mustn't be unrolled, even if a small one beside it is late.
fn check_in_time(node_count: Int) {
  var rng = random.new(1)
  var links = make_links(:mesh, :alike, node_count, edit rng)
  var nodes = List.filled_by(node_count, _ => Node { load: rng.below(1 << 35) })

  (ordinary, measure) = timed(() => leveling.plan(nodes, links).count())
  Console.print("the ordinary plan: {ordinary} rounds in {measure.ms()} ms")
  used = timed_rounds("in time", measure * 5, () => leveling.plan_by(nodes, links, 1000).count())
  if used != ordinary { panic("that isn't the ordinary plan") }

  (a, b, relay) = (node_count, node_count + 1, node_count + 2)
  nodes += [Node { load: 4000 }, Node { load: 0 }, Node { load: 2000 }]
  links += [Link { a, b, limit: 1 }, Link { a, b: relay, limit: 9 }, Link { a: relay, b, limit: 9 }]
  _ = timed_rounds(
    "one group late",
    measure * 5,
    () => leveling.plan_by(nodes, links, 1000).count(),
  )
}

fn main() {
  check_size(100, 100, 5s)
  check_in_time(30_000)

  // slow/deadlines.stet tries every kind at this size.
  check_kind(:triple_chain, :alike, :any_load, 1000, 100, 40s)
}
