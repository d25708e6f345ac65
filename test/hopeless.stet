// Checks that a plainly hopeless deadline is refused in little time and memory.
import leveling { Link, Node, Problem }
import random
import unix { Process }
import ./shapes { Shape }
import ./stopwatch { check_time, timed }

data Network { nodes: List<Node>, links: List<Link> }

const fast = 1_000_000_000

fn chain(loads: [Int]) -> Network {
  Network { nodes: loads.map(load => Node { load }), links: Shape.chain.links(loads.size, fast) }
}

fn heap_on_chain(node_count: Int, load: Int) -> Network {
  chain([load] + List.filled(node_count - 1, 0))
}

const slow_pair = Network {
  nodes: [Node { load: 1_000_000 }, Node { load: 0 }],
  links: [Link { a: 0, b: 1, limit: 1 }],
}

// Its ordinary plan takes 2,000 rounds, and a detour takes 2.
fn late_grid(width: Int) -> Network {
  var nodes = List.filled(width * width, Node { load: 2000 })
  var links = Shape.grid.links(nodes.size, 1000)
  (nodes[0].load, nodes[1].load) = (4000, 0)
  links[0].limit = 1  // This joins those two nodes.
  Network { nodes, links }
}

fn listed(groups: [Network]) -> Network {
  var nodes = List<Node>(), links = List<Link>()
  for group in groups {
    links += group.links.map(link => Link {
      ..link,
      a: nodes.size + link.a,
      b: nodes.size + link.b,
    })

    nodes += group.nodes
  }

  Network { nodes, links }
}

// Makes a band, in any order, with a node that's short and has no other holder within so many
// links. That node may hold something itself, and may be the only one around that needs anything.
fn random_desert(reach: Int, edit rng: random.Rng) -> Network {
  (width, length) = (rng.between(1, 3), rng.between(2500, 3000))
  lonely = rng.below(width * length)
  (own_load, around) = (rng.below(2), rng.below(2))
  var names = List.filled_by(width * length, at => at)
  rng.shuffle(edit names)

  var nodes = names.map(_ => Node { load: 0, capacity: around })
  for at, b in names {
    steps = (at / width - lonely / width).abs() + (at % width - lonely % width).abs()
    if steps > reach { nodes[b] = Node { load: rng.between(50, 99) } }
    if at == lonely { nodes[b] = Node { load: own_load } }
  }

  in_order = Shape.band(width).links(nodes.size, fast)
  Network {
    nodes,
    links: in_order.map(link => Link { ..link, a: names[link.a], b: names[link.b] }),
  }
}

fn peak_memory() -> Int {
  :ok(_, _, peak) = Process.resource_usage() else panic("memory can't be measured")
  peak
}

fn check_call(name: Str, expected: Problem, call: fn() -> Int fails Problem) {
  // A process begins with the peak of the one that started it.
  most_memory = max(peak_memory(), 200_000_000)
  (answer, taken) = timed(() => "{call()} rounds" catch problem { "{problem}" })
  peak = peak_memory()
  check_time("{name}, {answer}, {peak / 1_000_000} MB so far", taken, 2s)
  if answer != "{expected}" { panic("that isn't the right refusal") }
  if peak > most_memory { panic("the refusal took too much memory") }
}

fn Network.check_deadline(self, name: Str, node: Int, deadline: Int) {
  check_call(name, :too_soon(node, deadline), () => {
    leveling.plan_by(@nodes, @links, deadline).count()
  })
}

fn Network.check_both(self, name: Str, node: Int) {
  @check_deadline(name, node, 1000)
  check_call("{name}, the fewest", :too_soon(node, 1000), () => {
    leveling.fewest_rounds(@nodes, @links)
  })
}

// Every other group could meet the deadline, but would be too large to unroll that far.
fn check_any_order(edit rng: random.Rng) {
  var groups = List.filled_by(3, _ => match rng.below(3) {
    0 => late_grid(rng.between(40, 100))
    1 => heap_on_chain(5000, rng.between(500, 1001))
    else => chain([1, 1])
  })

  place = rng.between(0, groups.size)
  groups.insert(place, if rng.below(2) == 0 { slow_pair } else { random_desert(1000, edit rng) })
  listed(groups).check_both("group {place} of 4", groups[..place].sum(group => group.nodes.size))
}

// Just going through 1,000 rounds of this ordinary plan would take far longer than making it.
fn check_busy_plan() {
  var busy = chain(List.filled_by(100_000, node => 1000 * node))
  for edit link in busy.links { link.limit = 1 }
  listed([late_grid(10), busy]).check_both("a slow, busy chain", 100)
}

fn Network.check_met(self, fewest: Int, crossings: Int) {
  var total = 0
  for round in leveling.plan_by(@nodes, @links, fewest) { total += round.sum(each => each.amount) }
  if leveling.fewest_rounds(@nodes, @links) != fewest or total != crossings {
    panic("that isn't the right plan")
  }
}

fn main() {
  for node_count in [1002, 5000, 100_000] {
    heap_on_chain(node_count, 1000 * node_count).check_both("a chain of {node_count}", 0)
  }

  var rng = random.new(1)
  for _ in 0..12 {
    deadline = rng.between(100, 999)
    random_desert(deadline, edit rng).check_deadline("a desert", 0, deadline)
    random_desert(1000, edit rng).check_both("a wide desert", 0)
  }

  heap_on_chain(1001, 1_001_000).check_deadline("a round too few", 0, 999)

  listed([late_grid(100), slow_pair]).check_both("a pair after a grid", 10_000)
  listed([late_grid(100), heap_on_chain(5000, 5_000_000)])
    .check_both("a chain after a grid", 10_000)
  for _ in 0..12 { check_any_order(edit rng) }
  check_busy_plan()

  // Length alone refuses nothing. These come last, since they may take more memory.
  heap_on_chain(1001, 1_001_000).check_met(1000, 500_500_000)
  heap_on_chain(100_000, 3).check_met(2, 3)
  chain([20] + List.filled(99_998, 10) + [0]).check_met(1, 999_990)
}
