// Checks that the ordinary plan for a long band is ready well inside a minute.
import leveling { Link, Node }
import ./shapes { Shape }
import ./stopwatch { check_time, timed }

pub const node_count = 100_000

pub fn band(width: Int) -> List<Link> { Shape.band(width).links(node_count, 1_000_000_000) }

pub fn timed_targets(name: Str, nodes: [Node], links: [Link]) -> List<Int> {
  (targets, taken) = timed(() => leveling.plan(nodes, links).targets)
  check_time(name, taken, 40s)
  targets
}

fn odd_ones_rise(capacity: fn(Int) -> Int) -> List<Node> {
  List.filled_by(node_count, at => Node { load: at % 2 * at * 1_000_000, capacity: capacity(at) })
}

fn main() {
  nodes = odd_ones_rise(at => if at % 1000 == 0 { 2 } else { 1 })
  targets = timed_targets("a few double capacities", nodes, band(5))
  extras = List.filled_by(node_count, at => targets[at] - 24_975_024_975 * nodes[at].capacity)
  if extras.sum() != 2500 or extras.any(extra => extra is not 0..=1) {
    panic("those aren't the right targets")
  }

  ruled = odd_ones_rise(at => 262_143 + ((at + 1) & -(at + 1)) / 49)
  _ = timed_targets("capacities by powers of 2", ruled, band(5))
}
