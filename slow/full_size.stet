// Checks the limits on planning time that NOTES.md gives, on each shape that README.md names.
// Nearly every share has a fraction, and the links have limits of many sizes.
import leveling { Link }
import random
import /test/long { Pattern, make_node }
import /test/shapes { Shape }
import /test/stopwatch { check_time, timed }

const tried_shapes: List<Shape> = [:chain, :ring, :ladder, :band(10), :grid, :mesh]

// The whole shape is drawn before any of its limits.
fn make_links(shape: Shape, node_count: Int, edit rng: random.Rng) -> List<Link> {
  links = shape.random_links(node_count, edit rng, _ => 0)
  links.map(link => Link { ..link, limit: rng.between(1, 50) })
}

fn check_size(node_count: Int, limit: Duration) {
  for shape in tried_shapes {
    for pattern in Pattern.all {
      var rng = random.new(1)
      nodes = List.filled_by(node_count, node => make_node(pattern, node, node_count, edit rng))
      links = make_links(shape, node_count, edit rng)
      (_, taken) = timed(() => leveling.plan(nodes, links).targets)
      check_time("{node_count} nodes, {shape}, {pattern}", taken, limit)
    }
  }
}

fn main() {
  check_size(10_000, 3s)
  check_size(100_000, 60s)
}
