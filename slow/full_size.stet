// Checks the limits on planning time that NOTES.md gives, on each shape that README.md names.
// Nearly every share has a fraction, and the links have limits of many sizes.
import leveling { Link, Node }
import random
import /test/long { Pattern, make_node }

type Shape = chain | ring | ladder | band | grid | mesh

fn make_links(shape: Shape, node_count: Int, edit rng: random.Rng) -> List<Link> {
  width = match shape {
    :chain | :ring | :mesh => 1
    :ladder => 2
    :band => 10
    :grid => node_count.isqrt()
  }

  var ends = List<(Int, Int)>()
  for b in 1..node_count {
    if shape is :mesh {
      for _ in 0..3 { ends.push((rng.below(b), b)) }
    } else {
      if b % width != 0 { ends.push((b - 1, b)) }
      if b >= width { ends.push((b - width, b)) }
    }
  }

  if shape is :ring { ends.push((node_count - 1, 0)) }
  ends.map(((a, b)) => Link { a, b, limit: rng.between(1, 50) })
}

fn check_size(node_count: Int, limit: Duration) {
  for shape in Shape.all {
    for pattern in Pattern.all {
      var rng = random.new(1)
      nodes = List.filled_by(node_count, node => make_node(pattern, node, node_count, edit rng))
      links = make_links(shape, node_count, edit rng)

      start = Clock.monotonic()
      _ = leveling.plan(nodes, links)
      taken = Clock.monotonic() - start
      Console.print("{node_count} nodes, {shape}, {pattern}: {taken.ms()} ms")
      if taken > limit { panic("planning was too slow") }
    }
  }
}

fn main() {
  check_size(10_000, 3s)
  check_size(100_000, 60s)
}
