// Checks that long networks are planned quickly, wherever their loads and capacities are. The
// measure is the time for the same links with level loads, so a slow machine gets a longer limit.
import leveling { Link, Node }
import random
import ./shapes { Shape }
import ./stopwatch { check_time, timed }

const node_count = 60_000
const tried_shapes: List<Shape> = [:chain, :ring, :ladder]

// Each limit is a few times what the slowest case needs, and well under what work that grew with
// the square of the length would. A ladder has a choice of routes at every rung, so needs more.
fn most_times_slower(shape: Shape) -> Int {
  if shape is :ladder { 1500 } else { 400 }
}

// Which nodes have a load, or a capacity. A node with neither only relays.
type Places = one_end | spaced_out | far_apart | far_half

pub type Pattern =
  | half_full
  | rising
  | one_empty
  | few_empty
  | few_full
  | any_load
  | any_magnitude
  | mostly_relays
  | spare_heap
  | spare_heaps
  | nearly_level

fn amount_at(places: Places, node: Int) -> Int {
  match places {
    :one_end => if node == 0 { node_count } else { 0 }
    :spaced_out => if node % 10 == 9 { 10 } else { 0 }
    :far_apart => if node % 200 == 100 { 200 } else { 0 }
    :far_half => if node % 10 == 9 and node >= node_count / 2 { 20 } else { 0 }
  }
}

pub fn make_node(pattern: Pattern, node: Int, count: Int, edit rng: random.Rng) -> Node {
  match pattern {
    :half_full => Node { load: if node < count / 2 { 200 } else { 0 } }
    :rising => Node { load: node }
    :one_empty => Node { load: if node == 0 { 0 } else { count / 2 } }
    :few_empty => Node { load: if rng.below(100) == 0 { 0 } else { 1000 } }
    :few_full => Node { load: if rng.below(1000) == 0 { 100_000 } else { 0 } }
    :any_load => Node { load: rng.below(1000), capacity: rng.between(1, 4) }
    :any_magnitude => Node { load: rng.below(1 << rng.below(40)) }
    :mostly_relays => Node { load: rng.below(1000), capacity: Int(rng.below(10) == 0) }

    // In these, choosing which shares to round up is most of the work.
    :spare_heap => Node { load: if node == count / 2 { count * 21 / 2 } else { 0 } }
    :spare_heaps => Node { load: if rng.below(1000) == 0 { rng.below(1000) } else { 0 } }
    :nearly_level => Node { load: rng.below(4), capacity: rng.between(1, 3) }
  }
}

fn time_to_plan(nodes: [Node], links: [Link]) -> Duration {
  timed(() => leveling.plan(nodes, links).targets).1
}

fn check_speed(shape: Shape, name: Str, nodes: [Node], links: [Link]) {
  measure = time_to_plan(nodes.map(_ => Node { load: 1 }), links)
  check_time("{shape}, {name}", time_to_plan(nodes, links), measure * most_times_slower(shape))
}

fn main() {
  for shape in tried_shapes {
    links = shape.links(node_count, 100)
    for pattern in Pattern.all {
      var rng = random.new(1)
      nodes = List.filled_by(node_count, node => make_node(pattern, node, node_count, edit rng))
      check_speed(shape, "{pattern}", nodes, links)
    }

    for loads in Places.all {
      for capacities in Places.all {
        nodes = List.filled_by(node_count, node => {
          Node { load: amount_at(loads, node), capacity: amount_at(capacities, node) }
        })

        check_speed(shape, "from {loads} to {capacities}", nodes, links)
      }
    }
  }
}
