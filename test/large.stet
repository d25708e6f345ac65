// Levels large networks of several shapes, carries out every round, and prints how long that took.
// An argument sets the number of nodes.
import leveling { Link, Node }
import random

type Shape = chain | star | tree | grid | mesh
type Loads = scattered | one_surplus | one_deficit

// Returns the earlier nodes that a node is linked to.
fn neighbors(shape: Shape, node: Int, width: Int, edit rng: random.Rng) -> List<Int> {
  match shape {
    :chain => [node - 1]
    :star => [0]
    :tree => [rng.below(node)]
    :grid if node < width => [node - 1]
    :grid if node % width == 0 => [node - width]
    :grid => [node - 1, node - width]
    :mesh => [rng.below(node), rng.below(node), rng.below(node)]
  }
}

fn make_node(loads: Loads, node: Int, node_count: Int, edit rng: random.Rng) -> Node {
  match loads {
    :scattered => Node { load: rng.below(1000), capacity: rng.between(1, 4) }
    :one_surplus => Node { load: if node == 0 { node_count } else { 0 } }
    :one_deficit => Node { load: 1, capacity: if node == 0 { 1 } else { 0 } }
  }
}

fn level(shape: Shape, kind: Loads, node_count: Int) {
  var rng = random.new(1), links = List<Link>()
  nodes = List.filled_by(node_count, node => make_node(kind, node, node_count, edit rng))
  for b in 1..node_count {
    for a in neighbors(shape, b, node_count.isqrt(), edit rng) {
      links.push(Link { a, b, limit: rng.between(50, 500) })
    }
  }

  start = Clock.monotonic()
  rounds = leveling.plan(nodes, links)
  planned = Clock.monotonic()
  var loads = nodes.map(node => node.load), round_count = 0, transfer_count = 0
  for round in rounds {
    for transfer in round {
      loads[transfer.from] -= transfer.amount
      if loads[transfer.from] < 0 { panic("a node sent more than it held") }
      if transfer.amount > links[transfer.link].limit { panic("a link carried too much") }
    }

    for transfer in round { loads[transfer.to] += transfer.amount }
    round_count += 1
    transfer_count += round.size
  }

  total = nodes.sum(node => node.load)
  capacity = nodes.sum(node => node.capacity)
  if loads.sum() != total { panic("the total changed") }
  for at, node in nodes {
    if (loads[at] * capacity - total * node.capacity).abs() >= capacity {
      panic("a node is off its share")
    }
  }

  times =
    "{(planned - start).ms()} ms to plan, {(Clock.monotonic() - planned).ms()} ms to carry out"
  Console.print("{shape}, {kind}: {round_count} rounds, {transfer_count} transfers, {times}")
}

fn main() {
  node_count = match Env.args() {
    [count] => count.to_int() else panic("the argument should be a number of nodes")
    else => 10_000
  }

  for shape in Shape.all {
    for kind in Loads.all { level(shape, kind, node_count) }
  }
}
