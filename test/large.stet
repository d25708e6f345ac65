// Levels large networks of several shapes, carries out every round, and prints how long that took.
// An argument sets the number of nodes.
import leveling { Link, Node, Rounds }
import random
import ./shapes { Shape }
import ./stopwatch { timed }

const tried_shapes: List<Shape> = [:chain, :star, :tree, :grid, :mesh]

type Loads = scattered | one_surplus | one_deficit

fn make_node(loads: Loads, node: Int, node_count: Int, edit rng: random.Rng) -> Node {
  match loads {
    :scattered => Node { load: rng.below(1000), capacity: rng.between(1, 4) }
    :one_surplus => Node { load: if node == 0 { node_count } else { 0 } }
    :one_deficit => Node { load: 1, capacity: if node == 0 { 1 } else { 0 } }
  }
}

// Returns how many rounds and transfers there were.
fn check_rounds(take rounds: Rounds, nodes: [Node], links: [Link]) -> Text {
  var loads = nodes.map(node => node.load), round_count = 0, transfer_count = 0
  for round in take rounds {
    for transfer in round {
      loads[transfer.from] -= transfer.amount
      if loads[transfer.from] < 0 { panic("a node sent more than it held") }
      if transfer.amount > links[transfer.link].limit { panic("a link carried too much") }
    }

    for transfer in round { loads[transfer.to] += transfer.amount }
    round_count += 1
    transfer_count += round.size
  }

  total = nodes.sum(node => node.load)
  capacity = nodes.sum(node => node.capacity)
  if loads.sum() != total { panic("the total changed") }
  for at, node in nodes {
    if (loads[at] * capacity - total * node.capacity).abs() >= capacity {
      panic("a node is off its share")
    }
  }

  "{round_count} rounds, {transfer_count} transfers"
}

fn level(shape: Shape, kind: Loads, node_count: Int) {
  var rng = random.new(1)
  nodes = List.filled_by(node_count, node => make_node(kind, node, node_count, edit rng))
  links = shape.random_links(node_count, edit rng, (edit source) => source.between(50, 500))
  (rounds, planning) = timed(() => leveling.plan(nodes, links))
  (counts, checking) = timed(() => check_rounds(rounds, nodes, links))
  times = "{planning.ms()} ms to plan, {checking.ms()} ms to carry out"
  Console.print("{shape}, {kind}: {counts}, {times}")
}

fn main() {
  node_count = match Env.args() {
    [count] => count.to_int() else panic("the argument should be a number of nodes")
    else => 10_000
  }

  for shape in tried_shapes {
    for kind in Loads.all { level(shape, kind, node_count) }
  }
}
