// Lays out the links of the networks that the scripts here and in slow/ try.
import leveling { Link }
import random

pub type Shape =
  | chain
  | ring
  | ladder     // A band two nodes wide.
  | band(Int)  // Rows of so many nodes, each linked to the next in its row and in its column.
  | grid       // A band that's as wide as it's long.
  | star
  | tree            // Each node is linked to a random earlier one.
  | mesh            // Each node is linked to three random earlier ones.
  | triple_chain    // A chain with three links between each node and the next.
  | braid           // Each node is linked to the three before it.
  | diagonal_grid   // A grid with a diagonal in each square.
  | skips(Int)      // Each node is linked to the one that's so many before it.
  | rack_shortcuts  // In racks of ten, each is linked to its rack's first, and to its like before.
  | racks           // A chain with those shortcuts.

// Gives every link the same limit.
pub fn Shape.links(self, node_count: Int, limit: Int) -> List<Link> {
  var rng = random.new(1)
  @random_links(node_count, edit rng, _ => limit)
}

// Draws each node's neighbors, and then the limits of its links to them.
pub fn Shape.random_links(
  self,
  node_count: Int,
  edit rng: random.Rng,
  draw_limit: fn(edit random.Rng) -> Int,
) -> List<Link> {
  var links = List<Link>()
  for b in 1..node_count {
    for a in @earlier_neighbors(b, node_count, edit rng) {
      if a >= 0 { links.push(Link { a, b, limit: draw_limit(edit rng) }) }
    }
  }

  if self is :ring {
    links.push(Link { a: node_count - 1, b: 0, limit: draw_limit(edit rng) })
  }

  links
}

// Near the start, some of these are negative, and stand for no node.
fn Shape.earlier_neighbors(self, node: Int, node_count: Int, edit rng: random.Rng) -> List<Int> {
  side = node_count.isqrt()
  match self {
    :chain | :ring => [node - 1]
    :ladder => band_neighbors(node, 2)
    :band(width) => band_neighbors(node, width)
    :grid => band_neighbors(node, side)
    :star => [0]
    :tree => [rng.below(node)]
    :mesh => [rng.below(node), rng.below(node), rng.below(node)]
    :triple_chain => [node - 1, node - 1, node - 1]
    :braid => [node - 1, node - 2, node - 3]
    :diagonal_grid if node % side == 0 => [node - side]
    :diagonal_grid => [node - 1, node - side, node - side - 1]
    :skips(length) => [node - length]
    :rack_shortcuts => rack_neighbors(node)
    :racks => [node - 1] + rack_neighbors(node)
  }
}

fn band_neighbors(node: Int, width: Int) -> List<Int> {
  if node % width == 0 { [node - width] } else { [node - 1, node - width] }
}

// A rack's first node is linked to node 0.
fn rack_neighbors(node: Int) -> List<Int> {
  [node - 10, if node % 10 == 0 { 0 } else { node - node % 10 }]
}
