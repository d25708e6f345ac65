// Finds the groups of nodes that can exchange units.

import graph
import ./network { Link, are_valid_links }
import ./regions { is_closed }

// Returns each node's group, which is named by its lowest node.
pub fn find_groups(links: [Link], node_count: Size) -> List<Size> {
  proved require are_valid_links(links, node_count)
  claim result.size == node_count and every group in result { group < node_count }
  claim every node, group in result { are_connected(links, node, group) }
  claim every a in 0..node_count {
    every b in 0..node_count { (result[a] == result[b]) == are_connected(links, a, b) }
  }

  var sets = graph.UnionFind.new()
  for at, link in links {
    invariant every node in 0..node_count { are_connected(links, node, sets.smallest_in_set(node)) }
    invariant every done in links[..at] {
      if done.limit > 0 { sets.smallest_in_set(done.a) == sets.smallest_in_set(done.b) }
    }

    if link.is_open() { _ = sets.union(link.a, link.b) }
  }

  groups = sets.labels(node_count)

  // The groups are themselves a coloring, so nodes in different groups aren't connected.
  prove respects_links(Coloring { colors: groups }, links)
  groups
}

// Two nodes are connected if they can't be told apart by any way of coloring the nodes that gives
// one color to both ends of every link that can carry something.
pub spec fn are_connected(links: [Link], a: Int, b: Int) -> Bool {
  every coloring: Coloring {
    if respects_links(coloring, links) { coloring.colors.get(a) == coloring.colors.get(b) }
  }
}

// A region that no open link leaves has the whole of a group, or none of it.
pub proof fn stays_inside(links: [Link], is_inside: [Bool], a: Int, b: Int) {
  require are_valid_links(links, is_inside.size), is_closed(is_inside, links)
  require 0 <= a < is_inside.size, 0 <= b < is_inside.size, are_connected(links, a, b)
  claim is_inside[a] == is_inside[b]

  prove respects_links(Coloring { colors: is_inside.map(inside => Int(inside)) }, links)
}

spec data Coloring { colors: List<Int> }

spec fn respects_links(coloring: Coloring, links: [Link]) -> Bool {
  every link in links {
    if link.limit > 0 { coloring.colors.get(link.a) == coloring.colors.get(link.b) }
  }
}
