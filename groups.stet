// Finds the groups of nodes that can exchange units.

import ./network { Link, are_valid_links }
import ./regions { is_closed }

// Returns each node's group, which is named by its lowest node.
pub fn find_groups(links: [Link], node_count: Size) -> List<Size> {
  proved require are_valid_links(links, node_count)
  claim never panics
  claim terminates
  claim result.size == node_count and every group in result { group < node_count }
  claim every node, group in result { are_connected(links, node, group) }
  claim every a in 0..node_count {
    every b in 0..node_count { (result[a] == result[b]) == are_connected(links, a, b) }
  }

  // This is a union-find. It's here because the graph library's panics on a node past 2^32.
  var groups = List.filled_by(node_count, node => Size(node))
  spec var roots = range_list(0, node_count)
  for at, link in links {
    invariant groups.size == node_count and leads_to_roots(groups, roots)
    invariant every node, root in roots { are_connected(links, node, root) }
    invariant every done in links[..at] {
      if done.limit > 0 { roots[done.a] == roots[done.b] }
    }

    if not link.is_open() { continue }
    a = find_root(edit groups, link.a, proof_only(roots))
    b = find_root(edit groups, link.b, proof_only(roots))
    groups[max(a, b)] = min(a, b)
    spec roots = roots.map(root => if root == max(a, b) { min(a, b) } else { root })
  }

  // A node's parent comes before it, so already points to the root.
  for node in 0..node_count {
    invariant every done in 0..node { groups[done] == roots[done] }

    groups[node] = groups[groups[node]]
  }

  // The groups are themselves a coloring, so nodes in different groups aren't connected.
  prove respects_links(Coloring { colors: groups }, links)
  groups
}

// Follows a node's parents to their end, and halves that path for the next search.
fn find_root(edit parents: [Size], node: Size, roots: ProofOnly<List<Int>>) -> Size {
  proved require node < parents.size, leads_to_roots(parents, roots)
  claim never panics
  claim terminates
  claim leads_to_roots(parents, roots) and result == roots[node]

  var at = node
  while parents[at] != at {
    decreases at

    parents[at] = parents[parents[at]]
    at = parents[at]
  }

  at
}

// Whether each node's parents lead down to its root, which is its own parent.
spec fn leads_to_roots(parents: [Size], roots: [Int]) -> Bool {
  roots.size == parents.size and every node, parent in parents {
    parent <= node
      and roots[parent] == roots[node]
      and 0 <= roots[node] <= node
      and parents[roots[node]] == roots[node]
      and (parent != node or roots[node] == node)
  }
}

// Two nodes are connected if they can't be told apart by any way of coloring the nodes that gives
// one color to both ends of every link that can carry something.
pub spec fn are_connected(links: [Link], a: Int, b: Int) -> Bool {
  every coloring: Coloring {
    if respects_links(coloring, links) { coloring.colors.get(a) == coloring.colors.get(b) }
  }
}

// A region that no open link leaves has the whole of a group, or none of it.
pub proof fn stays_inside(links: [Link], is_inside: [Bool], a: Int, b: Int) {
  require are_valid_links(links, is_inside.size), is_closed(is_inside, links)
  require 0 <= a < is_inside.size, 0 <= b < is_inside.size, are_connected(links, a, b)
  claim is_inside[a] == is_inside[b]

  prove respects_links(Coloring { colors: is_inside.map(inside => Int(inside)) }, links)
}

spec data Coloring { colors: List<Int> }

spec fn respects_links(coloring: Coloring, links: [Link]) -> Bool {
  every link in links {
    if link.limit > 0 { coloring.colors.get(link.a) == coloring.colors.get(link.b) }
  }
}
