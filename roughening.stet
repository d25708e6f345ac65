// Makes a rough copy of the surpluses, which is quicker to route and needs nearly the same heights.
// What's rounded off is passed along a spanning forest.

import ./network { Link, are_valid_links, joins }
import ./pipes { Pipes, lack_of, total_of }
import ./regions { Region, is_closed, sum_inside }

// A tree for each group, which reaches every node by as few links as it can.
pub type Forest {
  branches: List<Branch>,   // A node's branch comes before those of its children.
  pub readonly depth: Int,  // The most links between a node and its root.
  pub readonly links: ProofOnly<List<Link>>,
}
  claim every branch in @branches { is_over_link(branch, @links) }

type Branch { parent: Size, child: Size }

pub fn Forest.new(pipes: Pipes) -> Forest {
  claim never panics
  claim terminates
  claim result.links == pipes.links

  var is_reached = List.filled(pipes.surplus.size, false), queue = Deque<(Size, Int)>()
  var branches = List<Branch>(), deepest = 0
  for root in 0..is_reached.size {
    if is_reached[root] { continue }
    is_reached[root] = true
    queue.push_back((root, 0))
    while queue.pop_front() is some((parent, depth)) {
      invariant every (node, steps) in queue.items() {
        node < is_reached.size and steps <= branches.size
      }

      decreases is_reached.count(each => not each) + queue.size

      deepest = max(deepest, depth)
      spec left = is_reached.count(each => not each) + queue.size
      for arc in pipes.arcs_from(parent) {
        invariant is_reached.count(each => not each) + queue.size == left

        if is_reached[arc.to] { continue }
        is_reached[arc.to] = true
        branches.push(Branch { parent, child: arc.to })
        queue.push_back((arc.to, depth + 1))
      }
    }
  }

  Forest { branches, depth: deepest, links: proof_only(pipes.links) }
}

// Rounds each surplus to a multiple of a step. Its remainder goes to its parent, so that errors
// don't add up along a tree: what has to cross a branch changes by less than one step.
pub fn Forest.roughen(self, surplus: [Int], step: Int) -> List<Int> {
  proved require are_valid_links(@links, surplus.size), step > 0
  proved require total_of(surplus) <= Int.max_value(), lack_of(surplus) <= Int.max_value()
  claim never panics
  claim is_rough_copy(result, surplus, @links)

  var rough = copy surplus
  for branch in reverse @branches {
    invariant is_rough_copy(rough, surplus, @links)

    remainder = rough[branch.child] % step
    proof passing_up_is_harmless(rough, @links, branch, remainder)
    rough[branch.child] -= remainder
    rough[branch.parent] += remainder
  }

  rough
}

// Whether a copy has no more surplus or deficit, and the same sum in each region that no open link
// leaves.
pub spec fn is_rough_copy(rough: [Int], surplus: [Int], links: [Link]) -> Bool {
  rough.size == surplus.size
    and total_of(rough) <= total_of(surplus)
    and lack_of(rough) <= lack_of(surplus)
    and every region: Region {
      if region.is_inside.size == surplus.size and is_closed(region.is_inside, links) {
        sum_inside(rough, region.is_inside) == sum_inside(surplus, region.is_inside)
      }
    }
}

spec fn is_over_link(branch: Branch, links: [Link]) -> Bool {
  any link in links { link.is_open() and joins(link, branch.parent, branch.child) }
}

// Passing on some of a surplus or a deficit keeps each group's sum, and can't make more of
// either.
proof fn passing_up_is_harmless(surplus: [Int], links: [Link], branch: Branch, amount: Int) {
  spec sent = surplus.with_item_at(branch.child, surplus[branch.child] - amount)
  spec after = sent.with_item_at(branch.parent, surplus[branch.parent] + amount)

  require are_valid_links(links, surplus.size), is_over_link(branch, links)
  require min(surplus[branch.child], 0) <= amount <= max(surplus[branch.child], 0)

  claim is_rough_copy(after, surplus, links)
  claim -lack_of(surplus) <= surplus[branch.parent] + amount <= total_of(surplus)

  prove every region: Region {
    if region.is_inside.size == surplus.size and is_closed(region.is_inside, links) {
      sum_inside(after, region.is_inside) == sum_inside(surplus, region.is_inside)
    }
  } by {
    // Both ends are inside the region or both are outside, so the two changes cancel.
    one_surplus_changes(surplus, region.is_inside, branch.child, surplus[branch.child] - amount)
    one_surplus_changes(sent, region.is_inside, branch.parent, surplus[branch.parent] + amount)
  }
}

proof fn one_surplus_changes(surplus: [Int], is_inside: [Bool], node: Int, amount: Int) {
  spec changed = surplus.with_item_at(node, amount)

  require is_inside.size == surplus.size, 0 <= node < surplus.size

  claim sum_inside(changed, is_inside)
    == sum_inside(surplus, is_inside) + if is_inside[node] { amount - surplus[node] } else { 0 }

  sum_differs_at(
    range_list(0, surplus.size),
    node,
    i => if is_inside[i] { surplus[i] } else { 0 },
    i => if is_inside[i] { changed[i] } else { 0 },
  )
}
