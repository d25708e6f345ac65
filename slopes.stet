// Tilts the nodes' heights until some more surplus can run downhill to a deficit.

part proofs/slopes

import ./network { Link, are_valid_links, joins }
import ./pipes { Pipes, total_of }
import ./regions {
  Region, holds_at_most_all, is_balanced, is_closed, parts_surplus, stays_balanced, sum_inside,
}

// This is wide enough that no number of passes can overflow it.
pub type Height = i128

// No pass changes a height by more than this, which is twice as many nodes as a list can hold.
const most_per_pass = 1 << 49

// Each pass delivers at least a unit, and the heights are settled at most 32 times.
pub const most_passes = i128(Int.max_value()) * 32

// With a sign of 1, lowers each node until the nearest surplus can run down to it. With -1, raises
// each until it can run down to the nearest deficit. Links that are in use keep their slope.
pub fn add_slope(edit heights: [Height], pipes: Pipes, sign: Int) {
  proved require sign == 1 or sign == -1, heights.size == pipes.surplus.size
  proved require is_gentle(heights, pipes.links), follows_slope(pipes.flows, pipes.links, heights)
  proved require every height in heights { is_within(height, most_passes) }
  proved require is_balanced(pipes.supply, pipes.links), total_of(pipes.surplus) > 0
  claim never panics
  claim terminates
  claim is_gentle(heights, pipes.links) and follows_slope(pipes.flows, pipes.links, heights)
  claim every node, height in heights { is_within(height - (old heights)[node], 1) }
  claim every region: Region { not is_trap(region.is_inside, pipes, heights) }

  costs = find_costs(heights, pipes, sign)
  spec before = heights

  // The search doesn't enter a group that's already level.
  for node, found in costs {
    invariant every i, height in heights {
      height == if i < node { tilted(before[i], costs[i], sign) } else { before[i] }
    }

    if found is some(change) { heights[node] -= sign * change }
  }

  prove every region: Region { not is_trap(region.is_inside, pipes, heights) } by {
    leaves_no_trap(before, heights, costs, pipes, sign, region.is_inside)
  }
}

// Returns how far each node has to be moved, or none if its group has no surplus of this sign.
fn find_costs(heights: [Height], pipes: Pipes, sign: Int) -> List<Int?> {
  proved require sign == 1 or sign == -1, heights.size == pipes.surplus.size
  proved require is_gentle(heights, pipes.links)
  claim never panics
  claim terminates
  claim are_costs(result, heights, pipes, sign)

  // This is Dijkstra's search. A step costs 0, 1 or 2, so three lists can serve as its queue: one
  // for the nodes at this cost, and one for each of the next two.
  var costs = List<Int?>.filled(heights.size, none), queues = List.filled(3, List<Size>())
  spec var ways =
    pipes.surplus.map(amount => Way { cost: if amount.sign() == sign { 0 } else { no_way } })
  for node, amount in pipes.surplus {
    invariant queues.size == 3 and queues[1].size == 0 and queues[2].size == 0
    invariant every queued in queues[0] { queued < node and ways[queued].cost == 0 }
    invariant every i in 0..node { ways[i].cost == no_way or queues[0].has(i) }

    if amount.sign() == sign { queues[0].push(node) }
  }

  var cost = 0
  while queues.any(queue => not queue.is_empty()) {
    invariant is_traced(ways, costs, heights, pipes, sign) and is_queued(queues, ways, costs, cost)
    invariant has_tried(ways, costs, heights, pipes, sign, -1)
    decreases 2 * heights.size + 1 - cost

    while queues[0].pop() is some(node) {
      invariant is_traced(ways, costs, heights, pipes, sign)
        and is_queued(queues, ways, costs, cost)
      invariant has_tried(ways, costs, heights, pipes, sign, -1)
      decreases (heights.size - settled(costs), queues[0].size)

      if costs[node] is not none { continue }
      costs[node] = cost
      spec out = pipes.links_from(node)
      for at, arc in pipes.arcs_from(node) {
        invariant is_traced(ways, costs, heights, pipes, sign)
          and is_queued(queues, ways, costs, cost)
        invariant has_tried(ways, costs, heights, pipes, sign, node)
        invariant every done in 0..at { is_tried(ways, heights, pipes, sign, out[done], node) }

        if costs[arc.to] is not none { continue }
        step = if arc.flow != 0 { 0 } else { 1 - sign * Int(heights[node] - heights[arc.to]) }
        prove step == step_cost(pipes.flows[out[at]], heights[node], heights[arc.to], sign)
          and 0 <= step <= 2
        spec ways = if cost + step < ways[arc.to].cost {
          ways.with_item_at(arc.to, Way {
            cost: cost + step,
            link: out[at],
            from: node,
            steps: ways[node].steps + 1,
          })
        } else {
          ways
        }

        queues[step].push(arc.to)
      }

      prove every at, link in pipes.links {
        if link.is_open() and (link.a == node or link.b == node) {
          is_tried(ways, heights, pipes, sign, at, node)
        }
      }
    }

    queues.swap(0, 1)
    queues.swap(1, 2)
    cost += 1
  }

  proof search_is_done(ways, costs, heights, pipes, sign)
  costs
}

// Whether a change in height is no more than so many passes could make.
pub spec fn is_within(change: Int, passes: Int) -> Bool {
  -passes * most_per_pass <= change <= passes * most_per_pass
}

// Whether no node is more than 1 above a neighbor.
pub spec fn is_gentle(heights: [Int], links: [Link]) -> Bool {
  are_valid_links(links, heights.size) and every link in links {
    if link.is_open() { -1 <= heights[link.a] - heights[link.b] <= 1 }
  }
}

// Whether every net flow goes from a higher node to a lower one.
pub spec fn follows_slope(flows: [Int], links: [Link], heights: [Int]) -> Bool {
  flows.size == links.size and are_valid_links(links, heights.size) and every at, link in links {
    (flows[at] <= 0 or heights[link.a] > heights[link.b])
      and (flows[at] >= 0 or heights[link.a] < heights[link.b])
  }
}

// Whether a region has every surplus and no deficit, and there's no way for a surplus to leave it,
// either downhill or by canceling a flow.
pub spec fn is_trap(is_inside: [Bool], pipes: Pipes, heights: [Int]) -> Bool {
  parts_surplus(pipes.surplus, is_inside)
    and heights.size == is_inside.size
    and every at, link in pipes.links {
      is_inside[link.a] == is_inside[link.b]
        or (pipes.flows[at] == 0 and not leads_down_from(is_inside, link, heights))
    }
}

// Whether a link is open, and goes from a node inside a region to a lower one outside it.
pub spec fn leads_down_from(is_inside: [Bool], link: Link, heights: [Int]) -> Bool {
  require is_inside.size == heights.size, 0 <= link.a < heights.size, 0 <= link.b < heights.size

  link.is_open()
    and is_inside[link.a] != is_inside[link.b]
    and if is_inside[link.a] {
      heights[link.a] > heights[link.b]
    } else {
      heights[link.b] > heights[link.a]
    }
}
