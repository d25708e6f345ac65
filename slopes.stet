// Tilts the nodes' heights until some more surplus can run downhill to a deficit.

part proofs/slopes

import ./basin { Basin, region_adds_up }
import ./network { Link, are_valid_links, joins }
import ./regions { Region, is_closed, leaving, outflow, sum_inside }

// This is wide enough that no number of passes can overflow it.
pub type Height = i128

// No slope takes the heights further from 0 by more than this, which is as many nodes as a list can
// hold.
const most_per_slope = 1 << 48

// Each pass adds two slopes and delivers at least a unit, and the heights are settled at most 32
// times.
pub const most_slopes = i128(Int.max_value()) * 64

type Source { node: Size, cost: Height }

// With a sign of 1, lowers each node until the nearest surplus can run down to it. With -1, raises
// each until it can run down to the nearest deficit. The pool counts as both, and stays where it
// is. Links that are in use keep their slope.
pub fn add_slope(edit heights: [Height], basin: Basin, sign: Int, added: ProofOnly<i128>) {
  proved require can_search(heights, basin, sign, added)
  claim never panics
  claim terminates
  claim basin.suits(heights) and every height in heights { is_within(height, added + 1) }
  claim reaches_all(basin, heights, sign)
  claim if reaches_all(basin, old heights, -sign) { reaches_all(basin, heights, -sign) }

  costs = find_costs(heights, basin, sign, added)
  spec before = heights

  // The search doesn't enter a group that's already level.
  for node, found in costs {
    if found is some(change) { heights[node] -= sign * change }
  }

  proof still_suits(before, heights, costs, basin, sign)
  proof opens_ways(before, heights, costs, basin, sign)
  proof keeps_ways_open(before, heights, costs, basin, sign)
}

// Returns how far a node has to be moved to serve as a source for the search, if it ever can. One
// that could give up what it absorbs, or absorb more, does that once it's at the pool's level.
fn start_cost(heights: [Height], basin: Basin, sign: Int, node: Size) -> Height? {
  proved require can_search(heights, basin, sign, most_slopes), node < heights.size
  claim never panics
  claim (result else no_way) == start_of(basin, heights, sign, node) and result != no_way

  if basin.pipes.surplus[node].sign() == sign { return 0 }
  can_change = if sign == 1 {
    basin.absorbed_by(node) > 0
  } else {
    basin.absorbed_by(node) < basin.room[node]
  }

  if can_change { sign * (heights[node] - basin.level) } else { none }
}

// Lists the search's sources, with the cheapest last.
fn list_sources(heights: [Height], basin: Basin, sign: Int) -> List<Source> {
  proved require can_search(heights, basin, sign, most_slopes)
  claim never panics
  claim are_sources(result, basin, heights, sign)
  claim every node in 0..heights.size {
    start_of(basin, heights, sign, node) == no_way or is_listed(result, node)
  }

  var sources = List<Source>()
  for node in 0..heights.size {
    invariant every source in sources { is_source(source, basin, heights, sign) }

    if start_cost(heights, basin, sign, node) is some(cost) { sources.push(Source { node, cost }) }
  }

  sources.sort_by(source => -source.cost)
  sources
}

// Returns how far each node has to be moved, or none if its group has no source.
fn find_costs(heights: [Height], basin: Basin, sign: Int, added: ProofOnly<i128>) -> List<Height?> {
  proved require can_search(heights, basin, sign, added)
  claim never panics
  claim terminates
  claim are_costs(result, heights, basin, sign)
  claim every node, found in result { is_within(tilted(heights[node], found, sign), added + 1) }

  // This is Dijkstra's search. A step costs 0, 1 or 2, so three lists can serve as its queue: one
  // for the nodes at this cost, and one for each of the next two.
  var costs = List<Height?>.filled(heights.size, none), queues = List.filled(3, List<Size>())
  var sources = list_sources(heights, basin, sign), cost = Height(0)
  spec var ways = heights.map(_ => Way { cost: no_way })
  spec reach = added * most_per_slope
  while not sources.is_empty() or queues.any(queue => not queue.is_empty()) {
    invariant is_traced(ways, costs, heights, basin, sign)
    invariant is_queued(queues, ways, costs, cost, reach)
      and is_near(ways, costs, heights, sign, reach)
    invariant has_tried(ways, costs, heights, basin, sign, -1)
    invariant are_sources(sources, basin, heights, sign)
      and has_started(ways, sources, basin, heights, sign)
    invariant every source in sources { source.cost >= cost }
    decreases 2 * (reach + heights.size) + 1 - cost

    spec was_settled = settled(costs)
    prove every source in sources { source.cost <= 2 * reach }
    prove sources.size == 0 or cost <= sources[0].cost
    prove cost <= 2 * (reach + was_settled)
    while sources.last() is some(source) and source.cost == cost {
      invariant is_traced(ways, costs, heights, basin, sign)
      invariant is_queued(queues, ways, costs, cost, reach)
        and is_near(ways, costs, heights, sign, reach)
      invariant has_tried(ways, costs, heights, basin, sign, -1)
      invariant are_sources(sources, basin, heights, sign)
        and has_started(ways, sources, basin, heights, sign)
      invariant every each in sources { each.cost >= cost }
      decreases sources.size

      spec ways = improved(ways, source.node, Way { cost })
      queues[0].push(source.node)
      _ = sources.pop()
    }

    prove every source in sources { source.cost > cost }
    while queues[0].pop() is some(node) {
      invariant is_traced(ways, costs, heights, basin, sign)
      invariant is_queued(queues, ways, costs, cost, reach)
        and is_near(ways, costs, heights, sign, reach)
      invariant has_tried(ways, costs, heights, basin, sign, -1)
      invariant has_started(ways, sources, basin, heights, sign)
      invariant settled(costs) >= was_settled
      decreases (heights.size - settled(costs), queues[0].size)

      if costs[node] is not none { continue }
      costs[node] = cost
      spec out = basin.pipes.links_from(node)
      prove depth(heights[node], sign) + cost < reach + settled(costs)
      prove cost + 2 <= 2 * (reach + settled(costs))
      for at, arc in basin.pipes.arcs_from(node) {
        invariant is_traced(ways, costs, heights, basin, sign)
        invariant is_queued(queues, ways, costs, cost, reach)
          and is_near(ways, costs, heights, sign, reach)
        invariant has_tried(ways, costs, heights, basin, sign, node)
        invariant has_started(ways, sources, basin, heights, sign)
        invariant every done in 0..at {
          out[done] >= basin.links.size or is_tried(ways, heights, basin, sign, out[done], node)
        }

        is_pool = arc.to == heights.size
        prove is_pool == (out[at] >= basin.links.size)
        prove is_pool or joins(basin.links[out[at]], node, arc.to)
        if is_pool or costs[arc.to] is not none { continue }
        step = if arc.flow != 0 { 0 } else { 1 - sign * Int(heights[node] - heights[arc.to]) }
        prove step == step_cost(basin.flows()[out[at]], heights[node], heights[arc.to], sign)
          and 0 <= step <= 2
        spec ways = improved(ways, arc.to, Way {
          cost: cost + step,
          link: out[at],
          from: node,
          steps: ways[node].steps + 1,
        })

        queues[step].push(arc.to)
      }

      prove every at, link in basin.links {
        if link.is_open() and (link.a == node or link.b == node) {
          basin.pipes.links[at] == link and is_tried(ways, heights, basin, sign, at, node)
        }
      }
    }

    queues.swap(0, 1)
    queues.swap(1, 2)
    cost += 1
  }

  prove every node, way in ways { costs[node] is none or way.cost <= cost < no_way - 2 }
  proof search_is_done(ways, costs, heights, basin, sign)
  costs
}

// Whether so many slopes could have made these heights and the level, and another can be added.
pub spec fn can_search(heights: [Int], basin: Basin, sign: Int, added: Int) -> Bool {
  (sign == 1 or sign == -1)
    and basin.suits(heights)
    and 0 <= added <= most_slopes
    and is_within(basin.level, added)
    and every height in heights { is_within(height, added) }
}

// Whether a change in height is no more than so many slopes could make.
pub spec fn is_within(change: Int, slopes: Int) -> Bool {
  -slopes * most_per_slope <= change <= slopes * most_per_slope
}

// Whether no node is more than 1 above a neighbor.
pub spec fn is_gentle(heights: [Int], links: [Link]) -> Bool {
  are_valid_links(links, heights.size) and every link in links {
    if link.is_open() { -1 <= heights[link.a] - heights[link.b] <= 1 }
  }
}

// Whether every net flow goes from a higher node to a lower one.
pub spec fn follows_slope(flows: [Int], links: [Link], heights: [Int]) -> Bool {
  flows.size == links.size and are_valid_links(links, heights.size) and every at, link in links {
    (flows[at] <= 0 or heights[link.a] > heights[link.b])
      and (flows[at] >= 0 or heights[link.a] < heights[link.b])
  }
}

// With a sign of 1, whether every deficit has a way from a surplus or out of the pool. With -1,
// whether every surplus has a way to a deficit or into the pool.
pub spec fn reaches_all(basin: Basin, heights: [Int], sign: Int) -> Bool {
  opaque

  every region: Region {
    if is_sealed(region.is_inside, basin, heights, sign) {
      every node, amount in basin.surplus() { amount == 0 or region.is_inside[node] }
    }
  }
}

// Whether a search could neither start outside a region nor leave it, without moving any node.
pub spec fn is_sealed(is_inside: [Bool], basin: Basin, heights: [Int], sign: Int) -> Bool {
  is_inside.size == basin.room.size
    and heights.size == basin.room.size
    and (every node, inside in is_inside { inside or start_of(basin, heights, sign, node) != 0 })
    and every at, link in basin.links {
      if link.is_open() and is_inside[link.a] != is_inside[link.b] {
        if is_inside[link.a] {
          step_cost(basin.flows()[at], heights[link.a], heights[link.b], sign) != 0
        } else {
          step_cost(basin.flows()[at], heights[link.b], heights[link.a], sign) != 0
        }
      }
    }
}

// Whether a link is open, and goes from a node inside a region to a lower one outside it.
pub spec fn leads_down_from(is_inside: [Bool], link: Link, heights: [Int]) -> Bool {
  require is_inside.size == heights.size, 0 <= link.a < heights.size, 0 <= link.b < heights.size

  link.is_open()
    and is_inside[link.a] != is_inside[link.b]
    and if is_inside[link.a] {
      heights[link.a] > heights[link.b]
    } else {
      heights[link.b] > heights[link.a]
    }
}
