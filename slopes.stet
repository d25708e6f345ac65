// Tilts the nodes' heights until some more surplus can run downhill to a deficit.

part proofs/slopes

import ./basin { Basin }
import ./network { Link, are_valid_links, joins }
import ./pipes { Pipes }
import ./regions { Region }

// This is wide enough that no number of passes can overflow it.
pub type Height = i128

// No pass changes a height by more than this, which is twice as many nodes as a list can hold.
const most_per_pass = 1 << 49

// Each pass delivers at least a unit, and the heights are settled at most 32 times.
pub const most_passes = i128(Int.max_value()) * 32

type Source { node: Size, cost: Height }

// With a sign of 1, lowers each node until the nearest surplus can run down to it. With -1, raises
// each until it can run down to the nearest deficit. The pool counts as both, and stays where it
// is. Links that are in use keep their slope.
pub fn add_slope(edit heights: [Height], basin: Basin, sign: Int) {
  costs = find_costs(heights, basin, sign)

  // The search doesn't enter a group that's already level.
  for node, found in costs {
    if found is some(change) { heights[node] -= sign * change }
  }
}

// Returns how far a node has to be moved to serve as a source for the search, if it ever can. One
// that could give up what it keeps, or keep more, does that once it's at the pool's level.
fn start_cost(heights: [Height], basin: Basin, sign: Int, node: Size) -> Height? {
  if basin.pipes.surplus[node].sign() == sign { return 0 }
  can_change = if sign == 1 { basin.kept(node) > 0 } else { basin.kept(node) < basin.room[node] }
  if can_change { sign * (heights[node] - basin.level) } else { none }
}

// Lists the search's sources, with the cheapest last.
fn list_sources(heights: [Height], basin: Basin, sign: Int) -> List<Source> {
  var sources = List<Source>()
  for node in 0..heights.size {
    if start_cost(heights, basin, sign, node) is some(cost) { sources.push(Source { node, cost }) }
  }

  sources.sort_by(source => -source.cost)
  sources
}

// Returns how far each node has to be moved, or none if its group has no source.
fn find_costs(heights: [Height], basin: Basin, sign: Int) -> List<Height?> {
  // This is Dijkstra's search. A step costs 0, 1 or 2, so three lists can serve as its queue: one
  // for the nodes at this cost, and one for each of the next two.
  var costs = List<Height?>.filled(heights.size, none), queues = List.filled(3, List<Size>())
  var sources = list_sources(heights, basin, sign), cost = Height(0)
  while not sources.is_empty() or queues.any(queue => not queue.is_empty()) {
    while sources.last() is some(source) and source.cost == cost {
      queues[0].push(source.node)
      _ = sources.pop()
    }

    while queues[0].pop() is some(node) {
      if costs[node] is not none { continue }
      costs[node] = cost
      for arc in basin.pipes.arcs_from(node) {
        is_pool = arc.to == heights.size
        if is_pool or costs[arc.to] is not none { continue }
        step = if arc.flow != 0 { 0 } else { 1 - sign * Int(heights[node] - heights[arc.to]) }
        queues[step].push(arc.to)
      }
    }

    queues.swap(0, 1)
    queues.swap(1, 2)
    cost += 1
  }

  costs
}

// Whether a change in height is no more than so many passes could make.
pub spec fn is_within(change: Int, passes: Int) -> Bool {
  -passes * most_per_pass <= change <= passes * most_per_pass
}

// Whether no node is more than 1 above a neighbor.
pub spec fn is_gentle(heights: [Int], links: [Link]) -> Bool {
  are_valid_links(links, heights.size) and every link in links {
    if link.is_open() { -1 <= heights[link.a] - heights[link.b] <= 1 }
  }
}

// Whether every net flow goes from a higher node to a lower one.
pub spec fn follows_slope(flows: [Int], links: [Link], heights: [Int]) -> Bool {
  flows.size == links.size and are_valid_links(links, heights.size) and every at, link in links {
    (flows[at] <= 0 or heights[link.a] > heights[link.b])
      and (flows[at] >= 0 or heights[link.a] < heights[link.b])
  }
}

// Whether a link is open, and goes from a node inside a region to a lower one outside it.
pub spec fn leads_down_from(is_inside: [Bool], link: Link, heights: [Int]) -> Bool {
  require is_inside.size == heights.size, 0 <= link.a < heights.size, 0 <= link.b < heights.size

  link.is_open()
    and is_inside[link.a] != is_inside[link.b]
    and if is_inside[link.a] {
      heights[link.a] > heights[link.b]
    } else {
      heights[link.b] > heights[link.a]
    }
}
