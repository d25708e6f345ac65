// Decides how much crosses each link in all, so that units travel as few links as they can.
//
// Each node is given a height, no more than 1 from any neighbor's, and units only go downhill. A
// unit then crosses exactly as many links as it loses in height, and no other routing could lose
// that height in fewer. The work is in finding heights that let every surplus run down to a
// deficit.

import ./network { Link, are_valid_links, joins }
import ./pipes { Pipes, total_of }
import ./regions { is_balanced }

// All that crosses one link. Flows in opposite directions have already been canceled.
pub data Flow { from: Size, to: Size, amount: Int }

// There's a flow for each link, and a height for each node.
pub data Routing { flows: List<Flow>, heights: List<Int> }

// A deficit is a negative surplus. Those of each connected group have to add up to 0.
pub fn route(links: [Link], surplus: [Int]) -> Routing {
  proved require are_valid_links(links, surplus.size), total_of(surplus) <= Int.max_value()
  proved require is_balanced(surplus, links)
  claim runs_downhill(result.flows, links, result.heights) and result.heights.size == surplus.size
  claim every node, amount in surplus { amount + net_inflow(result.flows, node) == 0 }

  heights = find_heights(links, surplus)
  pipes = spread(links, surplus, heights)
  flows = List.filled_by(links.size, at => flow_over(links[at], pipes.flow(at)))

  // The search isn't proved, so its answer is checked before anything is planned around it.
  if not is_downhill(flows, links, heights) or heights.size != surplus.size {
    panic("a flow was routed where it can't go")
  }

  if not settles(flows, surplus) { panic("the routing left a surplus or a deficit") }
  Routing { flows, heights }
}

fn flow_over(link: Link, net_flow: Int) -> Flow {
  if net_flow >= 0 { return Flow { from: link.a, to: link.b, amount: net_flow } }
  Flow { from: link.b, to: link.a, amount: -net_flow }
}

fn find_heights(links: [Link], surplus: [Int]) -> List<Int> {
  proved require are_valid_links(links, surplus.size), total_of(surplus) <= Int.max_value()

  var heights = List.filled(surplus.size, 0), pipes = Pipes.new(links, copy surplus)

  // Sloping away from the surpluses serves one large surplus in a single pass, but would take a
  // pass for each step around one large deficit. So the passes take turns.
  var sign = 1, left = pipes.total_surplus()
  while left > 0 {
    add_slope(edit heights, pipes, sign)
    open_downhill(edit pipes, links, heights, _ => Int.max_value())
    _ = pipes.drain()
    if pipes.total_surplus() >= left { panic("a surplus has no deficit in its group") }
    left = pipes.total_surplus()
    sign = -sign
  }

  heights
}

// With a sign of 1, lowers each node until the nearest surplus can run down to it. With -1, raises
// each until it can run down to the nearest deficit. Links that are in use keep their slope.
fn add_slope(edit heights: [Int], pipes: Pipes, sign: Int) {
  // This is Dijkstra's search. A step costs 0, 1 or 2, so three lists can serve as its queue.
  var costs = List<Int?>.filled(heights.size, none), queues = List.filled(3, List<Size>())
  for node, amount in pipes.surplus {
    if amount.sign() == sign { queues[0].push(node) }
  }

  var cost = 0
  while queues.any(queue => not queue.is_empty()) {
    while queues[cost % 3].pop() is some(node) {
      if costs[node] is not none { continue }
      costs[node] = cost
      for arc in pipes.arcs_from(node) {
        if costs[arc.to] is not none { continue }
        step = if arc.flow != 0 { 0 } else { 1 - sign * (heights[node] - heights[arc.to]) }
        queues[(cost + step) % 3].push(arc.to)
      }
    }

    cost += 1
  }

  // The search doesn't enter a group that's already level.
  for node, found in costs {
    if found is some(change) { heights[node] -= sign * change }
  }
}

// Every downhill routing is equally short, so this finds one whose busiest link needs the fewest
// rounds. It allows each link some rounds' worth of its limit, and adds rounds until all fits.
fn spread(links: [Link], surplus: [Int], heights: [Int]) -> Pipes {
  proved require are_valid_links(links, surplus.size), total_of(surplus) <= Int.max_value()

  var pipes = Pipes.new(links, copy surplus), rounds = 0
  loop {
    is_cut_off = pipes.drain()
    left = pipes.total_surplus()
    if left == 0 { return pipes }

    // What's left has to leave the cut-off nodes by links that are full, so it needs at least this
    // many more rounds. There's such a link, since the heights let every surplus run off.
    rate = outflow_per_round(links, heights, is_cut_off)
    rounds += Int((left + rate - 1) / rate)

    // No flow can be larger than an Int, so the largest Int is as good as any larger capacity.
    open_downhill(edit pipes, links, heights, link => link.limit.saturating_mul(rounds))
  }
}

// Returns how much can run downhill out of a region in one round.
fn outflow_per_round(links: [Link], heights: [Int], is_inside: [Bool]) -> i128 {
  var rate = i128(0)
  for link in links {
    if is_inside[link.a] == is_inside[link.b] { continue }
    (inner, outer) = if is_inside[link.a] { (link.a, link.b) } else { (link.b, link.a) }
    if heights[inner] > heights[outer] { rate += link.limit }
  }

  rate
}

// Lets each link carry its capacity downhill, and nothing uphill or on the level.
fn open_downhill(edit pipes: Pipes, links: [Link], heights: [Int], capacity: fn(Link) -> Int) {
  for at, link in links {
    drop = heights[link.a] - heights[link.b]
    forward = if drop > 0 { capacity(link) } else { 0 }
    backward = if drop < 0 { capacity(link) } else { 0 }
    pipes.set_capacities(at, forward, backward)
  }
}

fn is_downhill(flows: [Flow], links: [Link], heights: [Int]) -> Bool {
  claim result == runs_downhill(flows, links, heights)

  if flows.size != links.size { return false }
  for at, flow in flows {
    link = links[at]
    ends = (Int(flow.from), Int(flow.to))
    if ends != (link.a, link.b) and ends != (link.b, link.a) { return false }
    if flow.from >= heights.size or flow.to >= heights.size or flow.amount < 0 { return false }
    if flow.amount > 0 and (link.limit <= 0 or heights[flow.from] <= heights[flow.to]) {
      return false
    }
  }

  true
}

fn settles(flows: [Flow], surplus: [Int]) -> Bool {
  claim result == every node, amount in surplus { amount + net_inflow(flows, node) == 0 }

  var left = surplus.map(amount => i128(amount))
  for at, flow in flows {
    invariant every node, amount in left { amount == surplus[node] + net_inflow(flows[..at], node) }

    left[flow.from] -= flow.amount
    left[flow.to] += flow.amount
  }

  left.all(amount => amount == 0)
}

// Each flow is on its own link, and goes to a lower node, so flows can't form a cycle.
pub spec fn runs_downhill(flows: [Flow], links: [Link], heights: [Int]) -> Bool {
  flows.size == links.size and every at, flow in flows {
    joins(links[at], flow.from, flow.to)
      and flow.from < heights.size
      and flow.to < heights.size
      and flow.amount >= 0
      and (flow.amount == 0 or (links[at].limit > 0 and heights[flow.from] > heights[flow.to]))
  }
}

pub spec fn net_inflow(flows: [Flow], node: Int) -> Int {
  flows.sum(flow => if flow.to == node { flow.amount } else { 0 })
    - flows.sum(flow => if flow.from == node { flow.amount } else { 0 })
}
