// Decides how much crosses each link in all, so that units travel as few links as they can.
//
// Each node is given a height, no more than 1 from any neighbor's, and units only go downhill. A
// unit then crosses exactly as many links as it loses in height, and no other routing could lose
// that height in fewer. The work is in finding heights that let every surplus run down to a
// deficit.

part proofs/routing

import ./forest { Forest }
import ./network { Link, are_valid_links, joins }
import ./pipes { Pipes, fits, gain, inflow, total_of }
import ./regions {
  Region, deficits_match, holds_at_most_all, is_balanced, leaving, outflow, parts_surplus,
  region_is_conserved, stays_balanced, sum_inside,
}
import ./slopes {
  Height, add_slope, follows_slope, is_gentle, is_trap, is_within, leads_down_from, most_passes,
}

// Simple loads are settled in this many passes, and rough copies would only slow them down.
const trial_passes = 8

// How many powers of 16 fit in an Int.
const scale_count = 16

// All that crosses one link. Flows in opposite directions have already been canceled.
pub data Flow { from: Size, to: Size, amount: Int }

// There's a flow for each link, and a height for each node.
pub data Routing { flows: List<Flow>, heights: List<Height> }

// A deficit is a negative surplus. Those of each connected group have to add up to 0.
pub fn route(links: [Link], surplus: [Int]) -> Routing {
  proved require are_valid_links(links, surplus.size), total_of(surplus) <= Int.max_value()
  proved require is_balanced(surplus, links)
  claim never panics
  claim terminates
  claim runs_downhill(result.flows, links, result.heights) and result.heights.size == surplus.size
  claim is_gentle(result.heights, links)
  claim every node, amount in surplus { amount + net_inflow(result.flows, node) == 0 }

  heights = find_heights(links, surplus)
  pipes = spread(links, surplus, heights)
  flows = List.filled_by(links.size, at => flow_over(links[at], pipes.flow(at)))

  proof nothing_is_left(pipes)
  prove every node in 0..surplus.size {
    net_inflow(flows, node) == inflow(links, pipes.flows, node)
  } by {
    flows_agree(flows, links, pipes.flows, node)
  }

  Routing { flows, heights }
}

fn flow_over(link: Link, net_flow: Int) -> Flow {
  if net_flow >= 0 { return Flow { from: link.a, to: link.b, amount: net_flow } }
  Flow { from: link.b, to: link.a, amount: -net_flow }
}

fn find_heights(links: [Link], surplus: [Int]) -> List<Height> {
  proved require are_valid_links(links, surplus.size), total_of(surplus) <= Int.max_value()
  proved require is_balanced(surplus, links)
  claim never panics
  claim terminates
  claim result.size == surplus.size and is_gentle(result, links)
  claim can_run_off(surplus, links, result)

  proof deficits_match(surplus, links)
  pipes = Pipes.new(links, copy surplus)
  forest = Forest.new(pipes)

  // A network that's not much longer than a square grid never needs many passes.
  is_long = forest.depth > 4 * surplus.size.isqrt()
  var heights = List.filled(surplus.size, Height(0))
  if settle(edit heights, links, surplus, if is_long { trial_passes } else { none }) {
    return heights
  }

  // Scattered loads on a long one can need a pass for every few links. But heights that suit a
  // rough copy of the surpluses are only a few passes from those for a slightly finer copy.
  for scale in reverse 1..scale_count {
    invariant every height in heights {
      is_within(height, (1 + scale_count - scale) * Int.max_value())
    }

    step = 1 << (4 * scale)
    if step > pipes.total_surplus() { continue }
    _ = settle(edit heights, links, forest.roughen(surplus, step))
  }

  _ = settle(edit heights, links, surplus)
  heights
}

// Adjusts the heights until every surplus can run down to a deficit. Returns false if it runs out
// of passes first.
fn settle(edit heights: [Height], links: [Link], surplus: [Int], pass_limit: Int? = none) -> Bool {
  proved require heights.size == surplus.size, is_gentle(heights, links)
  proved require every height in heights { is_within(height, most_passes - Int.max_value()) }
  proved require is_balanced(surplus, links), total_of(surplus) <= Int.max_value()
  claim never panics
  claim terminates
  claim is_gentle(heights, links)
  claim if result { can_run_off(surplus, links, heights) } else { pass_limit is not none }
  claim every node, height in heights { is_within(height - (old heights)[node], Int.max_value()) }

  proof deficits_match(surplus, links)
  var pipes = Pipes.new(links, copy surplus)
  open_downhill(edit pipes, links, heights, Int.max_value())
  _ = pipes.drain()

  // Sloping away from the surpluses serves one large surplus in a single pass, but would take a
  // pass for each step around one large deficit. So the passes take turns.
  var sign = 1, passes = 0, left = pipes.total_surplus()
  while left > 0 {
    invariant left == total_of(pipes.surplus) and (sign == 1 or sign == -1)
    invariant is_gentle(heights, links) and follows_slope(pipes.flows, links, heights)
    invariant every node, height in heights { is_within(height - (old heights)[node], passes) }
    decreases left

    if passes == pass_limit { return false }
    add_slope(edit heights, pipes, sign)
    spec before = pipes
    open_downhill(edit pipes, links, heights, Int.max_value())
    is_cut_off = pipes.drain()
    proof pass_gets_somewhere(before, pipes, heights, is_cut_off)
    left = pipes.total_surplus()
    sign = -sign
    passes += 1
  }

  proof has_run_off(pipes, heights)
  true
}

// Every downhill routing is equally short, so this finds one whose busiest link needs the fewest
// rounds. It allows each link some rounds' worth of its limit, and adds rounds until all fits.
fn spread(links: [Link], surplus: [Int], heights: [Height]) -> Pipes {
  proved require are_valid_links(links, surplus.size), total_of(surplus) <= Int.max_value()
  proved require is_balanced(surplus, links)
  proved require heights.size == surplus.size, can_run_off(surplus, links, heights)
  claim never panics
  claim terminates
  claim result.links == links and result.supply == surplus and total_of(result.surplus) == 0
  claim follows_slope(result.flows, links, heights)

  proof deficits_match(surplus, links)
  var pipes = Pipes.new(links, copy surplus), rounds = 0
  loop {
    invariant pipes.capacities == downhill_capacities(links, heights, rounds)
    decreases Int.max_value() - rounds

    is_cut_off = pipes.drain()
    left = pipes.total_surplus()
    if left == 0 { return pipes }

    // What's left has to leave the cut-off nodes by links that are full, so it needs at least this
    // many more rounds. There's such a link, since the heights let every surplus run off.
    proof outlets_are_full(pipes, heights, rounds, is_cut_off)
    rate = outflow_per_round(links, heights, is_cut_off)
    more = Int((left + rate - 1) / rate)
    rounds += more
    open_downhill(edit pipes, links, heights, rounds)
  }
}

// Returns how much can run downhill out of a region in one round.
fn outflow_per_round(links: [Link], heights: [Height], is_inside: [Bool]) -> i128 {
  proved require are_valid_links(links, heights.size), is_inside.size == heights.size
  claim never panics
  claim result <= links.size * Int.max_value()
  claim result > 0 or every link in links { not leads_down_from(is_inside, link, heights) }

  var rate = i128(0)
  for link in links {
    if is_inside[link.a] == is_inside[link.b] { continue }
    (inner, outer) = if is_inside[link.a] { (link.a, link.b) } else { (link.b, link.a) }
    if heights[inner] > heights[outer] { rate += link.limit }
  }

  rate
}

// Lets each link carry some rounds' worth of its limit downhill, and nothing uphill or on the
// level.
fn open_downhill(edit pipes: Pipes, links: [Link], heights: [Height], rounds: Int) {
  proved require pipes.links == links, heights.size == pipes.surplus.size, rounds >= 0
  proved require fits(pipes.flows, links, downhill_capacities(links, heights, rounds))
  claim never panics
  claim pipes.has_network_of(old pipes)
  claim pipes.flows == old pipes.flows and pipes.surplus == old pipes.surplus
  claim pipes.capacities == downhill_capacities(links, heights, rounds)

  for at, link in links {
    invariant every done in 0..at {
      pipes.capacities[done] == downhill_capacities(links, heights, rounds)[done]
    }

    // No flow can be larger than an Int, so the largest Int is as good as any larger capacity.
    capacity = link.limit.saturating_mul(rounds)
    forward = if heights[link.a] > heights[link.b] { capacity } else { 0 }
    backward = if heights[link.a] < heights[link.b] { capacity } else { 0 }
    pipes.set_capacities(at, forward, backward)
  }
}

// Each flow is on its own link, and goes to a lower node, so flows can't form a cycle.
pub spec fn runs_downhill(flows: [Flow], links: [Link], heights: [Int]) -> Bool {
  flows.size == links.size and every at, flow in flows {
    joins(links[at], flow.from, flow.to)
      and flow.from < heights.size
      and flow.to < heights.size
      and flow.amount >= 0
      and (flow.amount == 0 or (links[at].limit > 0 and heights[flow.from] > heights[flow.to]))
  }
}

pub spec fn net_inflow(flows: [Flow], node: Int) -> Int {
  flows.sum(flow => if flow.to == node { flow.amount } else { 0 })
    - flows.sum(flow => if flow.from == node { flow.amount } else { 0 })
}
