// Decides how much crosses each link in all, so that units travel as few links as they can.
//
// Each node is given a height, no more than 1 from any neighbor's, and units only go downhill. A
// unit then crosses exactly as many links as it loses in height, and no other routing could lose
// that height in fewer. The work is in finding heights that let every surplus run down to a
// deficit.
//
// The heights also decide which nodes keep a spare unit. It's the highest, so that no other choice
// could lose less height in all.

part proofs/routing

import ./basin { Basin }
import ./forest { Forest }
import ./network { Link, are_valid_links, joins }
import ./pipes { Pipes, fits, gain, inflow, total_of }
import ./regions { Region, holds_at_most_all, leaving, outflow, region_is_conserved, sum_inside }
import ./slopes { Height, add_slope, follows_slope, is_gentle, leads_down_from }

// Simple loads are settled in this many passes, and rough copies would only slow them down.
const trial_passes = 8

// How many powers of 16 fit in an Int.
const scale_count = 16

// All that crosses one link. Flows in opposite directions have already been canceled.
pub data Flow { from: Size, to: Size, amount: Int }

// There's a flow for each link. Each node has a height, and keeps some of the spare units. One
// above 0 fills its room, and one below keeps nothing.
pub data Routing { flows: List<Flow>, heights: List<Height>, kept: List<Int> }

// A deficit is a negative surplus. What's spare once those are filled is kept by nodes that have
// room, so each connected group has to have enough of that.
pub fn route(links: [Link], surplus: [Int], room: [Int]) -> Routing {
  proved require are_valid_links(links, surplus.size), total_of(surplus) <= Int.max_value()
  claim never panics
  claim terminates
  claim runs_downhill(result.flows, links, result.heights) and result.heights.size == surplus.size
  claim is_gentle(result.heights, links)
  claim every node, amount in surplus {
    amount + net_inflow(result.flows, node) == result.kept[node]
  }

  var heights = List.filled(surplus.size, Height(0))
  basin = find_heights(edit heights, links, surplus, room)
  for edit height in heights { height -= basin.level }
  kept = List.filled_by(surplus.size, node => basin.kept(node))

  pipes = spread(links, List.filled_by(surplus.size, node => surplus[node] - kept[node]), heights)
  flows = List.filled_by(links.size, at => flow_over(links[at], pipes.flow(at)))

  proof nothing_is_left(pipes)
  prove every node in 0..surplus.size {
    net_inflow(flows, node) == inflow(links, pipes.flows, node)
  } by {
    flows_agree(flows, links, pipes.flows, node)
  }

  Routing { flows, heights, kept }
}

fn flow_over(link: Link, net_flow: Int) -> Flow {
  if net_flow >= 0 { return Flow { from: link.a, to: link.b, amount: net_flow } }
  Flow { from: link.b, to: link.a, amount: -net_flow }
}

// Returns a basin in which every surplus has run off, down the heights that were found.
fn find_heights(edit heights: [Height], links: [Link], surplus: [Int], room: [Int]) -> Basin {
  pipes = Pipes.new(links, copy surplus)
  forest = Forest.new(pipes)

  // Scattered loads on a network that's much longer than a square grid can need a pass for every
  // few links. A heap of spare units needs one for each link that it spreads, on any network.
  may_be_slow = forest.depth > 4 * surplus.size.isqrt() or room.any(amount => amount > 0)
  trial = settle(edit heights, links, surplus, room, if may_be_slow { trial_passes } else { none })
  if trial.pipes.total_surplus() == 0 { return trial }

  // Heights that suit a rough copy of the surpluses and the room are only a few passes from those
  // for a slightly finer copy.
  for scale in reverse 1..scale_count {
    step = 1 << (4 * scale)
    if step > pipes.total_surplus() { continue }
    _ = settle(edit heights, links, forest.roughen(surplus, step), forest.roughen(room, step))
  }

  settle(edit heights, links, surplus, room)
}

// Adjusts the heights until every surplus has run down to a deficit or is kept, unless it runs out
// of passes first.
fn settle(
  edit heights: [Height],
  links: [Link],
  surplus: [Int],
  room: [Int],
  pass_limit: Int? = none,
) -> Basin {
  var basin = Basin.new(links, surplus, room, heights), passes = 0
  while basin.pipes.total_surplus() > 0 and passes != pass_limit {
    // The first gives each surplus a way to a deficit or into the pool, and the second gives each
    // deficit a way from a surplus or out of the pool. It may take both to deliver anything.
    add_slope(edit heights, basin, -1)
    add_slope(edit heights, basin, 1)
    basin.drain(heights)
    passes += 1
  }

  basin
}

// Every downhill routing is equally short, so this finds one whose busiest link needs the fewest
// rounds. It allows each link some rounds' worth of its limit, and adds rounds until all fits.
fn spread(links: [Link], surplus: [Int], heights: [Height]) -> Pipes {
  proved require are_valid_links(links, surplus.size), total_of(surplus) <= Int.max_value()
  proved require surplus.sum() == 0
  proved require heights.size == surplus.size, can_run_off(surplus, links, heights)
  claim never panics
  claim terminates
  claim result.links == links and result.supply == surplus and total_of(result.surplus) == 0
  claim follows_slope(result.flows, links, heights)

  var pipes = Pipes.new(links, copy surplus), rounds = 0
  loop {
    invariant pipes.capacities == downhill_capacities(links, heights, rounds)
    decreases Int.max_value() - rounds

    is_cut_off = pipes.drain()
    left = pipes.total_surplus()
    if left == 0 { return pipes }

    // What's left has to leave the cut-off nodes by links that are full, so it needs at least this
    // many more rounds. There's such a link, since the heights let every surplus run off.
    proof outlets_are_full(pipes, heights, rounds, is_cut_off)
    rate = outflow_per_round(links, heights, is_cut_off)
    more = Int((left + rate - 1) / rate)
    rounds += more
    open_downhill(edit pipes, links, heights, rounds)
  }
}

// Returns how much can run downhill out of a region in one round.
fn outflow_per_round(links: [Link], heights: [Height], is_inside: [Bool]) -> i128 {
  proved require are_valid_links(links, heights.size), is_inside.size == heights.size
  claim never panics
  claim result <= links.size * Int.max_value()
  claim result > 0 or every link in links { not leads_down_from(is_inside, link, heights) }

  var rate = i128(0)
  for link in links {
    if is_inside[link.a] == is_inside[link.b] { continue }
    (inner, outer) = if is_inside[link.a] { (link.a, link.b) } else { (link.b, link.a) }
    if heights[inner] > heights[outer] { rate += link.limit }
  }

  rate
}

// Lets each link carry some rounds' worth of its limit downhill, and nothing uphill or on the
// level.
fn open_downhill(edit pipes: Pipes, links: [Link], heights: [Height], rounds: Int) {
  proved require pipes.links == links, heights.size == pipes.surplus.size, rounds >= 0
  proved require fits(pipes.flows, links, downhill_capacities(links, heights, rounds))
  claim never panics
  claim pipes.has_network_of(old pipes)
  claim pipes.flows == old pipes.flows and pipes.surplus == old pipes.surplus
  claim pipes.capacities == downhill_capacities(links, heights, rounds)

  for at, link in links {
    invariant every done in 0..at {
      pipes.capacities[done] == downhill_capacities(links, heights, rounds)[done]
    }

    // No flow can be larger than an Int, so the largest Int is as good as any larger capacity.
    capacity = link.limit.saturating_mul(rounds)
    forward = if heights[link.a] > heights[link.b] { capacity } else { 0 }
    backward = if heights[link.a] < heights[link.b] { capacity } else { 0 }
    pipes.set_capacities(at, forward, backward)
  }
}

// Each flow is on its own link, and goes to a lower node, so flows can't form a cycle.
pub spec fn runs_downhill(flows: [Flow], links: [Link], heights: [Int]) -> Bool {
  flows.size == links.size and every at, flow in flows {
    joins(links[at], flow.from, flow.to)
      and flow.from < heights.size
      and flow.to < heights.size
      and flow.amount >= 0
      and (flow.amount == 0 or (links[at].limit > 0 and heights[flow.from] > heights[flow.to]))
  }
}

pub spec fn net_inflow(flows: [Flow], node: Int) -> Int {
  flows.sum(flow => if flow.to == node { flow.amount } else { 0 })
    - flows.sum(flow => if flow.from == node { flow.amount } else { 0 })
}
