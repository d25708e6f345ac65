// Decides how much crosses each link in all, so that units travel as few links as they can.
//
// Each node is given a height, no more than 1 from any neighbor's, and units only go downhill. A
// unit then crosses exactly as many links as it loses in height, and no other routing could lose
// that height in fewer. The work is in finding heights that let every surplus run down to a
// deficit.
//
// The heights also decide which nodes absorb a spare unit. It's the highest, so that no other
// choice could lose less height in all.

part proofs/routing

import ./basin { Basin, can_route, highest_absorb, less_absorbed, nodes_add_up, unabsorbed }
import ./network { Link, are_valid_links, joins }
import ./pipes { Pipes, fits, gain, inflow, lack_of, total_of }
import ./regions {
  Region, can_be_absorbed, holds_at_most_all, leaving, outflow, region_is_conserved, spare_fits,
  sum_by_sign, sum_inside, total_is_conserved,
}
import ./roughening { Forest, is_rough_copy }
import ./slopes {
  Height, add_slope, follows_slope, is_gentle, is_within, leads_down_from, most_slopes,
}

// Simple loads are settled in this many passes, and rough copies would only slow them down.
const trial_passes = 8

// How many powers of 16 fit in an Int.
const scale_count = 16

// All that crosses one link. Flows in opposite directions have already been canceled.
pub data Flow { from: Size, to: Size, amount: Int }

// There's a flow for each link. Each node has a height, and absorbs some of the spare units. One
// above 0 fills its room, and one below absorbs nothing.
pub data Routing { flows: List<Flow>, heights: List<Height>, absorbed: List<Int> }

// A deficit is a negative surplus. What's spare once those are filled is absorbed by nodes that
// have room, so each connected group has to have enough of that.
pub fn route(links: [Link], surplus: [Int], room: [Int]) -> Routing {
  proved require can_route(links, surplus, room)
  claim never panics
  claim terminates
  claim is_routing(result, links, surplus, room) and result.absorbed.sum() == surplus.sum()

  var heights = List.filled(surplus.size, Height(0))
  basin = find_heights(edit heights, links, surplus, room)
  prove every height in heights { is_within(height - basin.level, 2 * most_slopes) }
  from_level = heights.map(height => height - basin.level)
  absorbed = List.filled_by(surplus.size, node => basin.absorbed_by(node))
  prove absorbed == basin.absorbed()

  proof has_run_off(basin, from_level)
  pipes = spread(links, less_absorbed(surplus, absorbed), from_level)
  flows = List.filled_by(links.size, at => flow_over(links[at], pipes.flow(at)))

  proof nothing_is_left(pipes)
  prove every node in 0..surplus.size {
    net_inflow(flows, node) == inflow(links, pipes.flows, node)
  } by {
    flows_agree(flows, links, pipes.flows, node)
  }

  Routing { flows, heights: from_level, absorbed }
}

fn flow_over(link: Link, net_flow: Int) -> Flow {
  if net_flow >= 0 { return Flow { from: link.a, to: link.b, amount: net_flow } }
  Flow { from: link.b, to: link.a, amount: -net_flow }
}

// Returns a basin in which every surplus has run off, down the heights that were found.
fn find_heights(edit heights: [Height], links: [Link], surplus: [Int], room: [Int]) -> Basin {
  proved require can_route(links, surplus, room), heights.size == surplus.size
  proved require every height in heights { height == 0 }
  claim never panics
  claim terminates
  claim result.links == links and result.supply == surplus and result.room == room
  claim result.suits(heights) and total_of(result.pipes.surplus) == 0
  claim is_within(result.level, most_slopes)
    and every height in heights { is_within(height, most_slopes) }

  proof spare_fits(surplus, room, links)
  pipes = Pipes.new(links, copy surplus)
  forest = Forest.new(pipes)

  // Scattered loads on a network that's much longer than a square grid can need a pass for every
  // few links. A heap of spare units needs one for each link that it spreads, on any network.
  may_be_slow = forest.depth > 4 * surplus.size.isqrt() or room.any(amount => amount > 0)
  pass_limit = if may_be_slow { trial_passes } else { none }
  trial = settle(edit heights, links, surplus, room, proof_only(0), pass_limit)
  if trial.pipes.total_surplus() == 0 { return trial }

  // Heights that suit a rough copy of the surpluses and the room are only a few passes from those
  // for a slightly finer copy.
  spec var added = slopes_per_settle
  for scale in reverse 1..scale_count {
    invariant 0 <= added <= (1 + scale_count - scale) * slopes_per_settle

    step = 1 << (4 * scale)
    if step > pipes.total_surplus() { continue }
    (rough_surplus, rough_room) = (forest.roughen(surplus, step), forest.roughen(room, step))
    proof rough_copies_can_route(links, surplus, room, rough_surplus, rough_room)
    _ = settle(edit heights, links, rough_surplus, rough_room, proof_only(added))
    spec added += slopes_per_settle
  }

  settle(edit heights, links, surplus, room, proof_only(added))
}

// Adjusts the heights until every surplus has run down to a deficit or is absorbed, unless it runs
// out of passes first.
fn settle(
  edit heights: [Height],
  links: [Link],
  surplus: [Int],
  room: [Int],
  added: ProofOnly<i128>,  // How many slopes the heights may already have had.
  pass_limit: Int? = none,
) -> Basin {
  proved require can_route(links, surplus, room), heights.size == surplus.size
  proved require is_gentle(heights, links), every height in heights { is_within(height, added) }
  proved require 0 <= added <= most_slopes - slopes_per_settle
  claim never panics
  claim terminates
  claim result.links == links and result.supply == surplus and result.room == room
  claim result.suits(heights) and is_within(result.level, added)
  claim total_of(result.pipes.surplus) == 0 or pass_limit is not none
  claim every height in heights { is_within(height, added + slopes_per_settle) }

  var basin = Basin.new(links, surplus, room, heights), passes = 0
  while basin.pipes.total_surplus() > 0 and passes != pass_limit {
    // Each pass delivers at least a unit, which limits how far the heights can move.
    invariant every height in heights { is_within(height, added + 2 * passes) }
    invariant 0 <= passes and passes + total_of(basin.pipes.surplus) <= Int.max_value()
    decreases total_of(basin.pipes.surplus)

    // The first gives each surplus a way to a deficit or into the pool, and the second gives each
    // deficit a way from a surplus or out of the pool. It may take both to deliver anything.
    add_slope(edit heights, basin, -1, proof_only(added + 2 * passes))
    add_slope(edit heights, basin, 1, proof_only(added + 2 * passes + 1))
    basin.drain(heights)
    passes += 1
  }

  basin
}

// Every downhill routing is equally short, so this finds one whose busiest link needs the fewest
// rounds. It allows each link some rounds' worth of its limit, and adds rounds until all fits.
fn spread(links: [Link], surplus: [Int], heights: [Height]) -> Pipes {
  proved require are_valid_links(links, surplus.size), total_of(surplus) <= Int.max_value()
  proved require surplus.sum() == 0
  proved require heights.size == surplus.size, can_run_off(surplus, links, heights)
  claim never panics
  claim terminates
  claim result.links == links and result.supply == surplus and total_of(result.surplus) == 0
  claim follows_slope(result.flows, links, heights)

  proof sum_by_sign(surplus)
  var pipes = Pipes.new(links, copy surplus), rounds = 0
  loop {
    invariant pipes.capacities == downhill_capacities(links, heights, rounds)
    decreases Int.max_value() - rounds

    is_cut_off = pipes.drain()
    left = pipes.total_surplus()
    if left == 0 { return pipes }

    // What's left has to leave the cut-off nodes by links that are full, so it needs at least this
    // many more rounds. There's such a link, since the heights let every surplus run off.
    proof outlets_are_full(pipes, heights, rounds, is_cut_off)
    rate = outflow_per_round(links, heights, is_cut_off)
    more = Int((left + rate - 1) / rate)
    rounds += more
    open_downhill(edit pipes, links, heights, rounds)
  }
}

// Returns how much can run downhill out of a region in one round.
fn outflow_per_round(links: [Link], heights: [Height], is_inside: [Bool]) -> i128 {
  proved require are_valid_links(links, heights.size), is_inside.size == heights.size
  claim never panics
  claim result <= links.size * Int.max_value()
  claim result > 0 or every link in links { not leads_down_from(is_inside, link, heights) }

  var rate = i128(0)
  for link in links {
    if is_inside[link.a] == is_inside[link.b] { continue }
    (inner, outer) = if is_inside[link.a] { (link.a, link.b) } else { (link.b, link.a) }
    if heights[inner] > heights[outer] { rate += link.limit }
  }

  rate
}

// Lets each link carry some rounds' worth of its limit downhill, and nothing uphill or on the
// level.
fn open_downhill(edit pipes: Pipes, links: [Link], heights: [Height], rounds: Int) {
  proved require pipes.links == links, heights.size == pipes.surplus.size, rounds >= 0
  proved require fits(pipes.flows, links, downhill_capacities(links, heights, rounds))
  claim never panics
  claim pipes.has_network_of(old pipes)
  claim pipes.flows == old pipes.flows and pipes.surplus == old pipes.surplus
  claim pipes.capacities == downhill_capacities(links, heights, rounds)

  for at, link in links {
    invariant every done in 0..at {
      pipes.capacities[done] == downhill_capacities(links, heights, rounds)[done]
    }

    // No flow can be larger than an Int, so the largest Int is as good as any larger capacity.
    capacity = link.limit.saturating_mul(rounds)
    forward = if heights[link.a] > heights[link.b] { capacity } else { 0 }
    backward = if heights[link.a] < heights[link.b] { capacity } else { 0 }
    pipes.set_capacities(at, forward, backward)
  }
}

// Whether the flows run down gentle heights, and leave each node with just what it absorbs.
pub spec fn is_routing(routing: Routing, links: [Link], surplus: [Int], room: [Int]) -> Bool {
  routing.heights.size == surplus.size
    and runs_downhill(routing.flows, links, routing.heights)
    and is_gentle(routing.heights, links)
    and highest_absorb(routing.absorbed, room, routing.heights, 0)
    and every node, amount in surplus {
      amount + net_inflow(routing.flows, node) == routing.absorbed[node]
    }
}

// Each flow is on its own link, and goes to a lower node, so flows can't form a cycle.
pub spec fn runs_downhill(flows: [Flow], links: [Link], heights: [Int]) -> Bool {
  flows.size == links.size and every at, flow in flows {
    joins(links[at], flow.from, flow.to)
      and flow.from < heights.size
      and flow.to < heights.size
      and flow.amount >= 0
      and (flow.amount == 0 or (links[at].limit > 0 and heights[flow.from] > heights[flow.to]))
  }
}

pub spec fn net_inflow(flows: [Flow], node: Int) -> Int {
  flows.sum(flow => if flow.to == node { flow.amount } else { 0 })
    - flows.sum(flow => if flow.from == node { flow.amount } else { 0 })
}
