// Finds the cheapest flow over one-way links, each of which is free or costs 1 for each unit.
//
// Each node is given a height. A link is full if it drops by more than it costs, and empty if it
// drops by less, so no other flow could lose that height as cheaply. The nodes whose surplus is
// stuck are raised by 1, until none is left. How often depends on the routes, not on the amounts.

part proofs/freight

import ./network { Link, are_valid_links }
import ./pipes { Pipes, gain, inflow, is_conserved, total_of }
import ./regions {
  holds_at_most_all, leaving, one_move_loses_height, parts_surplus, total_height,
  region_is_conserved, sum_by_sign, sum_inside, total_is_conserved,
}

// Here a link only carries units from a to b. A negative supply is a demand.
pub data Freight { links: List<Link>, is_paid: List<Bool>, supply: List<Int> }

pub fn Freight.can_be_delivered(self) -> Bool {
  proved require @is_valid()
  claim never panics
  claim terminates
  claim result == @has_delivery()

  proof sum_by_sign(@supply)
  var pipes = Pipes.new(@links, @supply)
  for at, link in @links {
    invariant every done in 0..at { pipes.capacities[done] == (@links[done].limit, 0) }

    pipes.set_capacities(at, link.limit, 0)
  }

  is_cut_off = pipes.drain()
  proof drained_if_possible(self, pipes, is_cut_off)
  pipes.total_surplus() == 0
}

// Returns the flow over each link.
pub fn Freight.cheapest_flows(self) -> List<Int> {
  proved require @is_valid(), @has_delivery()
  claim never panics
  claim terminates
  claim @is_delivered_by(result)
  claim every other: Delivery {
    if @is_delivered_by(other.flows) { @cost_of(result) <= @cost_of(other.flows) }
  }

  proof sum_by_sign(@supply)
  var pipes = Pipes.new(@links, @supply), heights = List.filled(@supply.size, i128(0))
  prove @cost_of(pipes.flows) == 0 and total_height(pipes.surplus, heights) == 0
  spec var passes = 0
  while pipes.total_surplus() > 0 {
    invariant pipes.links == @links and pipes.supply == @supply and @suits(pipes.flows, heights)
    invariant 0 <= passes <= @highest_cost() + 1
    invariant total_of(pipes.surplus) == 0 or passes <= @estimate(pipes, heights)
    invariant every height in heights { 0 <= height <= passes }
    decreases @highest_cost() + 1 - passes

    spec before = pipes
    @open_by(edit pipes, heights)
    is_cut_off = pipes.drain()
    proof estimate_is_low(self, before, heights, pipes.surplus, pipes.flows)

    raised = List.filled_by(heights.size, node => heights[node] + Int(is_cut_off[node]))
    proof raising_adds(pipes.surplus, is_cut_off, heights, raised)
    heights = raised
    proof no_delivery_costs_less(self, pipes, heights)
    spec passes += 1
  }

  proof all_is_delivered(pipes)
  proof no_delivery_costs_less(self, pipes, heights)
  prove total_height(pipes.surplus, heights) == 0
  flows = List.filled_by(@links.size, at => pipes.flow(at))
  prove flows == pipes.flows
  flows
}

// Lets the flow change only on the links that drop by just what they cost.
fn Freight.open_by(self, edit pipes: Pipes, heights: [i128]) {
  proved require pipes.links == @links, @suits(pipes.flows, heights)
  proved require every height in heights { height >= 0 }
  claim never panics
  claim pipes.has_network_of(old pipes)
  claim pipes.flows == old pipes.flows and pipes.surplus == old pipes.surplus
  claim every at in 0..@links.size { pipes.capacities[at] == @capacities_for(heights, at) }

  for at, link in @links {
    invariant every done in 0..at { pipes.capacities[done] == @capacities_for(heights, done) }

    profit = heights[link.a] - heights[link.b] - Int(@is_paid[at])
    most = if profit >= 0 { link.limit } else { 0 }
    least = if profit > 0 { link.limit } else { 0 }
    pipes.set_capacities(at, most, -least)
  }
}

pub spec fn Freight.is_valid(self) -> Bool {
  are_valid_links(@links, @supply.size)
    and (every link in @links { link.a != link.b })
    and @is_paid.size == @links.size
    and @supply.sum() == 0
    and total_of(@supply) <= Int.max_value()
}

// Lets a claim speak of every list of flows.
pub spec data Delivery { flows: List<Int> }

pub spec fn Freight.has_delivery(self) -> Bool {
  any delivery: Delivery { @is_delivered_by(delivery.flows) }
}

pub spec fn Freight.is_delivered_by(self, flows: [Int]) -> Bool {
  are_within_limits(flows, @links)
    and every node, amount in @supply { amount + inflow(@links, flows, node) == 0 }
}

pub spec fn are_within_limits(flows: [Int], links: [Link]) -> Bool {
  flows.size == links.size and every at, flow in flows { 0 <= flow <= links[at].limit }
}

pub spec fn Freight.cost_of(self, flows: [Int]) -> Int {
  require flows.size == @is_paid.size

  sum_inside(flows, @is_paid)
}
