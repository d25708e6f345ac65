// Finds the cheapest flow over one-way links, each of which is free or costs 1 for each unit.
//
// Each node is given a height. A link is full if it drops by more than it costs, and empty if it
// drops by less, so no other flow could lose that height as cheaply. The nodes whose surplus is
// stuck are raised by 1, until none is left. How often depends on the routes, not on the amounts.

part filling, leaps, proofs/freight

import ./network { Link, are_valid_links }
import ./pipes { Pipes, gain, inflow, is_conserved, lack_of, one_flow_changes, total_of }
import ./regions {
  holds_at_most_all, leaving, one_move_loses_height, parts_surplus, total_height,
  region_is_conserved, sum_by_sign, sum_inside, total_is_conserved,
}

// Here a link only carries units from a to b. A negative supply is a demand.
pub data Freight { links: List<Link>, is_paid: List<Bool>, supply: List<Int> }

// Returns how much of the supply can't be delivered.
pub fn Freight.shortfall(self) -> Int {
  proved require @is_valid()
  claim never panics
  claim terminates
  claim result >= 0 and (result == 0) == @has_delivery()

  proof sum_by_sign(@supply)
  var pipes = Pipes.new(@links, @supply)
  for at, link in @links {
    invariant every done in 0..at { pipes.capacities[done] == (@links[done].limit, 0) }

    pipes.set_capacities(at, link.limit, 0)
  }

  is_cut_off = pipes.drain()
  proof drained_if_possible(self, pipes, is_cut_off)
  pipes.total_surplus()
}

// Returns the flow over each link, and leaves the heights that suit it. Any will do to start from,
// but it's quicker the closer they are to those.
pub fn Freight.cheapest_flows(self, edit heights: List<i128>) -> List<Int> {
  proved require @is_valid(), @has_delivery(), heights.size == @supply.size
  claim never panics
  claim terminates
  claim @is_delivered_by(result) and heights.size == @supply.size
  claim every other: Delivery {
    if @is_delivered_by(other.flows) { @cost_of(result) <= @cost_of(other.flows) }
  }

  var (flows, surplus) = @start_from(edit heights)
  spec start = @estimate(flows, surplus, heights)
  proof estimate_has_floor(self, flows, surplus, heights)
  proof no_delivery_costs_less(self, flows, surplus, heights)
  var passes = i128(0)
  while surplus.any(amount => amount > 0) {
    invariant @suits(flows, heights) and @leaves(flows, surplus)
    invariant 0 <= passes <= @highest_cost() - start + 1
    invariant total_of(surplus) == 0 or start + passes <= @estimate(flows, surplus, heights)
    invariant every height in heights { 0 <= height <= highest_start + passes * (1 + highest_leap) }
    decreases @highest_cost() - start + 1 - passes

    prove total_of(surplus) > 0
    proof no_delivery_costs_less(self, flows, surplus, heights)
    is_cut_off = @drain(edit flows, edit surplus, heights)
    raised = List.filled_by(heights.size, node => heights[node] + Int(is_cut_off[node]))
    proof raising_adds(surplus, is_cut_off, heights, raised)
    heights = raised
    passes += 1
    if passes % passes_per_leap == 0 { @leap(edit heights, flows, surplus) }
  }

  proof all_is_delivered(surplus)
  proof no_delivery_costs_less(self, flows, surplus, heights)
  prove total_height(surplus, heights) == 0
  flows
}

// Moves all the surplus that it can over the links that drop by just what they cost, forward or by
// taking back their flow. Returns whether each node is cut off from every demand.
fn Freight.drain(
  self,
  edit flows: List<Int>,
  edit surplus: List<Int>,
  heights: [i128],
) -> List<Bool> {
  proved require @suits(flows, heights), @leaves(flows, surplus)
  proved require every height in heights { height >= 0 }
  claim never panics
  claim terminates
  claim @suits(flows, heights) and @leaves(flows, surplus) and parts_surplus(surplus, result)
  claim @estimate(flows, surplus, heights) >= @estimate(old flows, old surplus, heights)
  claim every at, link in @links {
    if @profit(heights, at) == 0 and result[link.a] != result[link.b] {
      flows[at] == if result[link.a] { link.limit } else { 0 }
    }
  }

  // Those are few, so it pays to lay new pipes and spare each search the rest.
  usable = List.filled_by(@links.size, at => {
    link = @links[at]
    if @profit_at(heights, at) == 0 { link } else { Link { ..link, limit: 0 } }
  })

  proof sum_by_sign(surplus)
  var pipes = Pipes.new(usable, surplus)
  for at, link in usable {
    invariant every done in 0..at {
      usable[done].limit == 0
        or pipes.capacities[done] == (usable[done].limit - flows[done], flows[done])
    }

    if link.limit > 0 { pipes.set_capacities(at, link.limit - flows[at], flows[at]) }
  }

  is_cut_off = pipes.drain()
  changed = List.filled_by(flows.size, at => flows[at] + pipes.flow(at))
  proof total_is_conserved(pipes)
  prove is_conserved(pipes.surplus, @supply, @links, changed) by {
    flows_add_up(@links, flows, pipes, changed)
  }

  proof estimate_is_low(self, flows, surplus, heights, changed, pipes.surplus)
  flows = changed
  surplus = pipes.surplus
  is_cut_off
}

// Returns how much further a link drops than it costs.
inline fn Freight.profit_at(self, heights: [i128], at: Size) -> i128 {
  proved require @is_valid(), at < @links.size
  proved require heights.size == @supply.size, every height in heights { height >= 0 }
  claim never panics
  claim result == @profit(heights, at)

  heights[@links[at].a] - heights[@links[at].b] - Int(@is_paid[at])
}

pub spec fn Freight.is_valid(self) -> Bool {
  are_valid_links(@links, @supply.size)
    and (every link in @links { link.a != link.b })
    and @is_paid.size == @links.size
    and @supply.sum() == 0
    and total_of(@supply) <= Int.max_value()
}

// Lets a claim speak of every list of flows.
pub spec data Delivery { flows: List<Int> }

pub spec fn Freight.has_delivery(self) -> Bool {
  any delivery: Delivery { @is_delivered_by(delivery.flows) }
}

pub spec fn Freight.is_delivered_by(self, flows: [Int]) -> Bool {
  are_within_limits(flows, @links)
    and every node, amount in @supply { amount + inflow(@links, flows, node) == 0 }
}

pub spec fn are_within_limits(flows: [Int], links: [Link]) -> Bool {
  flows.size == links.size and every at, flow in flows { 0 <= flow <= links[at].limit }
}

pub spec fn Freight.cost_of(self, flows: [Int]) -> Int {
  require flows.size == @is_paid.size

  sum_inside(flows, @is_paid)
}
