// Finds the cheapest flow over one-way links, each of which is free or costs 1 for each unit.
//
// Each node is given a height. A link is full if it drops by more than it costs, and empty if it
// drops by less, so no other flow could lose that height as cheaply. The nodes whose surplus is
// stuck are raised by 1, until none is left. How often depends on the routes, not on the amounts.

import ./network { Link, are_valid_links }
import ./pipes { Pipes, inflow, total_of }
import ./regions { sum_inside }

// Here a link only carries units from a to b. A negative supply is a demand.
pub data Freight { links: List<Link>, is_paid: List<Bool>, supply: List<Int> }

pub fn Freight.can_be_delivered(self) -> Bool {
  proved require @is_valid()
  claim never panics
  claim terminates
  claim result == @has_delivery()

  var pipes = Pipes.new(@links, @supply)
  for at, link in @links { pipes.set_capacities(at, link.limit, 0) }
  _ = pipes.drain()
  pipes.total_surplus() == 0
}

// Returns the flow over each link.
pub fn Freight.cheapest_flows(self) -> List<Int> {
  proved require @is_valid(), @has_delivery()
  claim never panics
  claim terminates
  claim @is_delivered_by(result)
  claim every other: Delivery {
    if @is_delivered_by(other.flows) { @cost_of(result) <= @cost_of(other.flows) }
  }

  var pipes = Pipes.new(@links, @supply), heights = List.filled(@supply.size, i128(0))
  while pipes.total_surplus() > 0 {
    @open_by(edit pipes, heights)
    is_cut_off = pipes.drain()
    heights = List.filled_by(heights.size, node => heights[node] + Int(is_cut_off[node]))
  }

  List.filled_by(@links.size, at => pipes.flow(at))
}

// Lets the flow change only on the links that drop by just what they cost.
fn Freight.open_by(self, edit pipes: Pipes, heights: [i128]) {
  claim never panics

  for at, link in @links {
    profit = heights[link.a] - heights[link.b] - Int(@is_paid[at])
    most = if profit >= 0 { link.limit } else { 0 }
    least = if profit > 0 { link.limit } else { 0 }
    pipes.set_capacities(at, most, -least)
  }
}

pub spec fn Freight.is_valid(self) -> Bool {
  are_valid_links(@links, @supply.size)
    and (every link in @links { link.a != link.b })
    and @is_paid.size == @links.size
    and @supply.sum() == 0
    and total_of(@supply) <= Int.max_value()
}

// Lets a claim speak of every list of flows.
pub spec data Delivery { flows: List<Int> }

pub spec fn Freight.has_delivery(self) -> Bool {
  any delivery: Delivery { @is_delivered_by(delivery.flows) }
}

pub spec fn Freight.is_delivered_by(self, flows: [Int]) -> Bool {
  are_within_limits(flows, @links)
    and every node, amount in @supply { amount + inflow(@links, flows, node) == 0 }
}

pub spec fn are_within_limits(flows: [Int], links: [Link]) -> Bool {
  flows.size == links.size and every at, flow in flows { 0 <= flow <= links[at].limit }
}

pub spec fn Freight.cost_of(self, flows: [Int]) -> Int {
  require flows.size == @is_paid.size

  sum_inside(flows, @is_paid)
}
