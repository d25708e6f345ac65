// Why a surplus that's stuck can't be delivered, and why raising it leads to the cheapest flow.

part of freight

// A blocked region already sends out all that any flow could.
proof fn drained_if_possible(freight: Freight, pipes: Pipes, is_inside: [Bool]) {
  require freight.is_valid(), pipes.links == freight.links, pipes.supply == freight.supply
  require pipes.is_blocked_at(is_inside)
  require every at, link in freight.links { pipes.capacities[at] == (link.limit, 0) }
  claim (total_of(pipes.surplus) == 0) == freight.has_delivery()

  if total_of(pipes.surplus) == 0 {
    total_is_conserved(pipes)
    prove freight.is_delivered_by(Delivery { flows: pipes.flows }.flows)
  } else {
    holds_at_most_all(pipes.surplus, is_inside)
    region_is_conserved(pipes.surplus, pipes.supply, pipes.links, pipes.flows, is_inside)
    nothing = freight.supply.map(_ => 0)
    prove every other: Delivery {
      if freight.is_delivered_by(other.flows) { false }
    } by {
      region_is_conserved(nothing, pipes.supply, pipes.links, other.flows, is_inside)
      sum_le(
        range_list(0, pipes.links.size),
        at => leaving(pipes.links[at], other.flows[at], is_inside),
        at => leaving(pipes.links[at], pipes.flows[at], is_inside),
      )
    }
  }
}

proof fn all_is_delivered(surplus: [Int]) {
  require surplus.sum() == 0, total_of(surplus) == 0
  claim every amount in surplus { amount == 0 }
}

// Whether flows leave each node with this surplus, and there's as much demand for it.
spec fn Freight.leaves(self, flows: [Int], surplus: [Int]) -> Bool {
  is_conserved(surplus, @supply, @links, flows)
    and surplus.sum() == 0
    and total_of(surplus) <= Int.max_value()
}

spec fn drop_over(link: Link, heights: [Int]) -> Int {
  (heights.get(link.a) else 0) - (heights.get(link.b) else 0)
}

// How much further a link drops than it costs.
spec fn Freight.profit(self, heights: [Int], at: Int) -> Int {
  require 0 <= at < @links.size, @is_paid.size == @links.size

  drop_over(@links[at], heights) - Int(@is_paid[at])
}

// Whether each link that makes a profit is full, and each that makes a loss is empty.
spec fn Freight.suits(self, flows: [Int], heights: [Int]) -> Bool {
  @is_valid()
    and heights.size == @supply.size
    and are_within_limits(flows, @links)
    and every at, flow in flows {
      (@profit(heights, at) >= 0 or flow == 0)
        and (@profit(heights, at) <= 0 or flow == @links[at].limit)
    }
}

// What has been spent, plus the height that's still to be lost. No delivery costs less.
spec fn Freight.estimate(self, flows: [Int], surplus: [Int], heights: [Int]) -> Int {
  opaque

  require flows.size == @is_paid.size, surplus.size == heights.size

  @cost_of(flows) + total_height(surplus, heights)
}

proof fn flows_add_up(links: [Link], flows: [Int], pipes: Pipes, both: [Int]) {
  require flows.size == links.size, both.size == links.size, pipes.links.size == links.size
  require every at, link in links {
    pipes.links[at].a == link.a
      and pipes.links[at].b == link.b
      and both[at] == flows[at] + pipes.flows[at]
  }

  claim every node in 0..pipes.surplus.size {
    inflow(links, both, node) == inflow(links, flows, node) + inflow(pipes.links, pipes.flows, node)
  }
}

// Flows that suit the heights make the most profit, so no others give a lower estimate.
proof fn estimate_is_low(
  freight: Freight,
  flows: [Int],
  surplus: [Int],
  heights: [Int],
  others: [Int],
  left: [Int],
) {
  require freight.suits(flows, heights), freight.leaves(flows, surplus)
  require are_within_limits(others, freight.links),
    is_conserved(left, freight.supply, freight.links, others)
  claim freight.estimate(flows, surplus, heights) <= freight.estimate(others, left, heights)

  height_is_conserved(freight, surplus, flows, heights)
  height_is_conserved(freight, left, others, heights)

  sum_le(
    range_list(0, flows.size),
    at => others[at] * freight.profit(heights, at),
    at => flows[at] * freight.profit(heights, at),
  )
}

// The height that units lose is either cost or profit.
proof fn height_is_conserved(freight: Freight, left: [Int], flows: [Int], heights: [Int]) {
  require freight.is_valid(), heights.size == left.size
  require is_conserved(left, freight.supply, freight.links, flows)
  claim total_height(freight.supply, heights) - total_height(left, heights)
    == freight.cost_of(flows)
      + range_list(0, flows.size).sum(at => flows[at] * freight.profit(heights, at))

  links_lose_height(freight, flows, heights, flows.size)
}

// What each node would have if only the first `count` links carried their flows.
spec fn left_after(freight: Freight, flows: [Int], count: Int) -> [Int] {
  require flows.size == freight.links.size, 0 <= count <= flows.size

  range_list(0, freight.supply.size).map(node => {
    freight.supply[node] + range_list(0, count).sum(at => gain(freight.links[at], flows[at], node))
  })
}

proof fn links_lose_height(freight: Freight, flows: [Int], heights: [Int], count: Int) {
  require freight.is_valid(), heights.size == freight.supply.size
  require flows.size == freight.links.size, 0 <= count <= flows.size
  decreases count
  claim total_height(freight.supply, heights)
      - total_height(left_after(freight, flows, count), heights)
    == range_list(0, count).sum(at => if freight.is_paid[at] { flows[at] } else { 0 })
      + range_list(0, count).sum(at => flows[at] * freight.profit(heights, at))

  if count > 0 {
    links_lose_height(freight, flows, heights, count - 1)
    (link, flow) = (freight.links[count - 1], flows[count - 1])
    (before, after) = (left_after(freight, flows, count - 1), left_after(freight, flows, count))
    one_move_loses_height(before, after, heights, link.a, link.b, flow)
  }
}

proof fn no_delivery_costs_less(freight: Freight, flows: [Int], surplus: [Int], heights: [Int]) {
  require freight.suits(flows, heights), freight.leaves(flows, surplus)
  claim every other: Delivery {
    if freight.is_delivered_by(other.flows) {
      freight.estimate(flows, surplus, heights)
        <= freight.cost_of(other.flows)
        <= freight.highest_cost()
    }
  } by {
    nothing = freight.supply.map(_ => 0)
    estimate_is_low(freight, flows, surplus, heights, other.flows, nothing)
    cost_is_limited(other.flows, freight.is_paid, other.flows.size)
  }
}

proof fn cost_is_limited(flows: [Int], is_paid: [Bool], count: Int) {
  require 0 <= count <= flows.size, is_paid.size == flows.size
  require every flow in flows { flow <= Int.max_value() }
  claim range_list(0, count).sum(at => if is_paid[at] { flows[at] } else { 0 })
    <= count * Int.max_value()
}

spec fn Freight.highest_cost(self) -> Int { @links.size * Int.max_value() }

// Raising what's stuck adds to the estimate, which can't go on forever.
proof fn raising_adds(surplus: [Int], is_inside: [Bool], heights: [Int], raised: [Int]) {
  require parts_surplus(surplus, is_inside), heights.size == surplus.size
  require raised.size == heights.size
  require every node, height in heights { raised[node] == height + Int(is_inside[node]) }
  claim total_height(surplus, raised) == total_height(surplus, heights) + total_of(surplus)

  prove every node, amount in surplus {
    amount * raised[node] == amount * heights[node] + if is_inside[node] { amount } else { 0 }
  }
}

proof fn leaping_takes_nothing(surplus: [Int], heights: [Int], raised: [Int]) {
  require heights.size == surplus.size, raised.size == surplus.size
  require every node, height in heights {
    raised[node] == height or (raised[node] > height and surplus[node] >= 0)
  }

  claim total_height(surplus, raised) >= total_height(surplus, heights)
}

proof fn estimate_has_floor(freight: Freight, flows: [Int], surplus: [Int], heights: [Int]) {
  require freight.suits(flows, heights), freight.leaves(flows, surplus)
  require every height in heights { 0 <= height <= highest_start }
  claim freight.estimate(flows, surplus, heights) >= -highest_start * Int.max_value()

  sum_by_sign(surplus)
  prove every node, amount in surplus { -highest_start * max(-amount, 0) <= amount * heights[node] }
  prove total_height(surplus, heights) >= -highest_start * lack_of(surplus)
}
