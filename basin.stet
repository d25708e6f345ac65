// Pipes in which a node can absorb some of its surplus, if it has room. Those are the spare units,
// which are left once every share has been rounded down.
//
// What a node absorbs is sent over a link of its own to a pool, whose deficit is all that's spare.
// Those links aren't crossings, so the pool acts like a water level. A node above it fills its
// room, one below it absorbs nothing, and one that's at it absorbs whatever suits the others.

part proofs/basin

import ./network { Link, are_valid_links }
import ./pipes { Pipes, gain, inflow, lack_of, total_of }
import ./pool { links_to_pool }
import ./regions {
  Region, can_be_absorbed, drains_unless_blocked, holds_at_most_all, leaving, outflow,
  parts_surplus, region_is_conserved, spare_fits, sum_by_sign, sum_inside, total_is_conserved,
}
import ./slopes {
  Height, follows_slope, is_gentle, is_sealed, is_within, leads_down_from, most_slopes, reaches_all,
}

pub type Basin {
  pub readonly pipes: Pipes,  // The pool comes after the nodes, and its links after theirs.
  pub readonly links: List<Link>,
  pub readonly room: List<Int>,
  pub readonly level: Height,
  head_start: List<Int>,                      // What each node absorbed before anything flowed.
  pub readonly supply: ProofOnly<List<Int>>,  // Each node's surplus before it absorbed any.
}
  claim can_route(@links, @supply, @room) and adds_pool(@pipes.links, @links, @room)
  claim @head_start.size == @room.size and @pipes.surplus.size == @room.size + 1
  claim @pipes.supply.sum() == 0
  claim every node, amount in @head_start {
    0 <= amount <= @room[node]
      and @pipes.supply[node] == @supply[node] - amount
      and 0 <= amount + @pipes.flows[@links.size + node] <= @room[node]
  }

// Starts with the highest nodes' room filled, and all that can run downhill drained.
pub fn Basin.new(links: [Link], surplus: [Int], room: [Int], heights: [Height]) -> Basin {
  proved require can_route(links, surplus, room), heights.size == surplus.size
  proved require is_gentle(heights, links)
  proved require every height in heights { is_within(height, most_slopes) }
  claim never panics
  claim terminates
  claim result.links == links and result.supply == surplus and result.room == room
  claim result.suits(heights) and is_among(result.level, heights)

  proof spare_fits(surplus, room, links)
  prove every at in 0..=surplus.size {
    -lack_of(surplus) <= surplus[..at].sum() <= total_of(surplus)
  } by {
    sum_is_within_totals(surplus, at)
  }

  spare = surplus.sum()
  level = find_level(heights, room, spare)
  head_start = List.filled_by(room.size, node => if heights[node] > level { room[node] } else { 0 })
  prove head_start.sum() == room_over(level, heights, room)
  var supply = less_absorbed(surplus, head_start)
  supply.push(head_start.sum() - spare)
  prove supply.sum() == 0 and total_of(supply) <= total_of(surplus)
  proof sum_by_sign(supply)

  var basin = Basin {
    pipes: Pipes.new(links + links_to_pool(room), supply),
    supply: proof_only(surplus),
    links,
    room,
    level,
    head_start,
  }

  basin.drain(heights)
  basin
}

// Returns what's left of each surplus once some of the spare units are absorbed.
pub fn less_absorbed(surplus: [Int], absorbed: [Int]) -> List<Int> {
  spec rest = unabsorbed(surplus, absorbed)

  proved require absorbed.size == surplus.size, every amount in absorbed { amount >= 0 }
  proved require absorbed.sum() <= surplus.sum(), total_of(surplus) <= Int.max_value()

  claim never panics
  claim result == rest and result.sum() == surplus.sum() - absorbed.sum()
  claim total_of(result) <= total_of(surplus)

  proof absorbing_leaves_less(surplus, absorbed, rest)
  proof sum_by_sign(rest)
  prove every amount in rest { -amount <= lack_of(rest) }

  List.filled_by(surplus.size, node => surplus[node] - absorbed[node])
}

// Returns the lowest level at which the nodes above it have no more room than there are spare
// units.
fn find_level(heights: [Height], room: [Int], spare: Int) -> Height {
  proved require room.size == heights.size, is_room(room), spare >= 0
  proved require every height in heights { is_within(height, most_slopes) }
  claim never panics
  claim terminates
  claim room_over(result, heights, room) <= spare and is_among(result, heights)

  var low = heights.min() else 0, high = heights.max() else 0
  spec lowest = low
  spec highest = high
  while low < high {
    invariant lowest <= low <= high <= highest and room_over(high, heights, room) <= spare
    decreases high - low

    middle = low + (high - low) / 2
    if room_above(middle, heights, room) <= spare { high = middle } else { low = middle + 1 }
  }

  high
}

fn room_above(level: Height, heights: [Height], room: [Int]) -> Int {
  proved require room.size == heights.size, is_room(room)
  claim never panics
  claim result == room_over(level, heights, room)

  var total = 0
  for node, height in heights {
    invariant 0 <= total <= room[..node].sum()

    if height > level { total += room[node] }
  }

  total
}

pub fn Basin.absorbed_by(self, node: Size) -> Int {
  proved require node < @room.size
  claim never panics
  claim result == @absorbed()[node]

  @head_start[node] + @pipes.flow(@links.size + node)
}

// Moves as much surplus as it can, either downhill or between the pool and a node at its level.
pub fn Basin.drain(edit self, heights: [Height]) {
  proved require @suits(heights)
  claim never panics
  claim terminates
  claim @links == old @links and @supply == old @supply and @room == old @room
  claim @level == old @level and @suits(heights)
  claim if reaches_all(old self, heights, 1) and reaches_all(old self, heights, -1) {
    total_of(@pipes.surplus) < total_of(old @pipes.surplus) or total_of(old @pipes.surplus) == 0
  }

  spec before = self
  for at, link in @links {
    invariant every done in 0..at {
      @pipes.capacities[done] == slope_capacities(@links[done], heights)
    }

    forward = if heights[link.a] > heights[link.b] { Int.max_value() } else { 0 }
    backward = if heights[link.a] < heights[link.b] { Int.max_value() } else { 0 }
    @pipes.set_capacities(at, forward, backward)
  }

  for node, height in heights {
    invariant has_flows_of(@pipes, before.pipes)

    most = if height < @level { 0 } else { @room[node] }
    least = if height > @level { @room[node] } else { 0 }
    @pipes.set_capacities(@links.size + node, most - @head_start[node], @head_start[node] - least)
  }

  spec opened = @pipes
  _is_cut_off = @pipes.drain()
  proof drains_unless_blocked(opened, @pipes, _is_cut_off)
  proof is_never_blocked(before, opened, heights, _is_cut_off)
}

// What `route` asks of a network.
pub spec fn can_route(links: [Link], surplus: [Int], room: [Int]) -> Bool {
  are_valid_links(links, surplus.size)
    and total_of(surplus) <= Int.max_value()
    and room.size == surplus.size
    and is_room(room)
    and can_be_absorbed(surplus, room, links)
}

pub spec fn unabsorbed(surplus: [Int], absorbed: [Int]) -> [Int] {
  require absorbed.size == surplus.size

  range_list(0, surplus.size).map(node => surplus[node] - absorbed[node])
}

pub spec fn is_room(room: [Int]) -> Bool {
  (every amount in room { amount >= 0 }) and room.sum() <= Int.max_value()
}

// Whether a level is 0, or else is neither above every height nor below them all.
pub spec fn is_among(level: Int, heights: [Int]) -> Bool {
  level == 0
    or ((any height in heights { height <= level }) and any height in heights { height >= level })
}

// Whether these heights are gentle, and explain what has flowed and what's been absorbed.
pub spec fn Basin.suits(self, heights: [Int]) -> Bool {
  heights.size == @room.size
    and is_gentle(heights, @links)
    and follows_slope(@flows(), @links, heights)
    and highest_absorb(@absorbed(), @room, heights, @level)
}

// Whether the nodes above a level have filled their room, and those below it absorb nothing.
pub spec fn highest_absorb(absorbed: [Int], room: [Int], heights: [Int], level: Int) -> Bool {
  absorbed.size == room.size and heights.size == room.size and every node, amount in absorbed {
    0 <= amount <= room[node]
      and (heights[node] <= level or amount == room[node])
      and (heights[node] >= level or amount == 0)
  }
}

// The net flow over each of the nodes' own links.
pub spec fn Basin.flows(self) -> [Int] { @pipes.flows[..@links.size] }

// What each node has neither passed on nor absorbed.
pub spec fn Basin.surplus(self) -> [Int] { @pipes.surplus[..@room.size] }

pub spec fn Basin.absorbed(self) -> [Int] {
  claim result.size == @room.size and every node, amount in result { 0 <= amount <= @room[node] }

  range_list(0, @room.size).map(node => @head_start[node] + @pipes.flows[@links.size + node])
}

// Whether these are the links, followed by one from each node to the pool.
spec fn adds_pool(all: [Link], links: [Link], room: [Int]) -> Bool {
  all.size == links.size + room.size and every at, link in all {
    if at < links.size {
      link == links[at]
    } else {
      link.a == at - links.size and link.b == room.size and link.limit == room[at - links.size]
    }
  }
}
