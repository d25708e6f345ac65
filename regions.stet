// This file is only for proofs. It reasons about what a set of nodes holds, what crosses its
// border, and how high its units are.

import ./network { Link, are_valid_links }
import ./pipes { Pipes, gain, is_conserved, lack_of, total_of }

// Lets a claim speak of every set of nodes.
pub spec data Region { is_inside: List<Bool> }

// Whether every region that no open link leaves has enough to fill its deficits, and room to absorb
// the rest.
pub spec fn can_be_absorbed(surplus: [Int], room: [Int], links: [Link]) -> Bool {
  opaque

  room.size == surplus.size and every region: Region {
    if region.is_inside.size == surplus.size and is_closed(region.is_inside, links) {
      0 <= sum_inside(surplus, region.is_inside) <= sum_inside(room, region.is_inside)
    }
  }
}

pub spec fn is_closed(is_inside: [Bool], links: [Link]) -> Bool {
  every link in links {
    if link.is_open() { is_inside.get(link.a) == is_inside.get(link.b) }
  }
}

pub spec fn sum_inside(amounts: [Int], is_inside: [Bool]) -> Int {
  require is_inside.size == amounts.size

  range_list(0, amounts.size).sum(node => if is_inside[node] { amounts[node] } else { 0 })
}

// What flows out of a region, less what flows in.
pub spec fn outflow(links: [Link], flows: [Int], is_inside: [Bool]) -> Int {
  require flows.size == links.size

  range_list(0, links.size).sum(at => leaving(links[at], flows[at], is_inside))
}

pub spec fn leaving(link: Link, flow: Int, is_inside: [Bool]) -> Int {
  (if is_inside.get(link.a) == true { flow } else { 0 })
    - if is_inside.get(link.b) == true { flow } else { 0 }
}

pub proof fn region_is_conserved(
  surplus: [Int],
  supply: [Int],
  links: [Link],
  flows: [Int],
  is_inside: [Bool],
) {
  require are_valid_links(links, surplus.size), is_conserved(surplus, supply, links, flows)
  require is_inside.size == surplus.size
  claim sum_inside(surplus, is_inside)
    == sum_inside(supply, is_inside) - outflow(links, flows, is_inside)

  links_cross(links, flows, is_inside, links.size)
}

// What the nodes inside gain by the first `count` links is what those carry over the border.
proof fn links_cross(links: [Link], flows: [Int], is_inside: [Bool], count: Int) {
  require flows.size == links.size, 0 <= count <= links.size
  decreases count
  claim range_list(0, is_inside.size).sum(node => {
    if is_inside[node] {
      range_list(0, count).sum(at => gain(links[at], flows[at], node))
    } else {
      0
    }
  }) == -range_list(0, count).sum(at => leaving(links[at], flows[at], is_inside))

  if count > 0 {
    links_cross(links, flows, is_inside, count - 1)
    one_link_crosses(links[count - 1], flows[count - 1], is_inside, is_inside.size)
  }
}

proof fn one_link_crosses(link: Link, flow: Int, is_inside: [Bool], count: Int) {
  require 0 <= count <= is_inside.size
  claim range_list(0, count).sum(node => if is_inside[node] { gain(link, flow, node) } else { 0 })
    == -leaving(link, flow, is_inside[..count])
}

// Flows don't change the total.
pub proof fn total_is_conserved(pipes: Pipes) {
  claim pipes.surplus.sum() == pipes.supply.sum()

  everywhere = pipes.surplus.map(_ => true)
  region_is_conserved(pipes.surplus, pipes.supply, pipes.links, pipes.flows, everywhere)
  prove outflow(pipes.links, pipes.flows, everywhere) == 0
  prove sum_inside(pipes.surplus, everywhere) == pipes.surplus.sum()
  prove sum_inside(pipes.supply, everywhere) == pipes.supply.sum()
}

pub proof fn sum_by_sign(surplus: [Int]) {
  claim surplus.sum() == total_of(surplus) - lack_of(surplus)
}

// The whole network is a region that no link leaves.
pub proof fn spare_fits(surplus: [Int], room: [Int], links: [Link]) {
  require are_valid_links(links, surplus.size), can_be_absorbed(surplus, room, links)
  claim room.size == surplus.size and 0 <= surplus.sum() <= room.sum()
  claim lack_of(surplus) <= total_of(surplus)

  sum_by_sign(surplus)
  everywhere = Region { is_inside: surplus.map(_ => true) }
  prove sum_inside(surplus, everywhere.is_inside) == surplus.sum()
  prove sum_inside(room, everywhere.is_inside) == room.sum()
}

// If draining delivered nothing, the nodes that it cut off were blocked before it began.
pub proof fn drains_unless_blocked(before: Pipes, after: Pipes, is_inside: [Bool]) {
  require after.links == before.links, after.supply == before.supply
  require after.capacities == before.capacities, after.is_blocked_at(is_inside)
  claim total_of(after.surplus) < total_of(before.surplus) or before.is_blocked_at(is_inside)

  region_is_conserved(before.surplus, before.supply, before.links, before.flows, is_inside)
  region_is_conserved(after.surplus, after.supply, after.links, after.flows, is_inside)
  holds_at_most_all(before.surplus, is_inside)
  holds_at_most_all(after.surplus, is_inside)

  outflow_grows(before.links, before.flows, after.flows, is_inside, before.links.size)
}

proof fn outflow_grows(links: [Link], less: [Int], more: [Int], is_inside: [Bool], count: Int) {
  spec low = range_list(0, count).sum(at => leaving(links[at], less[at], is_inside))
  spec high = range_list(0, count).sum(at => leaving(links[at], more[at], is_inside))

  require less.size == links.size, more.size == links.size, 0 <= count <= links.size
  require every at, link in links {
    leaving(link, less[at], is_inside) <= leaving(link, more[at], is_inside)
  }

  decreases count

  claim low <= high
  claim low < high or every at in 0..count {
    leaving(links[at], less[at], is_inside) == leaving(links[at], more[at], is_inside)
  }

  if count > 0 { outflow_grows(links, less, more, is_inside, count - 1) }
}

// A region only holds the whole of the surplus if it has every surplus and no deficit.
pub proof fn holds_at_most_all(surplus: [Int], is_inside: [Bool]) {
  require is_inside.size == surplus.size
  claim sum_inside(surplus, is_inside) <= total_of(surplus)
  claim (sum_inside(surplus, is_inside) == total_of(surplus)) == parts_surplus(surplus, is_inside)

  if surplus.size > 0 {
    holds_at_most_all(surplus[..surplus.size - 1], is_inside[..surplus.size - 1])
  }
}

pub spec fn parts_surplus(surplus: [Int], is_inside: [Bool]) -> Bool {
  is_inside.size == surplus.size and every node, amount in surplus {
    if is_inside[node] { amount >= 0 } else { amount <= 0 }
  }
}

// Adds up the heights of all the units.
pub spec fn total_height(loads: [Int], heights: [Int]) -> Int {
  opaque

  require loads.size == heights.size

  range_list(0, loads.size).sum(node => loads[node] * heights[node])
}

proof fn one_load_changes(loads: [Int], heights: [Int], node: Int, change: Int) {
  spec changed = loads.with_item_at(node, loads[node] + change)

  require loads.size == heights.size, 0 <= node < loads.size

  claim total_height(changed, heights) == total_height(loads, heights) + change * heights[node]

  unfold total_height(changed, heights)
  sum_differs_at(
    range_list(0, loads.size),
    node,
    i => loads[i] * heights[i],
    i => changed[i] * heights[i],
  )
}

pub proof fn one_move_loses_height(
  before: [Int],
  after: [Int],
  heights: [Int],
  from: Int,
  to: Int,
  amount: Int,
) {
  require before.size == heights.size, after.size == heights.size
  require 0 <= from < heights.size, 0 <= to < heights.size
  require every node, load in before {
    after[node]
      == load - (if node == from { amount } else { 0 }) + if node == to { amount } else { 0 }
  }

  claim total_height(before, heights) - total_height(after, heights)
    == amount * (heights[from] - heights[to])

  between = before.with_item_at(from, before[from] - amount)
  one_load_changes(before, heights, from, -amount)
  one_load_changes(between, heights, to, amount)
}
