// This file is only for proofs. It reasons about what a set of nodes holds, and what crosses its
// border.

import ./network { Link, are_valid_links }
import ./pipes { gain, inflow, is_conserved, lack_of, total_of }

// Lets a claim speak of every set of nodes.
pub spec data Region { is_inside: List<Bool> }

// Whether every region that no open link leaves has enough to fill its deficits, and room to keep
// the rest.
pub spec fn can_be_kept(surplus: [Int], room: [Int], links: [Link]) -> Bool {
  opaque

  room.size == surplus.size and every region: Region {
    if region.is_inside.size == surplus.size and is_closed(region.is_inside, links) {
      0 <= sum_inside(surplus, region.is_inside) <= sum_inside(room, region.is_inside)
    }
  }
}

pub spec fn is_closed(is_inside: [Bool], links: [Link]) -> Bool {
  every link in links {
    if link.is_open() { is_inside.get(link.a) == is_inside.get(link.b) }
  }
}

pub spec fn sum_inside(amounts: [Int], is_inside: [Bool]) -> Int {
  require is_inside.size == amounts.size

  range_list(0, amounts.size).sum(node => if is_inside[node] { amounts[node] } else { 0 })
}

// What flows out of a region, less what flows in.
pub spec fn outflow(links: [Link], flows: [Int], is_inside: [Bool]) -> Int {
  require flows.size == links.size

  range_list(0, links.size).sum(at => leaving(links[at], flows[at], is_inside))
}

pub spec fn leaving(link: Link, flow: Int, is_inside: [Bool]) -> Int {
  (if is_inside.get(link.a) == true { flow } else { 0 })
    - if is_inside.get(link.b) == true { flow } else { 0 }
}

pub proof fn region_is_conserved(
  surplus: [Int],
  supply: [Int],
  links: [Link],
  flows: [Int],
  is_inside: [Bool],
) {
  require are_valid_links(links, surplus.size), is_conserved(surplus, supply, links, flows)
  require is_inside.size == surplus.size
  claim sum_inside(surplus, is_inside)
    == sum_inside(supply, is_inside) - outflow(links, flows, is_inside)

  links_cross(links, flows, is_inside, links.size)
}

// What the nodes inside gain by the first `count` links is what those carry over the border.
proof fn links_cross(links: [Link], flows: [Int], is_inside: [Bool], count: Int) {
  require flows.size == links.size, 0 <= count <= links.size
  decreases count
  claim range_list(0, is_inside.size).sum(node => {
    if is_inside[node] {
      range_list(0, count).sum(at => gain(links[at], flows[at], node))
    } else {
      0
    }
  }) == -range_list(0, count).sum(at => leaving(links[at], flows[at], is_inside))

  if count > 0 {
    links_cross(links, flows, is_inside, count - 1)
    one_link_crosses(links[count - 1], flows[count - 1], is_inside, is_inside.size)
  }
}

proof fn one_link_crosses(link: Link, flow: Int, is_inside: [Bool], count: Int) {
  require 0 <= count <= is_inside.size
  claim range_list(0, count).sum(node => if is_inside[node] { gain(link, flow, node) } else { 0 })
    == -leaving(link, flow, is_inside[..count])
}

// A region only holds the whole of the surplus if it has every surplus and no deficit.
pub proof fn holds_at_most_all(surplus: [Int], is_inside: [Bool]) {
  require is_inside.size == surplus.size
  claim sum_inside(surplus, is_inside) <= total_of(surplus)
  claim (sum_inside(surplus, is_inside) == total_of(surplus)) == parts_surplus(surplus, is_inside)

  if surplus.size > 0 {
    holds_at_most_all(surplus[..surplus.size - 1], is_inside[..surplus.size - 1])
  }
}

pub spec fn parts_surplus(surplus: [Int], is_inside: [Bool]) -> Bool {
  is_inside.size == surplus.size and every node, amount in surplus {
    if is_inside[node] { amount >= 0 } else { amount <= 0 }
  }
}
