// Why each pass of the search gets somewhere. If one is blocked, then counting what has crossed the
// border of the cut-off nodes shows what blocks it.

part of routing

// A pass adds two slopes, and delivers at least a unit.
const slopes_per_settle = i128(Int.max_value()) * 2

spec fn downhill_capacities(links: [Link], heights: [Int], rounds: Int) -> [(Int, Int)] {
  require are_valid_links(links, heights.size)

  links.map(link => {
    capacity = if link.is_open() { min(link.limit * rounds, Int.max_value()) } else { 0 }
    (
      if heights[link.a] > heights[link.b] { capacity } else { 0 },
      if heights[link.a] < heights[link.b] { capacity } else { 0 },
    )
  })
}

// Whether every region that has more surplus than deficit has a link that leads down from it.
spec fn can_run_off(surplus: [Int], links: [Link], heights: [Int]) -> Bool {
  require are_valid_links(links, surplus.size), heights.size == surplus.size

  every region: Region {
    if region.is_inside.size == surplus.size and sum_inside(surplus, region.is_inside) > 0 {
      any link in links { leads_down_from(region.is_inside, link, heights) }
    }
  }
}

// The cut-off nodes began with all that's left, and all that has gone down their full links. That
// fits in an Int, and so bounds the rounds.
proof fn outlets_are_full(pipes: Pipes, heights: [Int], rounds: Int, is_inside: [Bool]) {
  spec left = total_of(pipes.surplus)

  require heights.size == pipes.surplus.size,
    0 <= rounds <= Int.max_value(),
    pipes.is_blocked_at(is_inside)
  require pipes.capacities == downhill_capacities(pipes.links, heights, rounds)

  claim sum_inside(pipes.supply, is_inside) >= left
  claim every link in pipes.links {
    if leads_down_from(is_inside, link, heights) { left + rounds <= Int.max_value() }
  }

  region_is_conserved(pipes.surplus, pipes.supply, pipes.links, pipes.flows, is_inside)
  holds_at_most_all(pipes.surplus, is_inside)
  holds_at_most_all(pipes.supply, is_inside)

  prove every at, link in pipes.links {
    leaving(link, pipes.flows[at], is_inside)
      >= if leads_down_from(is_inside, link, heights) { rounds } else { 0 }
  }

  prove every at, link in pipes.links {
    leaving(link, pipes.flows[at], is_inside) <= outflow(pipes.links, pipes.flows, is_inside)
  }
}

// Every surplus has run off or been absorbed, so every region that had more to spare has a way
// down.
proof fn has_run_off(basin: Basin, heights: [Int]) {
  spec surplus = unabsorbed(basin.supply, basin.absorbed())

  require heights.size == basin.room.size, total_of(basin.pipes.surplus) == 0
  require follows_slope(basin.flows(), basin.links, heights)

  claim can_run_off(surplus, basin.links, heights)
  claim surplus.sum() == 0 and basin.absorbed().sum() == basin.supply.sum()

  nothing_is_left(basin.pipes)
  nodes_add_up(basin)
  left = basin.surplus()
  prove every at, link in basin.links {
    basin.pipes.links[at] == link and (link.is_open() or basin.flows()[at] == 0)
  }

  prove every region: Region {
    if region.is_inside.size == heights.size and sum_inside(surplus, region.is_inside) > 0 {
      any link in basin.links { leads_down_from(region.is_inside, link, heights) }
    }
  } by {
    region_is_conserved(left, surplus, basin.links, basin.flows(), region.is_inside)
    prove sum_inside(left, region.is_inside) == 0
  }

  region_is_conserved(left, surplus, basin.links, basin.flows(), left.map(_ => true))
  prove outflow(basin.links, basin.flows(), left.map(_ => true)) == 0
  prove sum_inside(surplus, left.map(_ => true)) == surplus.sum()
}

proof fn room_is_all_surplus(room: [Int]) {
  claim (every amount in room { amount >= 0 }) == (lack_of(room) == 0)
  claim room.sum() == total_of(room) - lack_of(room)
}

proof fn rough_copies_can_route(
  links: [Link],
  surplus: [Int],
  room: [Int],
  rough_surplus: [Int],
  rough_room: [Int],
) {
  require can_route(links, surplus, room)
  require is_rough_copy(rough_surplus, surplus, links), is_rough_copy(rough_room, room, links)
  claim can_route(links, rough_surplus, rough_room)

  room_is_all_surplus(room)
}

// With no surplus left, there can be no deficit either.
proof fn nothing_is_left(pipes: Pipes) {
  require pipes.supply.sum() == 0, total_of(pipes.surplus) == 0
  claim every amount in pipes.surplus { amount == 0 }

  total_is_conserved(pipes)
}

proof fn flows_agree(flows: [Flow], links: [Link], net_flows: [Int], node: Int) {
  require flows.size == links.size, net_flows.size == links.size
  require every at, flow in flows {
    (if flow.to == node { flow.amount } else { 0 })
        - (if flow.from == node { flow.amount } else { 0 })
      == gain(links[at], net_flows[at], node)
  }

  claim net_inflow(flows, node) == inflow(links, net_flows, node)
}
