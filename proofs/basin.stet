// How the pool's links add up, and why a drain always gets somewhere once the heights have moved.

part of basin

spec fn room_over(level: Int, heights: [Int], room: [Int]) -> Int {
  require room.size == heights.size

  range_list(0, room.size).sum(node => if heights[node] > level { room[node] } else { 0 })
}

spec fn has_flows_of(pipes: Pipes, other: Pipes) -> Bool {
  pipes.has_network_of(other) and pipes.flows == other.flows and pipes.surplus == other.surplus
}

spec fn slope_capacities(link: Link, heights: [Int]) -> (Int, Int) {
  require 0 <= link.a < heights.size, 0 <= link.b < heights.size

  (
    if link.is_open() and heights[link.a] > heights[link.b] { Int.max_value() } else { 0 },
    if link.is_open() and heights[link.a] < heights[link.b] { Int.max_value() } else { 0 },
  )
}

spec fn Basin.pool_capacities(self, node: Int, heights: [Int]) -> (Int, Int) {
  require heights.size == @room.size, 0 <= node < heights.size

  (
    (if heights[node] < @level { 0 } else { @room[node] }) - @head_start[node],
    @head_start[node] - if heights[node] > @level { @room[node] } else { 0 },
  )
}

proof fn sum_is_within_totals(surplus: [Int], count: Int) {
  require 0 <= count <= surplus.size
  claim -lack_of(surplus) <= surplus[..count].sum() <= total_of(surplus)
}

proof fn absorbing_leaves_less(surplus: [Int], absorbed: [Int], rest: [Int]) {
  require absorbed.size == surplus.size, rest.size == surplus.size
  require every node, amount in absorbed { amount >= 0 and rest[node] == surplus[node] - amount }
  claim rest.sum() == surplus.sum() - absorbed.sum() and total_of(rest) <= total_of(surplus)
}

// Each node has what it began with and what has flowed in, less what it absorbs.
pub proof fn nodes_add_up(basin: Basin) {
  claim every node, amount in basin.surplus() {
    amount + basin.absorbed()[node] == basin.supply[node] + inflow(basin.links, basin.flows(), node)
  } by {
    pool_takes(basin, node, basin.room.size)
    prove range_list(0, basin.links.size)
        .sum(at => gain(basin.pipes.links[at], basin.pipes.flows[at], node))
      == inflow(basin.links, basin.flows(), node)
  }
}

// Of the first `count` links to the pool, only a node's own takes anything from it.
proof fn pool_takes(basin: Basin, node: Int, count: Int) {
  spec first = basin.links.size
  spec pipes = basin.pipes

  require 0 <= node < basin.room.size, 0 <= count <= basin.room.size
  decreases count

  claim range_list(0, first + count).sum(at => gain(pipes.links[at], pipes.flows[at], node))
    == range_list(0, first).sum(at => gain(pipes.links[at], pipes.flows[at], node))
      - if node < count { pipes.flows[first + node] } else { 0 }

  if count > 0 { pool_takes(basin, node, count - 1) }
}

pub proof fn region_adds_up(basin: Basin, is_inside: [Bool]) {
  require is_inside.size == basin.room.size
  claim sum_inside(basin.surplus(), is_inside) + sum_inside(basin.absorbed(), is_inside)
    == sum_inside(basin.supply, is_inside) - outflow(basin.links, basin.flows(), is_inside)

  nodes_add_up(basin)
  held = range_list(0, is_inside.size).map(node => basin.surplus()[node] + basin.absorbed()[node])
  region_is_conserved(held, basin.supply, basin.links, basin.flows(), is_inside)
}

// No link's capacity is too small, since one that carries the largest Int has left nothing behind.
proof fn full_outlet_empties(basin: Basin, is_inside: [Bool]) {
  require is_inside.size == basin.room.size, parts_surplus(basin.surplus(), is_inside)
  require every at, link in basin.links { leaving(link, basin.flows()[at], is_inside) >= 0 }
  require any at, link in basin.links {
    leaving(link, basin.flows()[at], is_inside) == Int.max_value()
  }

  claim every node, inside in is_inside {
    not inside or (basin.surplus()[node] == 0 and basin.absorbed()[node] == 0)
  }

  region_adds_up(basin, is_inside)
  holds_at_most_all(basin.supply, is_inside)
  prove every at, link in basin.links {
    leaving(link, basin.flows()[at], is_inside) <= outflow(basin.links, basin.flows(), is_inside)
  }

  prove sum_inside(basin.surplus(), is_inside) == 0 and sum_inside(basin.absorbed(), is_inside) == 0
}

// If the pool were inside a blocked region, some deficit would have no way from it or from a
// surplus. If it were outside, some surplus would have no way to it or to a deficit.
proof fn is_never_blocked(basin: Basin, opened: Pipes, heights: [Int], is_inside: [Bool]) {
  spec pool = basin.room.size

  require basin.suits(heights), has_flows_of(opened, basin.pipes)
  require every at, link in basin.links { opened.capacities[at] == slope_capacities(link, heights) }
  require every node in 0..pool {
    opened.capacities[basin.links.size + node] == basin.pool_capacities(node, heights)
  }

  claim if opened.is_blocked_at(is_inside) and total_of(opened.surplus) > 0 {
    not reaches_all(basin, heights, 1) or not reaches_all(basin, heights, -1)
  }

  if opened.is_blocked_at(is_inside) and total_of(opened.surplus) > 0 {
    nodes = is_inside[..pool]
    total_is_conserved(opened)
    has_both_signs(opened.surplus)
    prove parts_surplus(basin.surplus(), nodes)
    prove every at, link in basin.links {
      opened.links[at] == link
        and leaving(link, basin.flows()[at], nodes)
          == if leads_down_from(nodes, link, heights) { Int.max_value() } else { 0 }
    }

    prove every node in 0..pool {
      opened.links[basin.links.size + node].a == node
        and (heights[node] != basin.level
          or nodes[node] == is_inside[pool]
          or basin.absorbed()[node] == if nodes[node] { basin.room[node] } else { 0 })
    }

    has_outlet = basin.links.any(link => leads_down_from(nodes, link, heights))
    if has_outlet { full_outlet_empties(basin, nodes) }
    if is_inside[pool] {
      givers = Region { is_inside: nodes.map(inside => inside and not has_outlet) }
      prove is_sealed(givers.is_inside, basin, heights, 1)
    } else {
      takers = Region { is_inside: nodes.map(inside => not inside) }

      // A surplus is left inside, so no link out of there can be carrying the largest Int.
      prove not has_outlet
      prove is_sealed(takers.is_inside, basin, heights, -1)
    }
  }
}

proof fn has_both_signs(surplus: [Int]) {
  require surplus.sum() == 0, total_of(surplus) > 0
  claim (any amount in surplus { amount > 0 }) and any amount in surplus { amount < 0 }
}
