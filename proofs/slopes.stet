// Why the search's costs keep the slope gentle, and always open a way to a deficit.

part of slopes

// The cheapest way to a node that's been seen so far, and its last link.
spec data Way { cost: Int, link: Int = 0, from: Int = 0, steps: Int = 0 }

const no_way = i128(1) << 126

spec fn improved(ways: [Way], node: Int, way: Way) -> [Way] {
  require 0 <= node < ways.size

  if way.cost < ways[node].cost { ways.with_item_at(node, way) } else { ways }
}

// How far a node has already gone in the direction in which this sign moves it.
spec fn depth(height: Int, sign: Int) -> Int {
  if sign == 1 { -height } else { height }
}

// What it costs to start the search at a node.
spec fn start_of(basin: Basin, heights: [Int], sign: Int, node: Int) -> Int {
  require heights.size == basin.room.size, 0 <= node < heights.size

  amount = basin.surplus()[node]
  if sign == 1 {
    if amount > 0 { return 0 }
    if basin.absorbed()[node] > 0 { heights[node] - basin.level } else { no_way }
  } else {
    if amount < 0 { return 0 }
    if basin.absorbed()[node] < basin.room[node] { basin.level - heights[node] } else { no_way }
  }
}

spec fn is_source(source: Source, basin: Basin, heights: [Int], sign: Int) -> Bool {
  heights.size == basin.room.size
    and source.node < heights.size
    and source.cost == start_of(basin, heights, sign, source.node)
    and 0 <= source.cost < no_way
}

// Whether these are sources, with the cheapest last.
spec fn are_sources(sources: [Source], basin: Basin, heights: [Int], sign: Int) -> Bool {
  (every source in sources { is_source(source, basin, heights, sign) })
    and every j in 0..sources.size {
      every i in 0..j { sources[i].cost >= sources[j].cost }
    }
}

spec fn is_listed(sources: [Source], node: Int) -> Bool {
  any source in sources { source.node == node }
}

// Whether each source has been tried, unless it's still in the list.
spec fn has_started(
  ways: [Way],
  sources: [Source],
  basin: Basin,
  heights: [Int],
  sign: Int,
) -> Bool {
  require ways.size == heights.size, basin.room.size == heights.size

  every node, way in ways {
    way.cost <= start_of(basin, heights, sign, node) or is_listed(sources, node)
  }
}

// Whether each way would leave its node near 0. A source is left where it is or at the pool's
// level, and each step from it goes at most 1 further.
spec fn is_near(ways: [Way], costs: [Height?], heights: [Int], sign: Int, reach: Int) -> Bool {
  require ways.size == heights.size

  every node, way in ways {
    way.cost == no_way or depth(heights[node], sign) + way.cost <= reach + settled(costs)
  }
}

// How much further one node has to move than its neighbor, for units to run between them.
spec fn step_cost(flow: Int, from_height: Int, to_height: Int, sign: Int) -> Int {
  if flow != 0 { return 0 }
  if sign == 1 { 1 - from_height + to_height } else { 1 + from_height - to_height }
}

spec fn tilted(height: Int, cost: Height?, sign: Int) -> Int {
  if sign == 1 { height - (cost else 0) } else { height + (cost else 0) }
}

spec fn settled(costs: [Height?]) -> Int { costs.count(cost => cost is not none) }

// Whether each way begins at a source, or extends the way to a node whose cost is settled.
spec fn is_traced(ways: [Way], costs: [Height?], heights: [Int], basin: Basin, sign: Int) -> Bool {
  ways.size == heights.size
    and costs.size == heights.size
    and basin.room.size == heights.size
    and every node, way in ways {
      0 <= way.cost <= no_way
        and way.steps >= 0
        and (costs[node] is none or (costs[node] == way.cost and way.cost != no_way))
        and (way.cost == no_way
          or way.cost == start_of(basin, heights, sign, node)
          or (0 <= way.link < basin.links.size
            and basin.links[way.link].is_open()
            and joins(basin.links[way.link], way.from, node)
            and costs[way.from] is not none
            and ways[way.from].steps < way.steps
            and way.cost
              == ways[way.from].cost
                + step_cost(basin.flows()[way.link], heights[way.from], heights[node], sign)))
    }
}

// Whether each node that's been seen but not settled is in the queue for its cost.
spec fn is_queued(
  queues: [List<Size>],
  ways: [Way],
  costs: [Height?],
  cost: Int,
  reach: Int,
) -> Bool {
  queues.size == 3
    and costs.size == ways.size
    and 0 <= cost <= 2 * (reach + settled(costs)) + 1
    and (every ahead, queue in queues {
      every node in queue {
        node < ways.size and ways[node].cost <= cost + ahead <= 2 * (reach + settled(costs))
      }
    })
    and every node, way in ways {
      if costs[node] is not none {
        way.cost <= cost
      } else {
        way.cost == no_way or (cost <= way.cost <= cost + 2 and queues[way.cost - cost].has(node))
      }
    }
}

// Whether every link from a settled node has been tried, except perhaps those from one node.
spec fn has_tried(
  ways: [Way],
  costs: [Height?],
  heights: [Int],
  basin: Basin,
  sign: Int,
  busy: Int,
) -> Bool {
  require ways.size == heights.size, costs.size == heights.size, basin.room.size == heights.size

  every at, link in basin.links {
    if link.is_open() {
      (costs[link.a] is none or link.a == busy or is_tried(ways, heights, basin, sign, at, link.a))
        and (costs[link.b] is none
          or link.b == busy
          or is_tried(ways, heights, basin, sign, at, link.b))
    }
  }
}

// Whether going over a link from one of its ends is no cheaper than the way to its other end.
spec fn is_tried(ways: [Way], heights: [Int], basin: Basin, sign: Int, at: Int, from: Int) -> Bool {
  require ways.size == heights.size, basin.room.size == heights.size
  require 0 <= at < basin.links.size, 0 <= from < ways.size

  to = if basin.links[at].a == from { basin.links[at].b } else { basin.links[at].a }
  ways[to].cost <= ways[from].cost + step_cost(basin.flows()[at], heights[from], heights[to], sign)
}

// Whether these are the costs of the cheapest ways from the sources. No link offers a cheaper one,
// and links that cost just the difference between their ends lead to every node that has a cost.
spec fn are_costs(costs: [Height?], heights: [Int], basin: Basin, sign: Int) -> Bool {
  costs.size == heights.size
    and basin.room.size == heights.size
    and (every node, found in costs {
      if found is some(cost) {
        0 <= cost <= start_of(basin, heights, sign, node) and cost < no_way
      } else {
        start_of(basin, heights, sign, node) == no_way
      }
    })
    and (every at, link in basin.links {
      if link.is_open() {
        (costs[link.a] is none) == (costs[link.b] is none)
          and slack(costs, heights, basin.flows()[at], sign, link.a, link.b) >= 0
          and slack(costs, heights, basin.flows()[at], sign, link.b, link.a) >= 0
      }
    })
    and every region: Region {
      if keeps_cheapest_ways(region.is_inside, costs, heights, basin, sign) {
        every node, found in costs { found is none or region.is_inside[node] }
      }
    }
}

// How much dearer it would be to reach a node by a link than its cost is.
spec fn slack(costs: [Height?], heights: [Int], flow: Int, sign: Int, from: Int, to: Int) -> Int {
  require costs.size == heights.size, 0 <= from < costs.size, 0 <= to < costs.size

  (costs[from] else 0) + step_cost(flow, heights[from], heights[to], sign) - (costs[to] else 0)
}

// Whether a region has every source at which a cheapest way begins, and no link without slack
// leaves it.
spec fn keeps_cheapest_ways(
  is_inside: [Bool],
  costs: [Height?],
  heights: [Int],
  basin: Basin,
  sign: Int,
) -> Bool {
  require costs.size == heights.size, basin.room.size == heights.size

  is_inside.size == costs.size
    and (every node, found in costs {
      found != start_of(basin, heights, sign, node) or is_inside[node]
    })
    and every at, link in basin.links {
      if link.is_open() and is_inside[link.a] != is_inside[link.b] {
        if is_inside[link.a] {
          slack(costs, heights, basin.flows()[at], sign, link.a, link.b) != 0
        } else {
          slack(costs, heights, basin.flows()[at], sign, link.b, link.a) != 0
        }
      }
    }
}

proof fn search_is_done(ways: [Way], costs: [Height?], heights: [Int], basin: Basin, sign: Int) {
  require is_traced(ways, costs, heights, basin, sign),
    has_tried(ways, costs, heights, basin, sign, -1)
  require can_search(heights, basin, sign, most_slopes)
  require every node, way in ways { way.cost <= start_of(basin, heights, sign, node) }
  require every node, way in ways {
    if costs[node] is none { way.cost == no_way } else { way.cost < no_way - 2 }
  }

  claim are_costs(costs, heights, basin, sign)

  prove every region: Region {
    if keeps_cheapest_ways(region.is_inside, costs, heights, basin, sign) {
      every node, found in costs { found is none or region.is_inside[node] }
    }
  } by {
    prove every node, found in costs { found is none or region.is_inside[node] } by {
      way_stays_inside(ways, costs, heights, basin, sign, region.is_inside, node)
    }
  }
}

proof fn way_stays_inside(
  ways: [Way],
  costs: [Height?],
  heights: [Int],
  basin: Basin,
  sign: Int,
  is_inside: [Bool],
  node: Int,
) {
  require is_traced(ways, costs, heights, basin, sign)
  require keeps_cheapest_ways(is_inside, costs, heights, basin, sign)
  require 0 <= node < costs.size, costs[node] is not none
  decreases ways[node].steps
  claim is_inside[node]

  if ways[node].cost != start_of(basin, heights, sign, node) {
    way_stays_inside(ways, costs, heights, basin, sign, is_inside, ways[node].from)
  }
}

// Whether each node has been moved by its cost.
spec fn is_moved(before: [Int], heights: [Int], costs: [Height?], basin: Basin, sign: Int) -> Bool {
  can_search(before, basin, sign, most_slopes)
    and are_costs(costs, before, basin, sign)
    and heights.size == before.size
    and every node, height in heights { height == tilted(before[node], costs[node], sign) }
}

proof fn still_suits(before: [Int], heights: [Int], costs: [Height?], basin: Basin, sign: Int) {
  require is_moved(before, heights, costs, basin, sign)
  claim basin.suits(heights)
}

// The cheapest ways are open once the heights have moved, and lead to every node that has a cost.
proof fn opens_ways(before: [Int], heights: [Int], costs: [Height?], basin: Basin, sign: Int) {
  require is_moved(before, heights, costs, basin, sign)
  claim reaches_all(basin, heights, sign)

  unreached_are_level(before, costs, basin, sign)
}

// The nodes that have no cost are whole groups. With a sign of 1 they have no surplus and absorb
// nothing, so they can have no deficit. With -1 they have no deficit and no room left.
proof fn unreached_are_level(heights: [Int], costs: [Height?], basin: Basin, sign: Int) {
  require can_search(heights, basin, sign, most_slopes), are_costs(costs, heights, basin, sign)
  claim every node, amount in basin.surplus() { amount == 0 or costs[node] is not none }

  unreached = Region { is_inside: costs.map(found => found is none) }
  is_inside = unreached.is_inside
  prove is_closed(is_inside, basin.links)
  prove 0 <= sum_inside(basin.supply, is_inside) <= sum_inside(basin.room, is_inside)

  prove outflow(basin.links, basin.flows(), is_inside) == 0
  region_adds_up(basin, is_inside)
  if sign == 1 {
    prove every node, inside in is_inside {
      not inside or (basin.surplus()[node] <= 0 and basin.absorbed()[node] == 0)
    }
  } else {
    prove every node, inside in is_inside {
      not inside or (basin.surplus()[node] >= 0 and basin.absorbed()[node] == basin.room[node])
    }

    prove sum_inside(basin.absorbed(), is_inside) == sum_inside(basin.room, is_inside)
  }
}

// The ways that were already open in the other direction cost nothing, so their nodes don't move.
proof fn keeps_ways_open(before: [Int], heights: [Int], costs: [Height?], basin: Basin, sign: Int) {
  require is_moved(before, heights, costs, basin, sign)
  claim if reaches_all(basin, before, -sign) { reaches_all(basin, heights, -sign) }

  if reaches_all(basin, before, -sign) {
    prove every region: Region {
      if is_sealed(region.is_inside, basin, heights, -sign) {
        every node, amount in basin.surplus() { amount == 0 or region.is_inside[node] }
      }
    } by {
      wider = Region {
        is_inside: range_list(0, costs.size)
          .map(node => region.is_inside[node] or costs[node] != 0),
      }

      prove is_sealed(wider.is_inside, basin, before, -sign)
    }
  }
}
