// Why the search's costs keep the slope gentle, and always open a way to a deficit.

part of slopes

// The cheapest way to a node that's been seen so far, and its last link.
spec data Way { cost: Int, link: Int = 0, from: Int = 0, steps: Int = 0 }

const no_way = Int.max_value()

// How much further one node has to move than its neighbor, for units to run between them.
spec fn step_cost(flow: Int, from_height: Int, to_height: Int, sign: Int) -> Int {
  if flow != 0 { return 0 }
  if sign == 1 { 1 - from_height + to_height } else { 1 + from_height - to_height }
}

spec fn tilted(height: Int, cost: Int?, sign: Int) -> Int {
  if sign == 1 { height - (cost else 0) } else { height + (cost else 0) }
}

spec fn settled(costs: [Int?]) -> Int { costs.count(cost => cost is not none) }

// Whether each way begins at a source, or extends the way to a node whose cost is settled.
spec fn is_traced(ways: [Way], costs: [Int?], heights: [Int], pipes: Pipes, sign: Int) -> Bool {
  ways.size == heights.size
    and costs.size == heights.size
    and pipes.surplus.size == heights.size
    and every node, way in ways {
      way.cost >= 0
        and way.steps >= 0
        and (costs[node] is none or (costs[node] == way.cost and way.cost <= most_per_pass))
        and if pipes.surplus[node].sign() == sign {
          way.cost == 0
        } else {
          way.cost == no_way
            or (0 <= way.link < pipes.links.size
              and pipes.links[way.link].is_open()
              and joins(pipes.links[way.link], way.from, node)
              and costs[way.from] is not none
              and ways[way.from].steps < way.steps
              and way.cost
                == ways[way.from].cost
                  + step_cost(pipes.flows[way.link], heights[way.from], heights[node], sign))
        }
    }
}

// Whether each node that's been seen but not settled is in the queue for its cost.
spec fn is_queued(queues: [List<Size>], ways: [Way], costs: [Int?], cost: Int) -> Bool {
  queues.size == 3
    and costs.size == ways.size
    and 0 <= cost <= 2 * settled(costs) + 1
    and (every ahead, queue in queues {
      every node in queue {
        node < ways.size and ways[node].cost <= cost + ahead <= 2 * settled(costs)
      }
    })
    and every node, way in ways {
      if costs[node] is not none {
        way.cost <= cost
      } else {
        way.cost == no_way or (cost <= way.cost <= cost + 2 and queues[way.cost - cost].has(node))
      }
    }
}

// Whether every link from a settled node has been tried, except perhaps those from one node.
spec fn has_tried(
  ways: [Way],
  costs: [Int?],
  heights: [Int],
  pipes: Pipes,
  sign: Int,
  busy: Int,
) -> Bool {
  require ways.size == heights.size, costs.size == heights.size, pipes.surplus.size == heights.size

  every at, link in pipes.links {
    if link.is_open() {
      (costs[link.a] is none or link.a == busy or is_tried(ways, heights, pipes, sign, at, link.a))
        and (costs[link.b] is none
          or link.b == busy
          or is_tried(ways, heights, pipes, sign, at, link.b))
    }
  }
}

// Whether going over a link from one of its ends is no cheaper than the way to its other end.
spec fn is_tried(ways: [Way], heights: [Int], pipes: Pipes, sign: Int, at: Int, from: Int) -> Bool {
  require ways.size == heights.size, pipes.surplus.size == heights.size
  require 0 <= at < pipes.links.size, 0 <= from < ways.size

  to = if pipes.links[at].a == from { pipes.links[at].b } else { pipes.links[at].a }
  ways[to].cost <= ways[from].cost + step_cost(pipes.flows[at], heights[from], heights[to], sign)
}

// Whether these are the costs of the cheapest ways from the sources. No link offers a cheaper one,
// and links that cost just the difference between their ends lead to every node that has a cost.
spec fn are_costs(costs: [Int?], heights: [Int], pipes: Pipes, sign: Int) -> Bool {
  costs.size == heights.size
    and pipes.surplus.size == heights.size
    and (every node, found in costs {
      if found is some(cost) {
        0 <= cost <= most_per_pass
      } else {
        pipes.surplus[node].sign() != sign
      }
    })
    and (every at, link in pipes.links {
      if link.is_open() {
        (costs[link.a] is none) == (costs[link.b] is none)
          and slack(costs, heights, pipes.flows[at], sign, link.a, link.b) >= 0
          and slack(costs, heights, pipes.flows[at], sign, link.b, link.a) >= 0
      }
    })
    and every region: Region {
      if keeps_cheapest_ways(region.is_inside, costs, heights, pipes, sign) {
        every node, found in costs { found is none or region.is_inside[node] }
      }
    }
}

// How much dearer it would be to reach a node by a link than its cost is.
spec fn slack(costs: [Int?], heights: [Int], flow: Int, sign: Int, from: Int, to: Int) -> Int {
  require costs.size == heights.size, 0 <= from < costs.size, 0 <= to < costs.size

  (costs[from] else 0) + step_cost(flow, heights[from], heights[to], sign) - (costs[to] else 0)
}

// Whether a region has every source, and no link without slack leaves it.
spec fn keeps_cheapest_ways(
  is_inside: [Bool],
  costs: [Int?],
  heights: [Int],
  pipes: Pipes,
  sign: Int,
) -> Bool {
  require costs.size == heights.size, pipes.surplus.size == heights.size

  is_inside.size == costs.size
    and (every node, amount in pipes.surplus { amount.sign() != sign or is_inside[node] })
    and every at, link in pipes.links {
      if link.is_open() and is_inside[link.a] != is_inside[link.b] {
        if is_inside[link.a] {
          slack(costs, heights, pipes.flows[at], sign, link.a, link.b) != 0
        } else {
          slack(costs, heights, pipes.flows[at], sign, link.b, link.a) != 0
        }
      }
    }
}

proof fn search_is_done(ways: [Way], costs: [Int?], heights: [Int], pipes: Pipes, sign: Int) {
  require is_traced(ways, costs, heights, pipes, sign),
    has_tried(ways, costs, heights, pipes, sign, -1)
  require is_gentle(heights, pipes.links)
  require every node, way in ways { costs[node] is not none or way.cost == no_way }
  claim are_costs(costs, heights, pipes, sign)

  prove every region: Region {
    if keeps_cheapest_ways(region.is_inside, costs, heights, pipes, sign) {
      every node, found in costs { found is none or region.is_inside[node] }
    }
  } by {
    prove every node, found in costs { found is none or region.is_inside[node] } by {
      way_stays_inside(ways, costs, heights, pipes, sign, region.is_inside, node)
    }
  }
}

proof fn way_stays_inside(
  ways: [Way],
  costs: [Int?],
  heights: [Int],
  pipes: Pipes,
  sign: Int,
  is_inside: [Bool],
  node: Int,
) {
  require is_traced(ways, costs, heights, pipes, sign)
  require keeps_cheapest_ways(is_inside, costs, heights, pipes, sign)
  require 0 <= node < costs.size, costs[node] is not none
  decreases ways[node].steps
  claim is_inside[node]

  if pipes.surplus[node].sign() != sign {
    way_stays_inside(ways, costs, heights, pipes, sign, is_inside, ways[node].from)
  }
}
