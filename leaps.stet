// Raises the heights many steps at a time. Each leap is checked before it's made, so a wrong one
// could only cost time.

part of freight

// A leap costs about as much as a pass, and may save many of them or none.
const passes_per_leap = 3

// This keeps the heights from overflowing, however many leaps there are.
const highest_leap = 1 << 12

// Raises every surplus until it has a way to a demand, where a pass may only open one for the
// nearest.
fn Freight.leap(self, edit heights: List<i128>, flows: [Int], surplus: [Int]) {
  proved require @suits(flows, heights), @leaves(flows, surplus)
  proved require every height in heights { 0 <= height <= 1 << 126 }
  claim never panics
  claim terminates
  claim @suits(flows, heights)
    and total_height(surplus, heights) >= total_height(surplus, old heights)
  claim every node, height in heights { 0 <= height - (old heights)[node] <= highest_leap }

  rises = @find_rises(heights, flows, surplus)
  raised = List.filled_by(heights.size, node => heights[node] + rises[node])
  for at, link in @links {
    profit = @profit_at(raised, at)
    if (profit < 0 and flows[at] > 0) or (profit > 0 and flows[at] < link.limit) { return }
  }

  proof leaping_takes_nothing(surplus, heights, raised)
  heights = raised
}

// Returns how far each node has to rise to have a way to a demand. This is Dijkstra's search, and
// once it has found every surplus, the rest rise as far as the last of those.
fn Freight.find_rises(self, heights: [i128], flows: [Int], surplus: [Int]) -> List<Int> {
  proved require @suits(flows, heights), surplus.size == heights.size
  proved require every height in heights { 0 <= height <= 1 << 126 }
  claim never panics
  claim terminates
  claim are_rises(result, surplus)

  ways = @list_ways(flows)
  var rises = surplus.map(amount => if amount < 0 { 0 } else { highest_leap })
  var queue = Heap<Step>(), highest = 0
  for node, amount in surplus {
    if amount < 0 { queue.push(Step { node, rise: 0 }, is_lower) }
  }

  var unfound = surplus.count(amount => amount > 0)
  while unfound > 0 and queue.pop(is_lower) is some(Step { node, rise }) {
    invariant are_rises(rises, surplus) and highest >= 0
    invariant every step in queue.items() { step.node < surplus.size }
    decreases rises.sum() + queue.size

    if rise != rises[node] { continue }
    highest = rise
    if surplus[node] > 0 { unfound -= 1 }

    spec work = rises.sum() + queue.size
    var next = ways.latest[node]
    while next is some(at) {
      invariant are_rises(rises, surplus) and rises.sum() + queue.size <= work
      decreases 1 + (next else -1)

      Way { link, from, earlier } = ways.all[at]
      next = earlier
      if rises[from] <= rise { continue }
      profit = @profit_at(heights, link)
      if profit.abs() < rises[from] - rise {
        rises[from] = rise + Int(profit.abs())
        queue.push(Step { node: from, rise: rises[from] }, is_lower)
      }
    }
  }

  rises.map(rise => min(rise, highest))
}

type Step { node: Size, rise: Int }

fn is_lower(a: Step, b: Step) -> Bool { a.rise < b.rise }

// A node can gain by a link that has room, or by taking back a link's flow.
type Way { link: Size, from: Size, earlier: Size? }

// Each node's ways in are chained, from its latest.
type Ways { all: List<Way>, latest: List<Size?> }

fn Freight.list_ways(self, flows: [Int]) -> Ways {
  proved require @is_valid(), flows.size == @links.size
  claim never panics
  claim @are_ways(result.all, result.latest)

  var all = List<Way>(), latest = List<Size?>.filled(@supply.size, none)
  for at, link in @links {
    if flows[at] < link.limit {
      all.push(Way { link: at, from: link.a, earlier: latest[link.b] })
      latest[link.b] = all.size - 1
    }

    if flows[at] > 0 {
      all.push(Way { link: at, from: link.b, earlier: latest[link.a] })
      latest[link.a] = all.size - 1
    }
  }

  Ways { all, latest }
}

spec fn Freight.are_ways(self, all: [Way], latest: [Size?]) -> Bool {
  latest.size == @supply.size
    and (every found in latest { (found else -1) < all.size })
    and every at, way in all {
      way.link < @links.size and way.from < latest.size and (way.earlier else -1) < at
    }
}

spec fn are_rises(rises: [Int], surplus: [Int]) -> Bool {
  rises.size == surplus.size and every node, rise in rises {
    0 <= rise <= if surplus[node] < 0 { 0 } else { highest_leap }
  }
}
