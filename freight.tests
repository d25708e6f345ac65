import graph
import random
import ./helpers { link }

test "a link only carries units forward, and within its limit" {
  expect Freight { links: [link(0, 1, 3)], is_paid: [true], supply: [3, -3] }.shortfall() == 0
  (blocked, left) = each((link(1, 0, 3), 3), (link(0, 1, 2), 1))
  expect Freight { links: [blocked], is_paid: [true], supply: [3, -3] }.shortfall() == left
}

test "a free route is filled before a paid one, however large the amounts are" {
  most = Int.max_value()
  freight = Freight {
    links: [link(0, 2, most), link(0, 1, most), link(1, 2, 5)],
    is_paid: [true, false, false],
    supply: [most, 0, -most],
  }

  // Any heights will do to start from.
  var heights: List<i128> = each([0, 0, 0], [2, 0, 0], [0, 9, 0], [-1, 0, 0], [1 << 126, 0, 0])
  expect freight.cheapest_flows(edit heights) == [most - 5, 5, 5]
}

test "a start is dropped if it would fill links with more than an Int holds" {
  freight = Freight {
    links: List.filled(2, link(0, 1, Int.max_value())),
    is_paid: [true, false],
    supply: [1, -1],
  }

  var heights: List<i128> = [2, 0]
  expect freight.cheapest_flows(edit heights) == [0, 1]
}

test "one leap gives every surplus a way to a demand, even by taking back a flow" {
  freight = Freight {
    links: [link(1, 0, 9), link(2, 1, 9), link(3, 2, 9), link(3, 4, 1)],
    is_paid: [true, true, true, false],
    supply: [-2, 1, 0, 1, 0],
  }

  var heights = List.filled(5, i128(0))
  freight.leap(edit heights, [0, 0, 0, 1], [-2, 1, 0, 0, 1])
  expect heights == [0, 1, 2, 3, 3]
}

test "random freight costs what the graph library's cheapest flow does" (seed: Int) {
  var rng = random.new(seed)
  (last, total) = (rng.between(1, 9), rng.below(12))
  links = List.filled_by(rng.below(60), _ => {
    a = rng.between(0, last)
    link(a, (a + rng.between(1, last)) % (last + 1), rng.below(6))
  })

  supply = List.filled_by(last + 1, node => total * (Int(node == 0) - Int(node == last)))
  freight = Freight { links, is_paid: links.map(_ => rng.below(4) > 0), supply }

  costs = freight.is_paid.map(is_paid => u32(Int(is_paid)))
  edges = links.map(made => (made.a, made.b))
  reference = graph.Network.from_edges(last + 1, edges) else panic("every node exists")
  expected = reference.min_cost_flow(0, last, links.map(made => u32(made.limit)), costs, total)
  expect freight.shortfall() == total - expected.total
  if expected.total < total { return }

  tallest = each(0, 4)
  var left = copy supply, cost = 0, heights = supply.map(_ => i128(rng.between(0, tallest)))
  for at, flow in freight.cheapest_flows(edit heights) {
    expect 0 <= flow <= links[at].limit
    left[links[at].a] -= flow
    left[links[at].b] += flow
    cost += flow * costs[at]
  }

  expect left.all(amount => amount == 0) and cost == expected.cost(costs)
}
