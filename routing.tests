import random
import ./cheapest { ample_rounds, fewest_crossings }
import ./helpers { chain, link }

// No node has room to absorb anything.
fn route_all(links: [Link], surplus: [Int]) -> Routing {
  route(links, surplus, surplus.map(_ => 0))
}

// Returns the flow over each link, which is negative if it goes from b to a.
fn net_flows(links: [Link], surplus: [Int]) -> List<Int> {
  flows = route_all(links, surplus).flows
  List.filled_by(links.size, at => {
    if flows[at].from == links[at].a { flows[at].amount } else { -flows[at].amount }
  })
}

test "each surplus goes to the deficit that's near it" {
  ring = chain(6) + [link(5, 0)]
  expect net_flows(ring, [4, 0, -7, 7, 0, -4]) == [0, 0, -7, 0, 0, -4]
}

test "flows that would cross a link in opposite directions are canceled" {
  // Node 3 is next to the deficit at node 2, but filling it would leave node 0 to send the other
  // way.
  expect net_flows(chain(6), [1, 0, -1, 1, 0, -1]) == [1, 1, 0, 1, 1]
}

test "a link that carries nothing is no shortcut" {
  links = [link(0, 2, limit: 0), link(0, 0)] + chain(3)
  expect net_flows(links, [3, 0, -3]) == [0, 0, 3, 3]
}

test "parallel links share a flow by their limits" {
  expect net_flows([link(0, 1, limit: 1), link(1, 0, limit: 9)], [100, -100]) == [10, -90]
}

test "of two equally short routes, the faster takes more" {
  diamond = [
    link(0, 1, limit: 50),
    link(1, 3, limit: 1),
    link(0, 2, limit: 4),
    link(2, 3, limit: 50),
  ]
  expect net_flows(diamond, [50, 0, 0, -50]) == [10, 10, 40, 40]
}

test "a slow direct link is used before a fast detour" {
  triangle = [link(0, 2, limit: 1), link(0, 1, limit: 50), link(1, 2, limit: 50)]
  expect net_flows(triangle, [50, 0, -50]) == [50, 0, 0]
}

test "the largest amount can be routed" {
  most = Int.max_value()
  expect net_flows(chain(3), [-most, 0, most]) == [-most, -most]

  wide = [link(0, 1, limit: most), link(0, 1, limit: most), link(1, 2, limit: 2)]
  flows = net_flows(wide, [most, 0, -most])
  expect flows[0] + flows[1] == most and flows[2] == most
}

type Case { links: List<Link>, surplus: List<Int> }

// Surpluses are made by shifting units over the links, so that each group's add up to 0.
fn random_case(seed: Int) -> Case {
  var rng = random.new(seed)
  node_count = rng.between(1, 30)
  var links = List<Link>(), surplus = List.filled(node_count, 0)
  for _ in 0..rng.below(3 * node_count) {
    made = link(rng.below(node_count), rng.below(node_count), rng.below(8))
    amount = if made.limit > 0 { rng.below(40) } else { 0 }
    surplus[made.a] += amount
    surplus[made.b] -= amount
    links.push(made)
  }

  Case { links, surplus }
}

test "units cross as few links as in the graph library's cheapest flow" (seed: Int) {
  given = random_case(seed)
  crossings = route_all(given.links, given.surplus).flows.sum(flow => flow.amount)
  expect crossings == fewest_crossings(given.links, given.surplus, ample_rounds)
}

test "a long network, which is first routed roughly, still gets the cheapest flow" (seed: Int) {
  var rng = random.new(seed), links = chain(120)
  for _ in 0..rng.below(20) {
    at = rng.below(117)
    links.push(link(at, at + rng.between(1, 3)))
  }

  if rng.below(2) == 0 { links.push(link(119, 0)) }
  var surplus = List.filled_by(119, _ => rng.below(2) * rng.between(-300, 300))
  surplus.push(-surplus.sum())
  crossings = route_all(links, surplus).flows.sum(flow => flow.amount)
  expect crossings == fewest_crossings(links, surplus, ample_rounds)
}

test "a long network absorbs its spare units where the cheapest flow does" (seed: Int) {
  var rng = random.new(seed), links = chain(150)
  for _ in 0..rng.below(20) {
    at = rng.below(147)
    links.push(link(at, at + rng.between(1, 3)))
  }

  if rng.below(2) == 0 { links.push(link(149, 0)) }
  (largest, rarity) = (1 << rng.below(10), rng.between(1, 20))
  room = List.filled_by(150, _ => Int(rng.below(rarity) < 5))
  var surplus =
    List.filled_by(150, _ => Int(rng.below(rarity) == 0) * rng.between(-largest, largest))
  lacking = rng.between(0, room.sum()) - surplus.sum()
  surplus[rng.below(150)] += lacking

  routing = route(links, surplus, room)
  expect routing.absorbed.sum() == surplus.sum()
  for node, absorbed in routing.absorbed { expect 0 <= absorbed <= room[node] }
  expect routing.flows.sum(flow => flow.amount)
    == fewest_crossings(links, surplus, ample_rounds, room)
}

test "no routing that's as short has a less busy busiest link" (seed: Int) {
  given = random_case(seed)
  var busiest = 0
  for at, flow in route_all(given.links, given.surplus).flows {
    if flow.amount > 0 {
      busiest = max(busiest, flow.amount.ceil_div(given.links[at].limit))
    }
  }

  if busiest > 0 {
    expect fewest_crossings(given.links, given.surplus, busiest - 1)
      != fewest_crossings(given.links, given.surplus, ample_rounds)
  }
}
