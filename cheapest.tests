// A reference for the tests of routes and of whole plans.

import graph
import ./network { Link }

// Asks the graph library for the fewest link crossings that settle every surplus, if each link may
// be used for so many rounds. Returns none if that isn't enough. A node may absorb as much as it
// has room for.
pub fn fewest_crossings(links: [Link], surplus: [Int], rounds: Int, room: [Int] = []) -> Int? {
  (source, spare, sink) = (surplus.size, surplus.size + 1, surplus.size + 2)
  var edges = List<(Int, Int)>(), capacities = List<u32>(), costs = List<u32>()
  for each_link in links {
    edges.extend([(each_link.a, each_link.b), (each_link.b, each_link.a)])
    capacities.grow_by(2, u32(each_link.limit * rounds))
    costs.grow_by(2, 1)
  }

  for node, amount in surplus {
    edges.push(if amount > 0 { (source, node) } else { (node, sink) })
    capacities.push(u32(amount.abs()))
    costs.push(0)
  }

  for node, amount in room {
    edges.push((node, spare))
    capacities.push(u32(amount))
    costs.push(0)
  }

  edges.push((spare, sink))
  capacities.push(u32(surplus.sum()))
  costs.push(0)

  total = surplus.sum(amount => max(amount, 0))
  reference = graph.Network.from_edges(sink + 1, edges) else panic("every node exists")
  flow = reference.min_cost_flow(source, sink, capacities, costs, total)
  if flow.total == total { Int(flow.cost(costs)) } else { none }
}

pub const ample_rounds = 1_000_000
