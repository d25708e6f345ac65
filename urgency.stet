// Decides which links a node should serve first when it doesn't hold enough for all of them. This
// only affects how many rounds there are, and is a rule of thumb that doesn't always find the
// fewest.

import ./network { Link }
import ./routing { Routing, runs_downhill }

// For each link, estimates how many rounds its flow, and those that it feeds, will still take once
// it starts. So a link that leads to a long chain of relays, or to a slow link, ranks high.
pub fn urgencies(links: [Link], routing: Routing) -> List<i128> {
  proved require runs_downhill(routing.flows, links, routing.heights)
  claim never panics
  claim result.size == links.size

  var in_use = List.filled_by(links.size, at => at)
  in_use.retain(at => routing.flows[at].amount > 0)

  // Going uphill, all that leaves a node is ranked before anything that enters it.
  in_use.sort_by(at => routing.heights[routing.flows[at].from])
  var by_link = List.filled(links.size, i128(0))
  var by_node = List.filled(routing.heights.size, i128(0))
  for turn, at in in_use {
    invariant every urgency in by_node { urgency <= Int.max_value() + turn }

    flow = routing.flows[at]
    by_link[at] = max(i128(flow.amount.ceil_div(links[at].limit)), 1 + by_node[flow.to])
    by_node[flow.from] = max(by_node[flow.from], by_link[at])
  }

  by_link
}
