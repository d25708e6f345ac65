// Routes each connected group as a network of its own, so that none has any effect on another.

import ./network { Link, are_valid_links }
import ./pipes { total_of }
import ./routing { Flow, Routing, net_inflow, route, runs_downhill }
import ./slopes { is_gentle }

// Lists the nodes, or the links, that are in each group. They keep the order that they had.
type Roster {
  members: List<List<Size>>,
  places: List<Size>,  // Where each one is among its group's members.
}

// Does what `route` does, for each group.
pub fn route_apart(links: [Link], groups: [Size], surplus: [Int], room: [Int]) -> Routing {
  proved require are_valid_links(links, surplus.size), total_of(surplus) <= Int.max_value()
  claim never panics
  claim terminates
  claim runs_downhill(result.flows, links, result.heights) and result.heights.size == surplus.size
  claim is_gentle(result.heights, links)
  claim every node, amount in surplus {
    amount + net_inflow(result.flows, node) == result.kept[node]
  }

  node_roster = Roster.new(groups.size, groups.size, node => groups[node])
  link_roster = Roster.new(links.size, groups.size, at => group_of(links[at], groups))
  routings = List.filled_by(groups.size, group => {
    members = node_roster.members[group]
    if members.is_empty() { return Routing { flows: [], heights: [], kept: [] } }
    route(
      link_roster.members[group].map(at => renumbered(links[at], node_roster.places)),
      members.map(node => surplus[node]),
      members.map(node => room[node]),
    )
  })

  flows = List.filled_by(links.size, at => {
    link = links[at]
    group = group_of(link, groups) else return Flow { from: link.a, to: link.b, amount: 0 }
    flow = routings[group].flows[link_roster.places[at]]
    members = node_roster.members[group]
    Flow { ..flow, from: members[flow.from], to: members[flow.to] }
  })

  heights =
    List.filled_by(groups.size, node => routings[groups[node]].heights[node_roster.places[node]])
  kept = List.filled_by(groups.size, node => routings[groups[node]].kept[node_roster.places[node]])
  Routing { flows, heights, kept }
}

// A link that can't carry anything may join two groups, so it's in neither.
fn group_of(link: Link, groups: [Size]) -> Size? {
  if link.is_open() { groups[link.a] } else { none }
}

fn renumbered(link: Link, places: [Size]) -> Link {
  Link { ..link, a: places[link.a], b: places[link.b] }
}

fn Roster.new(count: Size, group_count: Size, group_at: fn(Size) -> Size?) -> Roster {
  var members = List.filled(group_count, List<Size>()), places = List.filled(count, Size(0))
  for at in 0..count {
    group = group_at(at) else continue
    places[at] = members[group].size
    members[group].push(at)
  }

  Roster { members, places }
}
