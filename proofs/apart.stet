// Why each group can be routed by itself, and why their routings make one for the whole network.

part of apart

spec fn is_routed(split: Split, surplus: [Int], room: [Int], group: Int, routing: Routing) -> Bool {
  require can_route_groups(split, surplus, room), 0 <= group < split.groups.size

  is_routing(routing, split.own_links(group), split.own(surplus, group), split.own(room, group))
    and routing.absorbed.sum() == split.own(surplus, group).sum()
}

spec fn are_routed(split: Split, surplus: [Int], room: [Int], routings: [Routing]) -> Bool {
  can_route_groups(split, surplus, room)
    and routings.size == split.groups.size
    and every group, routing in routings { is_routed(split, surplus, room, group, routing) }
}

proof fn no_nodes_need_nothing(
  split: Split,
  surplus: [Int],
  room: [Int],
  group: Int,
  routing: Routing,
) {
  require can_route_groups(split, surplus, room), 0 <= group < split.groups.size
  require split.node_roster.members[group].size == 0
  require routing.flows.size == 0, routing.heights.size == 0, routing.absorbed.size == 0
  claim is_routed(split, surplus, room, group, routing)

  if split.link_roster.members[group].first() is some(at) {
    prove link_groups(split.links, split.groups)[at] == group
  }
}

proof fn group_can_be_routed(split: Split, surplus: [Int], room: [Int], group: Int) {
  spec links = split.own_links(group)
  spec own_surplus = split.own(surplus, group)
  spec own_room = split.own(room, group)

  require can_route_groups(split, surplus, room), 0 <= group < split.groups.size

  claim can_route(links, own_surplus, own_room)

  prove are_valid_links(links, own_surplus.size)
  prove total_of(own_surplus) <= Int.max_value() by {
    positive = surplus.map(amount => max(amount, 0))
    own_sum(split, positive, group)
    group_is_within_total(positive, split.groups, group)
  }

  group_is_within_total(room, split.groups, group)

  prove every region: Region {
    if region.is_inside.size == own_surplus.size and is_closed(region.is_inside, links) {
      0 <= sum_inside(own_surplus, region.is_inside) <= sum_inside(own_room, region.is_inside)
    }
  } by {
    group_is_connected(split, group, region.is_inside)
    all_or_nothing(own_surplus, region.is_inside)
  }
}

proof fn all_or_nothing(amounts: [Int], is_inside: [Bool]) {
  require is_inside.size == amounts.size, every inside in is_inside { inside == is_inside[0] }
  claim sum_inside(amounts, is_inside) == if is_inside.first() == true { amounts.sum() } else { 0 }
}

// A region that none of a group's links leaves is one that no link of the whole network leaves.
proof fn group_is_connected(split: Split, group: Int, is_inside: [Bool]) {
  spec members = split.node_roster.members[group]
  spec places = split.node_roster.places

  require every node, named in split.groups { are_connected(split.links, node, named) }
  require 0 <= group < split.groups.size
  require is_inside.size == members.size, is_closed(is_inside, split.own_links(group))

  claim every inside in is_inside { inside == is_inside[0] }

  whole = range_list(0, split.groups.size)
    .map(node => split.groups[node] == group and is_inside[places[node]])
  prove every at, link in split.links {
    if link.is_open() and split.groups[link.a] == group { whole[link.a] == whole[link.b] }
  } by {
    link_is_listed(split, at)
  }

  prove every place, node in members { is_inside[place] == whole[group] } by {
    stays_inside(split.links, whole, node, group)
  }
}

// Whether each node and open link has an answer in its group's routing.
spec fn are_in_range(split: Split, routings: [Routing]) -> Bool {
  routings.size == split.groups.size
    and (every node, group in split.groups {
      split.node_roster.places[node] < routings[group].heights.size
        and split.node_roster.places[node] < routings[group].absorbed.size
    })
    and every at, link in split.links {
      if link.is_open() {
        members = split.node_roster.members[split.groups[link.a]]
        routings[split.groups[link.a]].flows.get(split.link_roster.places[at]) is some(flow)
          and flow.from < members.size
          and flow.to < members.size
          and joins(link, members[flow.from], members[flow.to])
      }
    }
}

proof fn flows_are_in_range(split: Split, surplus: [Int], room: [Int], routings: [Routing]) {
  require are_routed(split, surplus, room, routings)
  claim are_in_range(split, routings)
}

// Whether a routing is just those of the groups, with the nodes and links given their own numbers.
spec fn is_joined(split: Split, routings: [Routing], whole: Routing) -> Bool {
  routings.size == split.groups.size
    and whole.heights.size == split.groups.size
    and whole.absorbed.size == split.groups.size
    and whole.flows.size == split.links.size
    and (every node, group in split.groups {
      routings[group].heights.get(split.node_roster.places[node]) == whole.heights[node]
        and routings[group].absorbed.get(split.node_roster.places[node]) == whole.absorbed[node]
    })
    and every at, link in split.links {
      flow = whole.flows[at]
      members = split.node_roster.members[split.groups[link.a]]
      if link.is_open() {
        routings[split.groups[link.a]].flows.get(split.link_roster.places[at]) is some(own)
          and flow.amount == own.amount
          and members.get(own.from) == flow.from
          and members.get(own.to) == flow.to
      } else {
        flow.amount == 0 and flow.from == link.a and flow.to == link.b
      }
    }
}

proof fn groups_make_a_whole(
  split: Split,
  surplus: [Int],
  room: [Int],
  routings: [Routing],
  whole: Routing,
) {
  require are_routed(split, surplus, room, routings), is_joined(split, routings, whole)
  claim is_routing(whole, split.links, surplus, room)
  claim every group in 0..split.groups.size {
    group_sum(whole.absorbed, split.groups, group) == group_sum(surplus, split.groups, group)
  } by {
    own_sum(split, whole.absorbed, group)
    prove every place, node in split.node_roster.members[group] {
      node_groups(split.groups)[node] == group
        and routings[group].absorbed[place] == whole.absorbed[node]
    }

    prove split.own(whole.absorbed, group) == routings[group].absorbed
  }

  prove every at, link in split.links { runs_down(whole.flows[at], link, whole.heights) }

  prove every node in 0..split.groups.size { is_settled(surplus, room, whole, node) } by {
    node_is_settled(split, surplus, room, routings, whole, node)
  }
}

spec fn runs_down(flow: Flow, link: Link, heights: [Int]) -> Bool {
  joins(link, flow.from, flow.to)
    and flow.from < heights.size
    and flow.to < heights.size
    and flow.amount >= 0
    and (flow.amount == 0 or (link.is_open() and heights[flow.from] > heights[flow.to]))
    and (not link.is_open() or -1 <= heights[link.a] - heights[link.b] <= 1)
}

spec fn is_settled(surplus: [Int], room: [Int], whole: Routing, node: Int) -> Bool {
  whole.absorbed.get(node) is some(absorbed)
    and whole.heights.get(node) is some(height)
    and room.get(node) is some(most)
    and surplus.get(node) == absorbed - net_inflow(whole.flows, node)
    and 0 <= absorbed <= most
    and (height <= 0 or absorbed == most)
    and (height >= 0 or absorbed == 0)
}

spec fn brought(flow: Flow, node: Int) -> Int {
  (if flow.to == node { flow.amount } else { 0 }) - if flow.from == node { flow.amount } else { 0 }
}

proof fn all_brought(flows: [Flow], node: Int) {
  claim net_inflow(flows, node) == flows.map(flow => brought(flow, node)).sum()
}

// Only its own group's links bring a node anything.
proof fn node_is_settled(
  split: Split,
  surplus: [Int],
  room: [Int],
  routings: [Routing],
  whole: Routing,
  node: Int,
) {
  require are_routed(split, surplus, room, routings),
    is_joined(split, routings, whole),
    0 <= node < split.groups.size
  claim is_settled(surplus, room, whole, node)

  group = split.groups[node]
  place = split.node_roster.places[node]
  own_links = split.link_roster.members[group]
  prove node_groups(split.groups)[node] == group
    and is_routed(split, surplus, room, group, routings[group])

  amounts = whole.flows.map(flow => brought(flow, node))
  prove every at, amount in amounts {
    link_groups(split.links, split.groups)[at] == group or amount == 0
  }

  prove own_links.map(at => amounts[at]) == routings[group].flows.map(flow => brought(flow, place))
  prove own_links.map(at => amounts[at]).sum() == amounts.sum()
  all_brought(routings[group].flows, place)
}
