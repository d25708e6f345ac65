// Routes each connected group as a network of its own, so that none has any effect on another.

part proofs/apart

import ./basin { can_route, is_room }
import ./groups { are_connected, stays_inside }
import ./network { Link, are_valid_links, joins }
import ./pipes { total_of }
import ./regions { Region, can_be_absorbed, is_closed, sum_inside }
import ./routing { Flow, Routing, is_routing, net_inflow, route }
import ./shares { group_sum }

// Lists the nodes, or the links, that are in each group. They keep the order that they had.
pub type Roster {
  pub readonly members: List<List<Int>>,
  pub readonly places: List<Size>,  // Where each one is among its group's members.
}

// Does what `route` does, for each group.
pub fn route_apart(links: [Link], groups: [Size], surplus: [Int], room: [Int]) -> Routing {
  proved require can_route_groups(links, groups, surplus, room)
  claim never panics
  claim terminates
  claim is_routing(result, links, surplus, room)
  claim every group in 0..groups.size {
    group_sum(result.absorbed, groups, group) == group_sum(surplus, groups, group)
  }

  node_roster = Roster.new(groups.map(group => some(group)), groups.size)
  link_roster = Roster.new(links.map(link => group_of(link, groups)), groups.size)
  spec split = Split { links, groups, surplus, room, node_roster, link_roster }
  prove split.is_sound()

  var routings = List<Routing>()
  for group, members in node_roster.members {
    invariant routings.size == group
      and every done, routing in routings { split.is_routed(done, routing) }

    // A group is named by one of its nodes, so most names aren't in use.
    if members.is_empty() {
      routings.push(Routing { flows: [], heights: [], absorbed: [] })
      proof no_nodes_need_nothing(split, group, routings[group])
      continue
    }

    own_links = link_roster.members[group].map(at => renumbered(links[at], node_roster.places))
    (own_surplus, own_room) = (members.map(node => surplus[node]), members.map(node => room[node]))
    prove own_links == split.own_links(group)
    prove own_surplus == split.own(surplus, group) and own_room == split.own(room, group)
    proof group_can_be_routed(split, group)
    routings.push(route(own_links, own_surplus, own_room))
  }

  proof flows_are_in_range(split, routings)
  flows = List.filled_by(links.size, at => {
    link = links[at]
    group = group_of(link, groups) else return Flow { from: link.a, to: link.b, amount: 0 }
    flow = routings[group].flows[link_roster.places[at]]
    members = node_roster.members[group]
    Flow { ..flow, from: members[flow.from], to: members[flow.to] }
  })

  prove every at, link in links {
    if link.is_open() {
      own = routings[groups[link.a]].flows[link_roster.places[at]]
      members = node_roster.members[groups[link.a]]
      flows[at].amount == own.amount
        and flows[at].from == members[own.from]
        and flows[at].to == members[own.to]
    } else {
      flows[at].amount == 0 and flows[at].from == link.a and flows[at].to == link.b
    }
  }

  heights =
    List.filled_by(groups.size, node => routings[groups[node]].heights[node_roster.places[node]])
  absorbed =
    List.filled_by(groups.size, node => routings[groups[node]].absorbed[node_roster.places[node]])
  whole = Routing { flows, heights, absorbed }
  proof groups_make_a_whole(split, routings, whole)
  whole
}

// A link that can't carry anything may join two groups, so it's in neither.
pub fn group_of(link: Link, groups: [Size]) -> Size? {
  proved require 0 <= link.a < groups.size

  if link.is_open() { groups[link.a] } else { none }
}

pub fn renumbered(link: Link, places: [Size]) -> Link {
  proved require 0 <= link.a < places.size, 0 <= link.b < places.size

  Link { ..link, a: places[link.a], b: places[link.b] }
}

// Takes the group of each node or link, if it has one.
pub fn Roster.new(groups: [Size?], group_count: Size) -> Roster {
  proved require every found in groups { found is not some(group) or group < group_count }
  claim never panics
  claim result.members.size == group_count and result.places.size == groups.size
  claim lists(result.members, result.places, groups, groups.size)

  var members = List.filled(group_count, List<Int>()), places = List.filled(groups.size, Size(0))
  for at, found in groups {
    group = found else continue
    places[at] = members[group].size
    members[group].push(at)
  }

  Roster { members, places }
}

// Whether these are the connected groups, and each has enough for its deficits and room for the
// rest.
pub spec fn can_route_groups(links: [Link], groups: [Size], surplus: [Int], room: [Int]) -> Bool {
  surplus.size == groups.size
    and room.size == groups.size
    and are_valid_links(links, groups.size)
    and total_of(surplus) <= Int.max_value()
    and is_room(room)
    and (every node, group in groups { group < groups.size and are_connected(links, node, group) })
    and (every link in links { link.limit == 0 or groups[link.a] == groups[link.b] })
    and every group in 0..groups.size {
      0 <= group_sum(surplus, groups, group) <= group_sum(room, groups, group)
    }
}
