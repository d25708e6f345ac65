// Routes each connected group as a network of its own, so that none has any effect on another.

part proofs/apart

import ./basin { can_route, is_room }
import ./groups { are_connected, stays_inside }
import ./network { Link, are_valid_links, joins }
import ./pipes { total_of }
import ./regions { Region, is_closed, sum_inside }
import ./routing { Flow, Routing, is_routing, net_inflow, route }
import ./shares { group_sum }
import ./split { Split, group_is_within_total, link_groups, link_is_listed, node_groups, own_sum }

// Does what `route` does, for each group.
pub fn route_apart(split: Split, surplus: [Int], room: [Int]) -> Routing {
  proved require can_route_groups(split, surplus, room)
  claim never panics
  claim terminates
  claim is_routing(result, split.links, surplus, room)
  claim every group in 0..split.groups.size {
    group_sum(result.absorbed, split.groups, group) == group_sum(surplus, split.groups, group)
  }

  var routings = List<Routing>()
  for group, members in split.node_roster.members {
    invariant routings.size == group
      and every done, routing in routings { is_routed(split, surplus, room, done, routing) }

    if members.is_empty() {
      routings.push(Routing { flows: [], heights: [], absorbed: [] })
      proof no_nodes_need_nothing(split, surplus, room, group, routings[group])
      continue
    }

    (own_surplus, own_room) = (split.amounts_of(surplus, group), split.amounts_of(room, group))
    proof group_can_be_routed(split, surplus, room, group)
    routings.push(route(split.links_of(group), own_surplus, own_room))
  }

  proof flows_are_in_range(split, surplus, room, routings)
  whole = join_routings(split, routings)
  proof groups_make_a_whole(split, surplus, room, routings, whole)
  whole
}

fn join_routings(split: Split, routings: [Routing]) -> Routing {
  proved require are_in_range(split, routings)
  claim never panics
  claim is_joined(split, routings, result)

  flows = List.filled_by(split.links.size, at => {
    link = split.links[at]
    (group, place) = split.find_link(at) else return Flow { from: link.a, to: link.b, amount: 0 }
    flow = routings[group].flows[place]
    Flow { ..flow, from: split.whole_node(group, flow.from), to: split.whole_node(group, flow.to) }
  })

  heights = List.filled_by(split.groups.size, node => {
    (group, place) = split.find_node(node)
    routings[group].heights[place]
  })

  absorbed = List.filled_by(split.groups.size, node => {
    (group, place) = split.find_node(node)
    routings[group].absorbed[place]
  })

  Routing { flows, heights, absorbed }
}

// Whether each group is connected, and has enough for its deficits and room for the rest.
pub spec fn can_route_groups(split: Split, surplus: [Int], room: [Int]) -> Bool {
  surplus.size == split.groups.size
    and room.size == split.groups.size
    and total_of(surplus) <= Int.max_value()
    and is_room(room)
    and (every node, group in split.groups { are_connected(split.links, node, group) })
    and every group in 0..split.groups.size {
      0 <= group_sum(surplus, split.groups, group) <= group_sum(room, split.groups, group)
    }
}
