// Why each group can be routed by itself, and why their routings make one for the whole network.

part of apart

// Whether these are the members of each group, and their places, among the first `count`.
pub spec fn lists(members: [List<Int>], places: [Size], groups: [Size?], count: Int) -> Bool {
  places.size == groups.size
    and 0 <= count <= groups.size
    and (every group, list in members {
      list == range_list(0, count).filter(at => groups[at] == group)
    })
    and (every group, list in members {
      every place, at in list {
        0 <= at < count and groups[at] == group and places[at] == place
      }
    })
    and every at in 0..count {
      groups[at] is not some(group)
        or (group < members.size
          and places[at] < members[group].size
          and members[group][places[at]] == at)
    }
}

spec data Split {
  links: List<Link>,
  groups: List<Size>,
  surplus: List<Int>,
  room: List<Int>,
  node_roster: Roster,
  link_roster: Roster,
}

spec fn Split.node_groups(self) -> [Size?] { @groups.map(group => some(group)) }

spec fn Split.link_groups(self) -> [Size?] {
  require are_valid_links(@links, @groups.size)

  @links.map(link => if link.is_open() { some(@groups[link.a]) } else { none })
}

spec fn Split.is_sound(self) -> Bool {
  can_route_groups(@links, @groups, @surplus, @room)
    and @node_roster.members.size == @groups.size
    and @link_roster.members.size == @groups.size
    and lists(@node_roster.members, @node_roster.places, @node_groups(), @groups.size)
    and lists(@link_roster.members, @link_roster.places, @link_groups(), @links.size)
}

spec fn Split.own(self, amounts: [Int], group: Int) -> [Int] {
  require @is_sound(), amounts.size == @groups.size, 0 <= group < @groups.size

  @node_roster.members[group].map(node => amounts[node])
}

spec fn Split.own_links(self, group: Int) -> [Link] {
  require @is_sound(), 0 <= group < @groups.size

  @link_roster.members[group].map(at => {
    link = @links[at]
    Link { ..link, a: @node_roster.places[link.a], b: @node_roster.places[link.b] }
  })
}

spec fn Split.is_routed(self, group: Int, routing: Routing) -> Bool {
  require @is_sound(), 0 <= group < @groups.size

  is_routing(routing, @own_links(group), @own(@surplus, group), @own(@room, group))
    and routing.absorbed.sum() == @own(@surplus, group).sum()
}

spec fn Split.are_routed(self, routings: [Routing]) -> Bool {
  @is_sound()
    and routings.size == @groups.size
    and every group, routing in routings { @is_routed(group, routing) }
}

proof fn own_sum(split: Split, amounts: [Int], group: Int) {
  require split.is_sound(), amounts.size == split.groups.size, 0 <= group < split.groups.size
  claim split.own(amounts, group).sum() == group_sum(amounts, split.groups, group)
}

proof fn group_is_within_total(amounts: [Int], groups: [Size], group: Int) {
  require every amount in amounts { amount >= 0 }
  claim group_sum(amounts, groups, group) <= amounts.sum()
}

proof fn no_nodes_need_nothing(split: Split, group: Int, routing: Routing) {
  require split.is_sound(), 0 <= group < split.groups.size
  require split.node_roster.members[group].size == 0
  require routing.flows.size == 0, routing.heights.size == 0, routing.absorbed.size == 0
  claim split.is_routed(group, routing)

  if split.link_roster.members[group].first() is some(at) { prove split.link_groups()[at] == group }
}

proof fn group_can_be_routed(split: Split, group: Int) {
  spec links = split.own_links(group)
  spec surplus = split.own(split.surplus, group)
  spec room = split.own(split.room, group)

  require split.is_sound(), 0 <= group < split.groups.size

  claim can_route(links, surplus, room)

  prove are_valid_links(links, surplus.size)
  prove total_of(surplus) <= Int.max_value() by {
    positive = split.surplus.map(amount => max(amount, 0))
    own_sum(split, positive, group)
    group_is_within_total(positive, split.groups, group)
  }

  group_is_within_total(split.room, split.groups, group)

  prove every region: Region {
    if region.is_inside.size == surplus.size and is_closed(region.is_inside, links) {
      0 <= sum_inside(surplus, region.is_inside) <= sum_inside(room, region.is_inside)
    }
  } by {
    group_is_connected(split, group, region.is_inside)
    all_or_nothing(surplus, region.is_inside)
  }
}

proof fn all_or_nothing(amounts: [Int], is_inside: [Bool]) {
  require is_inside.size == amounts.size, every inside in is_inside { inside == is_inside[0] }
  claim sum_inside(amounts, is_inside) == if is_inside.first() == true { amounts.sum() } else { 0 }
}

// A region that none of a group's links leaves is one that no link of the whole network leaves.
proof fn group_is_connected(split: Split, group: Int, is_inside: [Bool]) {
  spec members = split.node_roster.members[group]
  spec places = split.node_roster.places

  require split.is_sound(), 0 <= group < split.groups.size
  require is_inside.size == members.size, is_closed(is_inside, split.own_links(group))

  claim every inside in is_inside { inside == is_inside[0] }

  whole = range_list(0, split.groups.size)
    .map(node => split.groups[node] == group and is_inside[places[node]])
  prove every at, link in split.links {
    if link.is_open() and split.groups[link.a] == group { whole[link.a] == whole[link.b] }
  } by {
    link_is_listed(split, at)
  }

  prove every place, node in members { is_inside[place] == whole[group] } by {
    stays_inside(split.links, whole, node, group)
  }
}

// An open link is among its group's, and joins the same nodes there.
proof fn link_is_listed(split: Split, at: Int) {
  spec link = split.links[at]
  spec group = split.groups[link.a]
  spec members = split.node_roster.members[group]
  spec place = split.link_roster.places[at]
  spec own = split.own_links(group)[place]

  require split.is_sound(), 0 <= at < split.links.size, split.links[at].is_open()

  claim place < split.own_links(group).size and split.groups[link.b] == group
  claim own.a == split.node_roster.places[link.a] and own.b == split.node_roster.places[link.b]
  claim own.a < members.size and own.b < members.size and own.limit == link.limit
  claim members[own.a] == link.a and members[own.b] == link.b and own.is_open()
}

proof fn flows_are_in_range(split: Split, routings: [Routing]) {
  require split.are_routed(routings)
  claim every node, group in split.groups {
    split.node_roster.places[node] < routings[group].heights.size
      and split.node_roster.places[node] < routings[group].absorbed.size
  }

  claim every at, link in split.links {
    if link.is_open() {
      members = split.node_roster.members[split.groups[link.a]]
      routings[split.groups[link.a]].flows.get(split.link_roster.places[at]) is some(flow)
        and flow.from < members.size
        and flow.to < members.size
        and joins(link, members[flow.from], members[flow.to])
    }
  }
}

// Whether a routing is just those of the groups, with the nodes and links given their own numbers.
spec fn Split.is_joined(self, routings: [Routing], whole: Routing) -> Bool {
  @are_routed(routings)
    and whole.heights.size == @groups.size
    and whole.absorbed.size == @groups.size
    and whole.flows.size == @links.size
    and (every node, group in @groups {
      routings[group].heights.get(@node_roster.places[node]) == whole.heights[node]
        and routings[group].absorbed.get(@node_roster.places[node]) == whole.absorbed[node]
    })
    and every at, link in @links {
      flow = whole.flows[at]
      members = @node_roster.members[@groups[link.a]]
      if link.is_open() {
        routings[@groups[link.a]].flows.get(@link_roster.places[at]) is some(own)
          and flow.amount == own.amount
          and members.get(own.from) == flow.from
          and members.get(own.to) == flow.to
      } else {
        flow.amount == 0 and flow.from == link.a and flow.to == link.b
      }
    }
}

proof fn groups_make_a_whole(split: Split, routings: [Routing], whole: Routing) {
  require split.is_joined(routings, whole)
  claim is_routing(whole, split.links, split.surplus, split.room)
  claim every group in 0..split.groups.size {
    group_sum(whole.absorbed, split.groups, group) == group_sum(split.surplus, split.groups, group)
  } by {
    own_sum(split, whole.absorbed, group)
    prove split.is_routed(group, routings[group])
    prove every place, node in split.node_roster.members[group] {
      split.node_groups()[node] == group and routings[group].absorbed[place] == whole.absorbed[node]
    }

    prove split.own(whole.absorbed, group) == routings[group].absorbed
  }

  prove every at, link in split.links { runs_down(whole.flows[at], link, whole.heights) }

  prove every node in 0..split.groups.size { is_settled(split, whole, node) } by {
    node_is_settled(split, routings, whole, node)
  }
}

spec fn runs_down(flow: Flow, link: Link, heights: [Int]) -> Bool {
  joins(link, flow.from, flow.to)
    and flow.from < heights.size
    and flow.to < heights.size
    and flow.amount >= 0
    and (flow.amount == 0 or (link.is_open() and heights[flow.from] > heights[flow.to]))
    and (not link.is_open() or -1 <= heights[link.a] - heights[link.b] <= 1)
}

spec fn is_settled(split: Split, whole: Routing, node: Int) -> Bool {
  whole.absorbed.get(node) is some(absorbed)
    and whole.heights.get(node) is some(height)
    and split.room.get(node) is some(room)
    and split.surplus.get(node) == absorbed - net_inflow(whole.flows, node)
    and 0 <= absorbed <= room
    and (height <= 0 or absorbed == room)
    and (height >= 0 or absorbed == 0)
}

spec fn brought(flow: Flow, node: Int) -> Int {
  (if flow.to == node { flow.amount } else { 0 }) - if flow.from == node { flow.amount } else { 0 }
}

proof fn all_brought(flows: [Flow], node: Int) {
  claim net_inflow(flows, node) == flows.map(flow => brought(flow, node)).sum()
}

// Only its own group's links bring a node anything.
proof fn node_is_settled(split: Split, routings: [Routing], whole: Routing, node: Int) {
  require split.is_joined(routings, whole), 0 <= node < split.groups.size
  claim is_settled(split, whole, node)

  group = split.groups[node]
  place = split.node_roster.places[node]
  own_links = split.link_roster.members[group]
  prove split.node_groups()[node] == group and split.is_routed(group, routings[group])

  amounts = whole.flows.map(flow => brought(flow, node))
  prove every at, amount in amounts { split.link_groups()[at] == group or amount == 0 }

  prove own_links.map(at => amounts[at]) == routings[group].flows.map(flow => brought(flow, place))
  prove own_links.map(at => amounts[at]).sum() == amounts.sum()
  all_brought(routings[group].flows, place)
}
