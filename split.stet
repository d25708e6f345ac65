// Splits a network into its connected groups, so that each can be planned as a network of its own.
// A group numbers its nodes and links from 0, in the order that they had in the whole network.

part proofs/split

import ./network { Link, are_valid_links }
import ./shares { group_sum }

// A group is named by one of its nodes, so most names aren't in use, and have no members.
pub type Split {
  pub readonly links: [Link],
  pub readonly groups: [Size],  // Each node's group.
  pub readonly node_roster: Roster,
  pub readonly link_roster: Roster,
}
  claim are_apart(@links, @groups)
  claim @node_roster.members.size == @groups.size and @link_roster.members.size == @groups.size
  claim lists(@node_roster.members, @node_roster.places, node_groups(@groups), @groups.size)
  claim lists(@link_roster.members, @link_roster.places, link_groups(@links, @groups), @links.size)

// Lists the nodes, or the links, that are in each group.
pub type Roster {
  pub readonly members: List<List<Int>>,
  pub readonly places: List<Size>,  // Where each one is among its group's members.
}

pub fn Split.new(links: [Link], groups: [Size]) -> Split {
  proved require are_apart(links, groups)
  claim never panics
  claim result.links == links and result.groups == groups

  Split {
    node_roster: Roster.new(groups.map(group => some(group)), groups.size),
    link_roster: Roster.new(links.map(link => group_of(link, groups)), groups.size),
    links,
    groups,
  }
}

// Takes the group of each node or link, if it has one.
fn Roster.new(groups: [Size?], group_count: Size) -> Roster {
  proved require every found in groups { found is not some(group) or group < group_count }
  claim never panics
  claim result.members.size == group_count and result.places.size == groups.size
  claim lists(result.members, result.places, groups, groups.size)

  var members = List.filled(group_count, List<Int>()), places = List.filled(groups.size, Size(0))
  for at, found in groups {
    group = found else continue
    places[at] = members[group].size
    members[group].push(at)
  }

  Roster { members, places }
}

// A link that can't carry anything may join two groups, so it's in neither.
fn group_of(link: Link, groups: [Size]) -> Size? {
  proved require 0 <= link.a < groups.size

  if link.is_open() { groups[link.a] } else { none }
}

// Returns a group's links, with its own numbers for their ends.
pub fn Split.links_of(self, group: Size) -> List<Link> {
  proved require group < @groups.size
  claim never panics
  claim result == @own_links(group)

  places = @node_roster.places
  @link_roster.members[group].map(at => {
    link = @links[at]
    Link { ..link, a: places[link.a], b: places[link.b] }
  })
}

// Takes an amount for each node of the whole network, and returns a group's.
pub fn Split.amounts_of(self, amounts: [Int], group: Size) -> List<Int> {
  proved require amounts.size == @groups.size, group < @groups.size
  claim never panics
  claim result == @own(amounts, group)

  @node_roster.members[group].map(node => amounts[node])
}

// Returns the whole network's number for one of a group's nodes.
pub fn Split.whole_node(self, group: Size, node: Size) -> Size {
  proved require group < @groups.size, node < @node_roster.members[group].size

  @node_roster.members[group][node]
}

pub fn Split.whole_link(self, group: Size, link: Size) -> Size {
  proved require group < @groups.size, link < @link_roster.members[group].size

  @link_roster.members[group][link]
}

// Returns a node's group, and its number there.
pub fn Split.find_node(self, node: Size) -> (Size, Size) {
  proved require node < @groups.size

  (@groups[node], @node_roster.places[node])
}

// Does the same for a link, if it's in a group.
pub fn Split.find_link(self, at: Size) -> (Size, Size)? {
  proved require at < @links.size

  (try group_of(@links[at], @groups), @link_roster.places[at])
}

// Whether each group is named by a node, and no open link joins two of them.
pub spec fn are_apart(links: [Link], groups: [Size]) -> Bool {
  are_valid_links(links, groups.size)
    and (every group in groups { group < groups.size })
    and every link in links { link.limit == 0 or groups[link.a] == groups[link.b] }
}

pub spec fn Split.own(self, amounts: [Int], group: Int) -> [Int] {
  require amounts.size == @groups.size, 0 <= group < @groups.size

  @node_roster.members[group].map(node => amounts[node])
}

pub spec fn Split.own_links(self, group: Int) -> [Link] {
  require 0 <= group < @groups.size

  @link_roster.members[group].map(at => {
    link = @links[at]
    Link { ..link, a: @node_roster.places[link.a], b: @node_roster.places[link.b] }
  })
}
