// How a group's own nodes and links stand for those of the whole network.

part of split

// Whether these are the members of each group, and their places, among the first `count`.
pub spec fn lists(members: [List<Int>], places: [Size], groups: [Size?], count: Int) -> Bool {
  places.size == groups.size
    and 0 <= count <= groups.size
    and (every group, list in members {
      list == range_list(0, count).filter(at => groups[at] == group)
    })
    and (every group, list in members {
      every place, at in list {
        0 <= at < count and groups[at] == group and places[at] == place
      }
    })
    and every at in 0..count {
      groups[at] is not some(group)
        or (group < members.size
          and places[at] < members[group].size
          and members[group][places[at]] == at)
    }
}

pub spec fn node_groups(groups: [Size]) -> [Size?] { groups.map(group => some(group)) }

pub spec fn link_groups(links: [Link], groups: [Size]) -> [Size?] {
  links.map(link => if link.is_open() { groups.get(link.a) } else { none })
}

pub proof fn own_sum(split: Split, amounts: [Int], group: Int) {
  require amounts.size == split.groups.size, 0 <= group < split.groups.size
  claim split.own(amounts, group).sum() == group_sum(amounts, split.groups, group)
}

pub proof fn group_is_within_total(amounts: [Int], groups: [Size], group: Int) {
  require every amount in amounts { amount >= 0 }
  claim group_sum(amounts, groups, group) <= amounts.sum()
}

// An open link is among its group's, and joins the same nodes there.
pub proof fn link_is_listed(split: Split, at: Int) {
  spec link = split.links[at]
  spec group = split.groups[link.a]
  spec members = split.node_roster.members[group]
  spec place = split.link_roster.places[at]
  spec own = split.own_links(group)[place]

  require 0 <= at < split.links.size, split.links[at].is_open()

  claim place < split.own_links(group).size and split.groups[link.b] == group
  claim own.a == split.node_roster.places[link.a] and own.b == split.node_roster.places[link.b]
  claim own.a < members.size and own.b < members.size and own.limit == link.limit
  claim members[own.a] == link.a and members[own.b] == link.b and own.is_open()
}

// A group's link joins the same nodes as it does in the whole network.
pub proof fn links_are_renumbered(split: Split, group: Int) {
  spec members = split.node_roster.members[group]

  require 0 <= group < split.groups.size

  claim every place, at in split.link_roster.members[group] {
    (link, own) = (split.links[at], split.own_links(group)[place])
    link.is_open()
      and own.is_open()
      and own.limit == link.limit
      and members.get(own.a) == link.a
      and members.get(own.b) == link.b
  }
}
