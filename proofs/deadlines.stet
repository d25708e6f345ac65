// Why a plan for the whole network is just a plan for each of its groups.

part of deadlines

spec fn node_groups(groups: [Size]) -> [Size?] { groups.map(group => some(group)) }

spec fn link_groups(links: [Link], groups: [Size]) -> [Size?] {
  links.map(link => if link.is_open() { groups.get(link.a) } else { none })
}

spec fn Jobs.own_job(self, group: Int) -> Job {
  require 0 <= group < @groups.size

  (members, places) = (@node_roster.members[group], @node_roster.places)
  Job {
    links: @link_roster.members[group].map(at => {
      link = @whole.links[at]
      Link { ..link, a: places[link.a], b: places[link.b] }
    }),
    loads: members.map(node => @whole.loads[node]),
    least: members.map(node => @whole.least[node]),
    room: members.map(node => @whole.room[node]),
  }
}

proof fn own_sum(jobs: Jobs, amounts: [Int], group: Int) {
  require amounts.size == jobs.groups.size, 0 <= group < jobs.groups.size
  require every amount in amounts { amount >= 0 }
  claim jobs.node_roster.members[group].map(node => amounts[node]).sum()
    == group_sum(amounts, jobs.groups, group)
  claim group_sum(amounts, jobs.groups, group) <= amounts.sum()
}

// A group's link joins the same nodes as it does in the whole network.
proof fn links_are_renumbered(jobs: Jobs, group: Int) {
  spec members = jobs.node_roster.members[group]

  require 0 <= group < jobs.groups.size

  claim every place, at in jobs.link_roster.members[group] {
    (link, own) = (jobs.whole.links[at], jobs.own_job(group).links[place])
    link.is_open()
      and own.is_open()
      and own.limit == link.limit
      and members.get(own.a) == link.a
      and members.get(own.b) == link.b
  } by {
    link = jobs.whole.links[at]
    prove link_groups(jobs.whole.links, jobs.groups)[at] == group
    prove node_groups(jobs.groups)[link.a] == group and node_groups(jobs.groups)[link.b] == group
  }
}

proof fn group_is_valid(jobs: Jobs, group: Int) {
  require 0 <= group < jobs.groups.size
  claim jobs.own_job(group).is_for_group()

  own_sum(jobs, jobs.whole.loads, group)
  own_sum(jobs, jobs.whole.least, group)
  links_are_renumbered(jobs, group)
}
