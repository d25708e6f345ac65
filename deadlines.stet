// Holds each connected group to a deadline as a network of its own.

part proofs/deadlines

import ./apart { Roster, group_of, lists, renumbered }
import ./fewest { bottleneck_rounds, earliest_deadline }
import ./job { Job }
import ./network { Deadline, Link, Problem, latest_deadline }
import ./rounds { Rounds, Transfer }
import ./shares { group_sum }
import ./unrolled { cheapest_rounds }

// A whole network's job, with the nodes and links of each group listed.
pub type Jobs {
  pub readonly whole: Job,
  pub readonly groups: List<Size>,
  node_roster: Roster,
  link_roster: Roster,
}
  claim can_split(@whole, @groups)
  claim @node_roster.members.size == @groups.size and @link_roster.members.size == @groups.size
  claim lists(@node_roster.members, @node_roster.places, node_groups(@groups), @groups.size)
  claim lists(
    @link_roster.members,
    @link_roster.places,
    link_groups(@whole.links, @groups),
    @whole.links.size,
  )

pub fn Jobs.new(take whole: Job, take groups: List<Size>) -> Jobs {
  proved require can_split(whole, groups)
  claim never panics
  claim result.whole == old whole and result.groups == old groups

  Jobs {
    node_roster: Roster.new(groups.map(group => some(group)), groups.size),
    link_roster: Roster.new(whole.links.map(link => group_of(link, groups)), groups.size),
    whole,
    groups,
  }
}

// A group is named by its lowest node, so the first to be refused has the node that's reported.
pub fn Jobs.fewest_rounds(self) -> Deadline fails Problem {
  claim never panics
  claim terminates

  var slowest: Deadline = 0
  for group, named in @groups {
    if named != group { continue }
    fewest = earliest_deadline(@job_of(group)) else fail :too_soon(group, latest_deadline)
    slowest = max(slowest, fewest)
  }

  slowest
}

// Takes the ordinary plan, and gives a timetable to each group that it would level too late.
pub fn Jobs.hurry(self, take rounds: Rounds, deadline: Deadline) -> Rounds fails Problem {
  claim never panics
  claim terminates

  // A group sends something in every round until it's level, so the first look finds all that are
  // late.
  var is_late = List.filled(@groups.size, false)
  while rounds.round_after(deadline) is some(overrun) {
    for transfer in overrun { is_late[@groups[transfer.from]] = true }
    rounds.follow(@timetable(is_late, deadline), @groups.map(group => is_late[group]))
  }

  rounds
}

// Returns the cheapest rounds for the late groups, which all start in the first.
fn Jobs.timetable(self, is_late: [Bool], deadline: Deadline) -> List<List<Transfer>> fails Problem {
  claim never panics
  claim terminates

  var timetable = List.filled(deadline, List<Transfer>())
  for group in 0..@groups.size {
    if not is_late[group] { continue }
    job = @job_of(group)
    if deadline < bottleneck_rounds(job) { fail :too_soon(group, deadline) }
    own_rounds = cheapest_rounds(job, deadline) else fail :too_soon(group, deadline)
    for at, round in own_rounds { timetable[at] += round.map(each => @restored(each, group)) }
  }

  timetable.filter(round => round.size > 0)
}

// Gives a group's transfer the numbers that its link and nodes have in the whole network.
fn Jobs.restored(self, transfer: Transfer, group: Size) -> Transfer {
  Transfer {
    link: @link_roster.members[group][transfer.link],
    from: @node_roster.members[group][transfer.from],
    to: @node_roster.members[group][transfer.to],
    amount: transfer.amount,
  }
}

fn Jobs.job_of(self, group: Size) -> Job {
  proved require group < @groups.size
  claim never panics
  claim result == @own_job(group) and result.is_for_group()

  proof group_is_valid(self, group)
  members = @node_roster.members[group]
  Job {
    links: @link_roster.members[group].map(at => renumbered(@whole.links[at], @node_roster.places)),
    loads: members.map(node => @whole.loads[node]),
    least: members.map(node => @whole.least[node]),
    room: members.map(node => @whole.room[node]),
  }
}

// Whether no open link joins two groups, and each holds the least that its nodes must end with.
pub spec fn can_split(job: Job, groups: [Size]) -> Bool {
  job.is_valid()
    and groups.size == job.loads.size
    and (every group in groups { group < groups.size and groups[group] == group })
    and (every link in job.links { link.limit == 0 or groups[link.a] == groups[link.b] })
    and every group in 0..groups.size {
      group_sum(job.least, groups, group) <= group_sum(job.loads, groups, group)
    }
}
