// Holds each connected group to a deadline as a network of its own.

import ./apart { Roster, group_of, renumbered }
import ./fewest { bottleneck_rounds, earliest_deadline }
import ./job { Job }
import ./network { Deadline, Problem, latest_deadline }
import ./rounds { Rounds, Transfer }
import ./unrolled { cheapest_rounds }

// A whole network's job, with the nodes and links of each group listed.
pub type Jobs {
  pub readonly whole: Job,
  pub readonly groups: List<Size>,
  node_roster: Roster,
  link_roster: Roster,
}

pub fn Jobs.new(take whole: Job, take groups: List<Size>) -> Jobs {
  claim never panics

  Jobs {
    node_roster: Roster.new(groups.map(group => some(group)), groups.size),
    link_roster: Roster.new(whole.links.map(link => group_of(link, groups)), groups.size),
    whole,
    groups,
  }
}

// A group is named by its lowest node, so the first to be refused has the node that's reported.
pub fn Jobs.fewest_rounds(self) -> Deadline fails Problem {
  claim never panics
  claim terminates

  var slowest: Deadline = 0
  for group, named in @groups {
    if named != group { continue }
    fewest = earliest_deadline(@job_of(group)) else fail :too_soon(group, latest_deadline)
    slowest = max(slowest, fewest)
  }

  slowest
}

// Takes the ordinary plan, and gives a timetable to each group that it would level too late.
pub fn Jobs.hurry(self, take rounds: Rounds, deadline: Deadline) -> Rounds fails Problem {
  claim never panics
  claim terminates

  // A group sends something in every round until it's level, so the first look finds all that are
  // late.
  var is_late = List.filled(@groups.size, false)
  while rounds.round_after(deadline) is some(overrun) {
    for transfer in overrun { is_late[@groups[transfer.from]] = true }
    rounds.follow(@timetable(is_late, deadline), @groups.map(group => is_late[group]))
  }

  rounds
}

// Returns the cheapest rounds for the late groups, which all start in the first.
fn Jobs.timetable(self, is_late: [Bool], deadline: Deadline) -> List<List<Transfer>> fails Problem {
  claim never panics
  claim terminates

  var timetable = List.filled(deadline, List<Transfer>())
  for group in 0..@groups.size {
    if not is_late[group] { continue }
    job = @job_of(group)
    if deadline < bottleneck_rounds(job) { fail :too_soon(group, deadline) }
    own_rounds = cheapest_rounds(job, deadline) else fail :too_soon(group, deadline)
    for at, round in own_rounds { timetable[at] += round.map(each => @restored(each, group)) }
  }

  timetable.filter(round => round.size > 0)
}

// Gives a group's transfer the numbers that its link and nodes have in the whole network.
fn Jobs.restored(self, transfer: Transfer, group: Size) -> Transfer {
  Transfer {
    link: @link_roster.members[group][transfer.link],
    from: @node_roster.members[group][transfer.from],
    to: @node_roster.members[group][transfer.to],
    amount: transfer.amount,
  }
}

fn Jobs.job_of(self, group: Size) -> Job {
  claim never panics

  members = @node_roster.members[group]
  Job {
    links: @link_roster.members[group].map(at => renumbered(@whole.links[at], @node_roster.places)),
    loads: members.map(node => @whole.loads[node]),
    least: members.map(node => @whole.least[node]),
    room: members.map(node => @whole.room[node]),
  }
}
