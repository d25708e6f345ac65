// Holds each connected group to a deadline as a network of its own.

import ./apart { Roster, group_of, renumbered }
import ./fewest { earliest_deadline }
import ./job { Deadline, Job, latest_deadline }
import ./network { Problem }

// A whole network's job, with the nodes and links of each group listed.
pub type Jobs {
  pub readonly whole: Job,
  pub readonly groups: List<Size>,
  node_roster: Roster,
  link_roster: Roster,
}

pub fn Jobs.new(take whole: Job, take groups: List<Size>) -> Jobs {
  claim never panics

  Jobs {
    node_roster: Roster.new(groups.map(group => some(group)), groups.size),
    link_roster: Roster.new(whole.links.map(link => group_of(link, groups)), groups.size),
    whole,
    groups,
  }
}

// A group is named by its lowest node, so the first to be refused has the node that's reported.
pub fn Jobs.fewest_rounds(self) -> Deadline fails Problem {
  claim never panics
  claim terminates

  var slowest: Deadline = 0
  for group, named in @groups {
    if named != group { continue }
    fewest = earliest_deadline(@job_of(group)) else fail :too_soon(group, latest_deadline)
    slowest = max(slowest, fewest)
  }

  slowest
}

fn Jobs.job_of(self, group: Size) -> Job {
  claim never panics

  members = @node_roster.members[group]
  Job {
    links: @link_roster.members[group].map(at => renumbered(@whole.links[at], @node_roster.places)),
    loads: members.map(node => @whole.loads[node]),
    least: members.map(node => @whole.least[node]),
    room: members.map(node => @whole.room[node]),
  }
}
