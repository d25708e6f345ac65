// Refuses a plainly hopeless deadline, without unrolling the group that makes it so.
//
// A deadline is plainly hopeless for a group if its units have too far to travel, or its links are
// too slow even for relays that never wait. The refusal has to name the lowest node that can't meet
// the deadline. So the groups before the hopeless one are then tried, in case one of them misses it
// less plainly.

part of deadlines

// Takes the ordinary plan, if the caller already has it. Otherwise only a refusal makes it, from
// the nodes. If there's no refusal, each group's plain need is left in `needs`.
pub fn Jobs.refuse_if_hopeless(
  edit self,
  deadline: Deadline,
  nodes: [Node],
  ordinary: read Rounds? = none,
) fails Problem {
  proved require can_be_leveled(nodes, @whole.links), nodes.size == @whole.loads.size
  proved require ordinary is not some(given) or @is_ordinary(given)
  claim never panics
  claim terminates
  claim @whole == old @whole
  claim if fails problem { is_too_soon(problem, @whole, deadline) }

  overloads = ordinary.map(rounds => @overloaded_groups(rounds, deadline))
  for group, links in @split.link_roster.members {
    if links.is_empty() { continue }

    // Links that can carry the ordinary plan's totals in time aren't too slow.
    has_fast_links = overloads is some(is_overloaded) and not is_overloaded[group]
    job = @job_of(group)
    needed = if has_fast_links { travel_rounds(job) } else { plainly_needed(job) }
    proof whole_needs_each_group(self, group, deadline)
    if needed > deadline {
      rounds = ordinary else plan_before(group, @split.groups, nodes, @whole.links)
      is_late = overloads else @overloaded_groups(rounds, deadline)
      fail :too_soon(@first_to_miss(group, rounds, is_late, deadline), deadline)
    }

    @needs[group] = needed
  }
}

// Returns the first group that can't meet a deadline, without making a timetable for any. Takes the
// groups whose ordinary plan is known to be late, and goes through its rounds to find the others.
fn Jobs.first_to_miss(
  self,
  hopeless: Size,
  take ordinary: Rounds,
  take is_late: List<Bool>,
  deadline: Deadline,
) -> Size {
  proved require @is_ordinary(ordinary), is_late.size == @split.groups.size
  claim never panics
  claim terminates

  // Going through the rounds takes time too, so the groups that aren't in doubt are left out.
  ordinary.stop(@split.groups.map(group => group >= hopeless or is_late[group]))
  if ordinary.round_after(deadline) is some(overrun) { @mark_senders(edit is_late, overrun) }

  for group, late in is_late {
    if group == hopeless { break }
    if late and not can_finish_by(@job_of(group), deadline) { return group }
  }

  hopeless
}

// Returns whether each group's ordinary plan puts more on some link than it can carry in time.
fn Jobs.overloaded_groups(self, ordinary: Rounds, deadline: Deadline) -> List<Bool> {
  proved require ordinary.loads.size == @split.groups.size
  claim never panics
  claim result.size == @split.groups.size

  var is_overloaded = List.filled(@split.groups.size, false)
  for at, link in ordinary.links {
    if ordinary.overloads(at, deadline) { is_overloaded[@split.groups[link.a]] = true }
  }

  is_overloaded
}

// Makes the ordinary plan for just the groups before this one, by leaving the others empty.
fn plan_before(group: Size, groups: [Size], nodes: [Node], links: [Link]) -> Rounds fails Problem {
  proved require can_be_leveled(nodes, links), groups.size == nodes.size
  claim never panics
  claim terminates
  claim succeeds
    and result.is_ordinary()
    and result.links == links
    and result.loads.size == nodes.size

  earlier = List.filled_by(nodes.size, at => Node {
    ..nodes[at],
    load: if groups[at] < group { nodes[at].load } else { 0 },
  })

  proof less_can_be_leveled(earlier, nodes, links)
  plan(earlier, links)
}

// Whether these rounds are an ordinary plan over this network, for any loads.
pub spec fn Jobs.is_ordinary(self, rounds: Rounds) -> Bool {
  rounds.is_ordinary() and rounds.links == @whole.links and rounds.loads.size == @whole.loads.size
}
