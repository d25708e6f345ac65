// Holds each connected group to a deadline as a network of its own.

part hopeless, proofs/deadlines

import ./fewest { can_finish_by, earliest_deadline, plainly_needed }
import ./job {
  Job, Plan, are_over_links, are_tidy, crossings, empty_rounds_do_nothing, fits_links, gained,
  held_after, is_never_short, keeps_reserve, padded, padding_does_nothing, uses_links_once,
}
import ./leveling { can_be_leveled, less_can_be_leveled, plan }
import ./network { Deadline, Link, Node, Problem, joins, latest_deadline }
import ./reach { travel_rounds }
import ./rounds {
  Rounds, Transfer, are_among, carried, crossings_from, flows_are_needed, is_timetable, received,
  sent, units_from, units_in, uses_of,
}
import ./shares { group_sum }
import ./split {
  Split, group_is_within_total, link_groups, links_are_renumbered, node_groups, own_sum,
}
import ./unrolled { cheapest_rounds }

// A whole network's job, which is split into one for each group.
pub type Jobs {
  pub readonly whole: Job,
  split: Split,
  needs: List<Deadline>,  // The rounds that each group is known to need.
}
  claim can_split(@whole, @split.groups) and @split.links == @whole.links
  claim are_needed(@needs, @whole, @split)

pub fn Jobs.new(take whole: Job, take split: Split) -> Jobs {
  proved require can_split(whole, split.groups), split.links == whole.links
  claim never panics
  claim result.whole == old whole

  Jobs { needs: List.filled(split.groups.size, Deadline(0)), whole, split }
}

// A group is named by its lowest node, so the first to be refused has the node that's reported.
pub fn Jobs.fewest_rounds(self) -> Deadline fails Problem {
  claim never panics
  claim terminates
  claim if fails problem { is_too_soon(problem, @whole, latest_deadline) }
  claim if succeeds {
    @whole.is_possible_by(result) and not @whole.is_possible_by(result - 1)
  }

  var slowest: Deadline = 0
  for group, named in @split.groups {
    // The network can't be faster than its slowest group, and the others can wait for that.
    invariant not @whole.is_possible_by(slowest - 1)

    // Each group so far can be level by then.
    invariant every done in 0..group {
      @split.groups[done] != done or @own_job(done).is_possible_by(slowest)
    }

    if named != group { continue }
    proof whole_needs_each_group(self, group, latest_deadline)
    fewest =
      earliest_deadline(@job_of(group), @needs[group]) else fail :too_soon(group, latest_deadline)
    slowest = max(slowest, fewest)
  }

  proof groups_make_a_whole(self, @split.groups.size, slowest)
  slowest
}

// Takes the ordinary plan, and gives a timetable to each group that it would level too late.
pub fn Jobs.hurry(self, take rounds: Rounds, deadline: Deadline) -> Rounds fails Problem {
  proved require rounds.is_ordinary() and is_plan_for(rounds, @whole)
  proved require ends_highest(@whole, rounds.targets, rounds.slope())
  claim never panics
  claim terminates
  claim if fails problem { is_too_soon(problem, @whole, deadline) }
  claim if succeeds {
    is_plan_for(result, @whole) and result.after(deadline).units_left() == 0
  }

  claim if succeeds { @whole.needs_crossings(result.units_left(), deadline) }

  spec ordinary = rounds

  // A group sends something in every round until it's level, so the first look finds all that are
  // late. The second finds none, since one group's timetable has no effect on another.
  var is_late = List.filled(@split.groups.size, false)
  proof nothing_levels_nothing(self, is_late, [])
  prove rounds.timed_nodes() == @among(is_late, 0)
  while (copy rounds).round_after(deadline) is some(overrun) {
    invariant is_plan_for(rounds, @whole) and rounds.slope() == ordinary.slope()
    invariant every node, is_timed in rounds.timed_nodes() {
      is_timed == is_late[@split.groups[node]]
        and (is_timed or rounds.targets[node] == ordinary.targets[node])
    }

    // No plan that meets the deadline has fewer crossings in the late groups than the timetable.
    invariant region_needs(@whole, rounds.timed_nodes(), crossings(rounds.timed_rounds()), deadline)
    decreases is_late.count(late => not late)

    @mark_senders(edit is_late, overrun)
    timetable = @timetable(is_late, deadline)
    rounds.follow(timetable, @split.groups.map(group => is_late[group]), @whole.reserves)
  }

  proof all_crossings_are_needed(@whole, rounds, ordinary.targets, deadline)
  rounds
}

fn Jobs.mark_senders(self, edit is_late: [Bool], round: [Transfer]) {
  spec unmarked = (old is_late).count(late => not late)

  proved require is_late.size == @split.groups.size,
    every each in round { each.from < @split.groups.size }
  proved require round.size > 0, not is_late[@split.groups[round[0].from]]
  claim never panics
  claim is_late.count(late => not late) < unmarked
  claim every group, was_late in old is_late { is_late[group] or not was_late }

  for transfer in round { is_late[@split.groups[transfer.from]] = true }
}

// Returns the cheapest rounds for the late groups, which all start in the first.
fn Jobs.timetable(self, is_late: [Bool], deadline: Deadline) -> List<List<Transfer>> fails Problem {
  spec is_timed = @split.groups.map(group => is_late[group])

  proved require is_late.size == @split.groups.size
  claim never panics
  claim terminates
  claim if fails problem { is_too_soon(problem, @whole, deadline) }
  claim if succeeds {
    result.size <= deadline
      and is_timetable(result, is_timed, @whole.loads, @whole.reserves, @whole.links)
      and levels_region(@whole, result, is_timed)
      and region_needs(@whole, is_timed, crossings(result), deadline)
  }

  var timetable = List.filled(deadline, List<Transfer>())
  proof nothing_levels_nothing(self, is_late, timetable)
  for group in 0..@split.groups.size {
    invariant timetable.size == deadline
      and levels_region(@whole, timetable, @among(is_late, group))

    // Each group is as cheap as it could be by itself, and so all those so far are too.
    invariant region_needs(@whole, @among(is_late, group), crossings(timetable), deadline)

    prove is_late[group] or @among(is_late, group + 1) == @among(is_late, group)
    if not is_late[group] { continue }
    job = @job_of(group)
    proof whole_needs_each_group(self, group, deadline)
    own_rounds = cheapest_rounds(job, deadline) else fail :too_soon(group, deadline)
    proof plan_is_merged(self, is_late, group, timetable, own_rounds)
    proof needs_add_up(self, is_late, group, crossings(timetable), crossings(own_rounds), deadline)
    @merge(edit timetable, own_rounds, group)
  }

  proof timetable_is_tidied(@whole, timetable, is_timed)
  timetable.filter(round => round.size > 0)
}

// Adds a group's rounds, with the numbers that their links and nodes have in the whole network.
fn Jobs.merge(self, edit timetable: [List<Transfer>], own_rounds: [List<Transfer>], group: Size) {
  proved require own_rounds.size <= timetable.size, group < @split.groups.size
  proved require every round in own_rounds { @is_own(round, group) }
  claim never panics
  claim timetable == @merged(old timetable, own_rounds, group).rounds

  for at, round in own_rounds {
    timetable[at] += round.map(each => Transfer {
      ..each,
      link: @split.whole_link(group, each.link),
      from: @split.whole_node(group, each.from),
      to: @split.whole_node(group, each.to),
    })
  }
}

fn Jobs.job_of(self, group: Size) -> Job {
  proved require group < @split.groups.size
  claim never panics
  claim result == @own_job(group) and result.is_for_group()

  proof group_is_valid(self, group)
  Job {
    links: @split.links_of(group),
    loads: @split.amounts_of(@whole.loads, group),
    reserves: @split.amounts_of(@whole.reserves, group),
    least: @split.amounts_of(@whole.least, group),
    room: @split.amounts_of(@whole.room, group),
  }
}

// Whether no open link joins two groups, and each holds the least that its nodes must end with.
pub spec fn can_split(job: Job, groups: [Size]) -> Bool {
  job.is_valid()
    and groups.size == job.loads.size
    and (every group in groups { group < groups.size and groups[group] == group })
    and (every link in job.links { link.limit == 0 or groups[link.a] == groups[link.b] })
    and every group in 0..groups.size {
      group_sum(job.least, groups, group) <= group_sum(job.loads, groups, group)
    }
}

// Whether a problem gives this deadline, and no plan could meet it.
pub spec fn is_too_soon(problem: Problem, job: Job, deadline: Int) -> Bool {
  problem is :too_soon(_, round) and round == deadline and not job.is_possible_by(deadline)
}

pub spec fn is_plan_for(rounds: Rounds, job: Job) -> Bool {
  rounds.links == job.links
    and rounds.loads == job.loads
    and job.may_end_with(rounds.targets)
    and rounds.keeps(job.reserves)
}

// Whether no plan leaves a node above 0 with more than its target, or one below 0 with less.
pub spec fn ends_highest(job: Job, targets: [Int], heights: [Int]) -> Bool {
  targets.size == job.loads.size and heights.size == job.loads.size and every plan: Plan {
    if job.is_done_by(plan.rounds) {
      every node, load in held_after(job.loads, plan.rounds) {
        load * heights[node] <= targets[node] * heights[node]
      }
    }
  }
}
