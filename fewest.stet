// Finds the fewest rounds in which one group can be leveled.

import ./job { Job, Plan, border_is_slow, border_limit, held_after, loads_stay_in_range }
import ./network { Deadline, Link, latest_deadline, too_many_rounds }
import ./pipes { Pipes }
import ./pool { links_to_pool }
import ./reach { travel_rounds }
import ./regions { sum_by_sign, sum_inside }
import ./unrolled { late_units }

// Aiming usually saves a few trials, but could also creep up on the answer a round at a time.
const most_aims = 5

// A deadline that was tried, and how many units were late for it.
type Miss { deadline: Deadline, late: Int }

// Takes the first deadline that isn't plainly hopeless. Returns none if even the latest can't be
// met.
pub fn earliest_deadline(job: Job, first: Deadline) -> Deadline? {
  proved require job.is_for_group(), not job.is_possible_by(first - 1)
  claim never panics
  claim terminates
  claim if result is some(fewest) {
    job.is_possible_by(fewest) and not job.is_possible_by(fewest - 1)
  } else {
    not job.is_possible_by(latest_deadline)
  }

  // A trial is costly, and the answer is usually close to what's plainly needed. So this steps
  // up from there, twice as far each time, and only then halves the range. Where the misses point
  // to a deadline, it aims for that instead, unless a wrong aim would take far too much memory.
  var needed = first, enough = too_many_rounds
  var misses = List<Miss>(), aims = 0
  while needed < enough {
    // The answer is always from `needed` to `enough`.
    invariant first <= needed <= enough <= too_many_rounds and not job.is_possible_by(needed - 1)

    // Only a deadline that was met counts as enough.
    invariant enough == too_many_rounds or job.is_possible_by(enough)

    var trial = min(needed + (needed - first), (needed + enough) / 2)
    if aims < most_aims
        and likely_deadline(misses) is some(aim)
        and needed <= aim <= min(enough, 3 * needed) {
      trial = min(aim, enough - 1)
      aims += 1
    }

    late = late_units(job, trial)
    if late == 0 {
      enough = trial
    } else {
      needed = trial + 1
      misses.push(Miss { deadline: trial, late })
    }
  }

  if enough == too_many_rounds { none } else { enough }
}

// Returns when no units would be late, if they kept dwindling as they did over the last two misses.
fn likely_deadline(misses: [Miss]) -> Deadline? {
  claim never panics

  [.., before, last] = misses else return none
  if not (0 < last.late < before.late) { return none }
  gained = before.late - last.late
  Deadline.of(
    last.deadline + (i128(last.late) * (last.deadline - before.deadline) + gained - 1) / gained
  )
}

// Tries sooner deadlines first, so that a group is unrolled little further than its fewest rounds.
pub fn can_finish_by(job: Job, deadline: Deadline) -> Bool {
  proved require job.is_for_group()
  claim never panics
  claim terminates
  claim result == job.is_possible_by(deadline)

  var needed = plainly_needed(job)
  while needed <= deadline {
    trial = min(needed + needed / 4, deadline)
    if late_units(job, trial) == 0 { return true }
    needed = trial + 1
  }

  false
}

// Returns the rounds that a group's distances or its slow links call for. That takes no unrolling,
// so a deadline that's any sooner is refused at once.
pub fn plainly_needed(job: Job) -> Int {
  proved require job.is_for_group()
  claim never panics
  claim terminates
  claim 0 <= result <= too_many_rounds and not job.is_possible_by(result - 1)

  travel = travel_rounds(job)
  if travel == too_many_rounds { travel } else { max(travel, bottleneck_rounds(job)) }
}

// Returns the rounds that would be needed even if a relay never had to wait for its units.
fn bottleneck_rounds(job: Job) -> Int {
  proved require job.is_for_group()
  claim never panics
  claim terminates
  claim 0 <= result <= too_many_rounds and not job.is_possible_by(result - 1)

  supply = job.supply()
  proof sum_by_sign(supply)
  var pipes = Pipes.new(job.links + links_to_pool(job.room), supply), rounds = 0
  for node, room in job.room { pipes.set_capacities(job.links.size + node, room, 0) }

  loop {
    invariant every at, link in job.links { is_within(pipes.capacities[at], link.limit * rounds) }
    decreases too_many_rounds - rounds

    is_cut_off = pipes.drain()
    needed = rounds_to_leave(job, is_cut_off[..job.loads.size])
    if needed <= rounds { return rounds }
    prove every link in job.links { link.limit * rounds <= link.limit * needed }
    rounds = needed
    for at, link in job.links {
      invariant every i, each in job.links { is_within(pipes.capacities[i], each.limit * rounds) }

      // No flow can be larger than an Int, so the largest Int is as good as any larger capacity.
      capacity = link.limit.saturating_mul(rounds)
      pipes.set_capacities(at, capacity, capacity)
    }
  }
}

// Returns how many rounds the links out of a region need for the units that can't stay in it.
fn rounds_to_leave(job: Job, is_inside: [Bool]) -> Int {
  proved require job.is_for_group(), is_inside.size == job.loads.size
  claim never panics
  claim 0 <= result <= too_many_rounds and not job.is_possible_by(result - 1)

  var surplus = i128(0), room = i128(0), rate = i128(0)
  for node, load in job.loads {
    invariant surplus
      == sum_inside(job.loads[..node], is_inside[..node])
        - sum_inside(job.least[..node], is_inside[..node])
    invariant room == sum_inside(job.room[..node], is_inside[..node])

    if not is_inside[node] { continue }
    surplus += load - job.least[node]
    room += job.room[node]
  }

  for at, link in job.links {
    invariant rate == border_limit(job.links[..at], is_inside)

    if is_inside[link.a] != is_inside[link.b] { rate += link.limit }
  }

  leaving = surplus - min(room, i128(job.spare()))
  proof leaving_takes_time(job, is_inside, leaving)
  if leaving <= 0 { return 0 }
  needed = if leaving > rate * latest_deadline {
    too_many_rounds
  } else {
    Int((leaving + rate - 1) / rate)
  }

  prove (needed - 1) * rate < leaving
  prove every count in 0..needed { count * rate < leaving } by {
    scaling_keeps_order(count, needed - 1, rate)
  }

  needed
}

spec fn is_within(capacities: (Int, Int), most: Int) -> Bool {
  max(capacities.0, capacities.1) <= most
}

// A region can't end with more than it has room for, or with so much that the rest go short.
proof fn leaving_takes_time(job: Job, is_inside: [Bool], leaving: Int) {
  require job.is_valid(), is_inside.size == job.loads.size
  require leaving
    == sum_inside(job.loads, is_inside)
      - sum_inside(job.least, is_inside)
      - min(sum_inside(job.room, is_inside), job.loads.sum() - job.least.sum())
  claim every plan: Plan {
    if job.is_done_by(plan.rounds) {
      leaving <= plan.rounds.size * border_limit(job.links, is_inside)
    }
  } by {
    border_is_slow(plan.rounds, job.links, job.loads, is_inside)
    loads_stay_in_range(plan.rounds, job.links, job.loads)
    little_is_absorbed(job, held_after(job.loads, plan.rounds), is_inside)
  }
}

proof fn little_is_absorbed(job: Job, ends: [Int], is_inside: [Bool]) {
  spec absorbed = sum_inside(ends, is_inside) - sum_inside(job.least, is_inside)

  require job.is_valid(), ends.size == job.loads.size, is_inside.size == ends.size
  require every node, load in ends { job.least[node] <= load <= job.least[node] + job.room[node] }

  claim absorbed <= sum_inside(job.room, is_inside) and absorbed <= ends.sum() - job.least.sum()
}
