// Finds the fewest rounds in which one group can be leveled.

import ./job { Job }
import ./network { Deadline, Link, latest_deadline }
import ./pipes { Pipes }
import ./unrolled { can_meet }

const too_many = latest_deadline + 1

// Returns none if even the latest deadline can't be met.
pub fn earliest_deadline(job: Job) -> Deadline? {
  proved require job.is_for_group()
  claim never panics
  claim terminates
  claim if result is some(fewest) {
    job.is_possible_by(fewest) and not job.is_possible_by(fewest - 1)
  } else {
    not job.is_possible_by(latest_deadline)
  }

  // A trial is costly, and the answer is usually close to what the bottleneck needs. So this steps
  // up from there, twice as far each time, and only then halves the range.
  first = bottleneck_rounds(job)
  var needed = first, enough = too_many
  while needed < enough {
    trial = min(needed + (needed - first), (needed + enough) / 2)
    if can_meet(job, trial) { enough = trial } else { needed = trial + 1 }
  }

  if enough == too_many { none } else { enough }
}

// Returns the rounds that would be needed even if a relay never had to wait for its units. That
// takes no unrolling, so a group whose links are far too slow is refused at once.
pub fn bottleneck_rounds(job: Job) -> Int {
  proved require job.is_for_group()
  claim never panics
  claim terminates
  claim 0 <= result <= too_many and not job.is_possible_by(result - 1)

  pool = job.loads.size
  to_pool = List.filled_by(pool, node => Link { a: node, b: pool, limit: job.room[node] })
  surplus = List.filled_by(pool, node => job.loads[node] - job.least[node])
  var pipes = Pipes.new(job.links + to_pool, surplus + [-job.spare()]), rounds = 0
  for node, room in job.room { pipes.set_capacities(job.links.size + node, room, 0) }
  loop {
    is_cut_off = pipes.drain()
    needed = rounds_to_leave(job, is_cut_off[..pool])
    if needed <= rounds { return rounds }
    rounds = needed
    for at, link in job.links {
      // No flow can be larger than an Int, so the largest Int is as good as any larger capacity.
      capacity = link.limit.saturating_mul(rounds)
      pipes.set_capacities(at, capacity, capacity)
    }
  }
}

// Returns how many rounds the links out of a region need for the units that can't stay in it.
fn rounds_to_leave(job: Job, is_inside: [Bool]) -> Int {
  proved require job.is_for_group(), is_inside.size == job.loads.size
  claim never panics
  claim 0 <= result <= too_many and not job.is_possible_by(result - 1)

  var surplus = i128(0), room = i128(0), rate = i128(0)
  for node, load in job.loads {
    if not is_inside[node] { continue }
    surplus += load - job.least[node]
    room += job.room[node]
  }

  for link in job.links {
    if is_inside[link.a] != is_inside[link.b] { rate += link.limit }
  }

  leaving = surplus - min(room, i128(job.spare()))
  if leaving <= 0 { return 0 }
  if leaving > rate * latest_deadline { too_many } else { Int((leaving + rate - 1) / rate) }
}
