// Guesses the heights of an unrolled group, from those of a single copy in which a relay never has
// to wait for its units. That's far quicker to work out, and is often exactly right.

import ./freight { Freight }
import ./job { Job }
import ./network { Deadline, Link }
import ./pool { links_to_pool }

// With fewer rounds than this, a single copy isn't much less work than all of them.
const shortest_guessed = 4

// Returns a height for each of the group's nodes, and last for the pool.
pub fn guess_heights(job: Job, deadline: Deadline) -> List<i128> {
  proved require job.is_for_group()
  claim never panics
  claim terminates
  claim result.size == job.loads.size + 1

  var heights = List.filled(job.loads.size + 1, i128(0))
  if deadline >= shortest_guessed {
    freight = single_copy(job, deadline)
    if freight.shortfall() == 0 { _ = freight.cheapest_flows(edit heights) }
  }

  heights
}

fn single_copy(job: Job, deadline: Deadline) -> Freight {
  proved require job.is_for_group()
  claim never panics
  claim result.is_valid() and result.supply.size == job.loads.size + 1

  forward = job.links.map(link => Link { ..link, limit: link.limit.saturating_mul(deadline) })
  links =
    forward + forward.map(link => Link { ..link, a: link.b, b: link.a }) + links_to_pool(job.room)
  Freight {
    is_paid: List.filled_by(links.size, at => at < 2 * job.links.size),
    supply: job.supply(),
    links,
  }
}
