// Finds one group's cheapest rounds for a deadline.
//
// The network is unrolled in time, with a copy of its nodes before each round and after the last. A
// unit gets to the next copy by staying where it is, which is free, or by crossing a link. In the
// last copy, each node demands the least that it may end with, and passes what it absorbs beyond
// that to one more node, the pool. So every plan is a flow, and every flow is a plan.
//
// Reserved units never move, so they're left out. If a node's reserve is more than its least, it
// may only end with more by never letting go of it, so its link to the pool is from the first copy.

part proofs/unrolled

import ./freight { Delivery, Freight, are_within_limits }
import ./guess { guess_heights }
import ./job {
  Job, Plan, are_over_links, are_tidy, at_a, at_b, backward, crossings, ends_add_up, fits_links,
  forward, gained, held_after, inflow_by_ends, is_never_short, loads_stay_in_range, padded,
  padding_does_nothing, round_by_links, sent_over, tidying_does_nothing, uses_links_once,
}
import ./network { Deadline, Link, latest_deadline }
import ./pipes { inflow, total_of }
import ./regions { sum_inside }
import ./rounds { Transfer, received, sent, units_in, uses_of }

// Returns how many units can't get where they're needed in time.
pub fn late_units(job: Job, deadline: Deadline) -> Int {
  proved require job.is_for_group()
  claim never panics
  claim terminates
  claim result >= 0 and (result == 0) == job.is_possible_by(deadline)

  unroll(job, deadline).shortfall()
}

pub fn cheapest_rounds(job: Job, deadline: Deadline) -> List<List<Transfer>>? {
  proved require job.is_for_group()
  claim never panics
  claim terminates
  claim (result is not none) == job.is_possible_by(deadline)
  claim if result is some(rounds) {
    rounds.size <= deadline
      and job.is_done_by(rounds)
      and are_tidy(rounds, job.links)
      and job.needs_crossings(crossings(rounds), deadline)
  }

  freight = unroll(job, deadline)
  if freight.shortfall() > 0 { return none }
  var heights = unroll_heights(guess_heights(job, deadline), deadline)
  flows = freight.cheapest_flows(edit heights)
  width = job.loads.size + 2 * job.links.size
  var rounds = List<List<Transfer>>()
  for at in 0..deadline {
    invariant at * width <= flows.size and rounds == rounds_from(job, flows, at)

    rounds.push(round_of(job, flows[at * width..(at + 1) * width]))
  }

  proof delivery_is_plan(freight, job, deadline, flows)
  proof plans_are_deliveries(freight, job, deadline)
  rounds.filter(round => round.size > 0)
}

// Numbers the nodes a copy at a time, and the pool last.
fn unroll(job: Job, deadline: Deadline) -> Freight {
  proved require job.is_for_group()
  claim never panics
  claim is_unrolled(result, job, deadline) and result.is_valid()
  claim result.has_delivery() == job.is_possible_by(deadline)

  node_count = job.loads.size
  moves = list_moves(job)
  left_out = List.filled_by(node_count, node => min(job.reserves[node], job.least[node]))
  var links = List<Link>(), is_paid = List<Bool>()
  var supply = List.filled_by(node_count, node => job.loads[node] - left_out[node])
  for round in 0..deadline {
    invariant links == layers(job, round) and is_paid == paid_moves(job, round)
    invariant supply.size == copy_start(job, round) + node_count
    invariant every at, amount in supply { amount == (supplies(job).get(at) else 0) }

    first = round * node_count
    links += moves.map(move => Link { ..move, a: first + move.a, b: first + node_count + move.b })
    is_paid += moves.map(move => move.a != move.b)
    supply.grow_by(node_count, 0)
  }

  (last, pool) = (deadline * node_count, supply.size)
  links += List.filled_by(node_count, node => Link {
    a: if job.reserves[node] > job.least[node] { node } else { last + node },
    b: pool,
    limit: job.room[node],
  })

  is_paid.grow_by(node_count, false)
  for node, least in job.least {
    invariant supply.size == pool and every at, amount in supply {
      amount == (supplies(job).get(at) else 0) - (demands(job)[..node].get(at - last) else 0)
    }

    supply[last + node] -= least - left_out[node]
  }

  supply.push(-job.spare())
  freight = Freight { links, is_paid, supply }
  proof unrolled_is_valid(freight, job, deadline)
  proof both_are_possible(freight, job, deadline)
  freight
}

// Takes a height for each node and last for the pool, and gives each node's to all its copies.
fn unroll_heights(heights: [i128], deadline: Deadline) -> List<i128> {
  proved require heights.size > 0
  claim never panics
  claim result.size == deadline * (heights.size - 1) + heights.size

  var all = List<i128>()
  all.reserve(deadline * (heights.size - 1) + heights.size)
  for round in 0..deadline {
    invariant all.size == round * (heights.size - 1)

    all.extend(heights[..heights.size - 1])
  }

  all.extend(heights)
  all
}

// Lists where a unit can go in a round: nowhere, or over a link from a to b, or from b to a.
fn list_moves(job: Job) -> List<Link> {
  claim result == moves_of(job)

  List.filled_by(job.loads.size, node => Link { a: node, b: node, limit: Int.max_value() })
    + job.links
    + job.links.map(link => Link { ..link, a: link.b, b: link.a })
}

// Takes how many units make each move. Those that would pass each other on a link stay put.
fn round_of(job: Job, amounts: [Int]) -> List<Transfer> {
  proved require job.is_for_group(), amounts.size == moves_of(job).size
  proved require every amount in amounts { amount >= 0 }
  claim never panics
  claim result == net_round(job, amounts, job.links.size)

  var round = List<Transfer>()
  for at, link in job.links {
    amount = amounts[job.loads.size + at] - amounts[job.loads.size + job.links.size + at]
    if amount > 0 {
      round.push(Transfer { link: at, from: link.a, to: link.b, amount })
    }

    if amount < 0 {
      round.push(Transfer { link: at, from: link.b, to: link.a, amount: -amount })
    }
  }

  round
}
