// Finds one group's cheapest rounds for a deadline.
//
// The network is unrolled in time, with a copy of its nodes before each round and after the last. A
// unit gets to the next copy by staying where it is, which is free, or by crossing a link. In the
// last copy, each node demands the least that it may end with, and passes what it keeps beyond that
// to one more node, the pool. So every plan is a flow, and every flow is a plan.

import ./freight { Freight }
import ./job { Job, are_tidy, crossings }
import ./network { Deadline, Link }
import ./rounds { Transfer }

pub fn can_meet(job: Job, deadline: Deadline) -> Bool {
  proved require job.is_for_group()
  claim never panics
  claim terminates
  claim result == job.is_possible_by(deadline)

  unroll(job, deadline).can_be_delivered()
}

pub fn cheapest_rounds(job: Job, deadline: Deadline) -> List<List<Transfer>>? {
  proved require job.is_for_group()
  claim never panics
  claim terminates
  claim (result is not none) == job.is_possible_by(deadline)
  claim if result is some(rounds) {
    rounds.size <= deadline
      and job.is_done_by(rounds)
      and are_tidy(rounds, job.links)
      and job.needs_crossings(crossings(rounds), deadline)
  }

  freight = unroll(job, deadline)
  if not freight.can_be_delivered() { return none }
  flows = freight.cheapest_flows()
  width = job.loads.size + 2 * job.links.size
  rounds = List.filled_by(deadline, at => round_of(job, flows[at * width..(at + 1) * width]))
  rounds.filter(round => round.size > 0)
}

fn unroll(job: Job, deadline: Deadline) -> Freight {
  proved require job.is_for_group()
  claim never panics

  node_count = job.loads.size
  moves = list_moves(job)
  var links = List<Link>(), is_paid = List<Bool>(), supply = job.loads
  for round in 0..deadline {
    first = round * node_count
    links += moves.map(move => Link { ..move, a: first + move.a, b: first + node_count + move.b })
    is_paid += moves.map(move => move.a != move.b)
    supply.grow_by(node_count, 0)
  }

  (last, pool) = (deadline * node_count, supply.size)
  links += List.filled_by(node_count, node => Link {
    a: last + node,
    b: pool,
    limit: job.room[node],
  })

  is_paid.grow_by(node_count, false)
  for node, least in job.least { supply[last + node] -= least }
  supply.push(-job.spare())
  Freight { links, is_paid, supply }
}

// Lists where a unit can go in a round: nowhere, or over a link from a to b, or from b to a.
fn list_moves(job: Job) -> List<Link> {
  List.filled_by(job.loads.size, node => Link { a: node, b: node, limit: Int.max_value() })
    + job.links
    + job.links.map(link => Link { ..link, a: link.b, b: link.a })
}

// Takes how many units make each move. Those that would pass each other on a link stay put.
fn round_of(job: Job, amounts: [Int]) -> List<Transfer> {
  claim never panics

  var round = List<Transfer>()
  for at, link in job.links {
    amount = amounts[job.loads.size + at] - amounts[job.loads.size + job.links.size + at]
    if amount > 0 {
      round.push(Transfer { link: at, from: link.a, to: link.b, amount })
    }

    if amount < 0 {
      round.push(Transfer { link: at, from: link.b, to: link.a, amount: -amount })
    }
  }

  round
}
