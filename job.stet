// Says what it means for any rounds, ours or not, to level a network by a deadline.

part proofs/job

import ./network { Link, are_valid_links, joins }
import ./pipes { inflow, total_of }
import ./regions { outflow, region_is_conserved, sum_inside }
import ./rounds { Transfer, carried, holds_reserves, received, sent, units_in, uses_of }

// Each node has to end with its `least`, and has `room` for some more. It keeps its reserve
// throughout, or what it ends with if that's less.
pub data Job {
  links: List<Link>,
  loads: List<Int>,
  reserves: List<Int>,
  least: List<Int>,
  room: List<Int>,
}

// What's left once each node has its least.
pub fn Job.spare(self) -> Int {
  proved require @is_for_group()
  claim never panics

  @loads.sum() - @least.sum()
}

// What each node has beyond its least, and last the pool's demand for all that's spare.
pub fn Job.supply(self) -> List<Int> {
  proved require @is_for_group()
  claim never panics
  claim result.size == @loads.size + 1 and result.sum() == 0 and total_of(result) <= Int.max_value()

  surplus = List.filled_by(@loads.size, node => @loads[node] - @least[node])
  prove surplus.sum() == @loads.sum() - @least.sum() and total_of(surplus) <= @loads.sum()
  surplus + [-@spare()]
}

pub spec fn Job.is_valid(self) -> Bool {
  are_valid_links(@links, @loads.size)
    and @least.size == @loads.size
    and @room.size == @loads.size
    and (every node, load in @loads { load >= 0 and @least[node] >= 0 and @room[node] >= 0 })
    and @loads.sum() <= Int.max_value()
    and holds_reserves(@loads, @reserves)
    and every node, reserve in @reserves { reserve <= @least[node] or @room[node] <= 1 }
}

// A group's job has enough units to go round, and none of the links that can't carry anything.
pub spec fn Job.is_for_group(self) -> Bool {
  @is_valid() and @least.sum() <= @loads.sum() and every link in @links { link.is_open() }
}

// Lets a claim speak of every list of rounds.
pub spec data Plan { rounds: List<List<Transfer>> }

pub spec fn Job.is_possible_by(self, deadline: Int) -> Bool {
  any plan: Plan { plan.rounds.size <= deadline and @is_done_by(plan.rounds) }
}

// Whether no plan that meets a deadline has fewer crossings than this.
pub spec fn Job.needs_crossings(self, count: Int, deadline: Int) -> Bool {
  every plan: Plan {
    if plan.rounds.size <= deadline and @is_done_by(plan.rounds) { count <= crossings(plan.rounds) }
  }
}

pub spec fn Job.is_done_by(self, rounds: [List<Transfer>]) -> Bool {
  @least.size == @loads.size
    and @room.size == @loads.size
    and @reserves.size == @loads.size
    and (every round in rounds { fits_links(round, @links) })
    and every node, load in @loads {
      keeps_reserve(rounds, node, load, @reserves[node])
        and @least[node] <= load + gained(rounds, node) <= @least[node] + @room[node]
    }
}

pub spec fn Job.may_end_with(self, loads: [Int]) -> Bool {
  loads.size == @least.size
    and loads.size == @room.size
    and every node, load in loads { @least[node] <= load <= @least[node] + @room[node] }
}

// Whether each transfer is over a link between two nodes, and no link carries more than its limit.
pub spec fn fits_links(round: [Transfer], links: [Link]) -> Bool {
  are_over_links(round, links) and every at, link in links { carried(round, at) <= link.limit }
}

pub spec fn are_over_links(round: [Transfer], links: [Link]) -> Bool {
  every each in round {
    each.amount > 0
      and each.link < links.size
      and links[each.link].is_open()
      and joins(links[each.link], each.from, each.to)
  }
}

// Whether a node that begins with this load only sends what it held when each round began.
pub spec fn is_never_short(rounds: [List<Transfer>], node: Int, load: Int) -> Bool {
  every at, round in rounds { sent(round, node) <= load + gained(rounds[..at], node) }
}

// Whether a node only sends from above its reserve, or above what it ends with if that's less.
pub spec fn keeps_reserve(rounds: [List<Transfer>], node: Int, load: Int, reserve: Int) -> Bool {
  claim if result { is_never_short(rounds, node, load) }

  kept = min(reserve, load + gained(rounds, node))
  kept >= 0 and is_never_short(rounds, node, load - kept)
}

// Whether no round is empty, and a link has at most one transfer in each.
pub spec fn are_tidy(rounds: [List<Transfer>], links: [Link]) -> Bool {
  every round in rounds { round.size > 0 and uses_links_once(round, links) }
}

pub spec fn uses_links_once(round: [Transfer], links: [Link]) -> Bool {
  every link in 0..links.size { uses_of(round, link) <= 1 }
}

pub spec fn gained(rounds: [List<Transfer>], node: Int) -> Int {
  rounds.sum(round => received(round, node) - sent(round, node))
}

pub spec fn crossings(rounds: [List<Transfer>]) -> Int { rounds.sum(round => units_in(round)) }
