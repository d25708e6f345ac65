// Evens out whole units across a network in which only linked nodes can exchange them.
//
//     nodes = [Node { load: 9 }, Node { load: 0 }, Node { load: 0 }]
//     links = [Link { a: 0, b: 1, limit: 4 }, Link { a: 1, b: 2, limit: 4 }]
//     for round in leveling.plan(nodes, links) {
//       for transfer in round { send(transfer.from, transfer.to, transfer.amount) }
//     }

pub module

must not panic
must terminate

part proofs/leveling

import ./apart { route_apart }
import ./basin { highest_absorb }
import ./deadlines { Jobs, can_split, ends_highest }
import ./groups { are_connected, find_groups }
import ./job { Job, Plan, crossings, held_after }
import ./network {
  are_valid_links, are_valid_nodes, check_links, check_nodes, is_first_link_problem,
  is_first_node_problem, latest_deadline,
}
import ./pipes { total_of }
import ./rounds { carried, holds_reserves, is_allowed, sent, spares_reserves }
import ./shares {
  Share, find_shares, group_capacity, group_load, group_sum, is_near_share, is_share,
}
import ./split { Split }

pub type Node = network.Node
pub type Link = network.Link
pub type Problem = network.Problem
pub type Transfer = rounds.Transfer
pub type Rounds = rounds.Rounds

// Returns the rounds of transfers that bring each node to its share of its connected group's load.
// A round's transfers can be made in any order, or all at once, but must end before the next
// round's begin.
pub fn plan(nodes: [Node], links: [Link]) -> Rounds fails Problem {
  claim never panics
  claim terminates
  claim succeeds == can_be_leveled(nodes, links)
  claim if fails problem { is_first_problem(problem, nodes, links) }
  claim if succeeds {
    result.links == links and result.loads == nodes.map(node => node.load)
  }

  claim if succeeds { is_level(result.targets, nodes, links) }
  claim if succeeds { result.reserves == kept_until(result.targets, nodes) }

  // A group's targets add up to its load.
  claim if succeeds {
    every node in 0..nodes.size {
      connected_sum(result.targets, links, node) == connected_load(nodes, links, node)
    }
  }

  claim if succeeds { result.is_ordinary() }

  // proved.stet shows from this that no other rounding would take fewer crossings.
  claim if succeeds { is_rounded_by(result.slope(), result.targets, nodes, links) }

  (node_groups, shares) = share_out(nodes, links)
  surplus = List.filled_by(nodes.size, node => nodes[node].load - shares[node].whole)
  room = shares.map(share => share.room())
  proof spare_units_add_up(nodes, node_groups, shares, surplus)
  prove total_of(surplus) <= nodes.sum(node => node.load) and room.sum() <= room.size
  routing = route_apart(Split.new(links, node_groups), surplus, room)

  targets = List.filled_by(nodes.size, node => shares[node].whole + routing.absorbed[node])
  proof targets_are_level(nodes, links, shares, routing.absorbed, routing.heights, targets)
  proof targets_add_up(nodes, node_groups, surplus, routing.absorbed, targets)
  prove every node in 0..nodes.size {
    connected_sum(targets, links, node) == group_sum(targets, node_groups, node_groups[node])
  }

  reserves = nodes.map(node => node.starting_reserve())
  rounds.schedule(links, nodes.map(node => node.load), reserves, targets, routing)
}

// Returns the plan with the fewest crossings among those that keep the reserves and take at most
// `deadline` rounds. A group that `plan` levels in time gets just what it would from `plan`.
pub fn plan_by(nodes: [Node], links: [Link], deadline: Int) -> Rounds fails Problem {
  claim never panics
  claim terminates
  claim if fails problem { is_refusal(problem, nodes, links, deadline) }
  claim if succeeds { can_be_leveled(nodes, links) and 0 <= deadline <= 1000 }
  claim if succeeds {
    result.links == links and result.loads == nodes.map(node => node.load)
  }

  claim if succeeds {
    is_level(result.targets, nodes, links) and result.after(deadline).units_left() == 0
  }

  claim if succeeds {
    result.reserves == kept_until(result.targets, nodes)
      and holds_reserves(result.targets, ordinary_reserves(nodes, links))
  }

  claim if succeeds {
    every other: Plan {
      if other.rounds.size <= deadline and levels(other.rounds, nodes, links) {
        result.units_left() <= crossings(other.rounds)
      }
    }
  }

  (node_groups, shares) = share_out(nodes, links)
  if not (0 <= deadline <= latest_deadline) { fail :deadline_out_of_range }
  ordinary = plan(nodes, links)
  prove ordinary.reserves == ordinary_reserves(nodes, links)
  whole = make_job(nodes, links, shares, least_loads(shares, ordinary.reserves))
  proof shares_make_a_job(whole, node_groups, shares, nodes, links)
  proof ordinary_ends_highest(whole, ordinary.targets, ordinary.slope(), nodes, links)
  proof job_is_to_level(whole, nodes, links)
  var jobs = Jobs.new(whole, Split.new(links, node_groups))
  jobs.refuse_if_hopeless(deadline, nodes, ordinary)
  jobs.hurry(ordinary, deadline)
}

// Returns the smallest deadline that can be met.
pub fn fewest_rounds(nodes: [Node], links: [Link]) -> Int fails Problem {
  claim never panics
  claim terminates
  claim if fails problem { is_refusal(problem, nodes, links, 1000) }
  claim if succeeds { can_be_leveled(nodes, links) and 0 <= result <= 1000 }
  claim if succeeds {
    can_be_level_by(result, nodes, links) and not can_be_level_by(result - 1, nodes, links)
  }

  (node_groups, shares) = share_out(nodes, links)
  whole = make_job(nodes, links, shares, find_least(nodes, links, shares))
  proof shares_make_a_job(whole, node_groups, shares, nodes, links)
  proof job_is_to_level(whole, nodes, links)
  var jobs = Jobs.new(whole, Split.new(links, node_groups))
  jobs.refuse_if_hopeless(latest_deadline, nodes)
  jobs.fewest_rounds()
}

// Returns the least that each node may end with. Making the ordinary plan is slow, so that's only
// done if rounding a share down would cut into a reserve.
fn find_least(nodes: [Node], links: [Link], shares: [Share]) -> List<Int> fails Problem {
  proved require can_be_leveled(nodes, links), are_shares(shares, nodes, links)
  claim never panics
  claim terminates
  claim succeeds and is_least(result, shares, nodes, links)

  for at, share in shares {
    invariant every i in 0..at {
      shares[i].room() == 0 or nodes[i].starting_reserve() <= shares[i].whole
    }

    if share.room() > 0 and nodes[at].starting_reserve() > share.whole {
      return least_loads(shares, plan(nodes, links).reserves)
    }
  }

  proof reserves_are_within_shares(shares, nodes, links)
  shares.map(share => share.whole)
}

// A deadline may round a share down, but not below what its node keeps in the ordinary plan.
fn least_loads(shares: [Share], reserves: [Int]) -> List<Int> {
  proved require reserves.size == shares.size

  List.filled_by(shares.size, at => max(shares[at].whole, reserves[at]))
}

fn make_job(nodes: [Node], links: [Link], shares: [Share], take least: List<Int>) -> Job {
  Job {
    links,
    loads: nodes.map(node => node.load),
    reserves: nodes.map(node => node.starting_reserve()),
    room: List.filled_by(nodes.size, at => shares[at].whole + shares[at].room() - least[at]),
    least,
  }
}

// Checks a network, and returns each node's group and its share.
fn share_out(nodes: [Node], links: [Link]) -> (List<Size>, List<Share>) fails Problem {
  claim never panics
  claim terminates
  claim succeeds == can_be_leveled(nodes, links)
  claim if fails problem { is_first_problem(problem, nodes, links) }
  claim if succeeds { is_shared_out(result.0, result.1, nodes, links) }

  check_nodes(nodes)
  check_links(links, nodes.size)
  node_groups = find_groups(links, nodes.size)

  // A node's group is exactly the nodes that it's connected to, so the two have the same totals.
  prove every node in 0..nodes.size {
    connected_load(nodes, links, node) == group_load(nodes, node_groups, node_groups[node])
      and connected_capacity(nodes, links, node)
        == group_capacity(nodes, node_groups, node_groups[node])
  }

  shares = find_shares(nodes, node_groups)
  prove every node in 0..nodes.size {
    connected_load(nodes, links, node) <= nodes.sum(each => each.load)
  }

  (node_groups, shares)
}

pub spec fn can_be_leveled(nodes: [Node], links: [Link]) -> Bool {
  are_valid_nodes(nodes)
    and are_valid_links(links, nodes.size)
    and every at in 0..nodes.size { not is_stranded(nodes, links, at) }
}

// The nodes are reported first, then the links, and then a group with no capacity.
pub spec fn is_first_problem(problem: Problem, nodes: [Node], links: [Link]) -> Bool {
  if not are_valid_nodes(nodes) { return is_first_node_problem(problem, nodes) }
  if not are_valid_links(links, nodes.size) {
    return is_first_link_problem(problem, links, nodes.size)
  }

  problem is :no_capacity(at)
    and is_stranded(nodes, links, at)
    and every earlier in 0..at { not is_stranded(nodes, links, earlier) }
}

// The network's own problems come first, then the deadline's range, and then whether it can be met.
pub spec fn is_refusal(problem: Problem, nodes: [Node], links: [Link], deadline: Int) -> Bool {
  if not can_be_leveled(nodes, links) { return is_first_problem(problem, nodes, links) }
  if not (0 <= deadline <= 1000) { return problem is :deadline_out_of_range }
  problem is :too_soon(_, round) and round == deadline and not can_be_level_by(round, nodes, links)
}

pub spec fn can_be_level_by(deadline: Int, nodes: [Node], links: [Link]) -> Bool {
  any other: Plan {
    other.rounds.size <= deadline and levels(other.rounds, nodes, links)
  }
}

// Whether the nodes and links could carry out these rounds, keep the reserves, and then be level.
pub spec fn levels(all: [List<Transfer>], nodes: [Node], links: [Link]) -> Bool {
  loads = nodes.map(node => node.load)
  is_level(held_after(loads, all), nodes, links)
    and keeps_reserves(all, nodes, links)
    and every at, round in all {
      is_allowed(round, held_after(loads, all[..at]), links)
        and every each in round { each.from != each.to }
    }
}

// Whether no node sends what it has to keep, and no reserve gives way further than it does in the
// ordinary plan.
pub spec fn keeps_reserves(all: [List<Transfer>], nodes: [Node], links: [Link]) -> Bool {
  loads = nodes.map(node => node.load)
  ends = held_after(loads, all)
  holds_reserves(ends, ordinary_reserves(nodes, links)) and every at, round in all {
    spares_reserves(round, held_after(loads, all[..at]), kept_until(ends, nodes))
  }
}

// What each node has to keep on its way to these loads. That's its reserve, unless it starts or
// ends with less.
pub spec fn kept_until(ends: [Int], nodes: [Node]) -> [Int] {
  require ends.size == nodes.size

  range_list(0, nodes.size).map(at => min(nodes[at].reserve, min(nodes[at].load, ends[at])))
}

// What each node keeps in the ordinary plan, if there is one.
pub spec fn ordinary_reserves(nodes: [Node], links: [Link]) -> [Int] {
  opaque

  claim result.size == nodes.size

  targets = ordinary_targets(nodes, links) else return nodes.map(_ => 0)
  kept_until(targets.loads, nodes)
}

spec fn ordinary_targets(nodes: [Node], links: [Link]) -> Loads? {
  opaque

  claim if result is some(targets) {
    is_level(targets.loads, nodes, links) and every node in 0..nodes.size {
      connected_sum(targets.loads, links, node) == connected_load(nodes, links, node)
    }
  }

  if max(nodes.size, links.size) <= Size.max_items() and plan(nodes, links) returns ordinary {
    return Loads { loads: ordinary.targets }
  }

  none
}

// Whether a node holds units that no node in its group has the capacity for.
spec fn is_stranded(nodes: [Node], links: [Link], at: Int) -> Bool {
  nodes.get(at) is some(node) and node.load != 0 and connected_capacity(nodes, links, at) == 0
}

// Whether each of these loads is less than one unit from its node's proportional share.
pub spec fn is_level(loads: [Int], nodes: [Node], links: [Link]) -> Bool {
  loads.size == nodes.size and every at, node in nodes {
    is_near_share(
      loads[at],
      node.capacity,
      connected_load(nodes, links, at),
      connected_capacity(nodes, links, at),
    )
  }
}

// Whether no node above 0 could end with more and still be level, and none below 0 with less.
internal spec fn is_rounded_by(
  heights: [Int],
  targets: [Int],
  nodes: [Node],
  links: [Link],
) -> Bool {
  heights.size == nodes.size and targets.size == nodes.size and every other: Loads {
    if is_level(other.loads, nodes, links) {
      every node, height in heights {
        (height <= 0 or other.loads[node] <= targets[node])
          and (height >= 0 or other.loads[node] >= targets[node])
      }
    }
  }
}

// Lets a claim speak of every list of loads.
internal spec data Loads { loads: List<Int> }

spec fn connected_sum(amounts: [Int], links: [Link], node: Int) -> Int {
  range_list(0, amounts.size).sum(i => if are_connected(links, i, node) { amounts[i] } else { 0 })
}

spec fn connected_load(nodes: [Node], links: [Link], node: Int) -> Int {
  range_list(0, nodes.size).sum(i => if are_connected(links, i, node) { nodes[i].load } else { 0 })
}

spec fn connected_capacity(nodes: [Node], links: [Link], node: Int) -> Int {
  range_list(0, nodes.size)
    .sum(i => if are_connected(links, i, node) { nodes[i].capacity } else { 0 })
}
