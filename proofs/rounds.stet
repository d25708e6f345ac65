// Why the groups that follow a timetable and those that follow flows don't get in each other's way.

part of rounds

// Whether some whole groups could carry out these rounds by themselves.
pub spec fn is_timetable(
  rounds: [List<Transfer>],
  is_timed: [Bool],
  loads: [Int],
  reserves: [Int],
  links: [Link],
) -> Bool {
  opaque

  claim if result { is_timed.size == loads.size and crossings(rounds) >= 0 }

  is_timed.size == loads.size
    and reserves.size == loads.size
    and are_among(rounds, is_timed, links)
    and are_tidy(rounds, links)
    and every node, load in loads {
      not is_timed[node] or keeps_reserve(rounds, node, load, reserves[node])
    }
}

// Whether these rounds only use the links of some whole groups.
pub spec fn are_among(rounds: [List<Transfer>], is_inside: [Bool], links: [Link]) -> Bool {
  are_valid_links(links, is_inside.size) and is_closed(is_inside, links) and every round in rounds {
    fits_links(round, links) and every each in round { is_inside.get(each.from) == true }
  }
}

spec fn leaves_alone(flows: [Flow], is_timed: [Bool]) -> Bool {
  opaque

  every flow in flows { flow.amount == 0 or is_timed.get(flow.from) == false }
}

spec fn is_after(after: [Int], round: [Transfer], before: [Int]) -> Bool {
  after.size == before.size and every node, load in after {
    load == before[node] - sent(round, node) + received(round, node)
  }
}

// What's true of both the flows' part of a round and the timetable's.
spec fn Rounds.has_sent(self, round: [Transfer], before: Rounds) -> Bool {
  @links == before.links
    and @targets == before.targets
    and @reserves == before.reserves
    and @heights == before.heights
    and @is_timed == before.is_timed
    and keeps_the_rules(round, before.loads, @reserves, @links)
    and is_after(@loads, round, before.loads)
    and @loads.sum() == before.loads.sum()
    and @units_left() == before.units_left() - units_in(round)
}

spec fn keeps_the_rules(round: [Transfer], loads: [Int], reserves: [Int], links: [Link]) -> Bool {
  is_allowed(round, loads, links)
    and spares_reserves(round, loads, reserves)
    and are_over_links(round, links)
    and uses_links_once(round, links)
}

pub proof fn others_are_idle(rounds: [List<Transfer>], is_inside: [Bool], links: [Link]) {
  require are_among(rounds, is_inside, links)
  claim every node, inside in is_inside { inside or gained(rounds, node) == 0 }
}

proof fn rounds_join(
  flowing: [Transfer],
  timed: [Transfer],
  is_timed: [Bool],
  before: [Int],
  between: [Int],
  reserves: [Int],
  links: [Link],
) {
  spec round = flowing + timed

  require is_timed.size == before.size,
    are_valid_links(links, before.size),
    is_closed(is_timed, links)
  require keeps_the_rules(flowing, before, reserves, links),
    every each in flowing { not is_timed[each.from] }
  require keeps_the_rules(timed, between, reserves, links),
    every each in timed { is_timed[each.from] }
  require is_after(between, flowing, before)

  claim keeps_the_rules(round, before, reserves, links)
  claim units_in(round) == units_in(flowing) + units_in(timed)
    and (round.size == 0 or units_in(round) > 0)

  prove every node, inside in is_timed {
    if inside {
      sent(flowing, node) == 0 and received(flowing, node) == 0
    } else {
      sent(timed, node) == 0
    }
  }
}

proof fn timetable_is_spared(before: Rounds, round: [Transfer], flows: [Flow], loads: [Int]) {
  require carries_out(round, before.flows, flows), is_after(loads, round, before.loads)
  claim leaves_alone(flows, before.is_timed) and are_over_links(round, before.links)
  claim every each in round { not before.is_timed[each.from] }
  claim is_timetable(
    before.timetable.items(),
    before.is_timed,
    loads,
    before.reserves,
    before.links,
  )
}

proof fn first_round_is_allowed(
  rounds: [List<Transfer>],
  is_timed: [Bool],
  loads: [Int],
  reserves: [Int],
  links: [Link],
) {
  require is_timetable(rounds, is_timed, loads, reserves, links), rounds.size > 0
  require holds_reserves(loads, reserves)
  require every node, load in loads {
    not is_timed[node] or reserves[node] <= load + gained(rounds, node)
  }

  claim keeps_the_rules(rounds[0], loads, reserves, links) and rounds[0].size > 0
  claim every each in rounds[0] { max(each.from, each.to) < loads.size and is_timed[each.from] }
}

proof fn reserves_give_way(
  rounds: [List<Transfer>],
  is_timed: [Bool],
  loads: [Int],
  reserves: [Int],
  kept: [Int],
  links: [Link],
) {
  require is_timetable(rounds, is_timed, loads, reserves, links)
  require reserves.size == loads.size, kept.size == loads.size
  require every node, load in loads {
    not is_timed[node] or kept[node] == min(reserves[node], load + gained(rounds, node))
  }

  claim is_timetable(rounds, is_timed, loads, kept, links)
}

proof fn timed_nodes_have_no_flows(rounds: Rounds) {
  claim every node, load in rounds.loads {
    not rounds.is_timed[node] or rounds.flow_ends[node] == load
  }
}

proof fn first_round_counts(round: List<Transfer>, rest: [List<Transfer>], node: Int, load: Int) {
  spec change = received(round, node) - sent(round, node)

  claim gained([round] + rest, node) == change + gained(rest, node)
  claim if is_never_short([round] + rest, node, load) { is_never_short(rest, node, load + change) }
}

proof fn timetable_goes_on(
  before: Rounds,
  round: List<Transfer>,
  rest: [List<Transfer>],
  loads: [Int],
  flow_ends: [Int],
) {
  require before.timetable.items() == [round] + rest, is_after(loads, round, before.loads)
  require is_after(flow_ends, round, before.flow_ends), holds_reserves(loads, before.reserves)
  claim is_timetable(rest, before.is_timed, loads, before.reserves, before.links)
  claim before.targets == held_after(flow_ends, rest) and leads_to(before.flows, loads, flow_ends)
  claim has_every_sender(before.ready, loads, before.reserves, before.outlets)
  claim holds_reserves(flow_ends, before.reserves)
  claim crossings(before.timetable.items()) == units_in(round) + crossings(rest)

  is_timed = before.timed_nodes()
  timed_nodes_have_no_flows(before)
  prove are_among([round] + rest, is_timed, before.links) and are_tidy([round] + rest, before.links)
  prove every each in round { is_timed[each.from] and is_timed[each.to] }
  prove every flow in before.flows {
    flow.amount == 0 or not (is_timed[flow.from] or is_timed[flow.to])
  }

  prove every node, inside in is_timed { not inside or before.outlets[node].first() is none }
  prove every node, load in loads {
    (not is_timed[node] or keeps_reserve(rest, node, load, before.reserves[node]))
      and before.targets[node] == flow_ends[node] + gained(rest, node)
  } by {
    first_round_counts(round, rest, node, before.loads[node] - before.reserves[node])
  }
}

proof fn flows_are_stopped(before: Rounds, flows: [Flow], is_timed: [Bool]) {
  require is_timed.size == before.loads.size, is_closed(is_timed, before.links)
  require flows
    == before.flows.map(flow => if is_timed[flow.from] { Flow { ..flow, amount: 0 } } else { flow })
  claim leaves_alone(flows, is_timed)
  claim every node, inside in is_timed {
    net_inflow(flows, node) == if inside { 0 } else { net_inflow(before.flows, node) }
  }

  prove every flow in before.flows { flow.amount == 0 or is_timed[flow.from] == is_timed[flow.to] }
}

// How many of a round's crossings begin in a region.
pub spec fn units_from(round: [Transfer], is_inside: [Bool]) -> Int {
  round.sum(each => if is_inside.get(each.from) == true { each.amount } else { 0 })
}

pub spec fn crossings_from(rounds: [List<Transfer>], is_inside: [Bool]) -> Int {
  rounds.sum(round => units_from(round, is_inside))
}

// The groups that weren't hurried still need all of their crossings. That's shown as it is in
// crossings.stet, with the other groups put at a height of 0.
internal proof fn flows_are_needed(rounds: Rounds, other: [List<Transfer>]) {
  spec ends = held_after(rounds.loads, other)

  require every round in other { are_over_links(round, rounds.links) }
  require every node, height in rounds.slope() {
    rounds.timed_nodes()[node] or ends[node] * height <= rounds.targets[node] * height
  }

  claim rounds.units_left() - crossings(rounds.timed_rounds())
    <= crossings(other) - crossings_from(other, rounds.timed_nodes())

  is_timed = rounds.timed_nodes()
  heights =
    range_list(0, is_timed.size).map(node => if is_timed[node] { 0 } else { rounds.slope()[node] })
  others_are_idle(rounds.timed_rounds(), is_timed, rounds.links)
  flows_lose_height(rounds.flows, rounds.loads, rounds.flow_ends, heights)
  rounds_lose_height(other, rounds.loads, heights, is_timed, rounds.links)
  prove every node, height in heights { ends[node] * height <= rounds.flow_ends[node] * height }
}

proof fn flows_lose_height(flows: [Flow], loads: [Int], ends: [Int], heights: [Int]) {
  require loads.size == heights.size, ends.size == heights.size
  require every node, load in ends { load == loads[node] + net_inflow(flows, node) }
  require every flow in flows {
    max(flow.from, flow.to) < heights.size
      and (flow.amount == 0 or (flow.amount > 0 and heights[flow.from] == heights[flow.to] + 1))
  }

  decreases flows.size

  claim flows.sum(flow => flow.amount) == total_height(loads, heights) - total_height(ends, heights)

  if flows.last() is some(last) {
    earlier = flows[..flows.size - 1]
    between = range_list(0, loads.size).map(node => loads[node] + net_inflow(earlier, node))
    flows_lose_height(earlier, loads, between, heights)
    one_move_loses_height(between, ends, heights, last.from, last.to, last.amount)
  } else {
    prove ends == loads
  }
}

spec fn is_flat_inside(heights: [Int], is_inside: [Bool], links: [Link]) -> Bool {
  is_inside.size == heights.size
    and are_valid_links(links, heights.size)
    and is_gentle(heights, links)
    and is_closed(is_inside, links)
    and every node, inside in is_inside { not inside or heights[node] == 0 }
}

proof fn rounds_lose_height(
  rounds: [List<Transfer>],
  loads: [Int],
  heights: [Int],
  is_inside: [Bool],
  links: [Link],
) {
  require loads.size == heights.size, is_flat_inside(heights, is_inside, links)
  require every round in rounds { are_over_links(round, links) }
  decreases rounds.size
  claim total_height(loads, heights) - total_height(held_after(loads, rounds), heights)
    <= crossings(rounds) - crossings_from(rounds, is_inside)

  if rounds.last() is some(last) {
    earlier = rounds[..rounds.size - 1]
    rounds_lose_height(earlier, loads, heights, is_inside, links)
    (before, after) = (held_after(loads, earlier), held_after(loads, rounds))
    round_loses_height(last, before, after, heights, is_inside, links)
  }
}

proof fn round_loses_height(
  round: [Transfer],
  before: [Int],
  after: [Int],
  heights: [Int],
  is_inside: [Bool],
  links: [Link],
) {
  require before.size == heights.size, is_flat_inside(heights, is_inside, links)
  require are_over_links(round, links), is_after(after, round, before)
  decreases round.size
  claim total_height(before, heights) - total_height(after, heights)
    <= units_in(round) - units_from(round, is_inside)

  if round.last() is some(last) {
    earlier = round[..round.size - 1]
    between = range_list(0, before.size)
      .map(node => before[node] - sent(earlier, node) + received(earlier, node))
    round_loses_height(earlier, before, between, heights, is_inside, links)
    one_move_loses_height(between, after, heights, last.from, last.to, last.amount)
  }
}
