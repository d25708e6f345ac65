// Why every plan is a flow through the unrolled network, and every such flow is a plan.

part of unrolled

spec fn stays(job: Job) -> [Link] {
  range_list(0, job.loads.size).map(node => Link { a: node, b: node, limit: Int.max_value() })
}

spec fn turned(links: [Link]) -> [Link] { links.map(link => Link { ..link, a: link.b, b: link.a }) }

spec fn moves_of(job: Job) -> [Link] { stays(job) + job.links + turned(job.links) }

// The number of the first node in the copy that follows so many rounds.
spec fn copy_start(job: Job, count: Int) -> Int {
  require 0 <= count <= latest_deadline
  claim 0 <= result <= latest_deadline * job.loads.size

  count * job.loads.size
}

// The links from one copy to the next.
spec fn layer(job: Job, round: Int) -> [Link] {
  require job.is_for_group(), 0 <= round < latest_deadline

  first = copy_start(job, round)
  moves_of(job).map(move => Link { ..move, a: first + move.a, b: first + job.loads.size + move.b })
}

spec fn layers(job: Job, count: Int) -> [Link] {
  require job.is_for_group(), 0 <= count <= latest_deadline
  decreases count
  claim result.size == count * moves_of(job).size
  claim every link in result {
    0 <= link.a < link.b < copy_start(job, count) + job.loads.size and link.limit >= 0
  }

  if count == 0 { [] } else { layers(job, count - 1) + layer(job, count - 1) }
}

spec fn paid_moves(job: Job, count: Int) -> [Bool] {
  require count >= 0
  decreases count
  claim result.size == count * moves_of(job).size

  if count == 0 {
    []
  } else {
    paid_moves(job, count - 1) + moves_of(job).map(move => move.a != move.b)
  }
}

spec fn pool_links(job: Job, count: Int) -> [Link] {
  require job.is_for_group(), 0 <= count <= latest_deadline

  last = copy_start(job, count)
  range_list(0, job.loads.size).map(node => Link {
    a: if job.reserves[node] > job.least[node] { node } else { last + node },
    b: last + job.loads.size,
    limit: job.room[node],
  })
}

spec fn is_unrolled(freight: Freight, job: Job, count: Int) -> Bool {
  job.is_for_group()
    and 0 <= count <= latest_deadline
    and freight.links == layers(job, count) + pool_links(job, count)
    and freight.is_paid == paid_moves(job, count) + job.loads.map(_ => false)
    and is_supply(freight.supply, job, copy_start(job, count))
}

// How much of each load is free to move, on the way to these ends.
spec fn free_part(job: Job, loads: [Int], ends: [Int]) -> [Int] {
  require job.is_valid(), loads.size == job.loads.size, ends.size == job.loads.size

  range_list(0, loads.size).map(node => loads[node] - min(job.reserves[node], ends[node]))
}

spec fn supplies(job: Job) -> [Int] {
  require job.is_valid()

  free_part(job, job.loads, job.least)
}

spec fn demands(job: Job) -> [Int] {
  require job.is_valid()

  free_part(job, job.least, job.least)
}

spec fn is_supply(supply: [Int], job: Job, last: Int) -> Bool {
  job.is_valid()
    and last >= 0
    and supply.size == last + job.loads.size + 1
    and supply[supply.size - 1] == job.least.sum() - job.loads.sum()
    and every at in 0..supply.size - 1 {
      supply[at] == (supplies(job).get(at) else 0) - (demands(job).get(at - last) else 0)
    }
}

proof fn unrolled_is_valid(freight: Freight, job: Job, count: Int) {
  require is_unrolled(freight, job, count)
  claim freight.is_valid()

  supply_adds_up(freight.supply, job, copy_start(job, count), freight.supply.size - 1)
  prove supplies(job).sum() <= job.loads.sum()
}

proof fn supply_adds_up(supply: [Int], job: Job, last: Int, count: Int) {
  spec given = supplies(job)[..min(count, job.loads.size)].sum()

  require job.is_valid(), is_supply(supply, job, last), 0 <= count < supply.size
  decreases count

  claim supply[..count].sum() == given - demands(job)[..max(count - last, 0)].sum()
  claim total_of(supply[..count]) <= given

  if count > 0 { supply_adds_up(supply, job, last, count - 1) }
}

proof fn links_join(links: [Link], flows: [Int], more_links: [Link], more: [Int], node: Int) {
  require flows.size == links.size, more.size == more_links.size
  decreases more.size
  claim at_a(links + more_links, flows + more, node)
    == at_a(links, flows, node) + at_a(more_links, more, node)
  claim at_b(links + more_links, flows + more, node)
    == at_b(links, flows, node) + at_b(more_links, more, node)

  if more.size > 0 {
    links_join(links, flows, more_links[..more.size - 1], more[..more.size - 1], node)
  }
}

proof fn costs_join(flows: [Int], is_paid: [Bool], more: [Int], is_more_paid: [Bool]) {
  require flows.size == is_paid.size, more.size == is_more_paid.size
  decreases more.size
  claim sum_inside(flows + more, is_paid + is_more_paid)
    == sum_inside(flows, is_paid) + sum_inside(more, is_more_paid)

  if more.size > 0 {
    costs_join(flows, is_paid, more[..more.size - 1], is_more_paid[..more.size - 1])
  }
}

// How many units make each move in one round.
spec data Moves { staying: List<Int>, out: List<Int>, back: List<Int> }

spec fn Moves.amounts(self) -> [Int] { @staying + @out + @back }

spec fn Moves.fit(self, job: Job) -> Bool {
  @staying.size == job.loads.size
    and (every amount in @staying { 0 <= amount <= Int.max_value() })
    and are_within_limits(@out, job.links)
    and are_within_limits(@back, job.links)
}

// What a node has to hold before these moves.
spec fn Moves.before(self, job: Job, node: Int) -> Int {
  require @fit(job)

  staying = @staying.get(node) else return 0
  staying + at_a(job.links, @out, node) + at_b(job.links, @back, node)
}

spec fn Moves.after(self, job: Job, node: Int) -> Int {
  require @fit(job)

  staying = @staying.get(node) else return 0
  staying + at_b(job.links, @out, node) + at_a(job.links, @back, node)
}

proof fn only_one_counts(amounts: [Int], node: Int, count: Int) {
  require 0 <= count <= amounts.size
  claim range_list(0, count).sum(at => if at == node { amounts[at] } else { 0 })
    == if 0 <= node < count { amounts[node] } else { 0 }
}

proof fn moves_by_kind(job: Job, moves: Moves, node: Int) {
  require job.is_for_group(), moves.fit(job)
  claim at_a(moves_of(job), moves.amounts(), node) == moves.before(job, node)
  claim at_b(moves_of(job), moves.amounts(), node) == moves.after(job, node)

  links_join(stays(job), moves.staying, job.links, moves.out, node)
  links_join(stays(job) + job.links, moves.staying + moves.out, turned(job.links), moves.back, node)
  only_one_counts(moves.staying, node, job.loads.size)
  prove at_a(stays(job), moves.staying, node) == (moves.staying.get(node) else 0)
  prove at_b(stays(job), moves.staying, node) == (moves.staying.get(node) else 0)
  prove at_a(turned(job.links), moves.back, node) == at_b(job.links, moves.back, node)
}

// What a node of the unrolled network gains from the flows for so many rounds.
spec fn gain_at(job: Job, count: Int, flows: [Int], at: Int) -> Int {
  opaque

  require job.is_for_group(), 0 <= count <= latest_deadline, flows.size == layers(job, count).size

  at_b(layers(job, count), flows, at) - at_a(layers(job, count), flows, at)
}

proof fn layer_passes_on(job: Job, count: Int, flows: [Int], moves: Moves, at: Int) {
  spec node = at - copy_start(job, count)

  require job.is_for_group(), 0 <= count < latest_deadline
  require flows.size == layers(job, count).size, moves.fit(job)

  claim gain_at(job, count + 1, flows + moves.amounts(), at)
    == if node < job.loads.size {
      gain_at(job, count, flows, at) - moves.before(job, node)
    } else {
      moves.after(job, node - job.loads.size)
    }

  links_join(layers(job, count), flows, layer(job, count), moves.amounts(), at)
  prove at_a(layer(job, count), moves.amounts(), at) == at_a(moves_of(job), moves.amounts(), node)
  prove at_b(layer(job, count), moves.amounts(), at)
    == at_b(moves_of(job), moves.amounts(), node - job.loads.size)
  moves_by_kind(job, moves, node)
  moves_by_kind(job, moves, node - job.loads.size)
  if node >= job.loads.size {
    prove at_a(layers(job, count), flows, at) == 0 and at_b(layers(job, count), flows, at) == 0
  }
}

proof fn layer_costs(job: Job, count: Int, flows: [Int], moves: Moves) {
  require job.is_for_group(), count >= 0, flows.size == paid_moves(job, count).size, moves.fit(job)
  claim sum_inside(flows + moves.amounts(), paid_moves(job, count + 1))
    == sum_inside(flows, paid_moves(job, count)) + moves.out.sum() + moves.back.sum()

  (free, paid) = (job.loads.map(_ => false), job.links.map(_ => true))
  prove moves_of(job).map(move => move.a != move.b) == free + paid + paid
  costs_join(flows, paid_moves(job, count), moves.amounts(), free + paid + paid)
  costs_join(moves.staying + moves.out, free + paid, moves.back, paid)
  costs_join(moves.staying, free, moves.out, paid)
  prove sum_inside(moves.staying, free) == 0
  prove sum_inside(moves.out, paid) == moves.out.sum()
}

// Whether flows for so many rounds bring all that starts in the first copy to the last, and leave
// these loads there.
spec fn brings(job: Job, count: Int, flows: [Int], start: [Int], loads: [Int]) -> Bool {
  job.is_for_group()
    and 0 <= count <= latest_deadline
    and are_within_limits(flows, layers(job, count))
    and start.size == job.loads.size
    and loads.size == job.loads.size
    and every at in 0..copy_start(job, count) + loads.size {
      (start.get(at) else 0) + gain_at(job, count, flows, at)
        == (loads.get(at - copy_start(job, count)) else 0)
    }
}

proof fn add_layer(
  job: Job,
  count: Int,
  flows: [Int],
  moves: Moves,
  start: [Int],
  before: [Int],
  after: [Int],
) {
  require brings(job, count, flows, start, before), count < latest_deadline
  require moves.fit(job), after.size == before.size
  require every node, load in before {
    load == moves.before(job, node) and after[node] == moves.after(job, node)
  }

  claim brings(job, count + 1, flows + moves.amounts(), start, after)

  prove every at in 0..copy_start(job, count + 1) + after.size {
    (start.get(at) else 0) + gain_at(job, count + 1, flows + moves.amounts(), at)
      == (after.get(at - copy_start(job, count + 1)) else 0)
  } by {
    layer_passes_on(job, count, flows, moves, at)
  }
}

proof fn remove_layer(
  job: Job,
  count: Int,
  flows: [Int],
  moves: Moves,
  start: [Int],
  before: [Int],
  after: [Int],
) {
  require count >= 0, brings(job, count + 1, flows + moves.amounts(), start, after)
  require moves.fit(job), after.size == before.size
  require every node, load in before { load == moves.before(job, node) }
  claim brings(job, count, flows, start, before)
  claim every node, load in after { load == moves.after(job, node) } by {
    layer_passes_on(job, count, flows, moves, copy_start(job, count + 1) + node)
  }

  prove every at in 0..copy_start(job, count) + before.size {
    (start.get(at) else 0) + gain_at(job, count, flows, at)
      == (before.get(at - copy_start(job, count)) else 0)
  } by {
    layer_passes_on(job, count, flows, moves, at)
  }
}

proof fn pool_takes_the_rest(
  freight: Freight,
  job: Job,
  count: Int,
  flows: [Int],
  absorbed: [Int],
  ends: [Int],
  at: Int,
) {
  spec node = at - copy_start(job, count)

  require is_unrolled(freight, job, count), 0 <= at < freight.supply.size
  require flows.size == layers(job, count).size, absorbed.size == job.loads.size
  require job.may_end_with(ends), every i, load in ends { load == job.least[i] + absorbed[i] }

  claim freight.cost_of(flows + absorbed) == sum_inside(flows, paid_moves(job, count))
  claim freight.supply[at] + inflow(freight.links, flows + absorbed, at)
    == if node < absorbed.size {
      (free_part(job, job.loads, ends).get(at) else 0)
        + gain_at(job, count, flows, at)
        - (free_part(job, ends, ends).get(node) else 0)
    } else {
      job.least.sum() + absorbed.sum() - job.loads.sum()
    }

  costs_join(flows, paid_moves(job, count), absorbed, job.loads.map(_ => false))
  prove sum_inside(absorbed, job.loads.map(_ => false)) == 0
  inflow_by_ends(freight.links, flows + absorbed, at)
  links_join(layers(job, count), flows, pool_links(job, count), absorbed, at)

  // What's absorbed goes to the pool from either the first copy or the last.
  nodes = range_list(0, absorbed.size)
  early = nodes.map(i => if job.reserves[i] > job.least[i] { absorbed[i] } else { 0 })
  late = nodes.map(i => absorbed[i] - early[i])
  only_one_counts(early, at, absorbed.size)
  only_one_counts(late, node, absorbed.size)
  prove at_a(pool_links(job, count), absorbed, at)
    == nodes.sum(i => if i == at { early[i] } else { 0 })
      + nodes.sum(i => if i == node { late[i] } else { 0 })
  prove (supplies(job).get(at) else 0) - (early.get(at) else 0)
    == (free_part(job, job.loads, ends).get(at) else 0)
  prove (demands(job).get(node) else 0) + (late.get(node) else 0)
    == (free_part(job, ends, ends).get(node) else 0)
  prove at_b(pool_links(job, count), absorbed, at)
    == if node < absorbed.size { 0 } else { absorbed.sum() }
}

// From a plan to a flow.

spec fn moves_in(round: [Transfer], links: [Link], loads: [Int]) -> Moves {
  Moves {
    staying: range_list(0, loads.size).map(node => loads[node] - sent(round, node)),
    out: forward(round, links),
    back: backward(round, links),
  }
}

spec fn flows_of(job: Job, start: [Int], rounds: [List<Transfer>]) -> [Int] {
  last = rounds.last() else return []
  earlier = rounds[..rounds.size - 1]
  flows_of(job, start, earlier) + moves_in(last, job.links, held_after(start, earlier)).amounts()
}

proof fn round_is_moves(job: Job, round: [Transfer], loads: [Int]) {
  spec moves = moves_in(round, job.links, loads)

  require fits_links(round, job.links), loads.size == job.loads.size
  require every node, load in loads { sent(round, node) <= load <= Int.max_value() }

  claim moves.fit(job) and moves.out.sum() + moves.back.sum() == units_in(round)
  claim every node, load in loads {
    moves.before(job, node) == load
      and moves.after(job, node) == load + received(round, node) - sent(round, node)
  } by {
    round_by_links(round, job.links, node)
  }

  round_by_links(round, job.links, 0)
  prove every node in 0..loads.size { sent(round, node) >= 0 }
}

proof fn rounds_are_flows(job: Job, start: [Int], rounds: [List<Transfer>]) {
  require start.size == job.loads.size, start.sum() <= Int.max_value()
  require job.is_for_group(), rounds.size <= latest_deadline
  require every round in rounds { fits_links(round, job.links) }
  require every node, load in start { load >= 0 and is_never_short(rounds, node, load) }
  decreases rounds.size
  claim brings(job, rounds.size, flows_of(job, start, rounds), start, held_after(start, rounds))
  claim sum_inside(flows_of(job, start, rounds), paid_moves(job, rounds.size)) == crossings(rounds)

  if rounds.last() is some(last) {
    earlier = rounds[..rounds.size - 1]
    (before, after) = (held_after(start, earlier), held_after(start, rounds))
    prove every node, load in start {
      is_never_short(earlier, node, load)
        and sent(last, node) <= before[node]
        and after[node] == before[node] + received(last, node) - sent(last, node)
    }

    rounds_are_flows(job, start, earlier)
    loads_stay_in_range(earlier, job.links, start)
    round_is_moves(job, last, before)
    moves = moves_in(last, job.links, before)
    add_layer(job, earlier.size, flows_of(job, start, earlier), moves, start, before, after)
    layer_costs(job, earlier.size, flows_of(job, start, earlier), moves)
  }
}

spec fn delivery_of(job: Job, rounds: [List<Transfer>]) -> Delivery {
  require job.is_valid()

  start = free_part(job, job.loads, held_after(job.loads, rounds))
  Delivery { flows: flows_of(job, start, rounds) + absorbed_after(job, rounds) }
}

spec fn absorbed_after(job: Job, rounds: [List<Transfer>]) -> [Int] {
  require job.is_valid()

  range_list(0, job.loads.size)
    .map(node => job.loads[node] + gained(rounds, node) - job.least[node])
}

proof fn plan_is_delivery(freight: Freight, job: Job, rounds: [List<Transfer>]) {
  require is_unrolled(freight, job, rounds.size), job.is_done_by(rounds)
  claim freight.is_delivered_by(delivery_of(job, rounds).flows)
  claim freight.cost_of(delivery_of(job, rounds).flows) == crossings(rounds)

  ends = held_after(job.loads, rounds)
  start = free_part(job, job.loads, ends)
  (flows, absorbed) = (flows_of(job, start, rounds), absorbed_after(job, rounds))
  prove start.sum() <= job.loads.sum()
  rounds_are_flows(job, start, rounds)
  prove held_after(start, rounds) == free_part(job, ends, ends)
  loads_stay_in_range(rounds, job.links, job.loads)
  pool_takes_the_rest(freight, job, rounds.size, flows, absorbed, ends, 0)
  prove are_within_limits(absorbed, pool_links(job, rounds.size))
  prove every at, amount in freight.supply {
    amount + inflow(freight.links, flows + absorbed, at) == 0
  } by {
    pool_takes_the_rest(freight, job, rounds.size, flows, absorbed, ends, at)
  }
}

proof fn plans_are_deliveries(freight: Freight, job: Job, deadline: Int) {
  require is_unrolled(freight, job, deadline)
  claim every plan: Plan {
    if plan.rounds.size <= deadline and job.is_done_by(plan.rounds) {
      any delivery: Delivery {
        freight.is_delivered_by(delivery.flows)
          and freight.cost_of(delivery.flows) == crossings(plan.rounds)
      }
    }
  } by {
    padding_does_nothing(job, plan.rounds, deadline)
    plan_is_delivery(freight, job, padded(plan.rounds, deadline))
  }
}

// From a flow to a plan.

// What `round_of` gives for the first `count` links.
spec fn net_round(job: Job, amounts: [Int], count: Int) -> List<Transfer> {
  require job.is_for_group(), amounts.size == moves_of(job).size, 0 <= count <= job.links.size
  require every amount in amounts { 0 <= amount <= Int.max_value() }
  decreases count

  if count == 0 { return [] }
  (at, link) = (count - 1, job.links[count - 1])
  earlier = net_round(job, amounts, at)
  amount = amounts[job.loads.size + at] - amounts[job.loads.size + job.links.size + at]
  if amount > 0 {
    return earlier + [Transfer { link: at, from: link.a, to: link.b, amount }]
  }

  if amount == 0 { return earlier }
  earlier + [Transfer { link: at, from: link.b, to: link.a, amount: -amount }]
}

proof fn nets_each_link(job: Job, moves: Moves, count: Int) {
  spec round = net_round(job, moves.amounts(), count)

  require job.is_for_group(), moves.fit(job), 0 <= count <= job.links.size
  decreases count

  claim are_over_links(round, job.links)
  claim every at, link in job.links {
    net = if at < count { moves.out[at] - moves.back[at] } else { 0 }
    sent_over(round, at, link.a) == max(net, 0)
      and sent_over(round, at, link.b) == max(-net, 0)
      and uses_of(round, at) == Int(net != 0)
  }

  if count > 0 {
    nets_each_link(job, moves, count - 1)
    prove moves.amounts()[job.loads.size + count - 1] == moves.out[count - 1]
    prove moves.amounts()[job.loads.size + job.links.size + count - 1] == moves.back[count - 1]
  }
}

proof fn moves_are_round(job: Job, moves: Moves, round: [Transfer]) {
  require job.is_for_group(), moves.fit(job)
  require round == net_round(job, moves.amounts(), job.links.size)
  claim fits_links(round, job.links) and uses_links_once(round, job.links)
  claim units_in(round) <= moves.out.sum() + moves.back.sum()
  claim every node in 0..job.loads.size {
    sent(round, node) <= moves.before(job, node)
      and moves.after(job, node)
        == moves.before(job, node) + received(round, node) - sent(round, node)
  }

  nets_each_link(job, moves, job.links.size)
  round_by_links(round, job.links, 0)
  passing = range_list(0, job.links.size).map(at => min(moves.out[at], moves.back[at]))
  ends_add_up(job.links, moves.out, forward(round, job.links), passing, 0)
  ends_add_up(job.links, moves.back, backward(round, job.links), passing, 0)
  prove passing.sum() >= 0
  prove every node in 0..job.loads.size {
    sent(round, node) <= moves.before(job, node)
      and moves.after(job, node)
        == moves.before(job, node) + received(round, node) - sent(round, node)
  } by {
    round_by_links(round, job.links, node)
    ends_add_up(job.links, moves.out, forward(round, job.links), passing, node)
    ends_add_up(job.links, moves.back, backward(round, job.links), passing, node)
    prove at_a(job.links, passing, node) >= 0 and at_b(job.links, passing, node) >= 0
  }
}

// Where the flows for a round begin.
spec fn layer_start(job: Job, round: Int) -> Int { round * moves_of(job).size }

spec fn rounds_from(job: Job, flows: [Int], count: Int) -> [List<Transfer>] {
  require job.is_for_group(), count >= 0, layer_start(job, count) <= flows.size
  require every flow in flows { 0 <= flow <= Int.max_value() }
  decreases count
  claim result.size == count

  if count == 0 { return [] }
  amounts = flows[layer_start(job, count - 1)..layer_start(job, count)]
  rounds_from(job, flows, count - 1) + [net_round(job, amounts, job.links.size)]
}

spec fn split_moves(job: Job, amounts: [Int]) -> Moves {
  require amounts.size == moves_of(job).size

  (out, back) = (job.loads.size, job.loads.size + job.links.size)
  Moves { staying: amounts[..out], out: amounts[out..back], back: amounts[back..] }
}

proof fn last_layer_fits(job: Job, count: Int, flows: [Int], amounts: [Int]) {
  require job.is_for_group(), 0 <= count < latest_deadline, amounts.size == moves_of(job).size
  require are_within_limits(flows + amounts, layers(job, count + 1))
  claim split_moves(job, amounts).fit(job) and split_moves(job, amounts).amounts() == amounts

  prove flows.size == layers(job, count).size
}

proof fn flows_are_rounds(job: Job, flows: [Int], count: Int, start: [Int], after: [Int]) {
  spec used = flows[..layer_start(job, count)]
  spec rounds = rounds_from(job, flows, count)

  require count >= 0, layer_start(job, count) <= flows.size
  require every flow in flows { 0 <= flow <= Int.max_value() }
  require brings(job, count, flows[..layer_start(job, count)], start, after)
  decreases count

  claim every round in rounds {
    fits_links(round, job.links) and uses_links_once(round, job.links)
  }

  claim every node, load in start {
    is_never_short(rounds, node, load) and after[node] == load + gained(rounds, node)
  }

  claim crossings(rounds) <= sum_inside(used, paid_moves(job, count))

  if count > 0 {
    earlier = flows[..layer_start(job, count - 1)]
    amounts = flows[layer_start(job, count - 1)..layer_start(job, count)]
    prove used == earlier + amounts
    last_layer_fits(job, count - 1, earlier, amounts)
    moves = split_moves(job, amounts)
    before = range_list(0, after.size).map(node => moves.before(job, node))
    remove_layer(job, count - 1, earlier, moves, start, before, after)
    layer_costs(job, count - 1, earlier, moves)
    flows_are_rounds(job, flows, count - 1, start, before)
    moves_are_round(job, moves, rounds[count - 1])
    prove rounds[..count - 1] == rounds_from(job, flows, count - 1)
    prove every node, load in start {
      is_never_short(rounds, node, load) and after[node] == load + gained(rounds, node)
    }
  }
}

spec fn plan_from(job: Job, flows: [Int], count: Int) -> Plan {
  require job.is_for_group(), count >= 0, layer_start(job, count) <= flows.size
  require every flow in flows { 0 <= flow <= Int.max_value() }

  Plan { rounds: rounds_from(job, flows, count).filter(round => round.size > 0) }
}

proof fn delivery_ends_level(
  freight: Freight,
  job: Job,
  count: Int,
  flows: [Int],
  absorbed: [Int],
  ends: [Int],
) {
  spec start = free_part(job, job.loads, ends)
  spec finish = free_part(job, ends, ends)

  require is_unrolled(freight, job, count), freight.is_delivered_by(flows + absorbed)
  require absorbed.size == job.loads.size, ends.size == absorbed.size
  require every node, load in ends { load == job.least[node] + absorbed[node] }

  claim brings(job, count, flows, start, finish)
    and every node, amount in absorbed { 0 <= amount <= job.room[node] }

  prove every at in 0..copy_start(job, count) + ends.size {
    (start.get(at) else 0) + gain_at(job, count, flows, at)
      == (finish.get(at - copy_start(job, count)) else 0)
  } by {
    pool_takes_the_rest(freight, job, count, flows, absorbed, ends, at)
  }
}

proof fn delivery_is_plan(freight: Freight, job: Job, count: Int, flows: [Int]) {
  spec plan = plan_from(job, flows, count)

  require is_unrolled(freight, job, count), freight.is_delivered_by(flows)

  claim plan.rounds.size <= count
    and job.is_done_by(plan.rounds)
    and are_tidy(plan.rounds, job.links)
  claim crossings(plan.rounds) <= freight.cost_of(flows)

  (used, absorbed) = (flows[..layer_start(job, count)], flows[layer_start(job, count)..])
  ends = range_list(0, absorbed.size).map(node => job.least[node] + absorbed[node])
  delivery_ends_level(freight, job, count, used, absorbed, ends)
  pool_takes_the_rest(freight, job, count, used, absorbed, ends, 0)
  flows_are_rounds(job, flows, count, free_part(job, job.loads, ends), free_part(job, ends, ends))
  tidying_does_nothing(job, rounds_from(job, flows, count))
}

proof fn both_are_possible(freight: Freight, job: Job, deadline: Int) {
  require is_unrolled(freight, job, deadline)
  claim freight.has_delivery() == job.is_possible_by(deadline)

  plans_are_deliveries(freight, job, deadline)
  prove every delivery: Delivery {
    if freight.is_delivered_by(delivery.flows) { job.is_possible_by(deadline) }
  } by {
    delivery_is_plan(freight, job, deadline, delivery.flows)
  }
}
