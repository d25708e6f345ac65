// Turns the flow over each link into rounds of transfers.

part proofs/rounds

import ./job {
  are_over_links, are_tidy, crossings, fits_links, gained, held_after, is_never_short,
  keeps_reserve, uses_links_once,
}
import ./network { Link, are_valid_links, joins }
import ./regions { is_closed, one_move_loses_height, total_height }
import ./routing { Flow, Routing, net_inflow, runs_downhill }
import ./slopes { Height, is_gentle }
import ./urgency { urgencies }

// Some units to send over a link, which is known by its position in the caller's list.
pub data Transfer { link: Size, from: Size, to: Size, amount: Int }

// Gives the rounds one at a time, since there may be far more of them than fit in memory.
pub type Rounds {
  pub readonly links: List<Link>,
  pub readonly loads: List<Int>,  // What each node holds after the rounds that have been given.
  pub readonly targets: List<Int>,
  pub readonly reserves: List<Int>,  // What each node keeps throughout.
  flows: List<Flow>,  // What has still to cross each link.
  outlets: List<List<Size>>,  // The links on which each node still has to send, most urgent last.
  ready: List<Size>,  // Only these nodes may be able to send, so a round needn't look at others.
  timetable: Deque<List<Transfer>>,  // The rounds to come for groups that a deadline has hurried.
  heights: ProofOnly<List<Height>>,
  is_timed: ProofOnly<List<Bool>>,  // Whether each node is in such a group, or a stopped one.
  flow_ends: ProofOnly<List<Int>>,  // The loads that the flows alone would leave.
}
  claim @heights.size == @loads.size and runs_downhill(@flows, @links, @heights)
  claim (every load in @loads { load >= 0 }) and @loads.sum() <= Int.max_value()
  claim holds_reserves(@loads, @reserves) and holds_reserves(@flow_ends, @reserves)
  claim holds_reserves(@targets, @reserves)
  claim is_gentle(@heights, @links)
  claim leads_to(@flows, @loads, @flow_ends) and @targets.size == @loads.size
  claim leaves_alone(@flows, @is_timed)
  claim is_timetable(@timetable.items(), @is_timed, @loads, @reserves, @links)
  claim @targets == held_after(@flow_ends, @timetable.items())
  claim holds_own_links(@outlets, @flows)
  claim has_every_sender(@ready, @loads, @reserves, @outlets)
  claim every link, flow in @flows { @outlets[flow.from].count_of(link) == min(flow.amount, 1) }

// Returns the rounds that carry out a routing. Each sends all that the loads, reserves and limits
// allow.
pub fn schedule(
  take links: List<Link>,
  take loads: List<Int>,
  reserves: [Int],
  take targets: List<Int>,
  routing: Routing,
) -> Rounds {
  proved require routing.heights.size == loads.size,
    runs_downhill(routing.flows, links, routing.heights)
  proved require leads_to(routing.flows, loads, targets), every load in loads { load >= 0 }
  proved require loads.sum() <= Int.max_value(), is_gentle(routing.heights, links)
  proved require are_valid_links(links, loads.size), holds_reserves(loads, reserves)
  claim never panics
  claim terminates
  claim result.links == old links and result.loads == old loads and result.targets == old targets
  claim result.slope() == routing.heights and result.is_ordinary() and result.keeps(reserves)

  Rounds {
    outlets: list_outlets(routing.flows, urgencies(links, routing), loads.size),
    ready: List.filled_by(loads.size, node => Size(node)),
    reserves: up_to_targets(reserves, targets),
    flows: routing.flows,
    timetable: Deque<List<Transfer>>(),
    heights: proof_only(routing.heights),
    is_timed: proof_only(loads.map(_ => false)),
    flow_ends: proof_only(targets),
    links,
    loads,
    targets,
  }
}

// A reserve gives way as far as its node's target, or the node could never be level.
fn up_to_targets(reserves: [Int], targets: [Int]) -> List<Int> {
  proved require reserves.size == targets.size
  claim never panics

  List.filled_by(targets.size, node => min(reserves[node], targets[node]))
}

fn list_outlets(flows: [Flow], link_urgencies: [i128], node_count: Size) -> List<List<Size>> {
  proved require every flow in flows { flow.from < node_count and flow.amount >= 0 }
  proved require link_urgencies.size == flows.size
  claim never panics
  claim result.size == node_count and holds_own_links(result, flows)
  claim every link, flow in flows { result[flow.from].count_of(link) == min(flow.amount, 1) }

  var outlets = List.filled(node_count, List<Size>())
  for at, flow in flows {
    invariant every link, each in flows {
      outlets[each.from].count_of(link) == if link < at { min(each.amount, 1) } else { 0 }
    }

    if flow.amount > 0 { outlets[flow.from].push(at) }
  }

  for node in 0..node_count {
    invariant outlets.size == node_count and holds_own_links(outlets, flows)

    sort_by_urgency(edit outlets[node], link_urgencies)
  }

  outlets
}

fn sort_by_urgency(edit links: [Size], link_urgencies: [i128]) {
  proved require every link in links { link < link_urgencies.size }
  claim never panics
  claim is_permutation(links, old links) and every link in links { (old links).has(link) }

  links.sort_by(link => link_urgencies[link])
}

pub Rounds is Iterator {
  // Returns the next round's transfers, or none once every node is at its target.
  fn next(edit self) -> List<Transfer>? {
    claim never panics
    claim terminates
    claim @links == old @links and @targets == old @targets and @reserves == old @reserves
    claim if result is none { @loads == old @loads and @loads == @targets }
    claim if result is some(round) {
      round.size > 0
        and is_allowed(round, old @loads, @links)
        and spares_reserves(round, old @loads, @reserves)
        and @units_left() < (old self).units_left()
    }

    claim if result is some(round) {
      every node, load in @loads {
        load == (old @loads)[node] - sent(round, node) + received(round, node)
      }
    }

    claim @loads.size == old @loads.size and @loads.sum() == old @loads.sum()
    claim @slope() == (old self).slope()
    claim if result is none { @units_left() == 0 and (old self).units_left() == 0 }
    claim if result is some(round) {
      @units_left() == (old self).units_left() - units_in(round)
        and are_over_links(round, @links)
        and uses_links_once(round, @links)
    }

    claim @timed_nodes() == (old self).timed_nodes()
    claim @timed_rounds().size == max((old self).timed_rounds().size - 1, 0)
    claim if result is some(round) and (old self).timed_rounds().size == 0 {
      carries_out(round, (old self).unsent(), @unsent())
        and sends_all_it_can(round, (old self).unsent(), old @loads, @reserves, @links)
    }

    spec before = @loads
    flowing = @send_flows()
    spec between = @loads
    timed = @send_timed()
    proof rounds_join(flowing, timed, @is_timed, before, between, @reserves, @links)
    prove timed.size > 0 or flowing + timed == flowing
    round = flowing + timed
    if round.is_empty() { none } else { round }
  }
}

// Returns the round that would follow so many more, if there's one. It takes the plan, so that a
// caller who is done with it doesn't pay for a copy.
internal fn Rounds.round_after(take self, count: Int) -> List<Transfer>? {
  spec first = old self

  proved require @timed_rounds().size <= count
  claim never panics
  claim terminates
  claim (result is none) == (first.after(count).units_left() == 0)
  claim if result is some(round) {
    round.size > 0 and every each in round { first.timed_nodes().get(each.from) == false }
  }

  var ahead = self
  for done in 0..count {
    invariant identical(ahead, first.after(done)) and ahead.timed_nodes() == first.timed_nodes()
    invariant ahead.timed_rounds().size <= count - done

    ahead = ahead.advanced()
  }

  ahead.next()
}

// Whether more has still to flow over a link than it could carry in so many rounds.
internal fn Rounds.overloads(self, link: Size, count: Int) -> Bool {
  proved require link < @links.size
  claim never panics

  @flows[link].amount > i128(@links[link].limit) * count
}

// Skips a round. Unlike `next`, this can be called by a claim.
internal fn Rounds.advanced(take self) -> Rounds {
  claim never panics
  claim terminates

  _ = @next()
  self
}

// Has some whole groups follow a timetable, in place of all that they were to do.
internal fn Rounds.follow(
  edit self,
  take timetable: List<List<Transfer>>,
  is_timed: [Bool],
  reserves: [Int],
) {
  proved require is_timetable(timetable, is_timed, @loads, reserves, @links)
  proved require holds_reserves(@loads, reserves), @keeps(reserves)
  proved require every node, was_timed in @timed_nodes() { not was_timed or is_timed[node] }
  claim never panics
  claim terminates
  claim @links == old @links and @loads == old @loads and @slope() == (old self).slope()
  claim @timed_rounds() == old timetable and @timed_nodes() == is_timed and @keeps(reserves)
  claim every node, target in @targets {
    target
      == if is_timed[node] {
        @loads[node] + gained(old timetable, node)
      } else {
        (old @targets)[node]
      }
  }

  @stop(is_timed)
  var ends = copy @loads
  for at, round in timetable {
    invariant ends == held_after(@loads, timetable[..at])
    invariant (every load in ends { load >= 0 }) and ends.sum() == @loads.sum()

    carry_out(edit ends, round)
  }

  @targets =
    List.filled_by(ends.size, node => if is_timed[node] { ends[node] } else { @targets[node] })
  @reserves = up_to_targets(reserves, @targets)
  proof others_are_idle(timetable, is_timed, @links)
  proof reserves_give_way(timetable, is_timed, @loads, reserves, @reserves, @links)
  @timetable = Deque.of(timetable)
}

// Cancels all that some whole groups were to do, so that they end with the loads they have.
internal fn Rounds.stop(edit self, is_stopped: [Bool]) {
  proved require is_stopped.size == @loads.size, is_closed(is_stopped, @links)
  proved require every node, was_timed in @timed_nodes() { not was_timed or is_stopped[node] }
  claim never panics
  claim terminates
  claim @links == old @links and @loads == old @loads and @slope() == (old self).slope()
  claim @timed_rounds().size == 0 and @timed_nodes() == is_stopped and @reserves == old @reserves
  claim every node, target in @targets {
    target == if is_stopped[node] { @loads[node] } else { (old @targets)[node] }
  }

  spec before = self
  @targets = List.filled_by(@loads.size, node => {
    if is_stopped[node] { @loads[node] } else { @targets[node] }
  })

  @outlets = List.filled_by(@loads.size, node => {
    if is_stopped[node] { List<Size>() } else { @outlets[node] }
  })

  @flows = @flows.map(flow => if is_stopped[flow.from] { Flow { ..flow, amount: 0 } } else { flow })
  @timetable = Deque<List<Transfer>>()
  @is_timed = proof_only(is_stopped)
  @flow_ends = proof_only(@targets)
  proof flows_are_stopped(before, @flows, is_stopped)
  proof others_are_idle(before.timed_rounds(), before.is_timed, @links)
}

// Takes the next round from the timetable.
fn Rounds.send_timed(edit self) -> List<Transfer> {
  claim never panics
  claim terminates
  claim @has_sent(result, old self) and @flows == old @flows
  claim every each in result { @is_timed[each.from] }
  claim (result.size == 0) == (old @timetable.size == 0)
    and @timetable.size == max(old @timetable.size - 1, 0)

  spec before = self
  round = @timetable.pop_front() else return []
  prove before.timed_rounds() == [round] + @timetable.items()
  proof timed_nodes_have_no_flows(before)
  proof first_round_is_allowed(before.timed_rounds(), @is_timed, @loads, @reserves, @links)
  carry_out(edit @loads, round)
  @flow_ends = proof_only(
    range_list(0, @loads.size).map(node => @flow_ends[node] + @loads[node] - before.loads[node])
  )
  proof timetable_goes_on(before, round, @timetable.items(), @loads, @flow_ends)
  round
}

fn carry_out(edit loads: [Int], round: [Transfer]) {
  proved require (every load in loads { load >= 0 }), loads.sum() <= Int.max_value()
  proved require every each in round { each.amount > 0 and max(each.from, each.to) < loads.size }
  proved require every node, load in loads { sent(round, node) <= load }
  claim never panics
  claim terminates
  claim is_after(loads, round, old loads)
  claim (every load in loads { load >= 0 }) and loads.sum() == old loads.sum()

  for at, transfer in round {
    invariant loads.sum() == old loads.sum() and is_after(loads, round[..at], old loads)
    invariant every node, load in loads { 0 <= sent(round[at..], node) <= load }

    loads[transfer.from] -= transfer.amount
    loads[transfer.to] += transfer.amount
  }
}

// Sends as much of each flow as the loads, reserves and limits allow.
fn Rounds.send_flows(edit self) -> List<Transfer> {
  claim never panics
  claim terminates
  claim @has_sent(result, old self) and identical(@timetable, old @timetable)
  claim every each in result { not @is_timed[each.from] }
  claim carries_out(result, old @flows, @flows)
  claim sends_all_it_can(result, old @flows, old @loads, @reserves, @links)
  claim result.size > 0 or (@loads == @flow_ends and @flows.sum(flow => flow.amount) == 0)

  spec before = self

  // All units leave before any arrive, so a relay only passes on what earlier rounds brought it.
  var round = List<Transfer>()
  while @ready.last() is some(from) {
    decreases (@flows.sum(flow => flow.amount), @ready.size)
    invariant @loads.size == before.loads.size and runs_downhill(@flows, @links, @heights)
    invariant holds_own_links(@outlets, @flows)
    invariant has_every_sender(@ready, @loads, @reserves, @outlets)
    invariant every node, load in @loads {
      load >= @reserves[node] and load == before.loads[node] - sent(round, node)
    }

    // Counting what's on its way, each node is still headed for its target.
    invariant every node, load in @loads {
      load + received(round, node) + net_inflow(@flows, node) == @flow_ends[node]
    }

    // A link is either waiting at its node or in this round, so it's never used twice.
    invariant every link, flow in @flows {
      @outlets[flow.from].count_of(link) + uses_of(round, link) == min(before.flows[link].amount, 1)
    }

    invariant every link in 0..@flows.size {
      carried(round, link) <= if uses_of(round, link) == 0 { 0 } else { @links[link].limit }
    }

    invariant every each in round { carried(round, each.link) == each.amount }

    invariant @loads.sum() + units_in(round) == before.loads.sum()
    invariant @flows.sum(flow => flow.amount) + units_in(round)
      == before.flows.sum(flow => flow.amount)
    invariant carries_out(round, before.flows, @flows)

    // A link only gets less than it could take if its node is down to its reserve.
    invariant every each in round {
      each.amount == min(@links[each.link].limit, before.flows[each.link].amount)
        or @loads[each.from] == @reserves[each.from]
    }

    if @loads[from] > @reserves[from] and @outlets[from].pop() is some(link) {
      amount = min(@loads[from] - @reserves[from], min(@links[link].limit, @flows[link].amount))
      @loads[from] -= amount
      @flows[link].amount -= amount
      round.push(Transfer { link, from, to: @flows[link].to, amount })
    } else {
      _ = @ready.pop()
    }
  }

  prove every link, flow in @flows {
    flow.amount == 0
      or carried(round, link) == @links[link].limit
      or @loads[flow.from] == @reserves[flow.from]
  } by {
    cases uses_of(round, link) == 0
  }

  prove sends_all_it_can(round, before.flows, before.loads, @reserves, @links)
  if round.is_empty() {
    proof never_stalls(@flows, @links, @heights, @loads, @reserves, @flow_ends)
    proof timetable_is_spared(before, round, @flows, @loads)
    return round
  }

  spec sent_off = @loads

  // Going backward puts each node's unfinished links back in the order that they had.
  for at, transfer in reverse round {
    invariant @loads.size == sent_off.size
    invariant holds_own_links(@outlets, @flows)
    invariant has_every_sender(@ready, @loads, @reserves, @outlets)
    invariant every node, load in @loads {
      load >= @reserves[node] and load == sent_off[node] + received(round[at..], node)
    }

    invariant every link, flow in @flows {
      flow.amount == 0 or @outlets[flow.from].count_of(link) + uses_of(round[..at], link) == 1
    }

    invariant @loads.sum() == sent_off.sum() + round[at..].sum(each => each.amount)

    // A node never holds more than the total, so this can't overflow.
    prove every load in @loads { load >= 0 }
    prove @loads[transfer.to] <= @loads.sum()
    prove @loads.sum() + transfer.amount <= before.loads.sum()
    @loads[transfer.to] += transfer.amount
    @ready.push(transfer.to)
    if @flows[transfer.link].amount > 0 {
      @outlets[transfer.from].push(transfer.link)
      @ready.push(transfer.from)
    }
  }

  proof timetable_is_spared(before, round, @flows, @loads)
  round
}

// Whether the nodes and links could carry out a round, with each transfer made at the same moment.
pub spec fn is_allowed(round: [Transfer], loads: [Int], links: [Link]) -> Bool {
  (every each in round {
    each.amount > 0 and each.link < links.size and joins(links[each.link], each.from, each.to)
  })
    and (every node, load in loads { sent(round, node) <= load })
    and every at, link in links { carried(round, at) <= max(link.limit, 0) }
}

// Whether each node only sends from what it held above its reserve when the round began.
pub spec fn spares_reserves(round: [Transfer], loads: [Int], reserves: [Int]) -> Bool {
  reserves.size == loads.size
    and every node, load in loads { sent(round, node) <= load - reserves[node] }
}

pub spec fn holds_reserves(loads: [Int], reserves: [Int]) -> Bool {
  reserves.size == loads.size and every node, load in loads { 0 <= reserves[node] <= load }
}

pub spec fn sent(round: [Transfer], node: Int) -> Int {
  round.sum(each => if each.from == node { each.amount } else { 0 })
}

pub spec fn received(round: [Transfer], node: Int) -> Int {
  round.sum(each => if each.to == node { each.amount } else { 0 })
}

pub spec fn carried(round: [Transfer], link: Int) -> Int {
  round.sum(each => if each.link == link { each.amount } else { 0 })
}

// How many more times a unit has to cross a link. Every round lowers it, so the rounds must end.
pub spec fn Rounds.units_left(self) -> Int {
  claim result >= 0

  @flows.sum(flow => flow.amount) + crossings(@timetable.items())
}

// What has still to cross each link.
internal spec fn Rounds.unsent(self) -> [Flow] {
  claim runs_downhill(result, @links, @slope())

  @flows
}

internal spec fn Rounds.timed_rounds(self) -> [List<Transfer>] { @timetable.items() }

internal spec fn Rounds.timed_nodes(self) -> [Bool] {
  claim result.size == @loads.size

  @is_timed
}

// Whether each node keeps this reserve, or its target if that's less.
internal spec fn Rounds.keeps(self, reserves: [Int]) -> Bool {
  reserves.size == @reserves.size
    and every node, kept in @reserves { kept == min(reserves[node], @targets[node]) }
}

// Whether no group has been hurried.
internal spec fn Rounds.is_ordinary(self) -> Bool {
  @timed_rounds().size == 0 and every is_timed in @timed_nodes() { not is_timed }
}

// What's left after so many more rounds.
internal spec fn Rounds.after(self, count: Int) -> Rounds {
  decreases count

  if count <= 0 { self } else { @after(count - 1).advanced() }
}

// A height for each node, such that units only go downhill.
internal spec fn Rounds.slope(self) -> [Int] { @heights }

// Whether a round follows the flows, with at most one transfer for each, and leaves the rest.
pub spec fn carries_out(round: [Transfer], before: [Flow], after: [Flow]) -> Bool {
  after.size == before.size
    and (every each in round {
      each.link < before.size
        and 0 < each.amount <= before[each.link].amount
        and each.from == before[each.link].from
        and each.to == before[each.link].to
    })
    and every link, flow in before {
      uses_of(round, link) <= 1
        and after[link].from == flow.from
        and after[link].to == flow.to
        and after[link].amount == flow.amount - carried(round, link)
    }
}

// Whether each flow that a round leaves unfinished has been held up.
pub spec fn sends_all_it_can(
  round: [Transfer],
  flows: [Flow],
  loads: [Int],
  reserves: [Int],
  links: [Link],
) -> Bool {
  every link, flow in flows {
    carried(round, link) == flow.amount
      or is_held_up(round, link, flow.from, loads, reserves, links)
  }
}

// Whether a node couldn't have sent more over a link, as that was full or it sent all that it held
// above its reserve.
pub spec fn is_held_up(
  round: [Transfer],
  link: Int,
  from: Int,
  loads: [Int],
  reserves: [Int],
  links: [Link],
) -> Bool {
  (0 <= link < links.size and carried(round, link) == links[link].limit)
    or (0 <= from < min(loads.size, reserves.size)
      and sent(round, from) == loads[from] - reserves[from])
}

pub spec fn units_in(round: [Transfer]) -> Int { round.sum(each => each.amount) }

pub spec fn uses_of(round: [Transfer], link: Int) -> Int { round.count(each => each.link == link) }

// Whether finishing these flows would bring each node to its target.
pub spec fn leads_to(flows: [Flow], loads: [Int], targets: [Int]) -> Bool {
  targets.size == loads.size and every node, target in targets {
    target >= 0 and loads[node] + net_inflow(flows, node) == target
  }
}

spec fn holds_own_links(outlets: [List<Size>], flows: [Flow]) -> Bool {
  every node, links in outlets {
    every link in links {
      link < flows.size and flows[link].from == node and flows[link].amount > 0
    }
  }
}

spec fn has_every_sender(
  ready: [Size],
  loads: [Int],
  reserves: [Int],
  outlets: [List<Size>],
) -> Bool {
  outlets.size == loads.size
    and reserves.size == loads.size
    and (every node in ready { node < loads.size })
    and every node, load in loads {
      load == reserves[node] or outlets[node].size == 0 or ready.has(node)
    }
}

// If no node can send, then nothing is left to send. Otherwise the highest node that had something
// to send would have nothing more coming to it, and so would already hold all that it owed, on top
// of its reserve.
proof fn never_stalls(
  flows: [Flow],
  links: [Link],
  heights: [Height],
  loads: [Int],
  reserves: [Int],
  targets: [Int],
) {
  require heights.size == loads.size,
    runs_downhill(flows, links, heights),
    leads_to(flows, loads, targets)
  require flows.size <= Size.max_items(), holds_reserves(targets, reserves)
  require every flow in flows { flow.amount == 0 or loads[flow.from] == reserves[flow.from] }
  claim loads == targets and flows.sum(flow => flow.amount) == 0

  if flows.filter(flow => flow.amount > 0).max_by(flow => heights[flow.from]) is some(top) {
    // Anything that flowed into the top node would have to come from a higher one.
    prove every flow in flows { flow.amount == 0 or heights[flow.from] <= heights[top.from] }
    prove flows.sum(flow => if flow.to == top.from { flow.amount } else { 0 }) == 0
    prove flows.sum(flow => if flow.from == top.from { flow.amount } else { 0 }) > 0
  }
}
