// Moves as much surplus as it can to deficits, within a capacity for each direction of each link.
// This is the push-relabel method for maximum flow, and trees.stet takes over where that's slow.
// It's here, and not taken from the graph library, because amounts need 64 bits, and routing has to
// resume a flow after changing its capacities.

part trees, proofs/pipes, proofs/draining

import ./network { Link, are_valid_links, joins }

// One direction of an open link.
pub data Arc {
  to: Size,
  twin: Size,     // The position of the arc that goes the other way.
  flow: Int = 0,  // This is always the negative of the twin's flow.
  capacity: Int = 0,
}

pub type Pipes {
  arcs: List<Arc>,
  starts: List<Size>,  // A node's arcs begin here, and end where the next node's begin.
  forward_arcs: List<Size?>,  // Each open link's arc from a to b.
  pub readonly surplus: List<Int>,  // What each node has left to give. A deficit is negative.

  // The same network, link by link, as other modules' proofs see it.
  pub readonly links: ProofOnly<List<Link>>,
  pub readonly supply: ProofOnly<List<Int>>,  // Each node's surplus before anything flowed.
  pub readonly flows: ProofOnly<List<Int>>,
  pub readonly capacities: ProofOnly<List<(Int, Int)>>,  // From a to b, and from b to a.
  layout: ProofOnly<Layout>,
}
  claim are_valid_links(@links, @surplus.size) and @supply.size == @surplus.size
  claim fits(@flows, @links, @capacities)
  claim is_conserved(@surplus, @supply, @links, @flows)
  claim total_of(@surplus) <= total_of(@supply) <= Int.max_value()
  claim lack_of(@surplus) <= lack_of(@supply) <= Int.max_value()
  claim @starts.size == @surplus.size + 1 and is_laid_out(@layout, @links, @starts, @forward_arcs)
  claim arcs_agree(@arcs, @layout, @links, @flows, @capacities)

// A search for deficits. No node has a route to one that's shorter than its distance.
type Search {
  distances: List<Int>,
  next_arcs: List<Size>,  // A node's earlier arcs are of no use until its distance grows.
  queue: Deque<Size>,     // The nodes that may have a surplus to pass on.
}

const unreachable = Int.max_value()

// Most drains need no more searches than this, and anything but pushing would only slow them down.
const plain_searches = 8

const searches_per_pull = 4

// Trees need a few dozen searches. Only pushing is proved to finish, so it takes over again here.
const most_searches = 10_000

// How many binary digits an arc's room can have.
const widest = 63

// Every link starts with no flow and no capacity.
pub fn Pipes.new(links: [Link], take surplus: List<Int>) -> Pipes {
  proved require are_valid_links(links, surplus.size)
  proved require total_of(surplus) <= Int.max_value(), lack_of(surplus) <= Int.max_value()
  claim never panics
  claim result.links == links and result.supply == old surplus and result.surplus == old surplus
  claim every at in 0..links.size { result.flows[at] == 0 and result.capacities[at] == (0, 0) }

  starts = find_starts(links, surplus.size)
  var arcs = List.filled(starts[surplus.size], Arc { to: 0, twin: 0 }), ends = copy starts
  var forward_arcs = List<Size?>.filled(links.size, none)
  spec owners = owners_of(starts, surplus.size)
  spec var arc_links = range_list(0, arcs.size).map(_ => 0)
  for at, link in links {
    invariant arcs.size == owners.size and arc_links.size == owners.size
    invariant ends.size == starts.size and forward_arcs.size == links.size
    invariant every node in 0..surplus.size {
      ends[node] == starts[node] + degree(links[..at], node)
    }

    invariant every arc in arcs { arc.flow == 0 and arc.capacity == 0 }
    invariant every i, arc in arcs {
      if i < ends[owners[i]] {
        arc_links[i] < at
          and is_placed(i, arc.twin, owners, arc_links, links, forward_arcs)
          and owners[arc.twin] == arc.to
          and arcs[arc.twin].twin == i
          and arc.twin < ends[arc.to]
      }
    }

    invariant every l, each in links {
      if l < at and each.is_open() {
        forward_arcs[l] is some(i)
          and i < ends[each.a]
          and i < arcs.size
          and arc_links[i] == l
          and owners[i] == each.a
      } else {
        forward_arcs[l] is none
      }
    }

    if not link.is_open() { continue }
    prove degree(links[..at], link.a) < degree(links, link.a)
    prove degree(links[..at], link.b) < degree(links, link.b)
    (forward, backward) = (ends[link.a], ends[link.b])
    prove forward < arcs.size and owners[forward] == link.a
    prove backward < arcs.size and owners[backward] == link.b
    arcs[forward] = Arc { to: link.b, twin: backward }
    arcs[backward] = Arc { to: link.a, twin: forward }
    spec arc_links = arc_links.with_item_at(forward, at).with_item_at(backward, at)
    forward_arcs[at] = forward
    ends[link.a] += 1
    ends[link.b] += 1
  }

  prove every i in 0..arcs.size { i < ends[owners[i]] }
  Pipes {
    links: proof_only(links),
    supply: proof_only(surplus),
    flows: proof_only(links.map(_ => 0)),
    capacities: proof_only(links.map(_ => (0, 0))),
    layout: proof_only(Layout { owners, arc_links, twins: arcs.map(arc => Int(arc.twin)) }),
    arcs,
    starts,
    forward_arcs,
    surplus,
  }
}

// Returns where each node's arcs begin, and then where the last node's end.
fn find_starts(links: [Link], node_count: Size) -> List<Size> {
  proved require are_valid_links(links, node_count)
  claim never panics
  claim result.size == node_count + 1 and result[0] == 0
  claim every node in 0..node_count { result[node + 1] == result[node] + degree(links, node) }

  var starts = List.filled(node_count + 1, Size(0))
  for at, link in links {
    invariant starts.size == node_count + 1 and starts[0] == 0 and starts.sum() <= 2 * at
    invariant every node in 0..node_count { starts[node + 1] == degree(links[..at], node) }

    if not link.is_open() { continue }
    starts[link.a + 1] += 1
    starts[link.b + 1] += 1
  }

  spec degrees = starts
  for node in 0..node_count {
    invariant starts[node] == degrees[..=node].sum()
    invariant every i in 0..node_count {
      starts[i + 1] == degrees[i + 1] + if i < node { starts[i] } else { 0 }
    }

    starts[node + 1] += starts[node]
  }

  starts
}

pub fn Pipes.arcs_from(self, node: Size) -> [Arc] {
  proved require node < @surplus.size
  claim never panics
  claim result.size == @links_from(node).size and every i, at in @links_from(node) {
    0 <= at < @links.size
      and @links[at].is_open()
      and joins(@links[at], node, result[i].to)
      and (result[i].flow == 0) == (@flows[at] == 0)
  }

  @arcs[@starts[node]..@starts[node + 1]]
}

// Returns the net flow over a link, which is negative if it goes from b to a.
pub fn Pipes.flow(self, link: Size) -> Int {
  proved require link < @links.size
  claim never panics
  claim result == @flows[link]

  if @forward_arcs[link] is some(arc) { @arcs[arc].flow } else { 0 }
}

// Sets how much may flow from a to b, and from b to a. Both have to allow for what already does.
pub fn Pipes.set_capacities(edit self, link: Size, forward: Int, backward: Int) {
  proved require link < @links.size, -backward <= @flows[link] <= forward
  claim never panics
  claim @has_network_of(old self) and @flows == old @flows and @surplus == old @surplus
  claim @capacities
    == if @links[link].is_open() {
      (old @capacities).with_item_at(link, (forward, backward))
    } else {
      old @capacities
    }

  arc = @forward_arcs[link] else return
  @arcs[arc].capacity = forward
  @arcs[@arcs[arc].twin].capacity = backward
  @capacities = proof_only(@capacities.with_item_at(link, (forward, backward)))
}

pub fn Pipes.total_surplus(self) -> Int {
  claim never panics
  claim result == total_of(@surplus)

  @surplus.sum(amount => max(amount, 0))
}

// Moves surplus until what's left can't reach a deficit. That may be left at any node along its
// way, and so may a deficit. Returns whether each node is cut off from every deficit.
pub fn Pipes.drain(edit self) -> List<Bool> {
  claim never panics
  claim terminates
  claim @has_network_of(old self) and @capacities == old @capacities
  claim @is_blocked_at(result)

  spec var known = @surplus.map(_ => 0)
  var searches = 0
  loop {
    // Each search finds distances that are at least those with which the last one ended.
    invariant @are_distances(known)
    decreases (most_searches - searches, total_of(@surplus), effort_left(@surplus, known))

    var search = @start_search(proof_only(known))
    if search.queue.is_empty() {
      proof unreachable_is_blocked(self, search.distances)
      return search.distances.map(distance => distance == unreachable)
    }

    proof further_is_less_effort(@surplus, known, search.distances)
    left = @total_surplus()
    searches = min(searches + 1, most_searches)
    if plain_searches < searches < most_searches {
      @merge_trees(search)
      spec known = @surplus.map(_ => 0)
    } else {
      @follow(edit search)
      spec known = search.distances
    }

    if searches >= plain_searches
        and searches % searches_per_pull == 0
        and @total_surplus() < left {
      @sweep()
      @pull()
      spec known = @surplus.map(_ => 0)
    }
  }
}

// Passes each node's surplus on once, by every arc that leads to a node on a wider way to a
// deficit. Where two wide lanes are joined by narrow rungs, a search only fills the nearest rung.
// This takes a surplus along its own lane, and fills every rung that it passes.
fn Pipes.sweep(edit self) {
  claim never panics
  claim terminates
  claim @has_network_of(old self) and @capacities == old @capacities
  claim total_of(@surplus) <= total_of(old @surplus)

  order = @widest_first()
  var is_ahead = List.filled(@surplus.size, false)
  for node in order { is_ahead[node] = true }
  for node in reverse order {
    invariant total_of(@surplus) <= total_of(old @surplus)

    is_ahead[node] = false
    for at in @starts[node]..@starts[node + 1] {
      if @surplus[node] <= 0 { break }
      arc = @arcs[at]
      if is_ahead[arc.to] and arc.has_room() { @push(node, at, arc.fit(@surplus[node])) }
    }
  }
}

// Lists the deficits, and then the nodes that can reach one. The next is always one that has about
// the widest arc to those before it, and of those the one that was seen last.
fn Pipes.widest_first(self) -> List<Size> {
  claim never panics
  claim terminates
  claim every node in result { node < @surplus.size }

  var order = List<Size>(), is_listed = List.filled(@surplus.size, false)
  var by_width = List.filled(widest + 2, List<Size>()), width = widest + 1
  for node, amount in @surplus {
    invariant by_width.size == widest + 2 and are_nodes(by_width, @surplus.size)

    if amount < 0 { by_width[width].push(node) }
  }

  while width > 0 {
    invariant by_width.size == widest + 2 and are_nodes(by_width, @surplus.size)
    decreases (is_listed.count(each => not each), by_width.sum(nodes => nodes.size), width)

    node = by_width[width].pop() else {
      width -= 1
      continue
    }

    if is_listed[node] { continue }
    is_listed[node] = true
    order.push(node)
    for arc in @arcs_from(node) {
      inward = @arcs[arc.twin]
      if is_listed[arc.to] or not inward.has_room() { continue }
      digits = 64 - Int(u64(inward.fit(Int.max_value())).leading_zeros())
      by_width[digits].push(arc.to)
      width = max(width, digits)
    }
  }

  order
}

// Moves the deficits toward the surpluses, for one search. A surplus that's on its way past many
// deficits needs a new search for each of them, but they can merge and come to it as one.
fn Pipes.pull(edit self) {
  claim never panics
  claim terminates
  claim @has_network_of(old self) and @capacities == old @capacities
  claim total_of(@surplus) <= total_of(old @surplus)

  @mirror()
  @merge_trees(@start_search(proof_only(@surplus.map(_ => 0))))
  @mirror()
}

// Turns surpluses into deficits, and the other way round, and reverses every flow and capacity.
fn Pipes.mirror(edit self) {
  claim never panics
  claim @links == old @links and @starts == old @starts and identical(@layout, old @layout)
  claim @supply == negated(old @supply) and @surplus == negated(old @surplus)
  claim @capacities == (old @capacities).map(((forward, backward)) => (backward, forward))

  proof negating_swaps_totals(@supply)
  proof negating_swaps_totals(@surplus)
  proof negating_conserves(@surplus, @supply, @links, @flows)
  @arcs =
    @arcs.map(arc => Arc { ..arc, flow: @arcs[arc.twin].flow, capacity: @arcs[arc.twin].capacity })
  @surplus = @surplus.map(amount => -amount)
  @supply = proof_only(negated(@supply))
  @flows = proof_only(negated(@flows))
  @capacities = proof_only(@capacities.map(((forward, backward)) => (backward, forward)))
}

// Gives the queue's nodes their turns. Distances go stale as deficits fill, and starting again
// costs one pass over the network, so this stops after about that much work.
fn Pipes.follow(edit self, edit search: Search) {
  spec effort = effort_left(old @surplus, old search.distances)

  proved require @is_sound(search)
  proved require search.queue.size == 0 or @can_send(search.distances, search.queue.items()[0])
  claim never panics
  claim terminates
  claim @has_network_of(old self) and @capacities == old @capacities and @is_sound(search)
  claim @is_as_level_as(old self)
  claim old search.queue.size == 0 or effort_left(@surplus, search.distances) < effort

  spec has_work = search.queue.size > 0
  var work = 0
  while work <= @arcs.size and search.queue.pop_front() is some(node) {
    invariant @is_sound(search) and effort_left(@surplus, search.distances) <= effort

    // The first node in the queue always gets somewhere.
    invariant not has_work
      or effort_left(@surplus, search.distances) < effort
      or (work == 0
        and search.queue.size > 0
        and @can_send(search.distances, search.queue.items()[0]))
    decreases (effort_left(@surplus, search.distances), search.queue.size)

    work = work.saturating_add(@discharge(edit search, node))
  }
}

// Measures every node's distance to a deficit, over the arcs that have room. None is less than
// what was known of it.
fn Pipes.start_search(self, known: ProofOnly<List<Int>>) -> Search {
  proved require @are_distances(known)
  claim never panics
  claim terminates
  claim @is_sound(result) and @finds_every_route(result.distances)
  claim every node, distance in result.distances { min(known[node], @surplus.size) <= distance }
  claim if result.queue.size > 0 {
    @can_send(result.distances, result.queue.items()[0])
  } else {
    every node in 0..@surplus.size { not @can_send(result.distances, node) }
  }

  var distances = List.filled(@surplus.size, unreachable), reached = List<Size>()
  spec var places = @surplus.map(_ => 0)
  for node, amount in @surplus {
    if amount >= 0 { continue }
    distances[node] = 0
    spec places = places.with_item_at(node, reached.size)
    reached.push(node)
  }

  var visited = 0
  while reached.get(visited) is some(node) {
    invariant lists_reached(reached, places, distances) and distances.size == @surplus.size
    invariant 0 <= visited <= reached.size and @are_bounded(distances, known)

    // Nodes are visited nearest first, so the first distance that a node is given is its shortest.
    invariant is_in_order(reached, distances, visited)
    decreases @surplus.size - visited

    for at, arc in @arcs_from(node) {
      invariant visited < reached.size
        and reached[visited] == node
        and @are_bounded(distances, known)
      invariant is_in_order(reached, distances, visited)
      invariant every i, each in @arcs {
        if each.has_room()
            and distances[each.to] != unreachable
            and (places[each.to] < visited
              or (each.to == node and each.twin < @starts[node] + at)) {
          distances[@layout.owners[i]] <= distances[each.to] + 1
        }
      }

      prove arc == @arcs[@starts[node] + at]
        and @arcs[arc.twin].to == node
        and @layout.owners[arc.twin] == arc.to
      if distances[arc.to] == unreachable and @arcs[arc.twin].has_room() {
        distances[arc.to] = distances[node] + 1
        spec places = places.with_item_at(arc.to, reached.size)
        reached.push(arc.to)
      }
    }

    visited += 1
  }

  // The furthest nodes go first, so that surpluses merge on their way and then move as one. Nodes
  // that have none yet get a turn too, or surpluses with gaps between them would never meet.
  var queue = Deque<Size>()
  for at, node in reverse reached {
    invariant queue.size > 0 or every i in at..reached.size { @surplus[reached[i]] <= 0 }
    invariant queue.size == 0 or @can_send(distances, queue.items()[0])

    if @surplus[node] > 0 or not queue.is_empty() { queue.push_back(node) }
  }

  Search { distances, next_arcs: copy @starts, queue }
}

// Passes a node's surplus to neighbors that are nearer a deficit. Returns how many arcs it tried.
fn Pipes.discharge(edit self, edit search: Search, node: Size) -> Int {
  spec effort = effort_left(old @surplus, old search.distances)
  spec could_send = (old self).can_send(old search.distances, node)

  proved require @is_sound(search), node < @surplus.size
  claim never panics
  claim terminates
  claim @has_network_of(old self) and @capacities == old @capacities and @is_sound(search)
  claim @is_as_level_as(old self)
  claim effort_left(@surplus, search.distances) < effort
    or (not could_send
      and effort_left(@surplus, search.distances) == effort
      and search.queue.size == old search.queue.size)

  var work = 0
  while @surplus[node] > 0 and search.distances[node] != unreachable {
    invariant @has_network_of(old self) and @capacities == old @capacities and @is_sound(search)
    invariant effort_left(@surplus, search.distances) < effort
      or (@surplus == old @surplus
        and search.distances == old search.distances
        and search.queue.size == old search.queue.size)
    decreases (effort_left(@surplus, search.distances), @starts[node + 1] - search.next_arcs[node])

    work = work.saturating_add(1)
    at = search.next_arcs[node]
    if at == @starts[node + 1] {
      distance = @distance_by_neighbors(search.distances, node)
      proof moving_away_is_progress(@surplus, search.distances, node, distance)
      search.distances[node] = distance
      search.next_arcs[node] = @starts[node]
      continue
    }

    arc = @arcs[at]
    if not (arc.has_room() and search.distances[arc.to] == search.distances[node] - 1) {
      search.next_arcs[node] += 1
      continue
    }

    amount = arc.fit(@surplus[node])
    if -amount < @surplus[arc.to] <= 0 { search.queue.push_back(arc.to) }
    proof pushing_is_progress(@surplus, search.distances, node, arc.to, amount)
    @push(node, at, amount)
  }

  work
}

// Sends some of a node's surplus along one of its arcs.
inline fn Pipes.push(edit self, node: Size, at: Size, amount: Int) {
  spec to = (old @arcs)[at].to

  proved require node < @surplus.size, @starts[node] <= at < @starts[node + 1], at < @arcs.size
  proved require 0 < amount <= @surplus[node], @arcs[at].flow + amount <= @arcs[at].capacity
  claim never panics
  claim @has_network_of(old self) and @capacities == old @capacities
  claim @is_as_level_as(old self)
  claim to != node
    and @surplus == (old @surplus)
      .with_item_at(node, (old @surplus)[node] - amount)
      .with_item_at(to, (old @surplus)[to] + amount)
  claim every i, arc in @arcs {
    if arc.has_room() { (old @arcs)[i].has_room() or i == @layout.twins[at] }
  }

  spec link = @layout.arc_links[at]
  spec flow = @flows[link] + if node == @links[link].a { amount } else { -amount }
  proof one_flow_changes(@links, @flows, link, flow, @surplus.size)
  arc = @arcs[at]
  prove @surplus[node] + max(@surplus[arc.to], 0) <= total_of(@surplus) by {
    two_surpluses_fit(@surplus, node, arc.to)
  }

  @arcs[at].flow += amount
  @arcs[arc.twin].flow -= amount
  @surplus[node] -= amount
  @surplus[arc.to] += amount
  @flows = proof_only(@flows.with_item_at(link, flow))
}

fn Pipes.distance_by_neighbors(self, distances: [Int], node: Size) -> Int {
  proved require @are_distances(distances), node < @surplus.size, distances[node] != unreachable
  proved require every i in @starts[node]..@starts[node + 1] {
    if @arcs[i].has_room() { distances[node] <= distances[@arcs[i].to] }
  }

  claim never panics
  claim distances[node] < result and (result < @surplus.size or result == unreachable)
  claim every i in @starts[node]..@starts[node + 1] {
    if @arcs[i].has_room() { min(result, @surplus.size) <= distances[@arcs[i].to] + 1 }
  }

  var nearest = unreachable
  for at, arc in @arcs_from(node) {
    invariant distances[node] <= nearest
    invariant every i in @starts[node]..@starts[node] + at {
      if @arcs[i].has_room() { nearest <= distances[@arcs[i].to] }
    }

    if arc.has_room() { nearest = min(nearest, distances[arc.to]) }
  }

  // No route visits a node twice.
  if nearest < @surplus.size - 1 { nearest + 1 } else { unreachable }
}

fn Arc.has_room(self) -> Bool { @flow < @capacity }

// Returns as much of an amount as there's room for. Canceling the twin's flow makes room too.
fn Arc.fit(self, amount: Int) -> Int { Int(min(i128(amount), i128(@capacity) - @flow)) }

// The link that each of a node's arcs stands for.
pub spec fn Pipes.links_from(self, node: Int) -> [Int] {
  require 0 <= node < @surplus.size
  claim every at, link in @links {
    if link.is_open() and (link.a == node or link.b == node) { result.has(at) }
  }

  @layout.arc_links[@starts[node]..@starts[node + 1]]
}

pub spec fn Pipes.has_network_of(self, other: Pipes) -> Bool {
  @links == other.links
    and @supply == other.supply
    and @starts == other.starts
    and identical(@layout, other.layout)
}

spec fn Pipes.is_as_level_as(self, other: Pipes) -> Bool {
  total_of(@surplus) <= total_of(other.surplus) and lack_of(@surplus) <= lack_of(other.surplus)
}

// Whether a region has every surplus and no deficit, and nothing more can flow out of it.
pub spec fn Pipes.is_blocked_at(self, is_inside: [Bool]) -> Bool {
  is_inside.size == @surplus.size
    and (every node, amount in @surplus {
      if is_inside[node] { amount >= 0 } else { amount <= 0 }
    })
    and every at, link in @links {
      is_inside[link.a] == is_inside[link.b]
        or @flows[at] == if is_inside[link.a] { @capacities[at].0 } else { -@capacities[at].1 }
    }
}

// Adds up the surpluses, and leaves out the deficits.
pub spec fn total_of(surplus: [Int]) -> Int { surplus.sum(amount => max(amount, 0)) }

// Adds up the deficits, as a positive number.
pub spec fn lack_of(surplus: [Int]) -> Int { surplus.sum(amount => max(-amount, 0)) }

// Whether each flow is on an open link, and within its capacities.
pub spec fn fits(flows: [Int], links: [Link], capacities: [(Int, Int)]) -> Bool {
  flows.size == links.size and capacities.size == links.size and every at, flow in flows {
    -capacities[at].1 <= flow <= capacities[at].0
      and (links[at].is_open() or capacities[at] == (0, 0))
  }
}

// Whether each node has what it began with, plus what has flowed in, less what has flowed out.
pub spec fn is_conserved(surplus: [Int], supply: [Int], links: [Link], flows: [Int]) -> Bool {
  supply.size == surplus.size
    and flows.size == links.size
    and every node, amount in surplus { amount == supply[node] + inflow(links, flows, node) }
}

pub spec fn inflow(links: [Link], flows: [Int], node: Int) -> Int {
  require flows.size == links.size

  range_list(0, links.size).sum(at => gain(links[at], flows[at], node))
}

// What a node gains by the flow over one link.
pub spec fn gain(link: Link, flow: Int, node: Int) -> Int {
  (if link.b == node { flow } else { 0 }) - if link.a == node { flow } else { 0 }
}
