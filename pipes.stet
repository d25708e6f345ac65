// Moves as much surplus as it can to deficits, within a capacity for each direction of each link.
// That's a maximum flow. It's here, and not taken from the graph library, because amounts need 64
// bits, and routing has to resume a flow after changing its capacities.
//
// This file lays the links out as arcs, and holds their flows. The methods that find those flows
// are in pipes/, where draining.stet says which runs when.

part pipes/draining, pipes/searching, pipes/pushing, pipes/pseudoflow, pipes/sweeping, pipes/pulling
part proofs/pipes, proofs/draining

import ./network { Link, are_valid_links, joins }

// One direction of an open link.
pub data Arc {
  to: Size,
  twin: Size,     // The position of the arc that goes the other way.
  flow: Int = 0,  // This is always the negative of the twin's flow.
  capacity: Int = 0,
}

pub type Pipes {
  arcs: List<Arc>,
  starts: List<Size>,  // A node's arcs begin here, and end where the next node's begin.
  forward_arcs: List<Size?>,  // Each open link's arc from a to b.
  pub readonly surplus: List<Int>,  // What each node has left to give. A deficit is negative.

  // The same network, link by link, as other modules' proofs see it.
  pub readonly links: ProofOnly<List<Link>>,
  pub readonly supply: ProofOnly<List<Int>>,  // Each node's surplus before anything flowed.
  pub readonly flows: ProofOnly<List<Int>>,
  pub readonly capacities: ProofOnly<List<(Int, Int)>>,  // From a to b, and from b to a.
  layout: ProofOnly<Layout>,
}
  claim are_valid_links(@links, @surplus.size) and @supply.size == @surplus.size
  claim fits(@flows, @links, @capacities)
  claim is_conserved(@surplus, @supply, @links, @flows)
  claim total_of(@surplus) <= total_of(@supply) <= Int.max_value()
  claim lack_of(@surplus) <= lack_of(@supply) <= Int.max_value()
  claim @starts.size == @surplus.size + 1 and is_laid_out(@layout, @links, @starts, @forward_arcs)
  claim arcs_agree(@arcs, @layout, @links, @flows, @capacities)

// Every link starts with no flow and no capacity.
pub fn Pipes.new(links: [Link], take surplus: List<Int>) -> Pipes {
  proved require are_valid_links(links, surplus.size)
  proved require total_of(surplus) <= Int.max_value(), lack_of(surplus) <= Int.max_value()
  claim never panics
  claim result.links == links and result.supply == old surplus and result.surplus == old surplus
  claim every at in 0..links.size { result.flows[at] == 0 and result.capacities[at] == (0, 0) }

  starts = find_starts(links, surplus.size)
  var arcs = List.filled(starts[surplus.size], Arc { to: 0, twin: 0 }), ends = copy starts
  var forward_arcs = List<Size?>.filled(links.size, none)
  spec owners = owners_of(starts, surplus.size)
  spec var arc_links = range_list(0, arcs.size).map(_ => 0)
  for at, link in links {
    invariant arcs.size == owners.size and arc_links.size == owners.size
    invariant ends.size == starts.size and forward_arcs.size == links.size
    invariant every node in 0..surplus.size {
      ends[node] == starts[node] + degree(links[..at], node)
    }

    invariant every arc in arcs { arc.flow == 0 and arc.capacity == 0 }
    invariant every i, arc in arcs {
      if i < ends[owners[i]] {
        arc_links[i] < at
          and is_placed(i, arc.twin, owners, arc_links, links, forward_arcs)
          and owners[arc.twin] == arc.to
          and arcs[arc.twin].twin == i
          and arc.twin < ends[arc.to]
      }
    }

    invariant every l, each in links {
      if l < at and each.is_open() {
        forward_arcs[l] is some(i)
          and i < ends[each.a]
          and i < arcs.size
          and arc_links[i] == l
          and owners[i] == each.a
      } else {
        forward_arcs[l] is none
      }
    }

    if not link.is_open() { continue }
    prove degree(links[..at], link.a) < degree(links, link.a)
    prove degree(links[..at], link.b) < degree(links, link.b)
    (forward, backward) = (ends[link.a], ends[link.b])
    prove forward < arcs.size and owners[forward] == link.a
    prove backward < arcs.size and owners[backward] == link.b
    arcs[forward] = Arc { to: link.b, twin: backward }
    arcs[backward] = Arc { to: link.a, twin: forward }
    spec arc_links = arc_links.with_item_at(forward, at).with_item_at(backward, at)
    forward_arcs[at] = forward
    ends[link.a] += 1
    ends[link.b] += 1
  }

  prove every i in 0..arcs.size { i < ends[owners[i]] }
  Pipes {
    links: proof_only(links),
    supply: proof_only(surplus),
    flows: proof_only(links.map(_ => 0)),
    capacities: proof_only(links.map(_ => (0, 0))),
    layout: proof_only(Layout { owners, arc_links, twins: arcs.map(arc => Int(arc.twin)) }),
    arcs,
    starts,
    forward_arcs,
    surplus,
  }
}

// Returns where each node's arcs begin, and then where the last node's end.
fn find_starts(links: [Link], node_count: Size) -> List<Size> {
  proved require are_valid_links(links, node_count)
  claim never panics
  claim result.size == node_count + 1 and result[0] == 0
  claim every node in 0..node_count { result[node + 1] == result[node] + degree(links, node) }

  var starts = List.filled(node_count + 1, Size(0))
  for at, link in links {
    invariant starts.size == node_count + 1 and starts[0] == 0 and starts.sum() <= 2 * at
    invariant every node in 0..node_count { starts[node + 1] == degree(links[..at], node) }

    if not link.is_open() { continue }
    starts[link.a + 1] += 1
    starts[link.b + 1] += 1
  }

  spec degrees = starts
  for node in 0..node_count {
    invariant starts[node] == degrees[..=node].sum()
    invariant every i in 0..node_count {
      starts[i + 1] == degrees[i + 1] + if i < node { starts[i] } else { 0 }
    }

    starts[node + 1] += starts[node]
  }

  starts
}

pub fn Pipes.arcs_from(self, node: Size) -> [Arc] {
  proved require node < @surplus.size
  claim never panics
  claim result.size == @links_from(node).size and every i, at in @links_from(node) {
    0 <= at < @links.size
      and @links[at].is_open()
      and joins(@links[at], node, result[i].to)
      and (result[i].flow == 0) == (@flows[at] == 0)
  }

  @arcs[@starts[node]..@starts[node + 1]]
}

// Returns the net flow over a link, which is negative if it goes from b to a.
pub fn Pipes.flow(self, link: Size) -> Int {
  proved require link < @links.size
  claim never panics
  claim result == @flows[link]

  if @forward_arcs[link] is some(arc) { @arcs[arc].flow } else { 0 }
}

// Sets how much may flow from a to b, and from b to a. Both have to allow for what already does.
pub fn Pipes.set_capacities(edit self, link: Size, forward: Int, backward: Int) {
  proved require link < @links.size, -backward <= @flows[link] <= forward
  claim never panics
  claim @has_network_of(old self) and @flows == old @flows and @surplus == old @surplus
  claim @capacities
    == if @links[link].is_open() {
      (old @capacities).with_item_at(link, (forward, backward))
    } else {
      old @capacities
    }

  arc = @forward_arcs[link] else return
  @arcs[arc].capacity = forward
  @arcs[@arcs[arc].twin].capacity = backward
  @capacities = proof_only(@capacities.with_item_at(link, (forward, backward)))
}

pub fn Pipes.total_surplus(self) -> Int {
  claim never panics
  claim result == total_of(@surplus)

  @surplus.sum(amount => max(amount, 0))
}

// Sends some of a node's surplus along one of its arcs.
inline fn Pipes.push(edit self, node: Size, at: Size, amount: Int) {
  spec to = (old @arcs)[at].to

  proved require node < @surplus.size, @starts[node] <= at < @starts[node + 1], at < @arcs.size
  proved require 0 < amount <= @surplus[node], @arcs[at].flow + amount <= @arcs[at].capacity
  claim never panics
  claim @has_network_of(old self) and @capacities == old @capacities
  claim @is_as_level_as(old self)
  claim to != node
    and @surplus == (old @surplus)
      .with_item_at(node, (old @surplus)[node] - amount)
      .with_item_at(to, (old @surplus)[to] + amount)
  claim every i, arc in @arcs {
    if arc.has_room() { (old @arcs)[i].has_room() or i == @layout.twins[at] }
  }

  spec link = @layout.arc_links[at]
  spec flow = @flows[link] + if node == @links[link].a { amount } else { -amount }
  proof one_flow_changes(@links, @flows, link, flow, @surplus.size)
  arc = @arcs[at]
  prove @surplus[node] + max(@surplus[arc.to], 0) <= total_of(@surplus) by {
    two_surpluses_fit(@surplus, node, arc.to)
  }

  @arcs[at].flow += amount
  @arcs[arc.twin].flow -= amount
  @surplus[node] -= amount
  @surplus[arc.to] += amount
  @flows = proof_only(@flows.with_item_at(link, flow))
}

fn Arc.has_room(self) -> Bool { @flow < @capacity }

// Returns as much of an amount as there's room for. Canceling the twin's flow makes room too.
fn Arc.fit(self, amount: Int) -> Int { Int(min(i128(amount), i128(@capacity) - @flow)) }

// The link that each of a node's arcs stands for.
pub spec fn Pipes.links_from(self, node: Int) -> [Int] {
  require 0 <= node < @surplus.size
  claim every at, link in @links {
    if link.is_open() and (link.a == node or link.b == node) { result.has(at) }
  }

  @layout.arc_links[@starts[node]..@starts[node + 1]]
}

pub spec fn Pipes.has_network_of(self, other: Pipes) -> Bool {
  @links == other.links
    and @supply == other.supply
    and @starts == other.starts
    and identical(@layout, other.layout)
}

spec fn Pipes.is_as_level_as(self, other: Pipes) -> Bool {
  total_of(@surplus) <= total_of(other.surplus) and lack_of(@surplus) <= lack_of(other.surplus)
}

// Whether a region has every surplus and no deficit, and nothing more can flow out of it.
pub spec fn Pipes.is_blocked_at(self, is_inside: [Bool]) -> Bool {
  is_inside.size == @surplus.size
    and (every node, amount in @surplus {
      if is_inside[node] { amount >= 0 } else { amount <= 0 }
    })
    and every at, link in @links {
      is_inside[link.a] == is_inside[link.b]
        or @flows[at] == if is_inside[link.a] { @capacities[at].0 } else { -@capacities[at].1 }
    }
}

// Adds up the surpluses, and leaves out the deficits.
pub spec fn total_of(surplus: [Int]) -> Int { surplus.sum(amount => max(amount, 0)) }

// Adds up the deficits, as a positive number.
pub spec fn lack_of(surplus: [Int]) -> Int { surplus.sum(amount => max(-amount, 0)) }

// Whether each flow is on an open link, and within its capacities.
pub spec fn fits(flows: [Int], links: [Link], capacities: [(Int, Int)]) -> Bool {
  flows.size == links.size and capacities.size == links.size and every at, flow in flows {
    -capacities[at].1 <= flow <= capacities[at].0
      and (links[at].is_open() or capacities[at] == (0, 0))
  }
}

// Whether each node has what it began with, plus what has flowed in, less what has flowed out.
pub spec fn is_conserved(surplus: [Int], supply: [Int], links: [Link], flows: [Int]) -> Bool {
  supply.size == surplus.size
    and flows.size == links.size
    and every node, amount in surplus { amount == supply[node] + inflow(links, flows, node) }
}

pub spec fn inflow(links: [Link], flows: [Int], node: Int) -> Int {
  require flows.size == links.size

  range_list(0, links.size).sum(at => gain(links[at], flows[at], node))
}

// What a node gains by the flow over one link.
pub spec fn gain(link: Link, flow: Int, node: Int) -> Int {
  (if link.b == node { flow } else { 0 }) - if link.a == node { flow } else { 0 }
}
