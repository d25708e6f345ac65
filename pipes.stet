// Moves as much surplus as it can to deficits, within a capacity for each direction of each link.
// This is the push-relabel method for maximum flow. It's here, and not taken from the graph
// library, because amounts need 64 bits, and routing has to resume a flow after changing its
// capacities.

import ./network { Link }

// One direction of an open link.
pub data Arc {
  to: Size,
  twin: Size,     // The position of the arc that goes the other way.
  flow: Int = 0,  // This is always the negative of the twin's flow.
  capacity: Int = 0,
}

pub type Pipes {
  arcs: List<Arc>,
  starts: List<Size>,  // A node's arcs begin here, and end where the next node's begin.
  forward_arcs: List<Size?>,  // Each open link's arc from a to b.
  pub readonly surplus: List<Int>,  // What each node has left to give. A deficit is negative.
}

// A search for deficits. No node has a route to one that's shorter than its distance.
type Search {
  distances: List<Int>,
  next_arcs: List<Size>,  // A node's earlier arcs are of no use until its distance grows.
  queue: Deque<Size>,     // The nodes that have a surplus, and may be able to pass it on.
}

const unreachable = Int.max_value()

// Every link starts with no flow and no capacity.
pub fn Pipes.new(links: [Link], take surplus: List<Int>) -> Pipes {
  var starts = List.filled(surplus.size + 1, Size(0))
  for link in links {
    if not link.is_open() { continue }
    starts[link.a + 1] += 1
    starts[link.b + 1] += 1
  }

  for node in 0..surplus.size { starts[node + 1] += starts[node] }

  var arcs = List.filled(starts[surplus.size], Arc { to: 0, twin: 0 }), ends = copy starts
  var forward_arcs = List<Size?>.filled(links.size, none)
  for at, link in links {
    if not link.is_open() { continue }
    (forward, backward) = (ends[link.a], ends[link.b])
    arcs[forward] = Arc { to: link.b, twin: backward }
    arcs[backward] = Arc { to: link.a, twin: forward }
    forward_arcs[at] = forward
    ends[link.a] += 1
    ends[link.b] += 1
  }

  Pipes { arcs, starts, forward_arcs, surplus }
}

pub fn Pipes.arcs_from(self, node: Size) -> [Arc] { @arcs[@starts[node]..@starts[node + 1]] }

// Returns the net flow over a link, which is negative if it goes from b to a.
pub fn Pipes.flow(self, link: Size) -> Int {
  if @forward_arcs[link] is some(arc) { @arcs[arc].flow } else { 0 }
}

// Sets how much may flow from a to b, and from b to a. Both have to allow for what already does.
pub fn Pipes.set_capacities(edit self, link: Size, forward: Int, backward: Int) {
  require -backward <= @flow(link) <= forward

  arc = @forward_arcs[link] else return
  @arcs[arc].capacity = forward
  @arcs[@arcs[arc].twin].capacity = backward
}

pub fn Pipes.total_surplus(self) -> Int { @surplus.sum(amount => max(amount, 0)) }

// Moves surplus until what's left can't reach a deficit. That may be left at any node along its
// way. Returns whether each node is cut off from every deficit.
pub fn Pipes.drain(edit self) -> List<Bool> {
  loop {
    var search = @start_search()
    if search.queue.is_empty() {
      return search.distances.map(distance => distance == unreachable)
    }

    // Distances go stale as deficits fill. Starting again costs one pass over the network, so it's
    // done after about that much work.
    var work = 0
    while work <= @arcs.size and search.queue.pop_front() is some(node) {
      work += @discharge(edit search, node)
    }
  }
}

// Measures every node's distance to a deficit, over the arcs that have room.
fn Pipes.start_search(self) -> Search {
  var distances = List.filled(@surplus.size, unreachable), reached = List<Size>()
  for node, amount in @surplus {
    if amount >= 0 { continue }
    distances[node] = 0
    reached.push(node)
  }

  var visited = 0
  while reached.get(visited) is some(node) {
    visited += 1
    for arc in @arcs_from(node) {
      if distances[arc.to] == unreachable and @arcs[arc.twin].has_room() {
        distances[arc.to] = distances[node] + 1
        reached.push(arc.to)
      }
    }
  }

  // The furthest nodes go first, so that surpluses merge on their way and then move as one.
  var queue = Deque<Size>()
  for node in reverse reached {
    if @surplus[node] > 0 { queue.push_back(node) }
  }

  Search { distances, next_arcs: copy @starts, queue }
}

// Passes a node's surplus to neighbors that are nearer a deficit. Returns how many arcs it tried.
fn Pipes.discharge(edit self, edit search: Search, node: Size) -> Int {
  var work = 0
  while @surplus[node] > 0 and search.distances[node] != unreachable {
    work += 1
    at = search.next_arcs[node]
    if at == @starts[node + 1] {
      search.distances[node] = @distance_by_neighbors(search.distances, node)
      search.next_arcs[node] = @starts[node]
      continue
    }

    arc = @arcs[at]
    if not (arc.has_room() and search.distances[arc.to] == search.distances[node] - 1) {
      search.next_arcs[node] += 1
      continue
    }

    amount = arc.fit(@surplus[node])
    if -amount < @surplus[arc.to] <= 0 { search.queue.push_back(arc.to) }
    @arcs[at].flow += amount
    @arcs[arc.twin].flow -= amount
    @surplus[node] -= amount
    @surplus[arc.to] += amount
  }

  work
}

fn Pipes.distance_by_neighbors(self, distances: [Int], node: Size) -> Int {
  var nearest = unreachable
  for arc in @arcs_from(node) {
    if arc.has_room() { nearest = min(nearest, distances[arc.to]) }
  }

  // No route visits a node twice.
  if nearest < @surplus.size - 1 { nearest + 1 } else { unreachable }
}

fn Arc.has_room(self) -> Bool { @flow < @capacity }

// Returns as much of an amount as there's room for. Canceling the twin's flow makes room too.
fn Arc.fit(self, amount: Int) -> Int { Int(min(i128(amount), i128(@capacity) - @flow)) }
