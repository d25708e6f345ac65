// Measures how far each node is from a deficit, which tells a surplus where to go.

part of pipes

// A search for deficits. No node has a route to one that's shorter than its distance.
type Search {
  distances: List<Int>,
  next_arcs: List<Size>,  // A node's earlier arcs are of no use until its distance grows.
  queue: Deque<Size>,     // The nodes that may have a surplus to pass on.
}

const unreachable = Int.max_value()

// Measures every node's distance to a deficit, over the arcs that have room. None is less than
// what was known of it.
fn Pipes.start_search(self, known: ProofOnly<List<Int>>) -> Search {
  proved require @are_distances(known)
  claim never panics
  claim terminates
  claim @is_sound(result) and @finds_every_route(result.distances)
  claim every node, distance in result.distances { min(known[node], @surplus.size) <= distance }
  claim if result.queue.size > 0 {
    @can_send(result.distances, result.queue.items()[0])
  } else {
    every node in 0..@surplus.size { not @can_send(result.distances, node) }
  }

  var distances = List.filled(@surplus.size, unreachable), reached = List<Size>()
  spec var places = @surplus.map(_ => 0)
  for node, amount in @surplus {
    if amount >= 0 { continue }
    distances[node] = 0
    spec places = places.with_item_at(node, reached.size)
    reached.push(node)
  }

  var visited = 0
  while reached.get(visited) is some(node) {
    invariant lists_reached(reached, places, distances) and distances.size == @surplus.size
    invariant 0 <= visited <= reached.size and @are_bounded(distances, known)

    // Nodes are visited nearest first, so the first distance that a node is given is its shortest.
    invariant is_in_order(reached, distances, visited)
    decreases @surplus.size - visited

    for at, arc in @arcs_from(node) {
      invariant visited < reached.size
        and reached[visited] == node
        and @are_bounded(distances, known)
      invariant is_in_order(reached, distances, visited)
      invariant every i, each in @arcs {
        if each.has_room()
            and distances[each.to] != unreachable
            and (places[each.to] < visited
              or (each.to == node and each.twin < @starts[node] + at)) {
          distances[@layout.owners[i]] <= distances[each.to] + 1
        }
      }

      prove arc == @arcs[@starts[node] + at]
        and @arcs[arc.twin].to == node
        and @layout.owners[arc.twin] == arc.to
      if distances[arc.to] == unreachable and @arcs[arc.twin].has_room() {
        distances[arc.to] = distances[node] + 1
        spec places = places.with_item_at(arc.to, reached.size)
        reached.push(arc.to)
      }
    }

    visited += 1
  }

  // The furthest nodes go first, so that surpluses merge on their way and then move as one. Nodes
  // that have none yet get a turn too, or surpluses with gaps between them would never meet.
  var queue = Deque<Size>()
  for at, node in reverse reached {
    invariant queue.size > 0 or every i in at..reached.size { @surplus[reached[i]] <= 0 }
    invariant queue.size == 0 or @can_send(distances, queue.items()[0])

    if @surplus[node] > 0 or not queue.is_empty() { queue.push_back(node) }
  }

  Search { distances, next_arcs: copy @starts, queue }
}
