// Why draining the pipes comes to an end, and only once no surplus can reach a deficit.

part of pipes

// Whether no route to a deficit is shorter than these distances. An unreachable node counts as
// being as far away as there are nodes.
spec fn Pipes.are_distances(self, distances: [Int]) -> Bool {
  distances.size == @surplus.size
    and (every node, distance in distances {
      (0 <= distance < distances.size or distance == unreachable)
        and (@surplus[node] >= 0 or distance == 0)
    })
    and every i, arc in @arcs {
      if arc.has_room() {
        min(distances[@layout.owners[i]], distances.size) <= distances[arc.to] + 1
      }
    }
}

spec fn Pipes.is_sound(self, search: Search) -> Bool {
  @are_distances(search.distances)
    and (every node in search.queue.items() { node < @surplus.size })
    and search.next_arcs.size == @starts.size
    and (every node in 0..@surplus.size {
      @starts[node] <= search.next_arcs[node] <= @starts[node + 1]
    })
    and every i, arc in @arcs {
      // An arc that's been passed over leads no nearer to a deficit.
      if i < search.next_arcs[@layout.owners[i]] and arc.has_room() {
        search.distances[@layout.owners[i]] <= search.distances[arc.to]
      }
    }
}

spec fn Pipes.can_send(self, distances: [Int], node: Int) -> Bool {
  0 <= node < @surplus.size
    and node < distances.size
    and @surplus[node] > 0
    and distances[node] != unreachable
}

// Whether no arc with room leads from an unreachable node to one that isn't.
spec fn Pipes.finds_every_route(self, distances: [Int]) -> Bool {
  distances.size == @surplus.size and every i, arc in @arcs {
    if arc.has_room() and distances[arc.to] != unreachable {
      distances[@layout.owners[i]] != unreachable
    }
  }
}

// Whether `reached` lists the nodes that have a distance, once each, at their `places`.
spec fn lists_reached(reached: [Size], places: [Int], distances: [Int]) -> Bool {
  places.size == distances.size
    and reached.size == distances.count(distance => distance != unreachable)
    and (every at, node in reached {
      node < distances.size and places[node] == at and 0 <= distances[node] <= at
    })
    and every node, distance in distances {
      distance == unreachable
        or (0 <= places[node] < reached.size and reached[places[node]] == node)
    }
}

// Whether the nodes were reached nearest first, and none is more than a step past the next to
// visit.
spec fn is_in_order(reached: [Size], distances: [Int], visited: Int) -> Bool {
  require visited >= 0, every node in reached { node < distances.size }

  (every j in 0..reached.size {
    every i in 0..j { distances[reached[i]] <= distances[reached[j]] }
  })
    and (visited >= reached.size
      or every node in reached { distances[node] <= distances[reached[visited]] + 1 })
}

spec fn Pipes.are_bounded(self, distances: [Int], known: [Int]) -> Bool {
  distances.size == @surplus.size
    and known.size == @surplus.size
    and every node, distance in distances {
      min(known[node], @surplus.size) <= distance and (@surplus[node] >= 0 or distance == 0)
    }
}

spec fn are_nodes(lists: [List<Size>], node_count: Int) -> Bool {
  every list in lists {
    every node in list { node < node_count }
  }
}

// This falls whenever a surplus moves nearer a deficit, or a node turns out to be further from one.
spec fn effort_left(surplus: [Int], distances: [Int]) -> Int {
  opaque

  require distances.size == surplus.size
  claim result >= 0

  range_list(0, surplus.size).sum(node => effort_at(surplus[node], distances[node], surplus.size))
}

spec fn effort_at(surplus: Int, distance: Int, node_count: Int) -> Int {
  opaque

  claim result >= 0

  steps = max(0, min(distance, node_count))
  max(surplus, 0) * steps + (1 << 63) * max(node_count - steps, 0)
}

proof fn further_is_less_effort(surplus: [Int], near: [Int], far: [Int]) {
  require near.size == surplus.size, far.size == surplus.size
  require every node, amount in surplus {
    amount <= Int.max_value() and 0 <= min(near[node], surplus.size) <= far[node]
  }

  claim effort_left(surplus, far) <= effort_left(surplus, near)

  prove every node, amount in surplus {
    effort_at(amount, far[node], surplus.size) <= effort_at(amount, near[node], surplus.size)
  }
}

proof fn one_effort_changes(
  surplus: [Int],
  distances: [Int],
  node: Int,
  amount: Int,
  distance: Int,
) {
  spec new_surplus = surplus.with_item_at(node, amount)
  spec new_distances = distances.with_item_at(node, distance)

  require distances.size == surplus.size, 0 <= node < surplus.size

  claim effort_left(new_surplus, new_distances) - effort_at(amount, distance, surplus.size)
    == effort_left(surplus, distances) - effort_at(surplus[node], distances[node], surplus.size)

  sum_differs_at(
    range_list(0, surplus.size),
    node,
    i => effort_at(surplus[i], distances[i], surplus.size),
    i => effort_at(new_surplus[i], new_distances[i], surplus.size),
  )
}

proof fn moving_away_is_progress(surplus: [Int], distances: [Int], node: Int, distance: Int) {
  require distances.size == surplus.size, 0 <= node < surplus.size, surplus[node] <= Int.max_value()
  require 0 <= distances[node] < min(distance, surplus.size)
  claim effort_left(surplus, distances.with_item_at(node, distance))
    < effort_left(surplus, distances)

  one_effort_changes(surplus, distances, node, surplus[node], distance)
}

proof fn pushing_is_progress(surplus: [Int], distances: [Int], from: Int, to: Int, amount: Int) {
  spec sent = surplus.with_item_at(from, surplus[from] - amount)

  require distances.size == surplus.size, 0 <= from < surplus.size, 0 <= to < surplus.size
  require 0 < amount <= surplus[from],
    0 < distances[from] < surplus.size,
    distances[to] == distances[from] - 1

  claim effort_left(sent.with_item_at(to, surplus[to] + amount), distances)
    < effort_left(surplus, distances)

  one_effort_changes(surplus, distances, from, surplus[from] - amount, distances[from])
  one_effort_changes(sent, distances, to, surplus[to] + amount, distances[to])
}

proof fn unreachable_is_blocked(pipes: Pipes, distances: [Int]) {
  require pipes.are_distances(distances), pipes.finds_every_route(distances)
  require every node in 0..distances.size { not pipes.can_send(distances, node) }
  claim pipes.is_blocked_at(distances.map(distance => distance == unreachable))

  prove every at, link in pipes.links {
    if pipes.forward_arcs[at] is some(i) {
      pipes.arcs[i].to == link.b
        and pipes.arcs[pipes.arcs[i].twin].to == link.a
        and (distances[link.a] != unreachable
          or distances[link.b] == unreachable
          or pipes.flows[at] == pipes.capacities[at].0)
        and (distances[link.b] != unreachable
          or distances[link.a] == unreachable
          or pipes.flows[at] == -pipes.capacities[at].1)
    }
  }
}
