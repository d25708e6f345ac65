// Pushes each surplus along its shortest way to a deficit, by the push-relabel method.

part of pipes

// Gives the queue's nodes their turns. Distances go stale as deficits fill, and starting again
// costs one pass over the network, so this stops after about that much work.
fn Pipes.follow(edit self, edit search: Search) {
  spec effort = effort_left(old @surplus, old search.distances)

  proved require @is_sound(search)
  proved require search.queue.size == 0 or @can_send(search.distances, search.queue.items()[0])
  claim never panics
  claim terminates
  claim @has_network_of(old self) and @capacities == old @capacities and @is_sound(search)
  claim @is_as_level_as(old self)
  claim old search.queue.size == 0 or effort_left(@surplus, search.distances) < effort

  spec has_work = search.queue.size > 0
  var work = 0
  while work <= @arcs.size and search.queue.pop_front() is some(node) {
    invariant @is_sound(search) and effort_left(@surplus, search.distances) <= effort

    // The first node in the queue always gets somewhere.
    invariant not has_work
      or effort_left(@surplus, search.distances) < effort
      or (work == 0
        and search.queue.size > 0
        and @can_send(search.distances, search.queue.items()[0]))
    decreases (effort_left(@surplus, search.distances), search.queue.size)

    work = work.saturating_add(@discharge(edit search, node))
  }
}

// Passes a node's surplus to neighbors that are nearer a deficit. Returns how many arcs it tried.
fn Pipes.discharge(edit self, edit search: Search, node: Size) -> Int {
  spec effort = effort_left(old @surplus, old search.distances)
  spec could_send = (old self).can_send(old search.distances, node)

  proved require @is_sound(search), node < @surplus.size
  claim never panics
  claim terminates
  claim @has_network_of(old self) and @capacities == old @capacities and @is_sound(search)
  claim @is_as_level_as(old self)
  claim effort_left(@surplus, search.distances) < effort
    or (not could_send
      and effort_left(@surplus, search.distances) == effort
      and search.queue.size == old search.queue.size)

  var work = 0
  while @surplus[node] > 0 and search.distances[node] != unreachable {
    invariant @has_network_of(old self) and @capacities == old @capacities and @is_sound(search)
    invariant effort_left(@surplus, search.distances) < effort
      or (@surplus == old @surplus
        and search.distances == old search.distances
        and search.queue.size == old search.queue.size)
    decreases (effort_left(@surplus, search.distances), @starts[node + 1] - search.next_arcs[node])

    work = work.saturating_add(1)
    at = search.next_arcs[node]
    if at == @starts[node + 1] {
      distance = @distance_by_neighbors(search.distances, node)
      proof moving_away_is_progress(@surplus, search.distances, node, distance)
      search.distances[node] = distance
      search.next_arcs[node] = @starts[node]
      continue
    }

    arc = @arcs[at]
    if not (arc.has_room() and search.distances[arc.to] == search.distances[node] - 1) {
      search.next_arcs[node] += 1
      continue
    }

    amount = arc.fit(@surplus[node])
    if -amount < @surplus[arc.to] <= 0 { search.queue.push_back(arc.to) }
    proof pushing_is_progress(@surplus, search.distances, node, arc.to, amount)
    @push(node, at, amount)
  }

  work
}

fn Pipes.distance_by_neighbors(self, distances: [Int], node: Size) -> Int {
  proved require @are_distances(distances), node < @surplus.size, distances[node] != unreachable
  proved require every i in @starts[node]..@starts[node + 1] {
    if @arcs[i].has_room() { distances[node] <= distances[@arcs[i].to] }
  }

  claim never panics
  claim distances[node] < result and (result < @surplus.size or result == unreachable)
  claim every i in @starts[node]..@starts[node + 1] {
    if @arcs[i].has_room() { min(result, @surplus.size) <= distances[@arcs[i].to] + 1 }
  }

  var nearest = unreachable
  for at, arc in @arcs_from(node) {
    invariant distances[node] <= nearest
    invariant every i in @starts[node]..@starts[node] + at {
      if @arcs[i].has_room() { nearest <= distances[@arcs[i].to] }
    }

    if arc.has_room() { nearest = min(nearest, distances[arc.to]) }
  }

  // No route visits a node twice.
  if nearest < @surplus.size - 1 { nearest + 1 } else { unreachable }
}
