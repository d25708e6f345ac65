// Moves surpluses along trees, by the pseudoflow method.
//
// A surplus that's simply pushed only takes the shortest way, however narrow, and is then left
// behind in many small pieces. Here each piece is the root of a tree, which holds the nodes that it
// has been through, and can leave by any arc from any of them. So it needs far fewer searches.
//
// Nothing here has to be right for the flow to be, since `drain` goes on until a search finds no
// way.

part of pipes

// The distances go stale, so the trees are dropped after so many steps for each arc.
const steps_per_arc = 4

// Only a root has a surplus or a deficit, and no node is nearer a deficit than its parent.
type Trees {
  search: Search,
  to_parents: List<Size?>,  // The arc from each node to its parent.
  steps_left: Int,
}

// Hangs each tree that has a surplus from one that's nearer a deficit, and passes the surplus up.
fn Pipes.merge_trees(edit self, take search: Search) {
  proved require @is_in_range(search)
  claim never panics
  claim terminates
  claim @has_network_of(old self) and @capacities == old @capacities and @is_as_level_as(old self)

  search.queue.retain(node => @surplus[node] > 0)
  var trees = Trees {
    search,
    to_parents: List<Size?>.filled(@surplus.size, none),
    steps_left: steps_per_arc * @arcs.size,
  }

  while trees.steps_left > 0 and trees.search.queue.pop_front() is some(root) {
    invariant @can_walk(trees)
    decreases max(trees.steps_left, 0)

    trees.steps_left -= 1
    if trees.search.distances[root] == unreachable { continue }
    if @find_way_out(edit trees, root) is some(way_out) {
      @hang(edit trees, way_out)
      @pass_up(edit trees, root)
    } else {
      trees.search.queue.push_back(root)
    }
  }
}

// Looks among the nodes that are as near a deficit as their root, for an arc that leads nearer.
// Each node that has no way out is moved further.
fn Pipes.find_way_out(self, edit trees: Trees, root: Size) -> Size? {
  proved require @can_walk(trees), root < @surplus.size
  claim never panics
  claim terminates
  claim @can_walk(trees) and trees.steps_left <= old trees.steps_left

  distance = trees.search.distances[root]
  further = if distance < @surplus.size - 1 { distance + 1 } else { unreachable }
  var node = root
  while trees.steps_left > 0 {
    invariant @can_walk(trees) and node < @surplus.size

    trees.steps_left -= 1
    at = trees.search.next_arcs[node]
    if at == @starts[node + 1] {
      trees.search.distances[node] = further
      trees.search.next_arcs[node] = @starts[node]
      node = @arcs[try trees.to_parents[node]].to
      continue
    }

    arc = @arcs[at]
    beyond = trees.search.distances[arc.to]
    if beyond < distance and arc.has_room() { return at }
    if beyond == distance and trees.to_parents[arc.to] == arc.twin {
      node = arc.to
    } else {
      trees.search.next_arcs[node] += 1
    }
  }

  none
}

// Turns a tree over, so that it hangs by the way out that was found.
fn Pipes.hang(self, edit trees: Trees, way_out: Size) {
  proved require @can_walk(trees), way_out < @arcs.size
  claim never panics
  claim terminates
  claim @can_walk(trees) and trees.steps_left <= old trees.steps_left

  var at = way_out
  while trees.steps_left > 0 {
    invariant @can_walk(trees) and at < @arcs.size

    trees.steps_left -= 1
    node = @arcs[@arcs[at].twin].to
    back = replace(edit trees.to_parents[node], at) else return

    // Its parent becomes a child, which the next look mustn't miss.
    trees.search.next_arcs[node] = min(trees.search.next_arcs[node], back)
    at = @arcs[back].twin
  }
}

// Sends a surplus toward its root. What doesn't fit an arc stays behind, as the root of a new tree.
fn Pipes.pass_up(edit self, edit trees: Trees, first: Size) {
  proved require @can_walk(trees), first < @surplus.size
  claim never panics
  claim terminates
  claim @has_network_of(old self) and @capacities == old @capacities and @is_as_level_as(old self)
  claim @can_walk(trees) and trees.steps_left <= old trees.steps_left

  var node = first
  while trees.steps_left > 0 and @surplus[node] > 0 {
    invariant @can_walk(trees) and node < @surplus.size

    trees.steps_left -= 1
    at = trees.to_parents[node] else {
      trees.search.queue.push_back(node)
      return
    }

    arc = @arcs[at]
    is_queued = @surplus[arc.to] > 0
    if arc.has_room() { @push(node, at, arc.fit(@surplus[node])) }
    if @surplus[node] > 0 {
      trees.to_parents[node] = none
      trees.search.queue.push_back(node)
    }

    if is_queued { return }
    node = arc.to
  }
}

spec fn Pipes.is_in_range(self, search: Search) -> Bool {
  search.distances.size == @surplus.size
    and search.next_arcs.size == @starts.size
    and (every node in search.queue.items() { node < @surplus.size })
    and every node in 0..@surplus.size {
      @starts[node] <= search.next_arcs[node] <= @starts[node + 1]
    }
}

spec fn Pipes.can_walk(self, trees: Trees) -> Bool {
  @is_in_range(trees.search)
    and trees.to_parents.size == @surplus.size
    and every node, found in trees.to_parents {
      found is not some(at) or @starts[node] <= at < @starts[node + 1]
    }
}
