// Drains the pipes, by searching for deficits and moving surplus toward them, again and again. This
// decides which method moves it after each search.

part of pipes

// Most drains need no more searches than this, and anything but pushing would only slow them down.
const plain_searches = 8

const searches_per_pull = 4

// Trees need a few dozen searches. Only pushing is proved to finish, so it takes over again here.
const most_searches = 10_000

// Moves surplus until what's left can't reach a deficit. That may be left at any node along its
// way, and so may a deficit. Returns whether each node is cut off from every deficit.
pub fn Pipes.drain(edit self) -> List<Bool> {
  claim never panics
  claim terminates
  claim @has_network_of(old self) and @capacities == old @capacities
  claim @is_blocked_at(result)

  spec var known = @surplus.map(_ => 0)
  var searches = 0
  loop {
    // Each search finds distances that are at least those with which the last one ended.
    invariant @are_distances(known)
    decreases (most_searches - searches, total_of(@surplus), effort_left(@surplus, known))

    var search = @start_search(proof_only(known))
    if search.queue.is_empty() {
      proof unreachable_is_blocked(self, search.distances)
      return search.distances.map(distance => distance == unreachable)
    }

    proof further_is_less_effort(@surplus, known, search.distances)
    left = @total_surplus()
    searches = min(searches + 1, most_searches)
    if plain_searches < searches < most_searches {
      @merge_trees(search)
      spec known = @surplus.map(_ => 0)
    } else {
      @follow(edit search)
      spec known = search.distances
    }

    if searches >= plain_searches
        and searches % searches_per_pull == 0
        and @total_surplus() < left {
      @sweep()
      @pull()
      spec known = @surplus.map(_ => 0)
    }
  }
}
