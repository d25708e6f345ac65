// Drains the pipes, by searching for deficits and moving surplus toward them, again and again. This
// decides which method moves it after each search.

part of pipes

// A sweep and a pull go over the whole network several times, so together they cost more than a
// search does. Spacing them out leaves most of the time for the main method.
const searches_per_boost = 4

// The count of searches stops once it reaches the table's last row.
const last_counted = 10_000

type Method = pushing | pseudoflow

// What follows a search. A boost is a sweep and then a pull, which come after the main method.
type Turn { method: Method, may_boost: Bool }

table turn_after(searches: Int) -> Turn {
  // Most drains need no more searches than this, and anything but pushing would slow them down.
  1..=7     => Turn { method: :pushing, may_boost: false }
  8         => Turn { method: :pushing, may_boost: true }

  // The rest need a few dozen.
  9..=9_999 => Turn { method: :pseudoflow, may_boost: searches % searches_per_boost == 0 }

  // Only pushing is proved to finish, so it takes over again in the end.
  else      => Turn { method: :pushing, may_boost: true }
}

// Moves surplus until what's left can't reach a deficit. That may be left at any node along its
// way, and so may a deficit. Returns whether each node is cut off from every deficit.
pub fn Pipes.drain(edit self) -> List<Bool> {
  claim never panics
  claim terminates
  claim @has_network_of(old self) and @capacities == old @capacities
  claim @is_blocked_at(result)

  spec var known = @surplus.map(_ => 0)
  var searches = 0
  loop {
    // Each search finds distances that are at least those with which the last one ended.
    invariant @are_distances(known)
    decreases (last_counted - searches, total_of(@surplus), effort_left(@surplus, known))

    var search = @start_search(proof_only(known))
    if search.queue.is_empty() {
      proof unreachable_is_blocked(self, search.distances)
      return search.distances.map(distance => distance == unreachable)
    }

    proof further_is_less_effort(@surplus, known, search.distances)
    left = @total_surplus()
    searches = min(searches + 1, last_counted)
    turn = turn_after(searches)
    match turn.method {
      :pushing => {
        @follow(edit search)
        spec known = search.distances
      }
      :pseudoflow => {
        @merge_trees(search)
        spec known = @surplus.map(_ => 0)
      }
    }

    // A boost can undo the progress of a turn that delivered nothing, so that might never end.
    if turn.may_boost and @total_surplus() < left {
      @sweep()
      @pull()
      spec known = @surplus.map(_ => 0)
    }
  }
}
