// Pulls the deficits toward the surpluses, by running the pseudoflow method in a mirror.

part of pipes

// Moves the deficits toward the surpluses, for one search. A surplus that's on its way past many
// deficits needs a new search for each of them, but they can merge and come to it as one.
fn Pipes.pull(edit self) {
  claim never panics
  claim terminates
  claim @has_network_of(old self) and @capacities == old @capacities
  claim total_of(@surplus) <= total_of(old @surplus)

  @mirror()
  @merge_trees(@start_search(proof_only(@surplus.map(_ => 0))))
  @mirror()
}

// Turns surpluses into deficits, and the other way round, and reverses every flow and capacity.
fn Pipes.mirror(edit self) {
  claim never panics
  claim @links == old @links and @starts == old @starts and identical(@layout, old @layout)
  claim @supply == negated(old @supply) and @surplus == negated(old @surplus)
  claim @capacities == (old @capacities).map(((forward, backward)) => (backward, forward))

  proof negating_swaps_totals(@supply)
  proof negating_swaps_totals(@surplus)
  proof negating_conserves(@surplus, @supply, @links, @flows)
  @arcs =
    @arcs.map(arc => Arc { ..arc, flow: @arcs[arc.twin].flow, capacity: @arcs[arc.twin].capacity })
  @surplus = @surplus.map(amount => -amount)
  @supply = proof_only(negated(@supply))
  @flows = proof_only(negated(@flows))
  @capacities = proof_only(@capacities.map(((forward, backward)) => (backward, forward)))
}
