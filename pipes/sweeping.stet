// Sweeps surpluses along the widest ways to the deficits, which needn't be the shortest.

part of pipes

// How many binary digits an arc's room can have.
const widest = 63

// Passes each node's surplus on once, by every arc that leads to a node on a wider way to a
// deficit. Where two wide lanes are joined by narrow rungs, a search only fills the nearest rung.
// This takes a surplus along its own lane, and fills every rung that it passes.
fn Pipes.sweep(edit self) {
  claim never panics
  claim terminates
  claim @has_network_of(old self) and @capacities == old @capacities
  claim total_of(@surplus) <= total_of(old @surplus)

  order = @widest_first()
  var is_ahead = List.filled(@surplus.size, false)
  for node in order { is_ahead[node] = true }
  for node in reverse order {
    invariant total_of(@surplus) <= total_of(old @surplus)

    is_ahead[node] = false
    for at in @starts[node]..@starts[node + 1] {
      if @surplus[node] <= 0 { break }
      arc = @arcs[at]
      if is_ahead[arc.to] and arc.has_room() { @push(node, at, arc.fit(@surplus[node])) }
    }
  }
}

// Lists the deficits, and then the nodes that can reach one. The next is always one that has about
// the widest arc to those before it, and of those the one that was seen last.
fn Pipes.widest_first(self) -> List<Size> {
  claim never panics
  claim terminates
  claim every node in result { node < @surplus.size }

  var order = List<Size>(), is_listed = List.filled(@surplus.size, false)
  var by_width = List.filled(widest + 2, List<Size>()), width = widest + 1
  for node, amount in @surplus {
    invariant by_width.size == widest + 2 and are_nodes(by_width, @surplus.size)

    if amount < 0 { by_width[width].push(node) }
  }

  while width > 0 {
    invariant by_width.size == widest + 2 and are_nodes(by_width, @surplus.size)
    decreases (is_listed.count(each => not each), by_width.sum(nodes => nodes.size), width)

    node = by_width[width].pop() else {
      width -= 1
      continue
    }

    if is_listed[node] { continue }
    is_listed[node] = true
    order.push(node)
    for arc in @arcs_from(node) {
      inward = @arcs[arc.twin]
      if is_listed[arc.to] or not inward.has_room() { continue }
      digits = 64 - Int(u64(inward.fit(Int.max_value())).leading_zeros())
      by_width[digits].push(arc.to)
      width = max(width, digits)
    }
  }

  order
}
