import graph

fn pipes_with_limits(links: [Link], take surplus: List<Int>) -> Pipes {
  var pipes = Pipes.new(links, surplus)
  for at, link in links { pipes.set_capacities(at, link.limit, 0) }
  pipes
}

fn Pipes.merge_once(edit self) {
  @merge_trees(@start_search(proof_only(@surplus.map(_ => 0))))
}

test "what doesn't fit stays behind the full link, until that's widened" {
  links = [Link { a: 0, b: 1, limit: 9 }, Link { a: 1, b: 2, limit: 2 }]
  var pipes = pipes_with_limits(links, [5, 0, -5])
  expect pipes.drain() == [true, true, false]
  expect pipes.flow(1) == 2 and pipes.total_surplus() == 3

  pipes.set_capacities(1, 5, 0)
  _ = pipes.drain()
  expect pipes.flow(0) == 5 and pipes.flow(1) == 5 and pipes.total_surplus() == 0
}

test "an earlier flow is canceled to make way for a surplus that has no other outlet" {
  links = [
    Link { a: 0, b: 2, limit: 1 },
    Link { a: 0, b: 3, limit: 1 },
    Link { a: 1, b: 2, limit: 1 },
  ]
  var pipes = Pipes.new(links, [1, 1, -1, -1])
  pipes.set_capacities(0, 1, 0)
  _ = pipes.drain()
  expect pipes.flow(0) == 1

  for link in 1..3 { pipes.set_capacities(link, 1, 0) }
  _ = pipes.drain()
  expect pipes.flow(0) == 0 and pipes.flow(1) == 1 and pipes.flow(2) == 1
}

test "deficits that are pulled toward a surplus take as much as the links allow" {
  links = [
    Link { a: 0, b: 1, limit: 4 },
    Link { a: 1, b: 2, limit: 9 },
    Link { a: 2, b: 3, limit: 9 },
  ]
  var pipes = pipes_with_limits(links, [9, -1, 0, -5])
  pipes.pull()
  expect pipes.flow(0) == 4 and pipes.total_surplus() == 5
  expect pipes.drain() == [true, false, false, false]
}

test "a sweep fills every narrow rung between two wide lanes" {
  rungs = List.filled_by(5, at => Link { a: at, b: at + 5, limit: 1 })
  upper = List.filled_by(4, at => Link { a: at, b: at + 1, limit: 9 })
  lower = List.filled_by(4, at => Link { a: at + 6, b: at + 5, limit: 9 })
  var pipes = pipes_with_limits(rungs + upper + lower, [6, 0, 0, 0, 0, -6, 0, 0, 0, 0])
  pipes.sweep()
  expect pipes.total_surplus() == 1
}

test "what a narrow link leaves behind goes back along its tree, and out another way" {
  ends = [(0, 1, 9), (1, 2, 1), (0, 3, 9), (3, 4, 9), (4, 2, 9)]
  var pipes = pipes_with_limits(ends.map(((a, b, limit)) => Link { a, b, limit }), [9, 0, -9, 0, 0])
  pipes.merge_once()
  expect pipes.flow(0) == 1 and pipes.flow(1) == 1 and pipes.flow(2) == 8
}

test "pushing comes first and last, and a boost may follow every fourth search from the eighth" {
  searches = each(1, 4, 7, 8, 9, 11, 12, 9996, 9999, last_counted)
  turn = turn_after(searches)
  expect (turn.method is :pseudoflow) == (8 < searches < last_counted)
  expect turn.may_boost == (searches >= 8 and searches % 4 == 0)
}

type Place = Int where 0 <= it < 6
type Amount = Int where -9 <= it <= 9

test "it delivers as much as the graph library's maximum flow" (
  surplus: [Amount; 6],
  ends: List<(Place, Place, Place)>,
) {
  links = ends.map(((a, b, limit)) => Link { a, b, limit })
  var pipes = pipes_with_limits(links, surplus.map(amount => Int(amount)))
  if each(false, true) { pipes.sweep() }
  if each(false, true) { pipes.merge_once() }
  _ = pipes.drain()

  (source, sink) = (6, 7)
  var edges = links.map(link => (link.a, link.b)), capacities = links.map(link => u32(link.limit))
  for node, amount in surplus {
    edges.push(if amount > 0 { (source, node) } else { (node, sink) })
    capacities.push(u32(amount.abs()))
  }

  reference = graph.Network.from_edges(8, edges) else panic("every node exists")
  delivered = surplus.sum(amount => max(amount, 0)) - pipes.surplus.sum(amount => max(amount, 0))
  expect delivered == reference.max_flow(source, sink, capacities).total
}
