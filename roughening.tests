import random
import ./helpers { chain, link }

fn forest_of(links: [Link], node_count: Size) -> Forest {
  Forest.new(Pipes.new(links, List.filled(node_count, 0)))
}

test "the depth is that of the deepest group, by its shortest open links" {
  ring = [link(2, 3), link(3, 4), link(4, 5), link(5, 6), link(6, 2)]
  expect forest_of([], 0).depth == 0
  expect forest_of(ring[..] + [link(0, 1)], 7).depth == 2
  expect forest_of(ring[..4] + [link(6, 2, limit: 0)], 7).depth == 4
}

test "small surpluses are gathered into steps, each within its own group" {
  forest = forest_of([link(0, 1), link(1, 2), link(2, 3), link(4, 5)], 6)
  expect forest.roughen([-18, 6, 6, 6, 9, -9], 10) == [-10, 0, 10, 0, 0, 0]
}

test "along a chain, what has to cross each link changes by less than a step" (seed: Int) {
  var rng = random.new(seed)
  var surplus = List.filled_by(20, _ => rng.between(-99, 99))
  surplus.push(-surplus.sum())
  step = rng.between(1, 200)

  rough = forest_of(chain(21), 21).roughen(surplus, step)
  expect rough.all(amount => amount % step == 0)
  for at in 0..=20 {
    expect (rough[at..].sum() - surplus[at..].sum()).abs() < step
  }
}
