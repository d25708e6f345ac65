import random
import ./routing { Flow, route }

// A flow takes as many rounds as its own link needs, or one more than any flow that it feeds.
fn rounds_needed(links: [Link], flows: [Flow], at: Int) -> Int {
  flow = flows[at]
  if flow.amount == 0 { return 0 }

  var needed = flow.amount.ceil_div(links[at].limit)
  for next, onward in flows {
    if onward.from == flow.to { needed = max(needed, 1 + rounds_needed(links, flows, next)) }
  }

  needed
}

test "a link ranks by the slowest chain that it feeds, in whatever order the links are given" (
  seed: Int,
) {
  var rng = random.new(seed), links = List<Link>(), surplus = List.filled(12, 0)
  for _ in 0..16 {
    link = Link { a: rng.below(12), b: rng.below(12), limit: rng.between(1, 5) }
    amount = rng.below(20)
    surplus[link.a] += amount
    surplus[link.b] -= amount
    links.push(link)
  }

  routing = route(links, surplus, surplus.map(_ => 0))
  expect urgencies(links, routing)
    == List.filled_by(links.size, at => i128(rounds_needed(links, routing.flows, at)))
}
