import random

// Looks one link further at a time, until it sees another node that holds anything.
fn links_to_a_holder(start: Int, job: Job) -> Int {
  var seen = Set.of([start])
  for steps in 0..job.loads.size {
    if seen.any(node => node != start and job.loads[node] > 0) { return steps }
    for link in job.links.filter(link => seen.has(link.a) or seen.has(link.b)) {
      seen.extend([link.a, link.b])
    }
  }

  too_many_rounds
}

test "the rounds of travel are those of looking around each short node in turn" (seed: Int) {
  var rng = random.new(seed)
  (node_count, rarity) = (rng.between(2, 30), rng.between(1, 8))
  var links = List.filled_by(node_count - 1, a => Link {
    a: a + 1,
    b: rng.between(max(a - 2, 0), a),
    limit: 1,
  })

  for _ in 0..rng.below(4) {
    b = rng.between(1, node_count - 1)
    links.push(Link { a: rng.below(b), b, limit: 1 })
  }

  // The least that each must end with is its load, after a few units have been moved.
  zeros = List.filled(node_count, 0)
  loads = zeros.map(_ => Int(rng.below(rarity) == 0))
  var least = copy zeros
  for node, load in loads {
    least[if rng.below(2) == 0 { node } else { rng.below(node_count) }] += load
  }

  job = Job { links, loads, reserves: zeros, least, room: zeros }
  expect travel_rounds(job)
    == List
      .filled_by(node_count, node => {
        if loads[node] < least[node] { links_to_a_holder(node, job) } else { 0 }
      })
      .max()
}
