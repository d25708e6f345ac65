// Finds how many rounds a group needs just because a unit crosses one link in each.

part proofs/reach

import ./job { Job, Plan, are_over_links, held_after, is_never_short }
import ./network { Link, are_valid_links, too_many_rounds }
import ./pipes { Pipes }
import ./regions { sum_inside }
import ./rounds { Transfer, received, sent }
import ./slopes { is_gentle }

// For each node, the nearest that holds anything, and how many links away that is. The search stops
// at a distance that no deadline allows.
type Holders { nearest: List<Size>, distances: List<Int> }

// Returns the furthest that a node which is short of units is from any other that holds some.
pub fn travel_rounds(job: Job) -> Int {
  proved require job.is_for_group()
  claim never panics
  claim terminates
  claim 0 <= result <= too_many_rounds and not job.is_possible_by(result - 1)

  Holders { nearest, distances } = find_holders(job)

  // A holder is its own nearest. The way to another is over a link to a node that's nearer to that.
  var gaps = List.filled_by(distances.size, node => if job.loads[node] > 0 {
    too_many_rounds
  } else {
    distances[node]
  })

  for link in job.links {
    (a, b) = (nearest[link.a], nearest[link.b])
    if a == b { continue }
    gap = distances[link.a] + 1 + distances[link.b]
    gaps[a] = min(gaps[a], gap)
    gaps[b] = min(gaps[b], gap)
  }

  var furthest = 0
  for node, gap in gaps {
    if job.loads[node] >= job.least[node] { continue }
    proof gap_takes_time(job, gaps, nearest, distances, node)
    furthest = max(furthest, gap)
  }

  furthest
}

fn find_holders(job: Job) -> Holders {
  proved require job.is_for_group()
  claim never panics
  claim terminates
  claim are_holders(result.nearest, result.distances, job.loads)
  claim is_gentle(result.distances, job.links)

  pipes = Pipes.new(job.links, job.loads.map(_ => 0))
  var nearest = List.filled_by(job.loads.size, node => Size(node))
  var distances = job.loads.map(load => if load > 0 { 0 } else { too_many_rounds })
  var queue = Deque<Size>()
  for node, load in job.loads {
    invariant every done in 0..node { job.loads[done] == 0 or queue.items().has(done) }

    if load > 0 { queue.push_back(node) }
  }

  while queue.pop_front() is some(node) {
    invariant are_holders(nearest, distances, job.loads)
    invariant every each in queue.items() { each < distances.size }
    invariant has_looked(distances, queue.items(), job.links, -1)
    decreases distances.sum() + queue.size

    spec left = distances.sum() + queue.size
    for at, arc in pipes.arcs_from(node) {
      invariant are_holders(nearest, distances, job.loads) and distances.sum() + queue.size <= left
      invariant has_looked(distances, queue.items(), job.links, node)
      invariant every done in pipes.links_from(node)[..at] {
        max(distances[job.links[done].a], distances[job.links[done].b]) <= distances[node] + 1
      }

      if distances[arc.to] <= distances[node] + 1 { continue }
      distances[arc.to] = distances[node] + 1
      nearest[arc.to] = nearest[node]
      queue.push_back(arc.to)
    }
  }

  Holders { nearest, distances }
}
