// Why a node gains nothing until another's units have had time to reach it.

part of reach

spec fn are_holders(nearest: [Size], distances: [Int], loads: [Int]) -> Bool {
  nearest.size == loads.size
    and distances.size == loads.size
    and every node, distance in distances {
      0 <= distance <= too_many_rounds
        and nearest[node] < loads.size
        and (loads[node] == 0 or (distance == 0 and nearest[node] == node))
    }
}

// Whether each node has passed its distance on, unless it's queued or is being visited.
spec fn has_looked(distances: [Int], queue: [Size], links: [Link], visited: Int) -> Bool {
  are_valid_links(links, distances.size) and every link in links {
    (distances[link.b] <= distances[link.a] + 1 or link.a == visited or queue.has(link.a))
      and (distances[link.a] <= distances[link.b] + 1 or link.b == visited or queue.has(link.b))
  }
}

// Whether no node's gap is longer than its way to another holder.
spec fn are_gaps(
  gaps: [Int],
  nearest: [Size],
  distances: [Int],
  loads: [Int],
  links: [Link],
) -> Bool {
  are_holders(nearest, distances, loads)
    and are_valid_links(links, loads.size)
    and gaps.size == loads.size
    and (every node, gap in gaps {
      0 <= gap <= if loads[node] > 0 { too_many_rounds } else { distances[node] }
    })
    and every link in links {
      (a, b) = (nearest[link.a], nearest[link.b])
      a == b or max(gaps[a], gaps[b]) <= distances[link.a] + 1 + distances[link.b]
    }
}

// The short node can be put on a gentle hill as high as its gap, with every other holder at the
// foot.
proof fn gap_takes_time(job: Job, gaps: [Int], nearest: [Size], distances: [Int], short: Int) {
  require job.is_for_group(), 0 <= short < job.loads.size, job.loads[short] < job.least[short]
  require are_gaps(gaps, nearest, distances, job.loads, job.links), is_gentle(distances, job.links)
  claim not job.is_possible_by(gaps[short] - 1)

  hill = range_list(0, gaps.size).map(node => {
    if nearest[node] == short {
      max(distances[node], gaps[short] - distances[node])
    } else {
      distances[node]
    }
  })

  prove is_gentle(hill, job.links) and hill[short] >= gaps[short]
  prove every plan: Plan {
    if plan.rounds.size < gaps[short] and job.is_done_by(plan.rounds) { false }
  } by {
    climbing_takes_time(plan.rounds, job.links, job.loads, hill)
    ends = held_after(job.loads, plan.rounds)
    prove every node, load in ends { load >= 0 }
  }
}

spec fn above(heights: [Int], level: Int) -> [Bool] { heights.map(height => height > level) }

// Only units that began above the foot of a hill can be higher than there have been rounds.
proof fn climbing_takes_time(
  rounds: [List<Transfer>],
  links: [Link],
  loads: [Int],
  heights: [Int],
) {
  require heights.size == loads.size, is_gentle(heights, links)
  require every round in rounds { are_over_links(round, links) }
  require every node, load in loads { is_never_short(rounds, node, load) }
  decreases rounds.size
  claim sum_inside(held_after(loads, rounds), above(heights, rounds.size))
    <= sum_inside(loads, above(heights, 0))

  if rounds.last() is some(last) {
    earlier = rounds[..rounds.size - 1]
    (before, after) = (held_after(loads, earlier), held_after(loads, rounds))

    climbing_takes_time(earlier, links, loads, heights)
    (outer, inner) = (above(heights, earlier.size), above(heights, rounds.size))

    only_fed_from(last, before, after, outer, inner)
  }
}

// A region that only receives from one around it ends a round with no more than that one began
// with.
proof fn only_fed_from(
  round: [Transfer],
  before: [Int],
  after: [Int],
  outer: [Bool],
  inner: [Bool],
) {
  require after.size == before.size, outer.size == before.size, inner.size == before.size
  require every each in round {
    each.amount > 0 and (inner.get(each.to) != true or outer.get(each.from) == true)
  }

  require every node, load in before {
    (outer[node] or not inner[node])
      and sent(round, node) <= load
      and after[node] == load - sent(round, node) + received(round, node)
  }

  claim sum_inside(after, inner) <= sum_inside(before, outer)

  nodes_add_up(round, before, after, outer, inner, before.size)
}

proof fn nodes_add_up(
  round: [Transfer],
  before: [Int],
  after: [Int],
  outer: [Bool],
  inner: [Bool],
  count: Int,
) {
  require after.size == before.size,
    outer.size == before.size,
    inner.size == before.size,
    0 <= count <= before.size
  require every node, load in before {
    (outer[node] or not inner[node])
      and sent(round, node) <= load
      and after[node] == load - sent(round, node) + received(round, node)
  }

  decreases count
  claim range_list(0, count).sum(node => if inner[node] { after[node] } else { 0 })
      - round.sum(each => if each.to < count and inner[each.to] { each.amount } else { 0 })
    <= range_list(0, count).sum(node => if outer[node] { before[node] } else { 0 })
      - round.sum(each => if each.from < count and outer[each.from] { each.amount } else { 0 })

  if count > 0 {
    nodes_add_up(round, before, after, outer, inner, count - 1)
    prove round.sum(each => if each.to < count and inner[each.to] { each.amount } else { 0 })
      == round.sum(each => if each.to < count - 1 and inner[each.to] { each.amount } else { 0 })
        + if inner[count - 1] { received(round, count - 1) } else { 0 }
    prove round.sum(each => if each.from < count and outer[each.from] { each.amount } else { 0 })
      == round.sum(each => if each.from < count - 1 and outer[each.from] { each.amount } else { 0 })
        + if outer[count - 1] { sent(round, count - 1) } else { 0 }
  }
}
