// What's true of any rounds that keep the rules.

part of job

// What a round sends over one link from one of its ends.
pub spec fn sent_over(round: [Transfer], link: Int, from: Int) -> Int {
  round.sum(each => if each.link == link and each.from == from { each.amount } else { 0 })
}

// What a round sends over each link from a to b.
pub spec fn forward(round: [Transfer], links: [Link]) -> [Int] {
  range_list(0, links.size).map(at => sent_over(round, at, links[at].a))
}

pub spec fn backward(round: [Transfer], links: [Link]) -> [Int] {
  range_list(0, links.size).map(at => sent_over(round, at, links[at].b))
}

// Adds up the amounts on the links whose end a is this node.
pub spec fn at_a(links: [Link], amounts: [Int], node: Int) -> Int {
  require amounts.size == links.size

  range_list(0, links.size).sum(at => if links[at].a == node { amounts[at] } else { 0 })
}

pub spec fn at_b(links: [Link], amounts: [Int], node: Int) -> Int {
  require amounts.size == links.size

  range_list(0, links.size).sum(at => if links[at].b == node { amounts[at] } else { 0 })
}

pub proof fn inflow_by_ends(links: [Link], flows: [Int], node: Int) {
  require flows.size == links.size
  claim inflow(links, flows, node) == at_b(links, flows, node) - at_a(links, flows, node)
}

// A round can be added up link by link.
pub proof fn round_by_links(round: [Transfer], links: [Link], node: Int) {
  spec out = forward(round, links)
  spec back = backward(round, links)

  require are_over_links(round, links)
  decreases round.size

  claim sent(round, node) == at_a(links, out, node) + at_b(links, back, node)
  claim received(round, node) == at_b(links, out, node) + at_a(links, back, node)
  claim units_in(round) == out.sum() + back.sum()
  claim every at in 0..links.size {
    out[at] >= 0 and back[at] >= 0 and carried(round, at) == out[at] + back[at]
  }

  if round.last() is some(last) {
    earlier = round[..round.size - 1]
    round_by_links(earlier, links, node)
    (was_out, was_back) = (forward(earlier, links), backward(earlier, links))
    if last.from == links[last.link].a {
      prove back == was_back
      prove out == was_out.with_item_at(last.link, was_out[last.link] + last.amount)
      one_link_gains(links, was_out, last.link, last.amount, node)
    } else {
      prove out == was_out
      prove back == was_back.with_item_at(last.link, was_back[last.link] + last.amount)
      one_link_gains(links, was_back, last.link, last.amount, node)
    }
  }
}

proof fn one_link_gains(links: [Link], amounts: [Int], link: Int, more: Int, node: Int) {
  spec after = amounts.with_item_at(link, amounts[link] + more)

  require amounts.size == links.size, 0 <= link < links.size

  claim at_a(links, after, node)
    == at_a(links, amounts, node) + if links[link].a == node { more } else { 0 }
  claim at_b(links, after, node)
    == at_b(links, amounts, node) + if links[link].b == node { more } else { 0 }

  sum_differs_at(
    range_list(0, links.size),
    link,
    at => if links[at].a == node { amounts[at] } else { 0 },
    at => if links[at].a == node { after[at] } else { 0 },
  )
}

pub proof fn last_round_counts(rounds: [List<Transfer>], node: Int, load: Int) {
  spec earlier = rounds[..rounds.size - 1]
  spec last = rounds[rounds.size - 1]

  require rounds.size > 0

  claim gained(rounds, node) == gained(earlier, node) + received(last, node) - sent(last, node)
  claim is_never_short(rounds, node, load)
    == (is_never_short(earlier, node, load) and sent(last, node) <= load + gained(earlier, node))
}

pub proof fn never_overdrawn(rounds: [List<Transfer>], links: [Link], node: Int, load: Int) {
  require load >= 0, is_never_short(rounds, node, load)
  require every round in rounds { are_over_links(round, links) }
  claim load + gained(rounds, node) >= 0
}

pub proof fn empty_rounds_do_nothing(rounds: [List<Transfer>], node: Int, load: Int) {
  spec busy = rounds.filter(round => round.size > 0)

  decreases rounds.size

  claim gained(busy, node) == gained(rounds, node) and crossings(busy) == crossings(rounds)
  claim if is_never_short(rounds, node, load) { is_never_short(busy, node, load) }

  if rounds.last() is some(last) {
    earlier = rounds[..rounds.size - 1]
    empty_rounds_do_nothing(earlier, node, load)
  }
}

pub proof fn tidying_does_nothing(job: Job, rounds: [List<Transfer>]) {
  spec busy = rounds.filter(round => round.size > 0)

  require job.is_done_by(rounds), every round in rounds { uses_links_once(round, job.links) }

  claim job.is_done_by(busy) and are_tidy(busy, job.links) and crossings(busy) == crossings(rounds)

  prove every node, load in job.loads {
    keeps_reserve(busy, node, load, job.reserves[node])
      and gained(busy, node) == gained(rounds, node)
  } by {
    empty_rounds_do_nothing(
      rounds,
      node,
      load - min(job.reserves[node], load + gained(rounds, node)),
    )
  }
}

// Adds empty rounds at the end, until there are this many.
pub spec fn padded(rounds: [List<Transfer>], count: Int) -> [List<Transfer>] {
  range_list(0, count).map(at => if at < rounds.size { rounds[at] } else { List<Transfer>() })
}

pub proof fn padding_does_nothing(job: Job, rounds: [List<Transfer>], count: Int) {
  require job.is_valid(), job.is_done_by(rounds), rounds.size <= count
  decreases count
  claim job.is_done_by(padded(rounds, count))
  claim crossings(padded(rounds, count)) == crossings(rounds)

  longer = padded(rounds, count)
  if count > rounds.size {
    padding_does_nothing(job, rounds, count - 1)
    prove every node, load in job.loads {
      keeps_reserve(longer, node, load, job.reserves[node])
        and gained(longer, node) == gained(longer[..count - 1], node)
    } by {
      last_round_counts(longer, node, load - min(job.reserves[node], load + gained(longer, node)))
    }
  }
}

// How much the links over a region's border can carry in a round.
pub spec fn border_limit(links: [Link], is_inside: [Bool]) -> Int {
  range_list(0, links.size).sum(at => {
    if is_inside.get(links[at].a) != is_inside.get(links[at].b) { links[at].limit } else { 0 }
  })
}

// What each node holds after some rounds.
pub spec fn held_after(loads: [Int], rounds: [List<Transfer>]) -> [Int] {
  range_list(0, loads.size).map(node => loads[node] + gained(rounds, node))
}

// A region's load changes no faster than its border allows.
pub proof fn border_is_slow(
  rounds: [List<Transfer>],
  links: [Link],
  loads: [Int],
  is_inside: [Bool],
) {
  spec change = sum_inside(held_after(loads, rounds), is_inside) - sum_inside(loads, is_inside)
  spec most = rounds.size * border_limit(links, is_inside)

  require are_valid_links(links, loads.size), is_inside.size == loads.size
  require every round in rounds { fits_links(round, links) }
  decreases rounds.size

  claim -most <= change <= most

  if rounds.last() is some(last) {
    earlier = rounds[..rounds.size - 1]
    border_is_slow(earlier, links, loads, is_inside)
    one_round_crosses(last, links, held_after(loads, earlier), held_after(loads, rounds), is_inside)
  } else {
    prove held_after(loads, rounds) == loads
  }
}

proof fn one_round_crosses(
  round: [Transfer],
  links: [Link],
  before: [Int],
  after: [Int],
  is_inside: [Bool],
) {
  spec most = border_limit(links, is_inside)

  require are_valid_links(links, before.size), fits_links(round, links)
  require is_inside.size == before.size, after.size == before.size
  require every node, load in before {
    after[node] == load + received(round, node) - sent(round, node)
  }

  claim -most <= sum_inside(after, is_inside) - sum_inside(before, is_inside) <= most

  (out, back) = (forward(round, links), backward(round, links))
  flows = range_list(0, links.size).map(at => out[at] - back[at])
  prove every node, load in after { load == before[node] + inflow(links, flows, node) } by {
    round_by_links(round, links, node)
    ends_add_up(links, out, flows, back, node)
  }

  round_by_links(round, links, 0)
  region_is_conserved(after, before, links, flows, is_inside)
  prove every at, link in links { -link.limit <= flows[at] <= link.limit }
  prove -most <= outflow(links, flows, is_inside) <= most
}

pub proof fn ends_add_up(links: [Link], whole: [Int], part: [Int], rest: [Int], node: Int) {
  require whole.size == links.size, part.size == links.size, rest.size == links.size
  require every at, amount in whole { amount == part[at] + rest[at] }
  claim at_a(links, whole, node) == at_a(links, part, node) + at_a(links, rest, node)
  claim at_b(links, whole, node) == at_b(links, part, node) + at_b(links, rest, node)
  claim whole.sum() == part.sum() + rest.sum()
}

// The whole network has no border, so its load stays the same, and no node holds more than that.
pub proof fn loads_stay_in_range(rounds: [List<Transfer>], links: [Link], loads: [Int]) {
  spec held = held_after(loads, rounds)

  require are_valid_links(links, loads.size), every round in rounds { fits_links(round, links) }
  require every node, load in loads { load >= 0 and is_never_short(rounds, node, load) }

  claim held.sum() == loads.sum() and every load in held { 0 <= load <= loads.sum() }

  everywhere = loads.map(_ => true)
  border_is_slow(rounds, links, loads, everywhere)
  prove border_limit(links, everywhere) == 0
  prove sum_inside(held, everywhere) == held.sum() and sum_inside(loads, everywhere) == loads.sum()
  prove every node, load in held { load >= 0 } by {
    never_overdrawn(rounds, links, node, loads[node])
  }
}
