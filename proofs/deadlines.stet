// Why a plan for the whole network is just a plan for each of its groups.

part of deadlines

spec fn part_of(whole: Job, split: Split, group: Int) -> Job {
  require can_split(whole, split.groups), 0 <= group < split.groups.size

  Job {
    links: split.own_links(group),
    loads: split.own(whole.loads, group),
    reserves: split.own(whole.reserves, group),
    least: split.own(whole.least, group),
    room: split.own(whole.room, group),
  }
}

spec fn Jobs.own_job(self, group: Int) -> Job {
  require 0 <= group < @split.groups.size

  part_of(@whole, @split, group)
}

// Whether no group could be level in fewer rounds than these.
spec fn are_needed(needs: [Int], whole: Job, split: Split) -> Bool {
  opaque

  require can_split(whole, split.groups)
  claim if result { needs.size == split.groups.size }

  needs.size == split.groups.size
    and every group, needed in needs { not part_of(whole, split, group).is_possible_by(needed - 1) }
}

proof fn group_is_valid(jobs: Jobs, group: Int) {
  require 0 <= group < jobs.split.groups.size
  claim jobs.own_job(group).is_for_group()

  own_sum(jobs.split, jobs.whole.loads, group)
  group_is_within_total(jobs.whole.loads, jobs.split.groups, group)
  links_are_renumbered(jobs.split, group)
}

// Whether a round only names links and nodes that a group has.
spec fn Jobs.is_own(self, round: [Transfer], group: Int) -> Bool {
  0 <= group < @split.groups.size and every each in round {
    each.link < @split.link_roster.members[group].size
      and max(each.from, each.to) < @split.node_roster.members[group].size
  }
}

spec fn Jobs.whole_round(self, own: [Transfer], group: Int) -> List<Transfer> {
  require @is_own(own, group)

  (links, nodes) = (@split.link_roster.members[group], @split.node_roster.members[group])
  own.map(each => Transfer {
    ..each,
    link: links[each.link],
    from: nodes[each.from],
    to: nodes[each.to],
  })
}

proof fn renumbering_changes_nothing(jobs: Jobs, group: Int, own: [Transfer]) {
  spec round = jobs.whole_round(own, group)

  require jobs.is_own(own, group)

  claim units_in(round) == units_in(own)
    and every each in round { jobs.split.groups.get(each.from) == group }
  claim are_over_links(round, jobs.whole.links) == are_over_links(own, jobs.own_job(group).links)
  claim every node, place in jobs.split.node_roster.places {
    if jobs.split.groups[node] == group {
      sent(round, node) == sent(own, place) and received(round, node) == received(own, place)
    } else {
      sent(round, node) == 0 and received(round, node) == 0
    }
  } by {
    prove node_groups(jobs.split.groups)[node] == jobs.split.groups[node]
    nodes_match(round, node, own, if jobs.split.groups[node] == group { place } else { -1 })
  }

  claim every link, place in jobs.split.link_roster.places {
    if link_groups(jobs.whole.links, jobs.split.groups)[link] == group {
      carried(round, link) == carried(own, place) and uses_of(round, link) == uses_of(own, place)
    } else {
      carried(round, link) == 0 and uses_of(round, link) == 0
    }
  } by {
    is_own = link_groups(jobs.whole.links, jobs.split.groups)[link] == group
    links_match(round, link, own, if is_own { place } else { -1 })
  }

  links_are_renumbered(jobs.split, group)
  prove every at, each in own {
    (made, own_link) = (round[at], jobs.own_job(group).links[each.link])
    joins(jobs.whole.links[made.link], made.from, made.to) == joins(own_link, each.from, each.to)
  }
}

proof fn nodes_match(round: [Transfer], node: Int, own: [Transfer], place: Int) {
  require round.size == own.size,
    every at, each in round {
      each.amount == own[at].amount
        and (each.from == node) == (own[at].from == place)
        and (each.to == node) == (own[at].to == place)
    }

  claim sent(round, node) == sent(own, place) and received(round, node) == received(own, place)
}

proof fn links_match(round: [Transfer], link: Int, own: [Transfer], place: Int) {
  require round.size == own.size,
    every at, each in round {
      each.amount == own[at].amount and (each.link == link) == (own[at].link == place)
    }

  claim carried(round, link) == carried(own, place) and uses_of(round, link) == uses_of(own, place)
}

// A node fares the same in two plans, if it sends and receives the same in each round.
proof fn fares_the_same(
  rounds: [List<Transfer>],
  node: Int,
  others: [List<Transfer>],
  other: Int,
  load: Int,
) {
  require rounds.size == others.size,
    every at, round in rounds {
      sent(round, node) == sent(others[at], other)
        and received(round, node) == received(others[at], other)
    }

  decreases rounds.size

  claim gained(rounds, node) == gained(others, other)
  claim is_never_short(rounds, node, load) == is_never_short(others, other, load)

  if rounds.size > 0 {
    fares_the_same(rounds[..rounds.size - 1], node, others[..rounds.size - 1], other, load)
  }
}

proof fn keeps_the_same(
  rounds: [List<Transfer>],
  node: Int,
  others: [List<Transfer>],
  other: Int,
  load: Int,
  reserve: Int,
) {
  require rounds.size == others.size,
    every at, round in rounds {
      sent(round, node) == sent(others[at], other)
        and received(round, node) == received(others[at], other)
    }

  claim gained(rounds, node) == gained(others, other)
  claim keeps_reserve(rounds, node, load, reserve) == keeps_reserve(others, other, load, reserve)

  fares_the_same(rounds, node, others, other, load - min(reserve, load + gained(rounds, node)))
}

// From a plan for the whole network to one for a group.

spec fn Jobs.own_round(self, round: [Transfer], group: Int) -> List<Transfer> {
  (links, nodes) = (@split.link_roster.places, @split.node_roster.places)
  round.filter(each => @split.groups.get(each.from) == group).map(each => {
    Transfer {
      ..each,
      link: links.get(each.link) else 0,
      from: nodes.get(each.from) else 0,
      to: nodes.get(each.to) else 0,
    }
  })
}

spec fn Jobs.own_plan(self, rounds: [List<Transfer>], group: Int) -> Plan {
  Plan { rounds: rounds.map(round => @own_round(round, group)) }
}

spec fn Jobs.only(self, group: Int) -> [Bool] { @split.groups.map(each => each == group) }

proof fn round_is_cut_down(jobs: Jobs, group: Int, round: [Transfer]) {
  spec own = jobs.own_round(round, group)

  require 0 <= group < jobs.split.groups.size, fits_links(round, jobs.whole.links)

  claim fits_links(own, jobs.own_job(group).links)
    and units_in(own) == units_from(round, jobs.only(group))
  claim every place, node in jobs.split.node_roster.members[group] {
    sent(round, node) == sent(own, place) and received(round, node) == received(own, place)
  }

  part = round.filter(each => jobs.split.groups.get(each.from) == group)
  part_is_renumbered(jobs, group, part, own)
  renumbering_changes_nothing(jobs, group, own)
  part_is_all_it_sees(round, jobs.split.groups, group)
  links_are_renumbered(jobs.split, group)
}

proof fn part_is_renumbered(jobs: Jobs, group: Int, part: [Transfer], own: [Transfer]) {
  require 0 <= group < jobs.split.groups.size,
    are_over_links(part, jobs.whole.links),
    own.size == part.size
  require every at, each in part {
    jobs.split.groups[each.from] == group
      and own[at].amount == each.amount
      and own[at].link == jobs.split.link_roster.places[each.link]
      and own[at].from == jobs.split.node_roster.places[each.from]
      and own[at].to == jobs.split.node_roster.places[each.to]
  }

  claim jobs.is_own(own, group) and jobs.whole_round(own, group) == part
}

proof fn part_is_all_it_sees(round: [Transfer], groups: [Size], group: Int) {
  spec part = round.filter(each => groups.get(each.from) == group)

  require every each in round {
    each.amount > 0 and groups.get(each.from) == groups.get(each.to)
  }

  decreases round.size

  claim units_in(part) == units_from(round, groups.map(each => each == group))
  claim every link: Int { carried(part, link) <= carried(round, link) }
  claim every node, named in groups {
    if named == group {
      sent(part, node) == sent(round, node) and received(part, node) == received(round, node)
    }
  }

  if round.size > 0 { part_is_all_it_sees(round[..round.size - 1], groups, group) }
}

proof fn plan_is_cut_down(jobs: Jobs, group: Int, rounds: [List<Transfer>]) {
  spec own = jobs.own_plan(rounds, group).rounds

  require 0 <= group < jobs.split.groups.size, jobs.whole.is_done_by(rounds)

  claim own.size == rounds.size and jobs.own_job(group).is_done_by(own)
  claim crossings(own) == crossings_from(rounds, jobs.only(group))

  members = jobs.split.node_roster.members[group]
  prove every at, round in rounds {
    fits_links(own[at], jobs.own_job(group).links)
      and units_in(own[at]) == units_from(round, jobs.only(group))
      and every place, node in members {
        sent(round, node) == sent(own[at], place)
          and received(round, node) == received(own[at], place)
      }
  } by {
    round_is_cut_down(jobs, group, round)
  }

  prove every place, node in members {
    gained(own, place) == gained(rounds, node)
      and keeps_reserve(own, place, jobs.whole.loads[node], jobs.whole.reserves[node])
  } by {
    keeps_the_same(rounds, node, own, place, jobs.whole.loads[node], jobs.whole.reserves[node])
  }
}

proof fn whole_needs_each_group(jobs: Jobs, group: Int, deadline: Int) {
  require 0 <= group < jobs.split.groups.size
  claim if jobs.whole.is_possible_by(deadline) { jobs.own_job(group).is_possible_by(deadline) }

  prove every plan: Plan {
    if plan.rounds.size <= deadline and jobs.whole.is_done_by(plan.rounds) {
      jobs.own_job(group).is_possible_by(deadline)
    }
  } by {
    plan_is_cut_down(jobs, group, plan.rounds)
  }
}

// From plans for the groups to one for the whole network.

// Whether each node is in a chosen group whose name is less than `count`.
spec fn Jobs.among(self, is_chosen: [Bool], count: Int) -> [Bool] {
  @split.groups.map(group => group < count and is_chosen.get(group) == true)
}

// Whether some rounds level a region, and leave the rest alone.
spec fn levels_region(job: Job, rounds: [List<Transfer>], is_inside: [Bool]) -> Bool {
  job.is_valid()
    and is_inside.size == job.loads.size
    and are_among(rounds, is_inside, job.links)
    and every node, load in job.loads {
      if is_inside[node] {
        keeps_reserve(rounds, node, load, job.reserves[node])
          and job.least[node] <= load + gained(rounds, node) <= job.least[node] + job.room[node]
      }
    }
}

// Whether every plan that meets a deadline has at least this many crossings in a region.
spec fn region_needs(job: Job, is_inside: [Bool], count: Int, deadline: Int) -> Bool {
  every plan: Plan {
    if plan.rounds.size <= deadline and job.is_done_by(plan.rounds) {
      count <= crossings_from(plan.rounds, is_inside)
    }
  }
}

spec fn Jobs.merged(self, rounds: [List<Transfer>], own: [List<Transfer>], group: Int) -> Plan {
  require every round in own { @is_own(round, group) }

  Plan {
    rounds: range_list(0, rounds.size).map(at => if at < own.size {
      rounds[at] + @whole_round(own[at], group)
    } else {
      rounds[at]
    }),
  }
}

proof fn nothing_levels_nothing(jobs: Jobs, is_chosen: [Bool], rounds: [List<Transfer>]) {
  require every round in rounds { round.size == 0 }
  claim levels_region(jobs.whole, rounds, jobs.among(is_chosen, 0))
  claim crossings(rounds) == 0
    and every plan: Plan { crossings_from(plan.rounds, jobs.among(is_chosen, 0)) == 0 }
}

proof fn own_rounds_are_in_range(jobs: Jobs, group: Int, own: [List<Transfer>]) {
  require 0 <= group < jobs.split.groups.size, jobs.own_job(group).is_done_by(own)
  claim every round in own { jobs.is_own(round, group) }
}

proof fn round_is_merged(jobs: Jobs, group: Int, round: [Transfer], own: [Transfer]) {
  spec links = jobs.whole.links
  spec both = round + jobs.whole_round(own, group)

  require jobs.is_own(own, group), fits_links(own, jobs.own_job(group).links)
  require fits_links(round, jobs.whole.links),
    every each in round { jobs.split.groups[each.from] != group }

  claim fits_links(both, links) and units_in(both) == units_in(round) + units_in(own)
  claim every at, each in both { at < round.size or jobs.split.groups[each.from] == group }
  claim if uses_links_once(round, links) and uses_links_once(own, jobs.own_job(group).links) {
    uses_links_once(both, links)
  }

  claim every node, place in jobs.split.node_roster.places {
    if jobs.split.groups[node] == group {
      sent(both, node) == sent(own, place) and received(both, node) == received(own, place)
    } else {
      sent(both, node) == sent(round, node) and received(both, node) == received(round, node)
    }
  }

  prove every each in round {
    jobs.split.groups[each.to] != group
      and link_groups(links, jobs.split.groups)[each.link] != group
  }

  prove every node, named in jobs.split.groups {
    named != group or (sent(round, node) == 0 and received(round, node) == 0)
  }

  prove every link, named in link_groups(links, jobs.split.groups) {
    named != group or (carried(round, link) == 0 and uses_of(round, link) == 0)
  }

  renumbering_changes_nothing(jobs, group, own)
  links_are_renumbered(jobs.split, group)
}

proof fn plan_is_merged(
  jobs: Jobs,
  is_chosen: [Bool],
  group: Int,
  rounds: [List<Transfer>],
  own: [List<Transfer>],
) {
  spec links = jobs.whole.links
  spec both = jobs.merged(rounds, own, group).rounds

  require 0 <= group < jobs.split.groups.size, is_chosen.get(group) == true
  require levels_region(jobs.whole, rounds, jobs.among(is_chosen, group))
  require jobs.own_job(group).is_done_by(own), own.size <= rounds.size
  require every round in own { jobs.is_own(round, group) }

  claim both.size == rounds.size
    and levels_region(jobs.whole, both, jobs.among(is_chosen, group + 1))
  claim crossings(both) == crossings(rounds) + crossings(own)
  claim if (every round in rounds { uses_links_once(round, links) })
      and are_tidy(own, jobs.own_job(group).links) {
    every round in both { uses_links_once(round, links) }
  }

  group_is_valid(jobs, group)
  padding_does_nothing(jobs.own_job(group), own, rounds.size)
  longer = padded(own, rounds.size)
  rounds_are_merged(jobs, is_chosen, group, rounds, longer, both)
}

proof fn rounds_are_merged(
  jobs: Jobs,
  is_chosen: [Bool],
  group: Int,
  rounds: [List<Transfer>],
  own: [List<Transfer>],
  both: [List<Transfer>],
) {
  spec links = jobs.whole.links
  spec is_inside = jobs.among(is_chosen, group + 1)

  require 0 <= group < jobs.split.groups.size, is_chosen.get(group) == true
  require levels_region(jobs.whole, rounds, jobs.among(is_chosen, group))
  require jobs.own_job(group).is_done_by(own), own.size == rounds.size, both.size == rounds.size
  require every at, round in both {
    jobs.is_own(own[at], group) and round == rounds[at] + jobs.whole_round(own[at], group)
  }

  claim levels_region(jobs.whole, both, is_inside)
    and crossings(both) == crossings(rounds) + crossings(own)
  claim every at, round in both {
    if uses_links_once(rounds[at], links) and uses_links_once(own[at], jobs.own_job(group).links) {
      uses_links_once(round, links)
    }
  } by {
    round_is_merged(jobs, group, rounds[at], own[at])
  }

  prove every at, round in both {
    fits_links(round, links)
      and units_in(round) == units_in(rounds[at]) + units_in(own[at])
      and every each in round { is_inside.get(each.from) == true }
  } by {
    round_is_merged(jobs, group, rounds[at], own[at])
  }

  prove every node, load in jobs.whole.loads {
    if is_inside[node] {
      keeps_reserve(both, node, load, jobs.whole.reserves[node])
        and 0 <= load + gained(both, node) - jobs.whole.least[node] <= jobs.whole.room[node]
    }
  } by {
    place = jobs.split.node_roster.places[node]
    if jobs.split.groups[node] == group {
      prove every at, round in both {
        sent(round, node) == sent(own[at], place)
          and received(round, node) == received(own[at], place)
      } by {
        round_is_merged(jobs, group, rounds[at], own[at])
      }

      keeps_the_same(both, node, own, place, load, jobs.whole.reserves[node])
    } else {
      prove every at, round in both {
        sent(round, node) == sent(rounds[at], node)
          and received(round, node) == received(rounds[at], node)
      } by {
        round_is_merged(jobs, group, rounds[at], own[at])
      }

      keeps_the_same(both, node, rounds, node, load, jobs.whole.reserves[node])
    }
  }
}

proof fn needs_add_up(
  jobs: Jobs,
  is_chosen: [Bool],
  group: Int,
  count: Int,
  more: Int,
  deadline: Int,
) {
  spec before = jobs.among(is_chosen, group)
  spec after = jobs.among(is_chosen, group + 1)

  require 0 <= group < jobs.split.groups.size, is_chosen.get(group) == true
  require region_needs(jobs.whole, before, count, deadline)
  require jobs.own_job(group).needs_crossings(more, deadline)

  claim every plan: Plan {
    if plan.rounds.size <= deadline and jobs.whole.is_done_by(plan.rounds) {
      count + more <= crossings_from(plan.rounds, after)
    }
  } by {
    plan_is_cut_down(jobs, group, plan.rounds)
    regions_add_up(plan.rounds, after, before, jobs.only(group))
  }
}

proof fn regions_add_up(rounds: [List<Transfer>], both: [Bool], first: [Bool], second: [Bool]) {
  require first.size == both.size, second.size == both.size
  require every node, inside in both { Int(inside) == Int(first[node]) + Int(second[node]) }
  claim crossings_from(rounds, both)
    == crossings_from(rounds, first) + crossings_from(rounds, second)
}

// Whether the groups whose names are less than `count` could all be leveled by one plan.
spec fn Jobs.are_possible_by(self, count: Int, deadline: Int) -> Bool {
  any plan: Plan {
    plan.rounds.size == deadline
      and levels_region(@whole, plan.rounds, @among(@split.groups.map(_ => true), count))
  }
}

proof fn groups_make_a_whole(jobs: Jobs, count: Int, deadline: Int) {
  require 0 <= count <= jobs.split.groups.size, deadline >= 0
  require every group in 0..count {
    jobs.split.groups[group] != group or jobs.own_job(group).is_possible_by(deadline)
  }

  decreases count
  claim jobs.are_possible_by(count, deadline)

  (all, group) = (jobs.split.groups.map(_ => true), count - 1)
  if count == 0 {
    nothing_levels_nothing(jobs, all, Plan { rounds: padded([], deadline) }.rounds)
  } else if jobs.split.groups[group] != group {
    groups_make_a_whole(jobs, group, deadline)
    prove jobs.among(all, count) == jobs.among(all, group)
  } else {
    groups_make_a_whole(jobs, group, deadline)
    prove every plan: Plan {
      if plan.rounds.size == deadline
          and levels_region(jobs.whole, plan.rounds, jobs.among(all, group)) {
        jobs.are_possible_by(count, deadline)
      }
    } by {
      prove every own: Plan {
        if own.rounds.size <= deadline and jobs.own_job(group).is_done_by(own.rounds) {
          jobs.are_possible_by(count, deadline)
        }
      } by {
        own_rounds_are_in_range(jobs, group, own.rounds)
        plan_is_merged(jobs, all, group, plan.rounds, own.rounds)
      }
    }
  }
}

proof fn timetable_is_tidied(job: Job, rounds: [List<Transfer>], is_inside: [Bool]) {
  spec busy = rounds.filter(round => round.size > 0)

  require levels_region(job, rounds, is_inside),
    every round in rounds { uses_links_once(round, job.links) }

  claim levels_region(job, busy, is_inside)
    and is_timetable(busy, is_inside, job.loads, job.reserves, job.links)
  claim crossings(busy) == crossings(rounds)

  prove every node, load in job.loads {
    if is_inside[node] {
      keeps_reserve(busy, node, load, job.reserves[node])
        and gained(busy, node) == gained(rounds, node)
    }
  } by {
    empty_rounds_do_nothing(
      rounds,
      node,
      load - min(job.reserves[node], load + gained(rounds, node)),
    )
  }
}

proof fn all_crossings_are_needed(
  job: Job,
  rounds: Rounds,
  ordinary_targets: [Int],
  deadline: Int,
) {
  require is_plan_for(rounds, job), ends_highest(job, ordinary_targets, rounds.slope())
  require every node, is_timed in rounds.timed_nodes() {
    is_timed or rounds.targets[node] == ordinary_targets[node]
  }

  require region_needs(job, rounds.timed_nodes(), crossings(rounds.timed_rounds()), deadline)
  claim every plan: Plan {
    if plan.rounds.size <= deadline and job.is_done_by(plan.rounds) {
      rounds.units_left() <= crossings(plan.rounds)
    }
  } by {
    flows_are_needed(rounds, plan.rounds)
  }
}
