// How the arcs, which are sorted by node, stand for the caller's links.

part of pipes

// For each arc, the node that it leaves, its link and its twin.
spec data Layout { owners: List<Int>, arc_links: List<Int>, twins: List<Int> }

spec fn is_laid_out(layout: Layout, links: [Link], starts: [Size], forward_arcs: [Size?]) -> Bool {
  are_owners(layout.owners, starts)
    and layout.arc_links.size == layout.owners.size
    and layout.twins.size == layout.owners.size
    and forward_arcs.size == links.size
    and (every i, twin in layout.twins {
      is_placed(i, twin, layout.owners, layout.arc_links, links, forward_arcs)
        and layout.twins[twin] == i
    })
    and every at, link in links {
      match forward_arcs[at] {
        some(i) =>
          i < layout.owners.size and layout.arc_links[i] == at and layout.owners[i] == link.a
        none => not link.is_open()
      }
    }
}

// Whether an arc and its twin are the two directions of an open link, which knows where they are.
spec fn is_placed(
  arc: Int,
  twin: Int,
  owners: [Int],
  arc_links: [Int],
  links: [Link],
  forward_arcs: [Size?],
) -> Bool {
  require arc_links.size == owners.size, forward_arcs.size == links.size, 0 <= arc < owners.size

  at = arc_links[arc]
  0 <= twin < owners.size
    and 0 <= at < links.size
    and arc_links[twin] == at
    and links[at].is_open()
    and joins(links[at], owners[arc], owners[twin])
    and forward_arcs[at] is some(forward)
    and forward == if owners[arc] == links[at].a { arc } else { twin }
}

// Whether each node owns just the arcs between its start and the next node's.
spec fn are_owners(owners: [Int], starts: [Size]) -> Bool {
  (every i, node in owners {
    0 <= node < starts.size - 1 and starts[node] <= i < starts[node + 1]
  })
    and every node in 0..starts.size - 1 {
      starts[node] <= starts[node + 1] <= owners.size
        and every i in starts[node]..starts[node + 1] { owners[i] == node }
    }
}

// The owners of the arcs of the first `count` nodes.
spec fn owners_of(starts: [Size], count: Int) -> [Int] {
  require 0 <= count < starts.size, starts[0] == 0
  require every node in 0..count { starts[node] <= starts[node + 1] }
  claim result.size == starts[count] and are_owners(result, starts[..=count])

  if count == 0 { return [] }
  owners_of(starts, count - 1) + range_list(starts[count - 1], starts[count]).map(_ => count - 1)
}

spec fn arcs_agree(
  arcs: [Arc],
  layout: Layout,
  links: [Link],
  flows: [Int],
  capacities: [(Int, Int)],
) -> Bool {
  arcs.size == layout.owners.size and every i, arc in arcs {
    layout.twins.get(i) == arc.twin
      and layout.owners.get(arc.twin) == arc.to
      and layout.arc_links.get(i) is some(at)
      and 0 <= at < links.size
      and at < flows.size
      and at < capacities.size
      and if layout.owners[i] == links[at].a {
        arc.flow == flows[at] and arc.capacity == capacities[at].0
      } else {
        arc.flow == -flows[at] and arc.capacity == capacities[at].1
      }
  }
}

spec fn degree(links: [Link], node: Int) -> Int {
  links.count(link => link.is_open() and (link.a == node or link.b == node))
}

pub proof fn one_flow_changes(links: [Link], flows: [Int], at: Int, flow: Int, node_count: Int) {
  spec changed = flows.with_item_at(at, flow)

  require flows.size == links.size, 0 <= at < links.size

  claim every node in 0..node_count {
    inflow(links, changed, node)
      == inflow(links, flows, node) + gain(links[at], flow - flows[at], node)
  } by {
    sum_differs_at(
      range_list(0, links.size),
      at,
      i => gain(links[i], flows[i], node),
      i => gain(links[i], changed[i], node),
    )
  }
}

proof fn two_surpluses_fit(surplus: [Int], a: Int, b: Int) {
  require 0 <= a < surplus.size, 0 <= b < surplus.size, a != b
  claim max(surplus[a], 0) + max(surplus[b], 0) <= total_of(surplus)
}

spec fn negated(amounts: [Int]) -> [Int] { amounts.map(amount => -amount) }

proof fn negating_swaps_totals(surplus: [Int]) {
  claim total_of(negated(surplus)) == lack_of(surplus)
  claim lack_of(negated(surplus)) == total_of(surplus)
}

proof fn negating_conserves(surplus: [Int], supply: [Int], links: [Link], flows: [Int]) {
  require is_conserved(surplus, supply, links, flows)
  claim is_conserved(negated(surplus), negated(supply), links, negated(flows))

  prove every node in 0..surplus.size {
    inflow(links, negated(flows), node) == -inflow(links, flows, node)
  }
}
