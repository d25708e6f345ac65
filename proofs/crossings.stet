// Why no plan could be shorter. A unit loses at most 1 in height for each link that it crosses, and
// ours lose exactly 1. Any other way to level loads has to lose at least as much height in all.

part of proved

spec fn drop_of(transfer: Transfer, heights: [Int]) -> Int {
  (heights.get(transfer.from) else 0) - (heights.get(transfer.to) else 0)
}

proof fn height_lost(transfers: [Transfer], loads: [Int], heights: [Int]) {
  spec lost = total_height(loads, heights) - total_height(moved(loads, transfers), heights)

  require loads.size == heights.size
  require every each in transfers {
    each.from < loads.size
      and each.to < loads.size
      and each.amount >= 0
      and drop_of(each, heights) <= 1
  }

  decreases transfers.size

  claim lost <= units_in(transfers)
  claim if every each in transfers { drop_of(each, heights) == 1 } { lost == units_in(transfers) }

  if transfers.last() is some(last) {
    earlier = transfers[..transfers.size - 1]
    height_lost(earlier, loads, heights)
    one_move_loses_height(
      moved(loads, earlier),
      moved(loads, transfers),
      heights,
      last.from,
      last.to,
      last.amount,
    )
    scaling_keeps_order(drop_of(last, heights), 1, last.amount)
  } else {
    prove moved(loads, transfers) == loads
  }
}

// The highest nodes are rounded up, so no level loads are higher in all than the targets.
proof fn targets_are_highest(
  other: Loads,
  targets: [Int],
  heights: [Int],
  nodes: [Node],
  links: [Link],
) {
  require is_level(other.loads, nodes, links), is_rounded_by(heights, targets, nodes, links)
  claim total_height(other.loads, heights) <= total_height(targets, heights)

  // That's true of each node by itself, since the heights are measured from the pool's level.
  prove every node, height in heights { other.loads[node] * height <= targets[node] * height }
}
