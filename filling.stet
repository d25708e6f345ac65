// Lets the search for the cheapest flow start from any heights, and not just flat ones.

part of freight

// This keeps the heights from overflowing, however many passes follow.
const highest_start = 1 << 48

// Returns flows that suit some heights, and the surplus that they leave. If those would be too
// large to count, it makes the heights flat.
fn Freight.start_from(self, edit heights: List<i128>) -> (List<Int>, List<Int>) {
  proved require @is_valid(), heights.size == @supply.size
  claim never panics
  claim terminates
  claim @suits(result.0, heights) and @leaves(result.0, result.1)
  claim every height in heights { 0 <= height <= highest_start }

  if heights.all(height => 0 <= height <= highest_start) {
    (flows, left) = @fill_links(heights)
    if fits_an_int(left) {
      surplus = left.map(amount => Int(amount))
      return (flows, surplus)
    }
  }

  heights = List.filled(heights.size, i128(0))
  (List.filled(@links.size, 0), @supply)
}

// Fills each link that drops by more than it costs, and then passes surpluses over the free, level
// ones.
fn Freight.fill_links(self, heights: [i128]) -> (List<Int>, List<i128>) {
  proved require @is_valid(), heights.size == @supply.size, every height in heights { height >= 0 }
  claim never panics
  claim @suits(result.0, heights)
    and is_conserved(result.1, @supply, @links, result.0)
    and result.1.sum() == 0

  var flows = List.filled(@links.size, 0), left = @supply.map(amount => i128(amount))
  for at, link in @links {
    invariant are_within_limits(flows, @links)
      and is_conserved(left, @supply, @links, flows)
      and left.sum() == 0

    invariant every amount in left {
      -(at + 2) * Int.max_value() <= amount <= (at + 2) * Int.max_value()
    }

    if @profit_at(heights, at) > 0 { @send(edit flows, edit left, at, link.limit) }
  }

  for at, link in @links {
    invariant every amount in left {
      -(@links.size + at + 2) * Int.max_value()
        <= amount
        <= (@links.size + at + 2) * Int.max_value()
    }

    if not @is_paid[at] and heights[link.a] == heights[link.b] and left[link.a] > 0 {
      @send(edit flows, edit left, at, Int(min(left[link.a], i128(link.limit))))
    }
  }

  (flows, left)
}

fn Freight.send(self, edit flows: List<Int>, edit left: List<i128>, at: Size, amount: Int) {
  proved require @is_valid(),
    is_conserved(left, @supply, @links, flows),
    at < flows.size,
    flows[at] == 0
  proved require every each in left { -(1 << 120) <= each <= 1 << 120 }
  claim never panics
  claim flows == (old flows).with_item_at(at, amount)
  claim is_conserved(left, @supply, @links, flows) and left.sum() == old left.sum()
  claim every node, each in left { each == (old left)[node] + gain(@links[at], amount, node) }

  proof one_flow_changes(@links, flows, at, amount, left.size)
  flows[at] = amount
  left[@links[at].a] -= amount
  left[@links[at].b] += amount
}

fn fits_an_int(surplus: [i128]) -> Bool {
  claim never panics
  claim if result { total_of(surplus) <= Int.max_value() }

  var room = i128(Int.max_value())
  for at, amount in surplus {
    invariant 0 <= room <= Int.max_value() and total_of(surplus[..at]) + room == Int.max_value()

    if amount > room { return false }
    room -= max(amount, 0)
  }

  true
}
