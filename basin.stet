// Pipes in which a node can keep some of its surplus, if it has room.
//
// What a node keeps is sent over a link of its own to a pool, whose deficit is all that has to be
// kept. Those links aren't crossings, so the pool acts like a water level. A node above it fills
// its room, one below it keeps nothing, and one that's at it keeps whatever suits the others.

import ./network { Link, are_valid_links }
import ./pipes { Pipes, lack_of, total_of }
import ./regions { can_be_kept }
import ./slopes { Height }

pub type Basin {
  pub readonly pipes: Pipes,  // The pool comes after the nodes, and its links after theirs.
  pub readonly links: List<Link>,
  pub readonly room: List<Int>,
  pub readonly level: Height,
  head_start: List<Int>,  // What each node kept before anything flowed.
}

// Starts with the highest nodes' room filled, and all that can run downhill drained.
pub fn Basin.new(links: [Link], surplus: [Int], room: [Int], heights: [Height]) -> Basin {
  spare = surplus.sum()
  level = find_level(heights, room, spare)
  head_start = List.filled_by(room.size, node => if heights[node] > level { room[node] } else { 0 })
  var supply = List.filled_by(room.size, node => surplus[node] - head_start[node])
  supply.push(head_start.sum() - spare)

  to_pool = List.filled_by(room.size, node => Link { a: node, b: room.size, limit: room[node] })
  var basin = Basin { pipes: Pipes.new(links + to_pool, supply), links, room, level, head_start }
  basin.drain(heights)
  basin
}

// Returns the lowest level at which the nodes above it have no more room than there are spare
// units.
fn find_level(heights: [Height], room: [Int], spare: Int) -> Height {
  var low = heights.min() else 0, high = heights.max() else 0
  while low < high {
    middle = low + (high - low) / 2
    if room_above(middle, heights, room) <= spare { high = middle } else { low = middle + 1 }
  }

  high
}

fn room_above(level: Height, heights: [Height], room: [Int]) -> Int {
  var total = 0
  for node, height in heights {
    if height > level { total += room[node] }
  }

  total
}

pub fn Basin.kept(self, node: Size) -> Int { @head_start[node] + @pipes.flow(@links.size + node) }

// Moves as much surplus as it can, either downhill or between the pool and a node at its level.
pub fn Basin.drain(edit self, heights: [Height]) {
  for at, link in @links {
    forward = if heights[link.a] > heights[link.b] { Int.max_value() } else { 0 }
    backward = if heights[link.a] < heights[link.b] { Int.max_value() } else { 0 }
    @pipes.set_capacities(at, forward, backward)
  }

  for node, height in heights {
    most = if height < @level { 0 } else { @room[node] }
    least = if height > @level { @room[node] } else { 0 }
    @pipes.set_capacities(@links.size + node, most - @head_start[node], @head_start[node] - least)
  }

  _ = @pipes.drain()
}
