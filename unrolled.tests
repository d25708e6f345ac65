import ./helpers { link, round_text }

fn cheapest_text(job: Job, deadline: Deadline) -> List<Text>? {
  (try cheapest_rounds(job, deadline)).map(round => round_text(round))
}

test "an empty relay can only pass units on in the round after they arrive" {
  links = [link(0, 1, 9), link(2, 1, 9)]
  job = Job { links, loads: [4, 0, 0], reserves: [0, 0, 0], least: [0, 0, 4], room: [0, 0, 0] }
  expect late_units(job, 1) == 4 and cheapest_text(job, 1) is none
  expect late_units(job, 2) == 0 and cheapest_text(job, 2) == ["0>1:4", "1>2:4"]
}

test "a detour only takes what the direct link can't carry in time" {
  links = [link(0, 1, 2), link(0, 2, 9), link(2, 1, 9)]
  job = Job { links, loads: [5, 0, 0], reserves: [0, 0, 0], least: [0, 5, 0], room: [0, 0, 0] }
  expect cheapest_text(job, 2) == ["0>1:2 0>2:1", "0>1:2 2>1:1"]
}

test "a spare unit is only absorbed where there's room, and an empty round is left out" {
  job = Job { links: [link(0, 1, 1)], loads: [1, 0], reserves: [0, 0], least: [0, 0], room: [0, 1] }
  expect cheapest_text(job, 0) is none and cheapest_text(job, each(1, 1000)) == ["0>1:1"]
  expect cheapest_text(Job { ..job, room: [1, 1] }, each(0, 5))?.size == 0
}

test "every copy of a node starts at its height, and the pool comes last" {
  deadline = each(0, 1, 8, 9)
  heights = unroll_heights([5, 6, 7, 2], deadline)
  expect heights.size == 3 * (deadline + 1) + 1 and heights.last() == 2
  for round in 0..=deadline { expect heights[3 * round..3 * round + 3] == [5, 6, 7] }
}
