test "a link that's too slow for the deadline drops as far as the detour around it, in every copy" {
  job = Job {
    links: [(0, 2, 1), (0, 1, 9), (1, 2, 9)].map(((a, b, limit)) => Link { a, b, limit }),
    loads: [9, 0, 0],
    reserves: [0, 0, 0],
    least: [0, 0, 9],
    room: [0, 0, 0],
  }

  (deadline, drop) = each((8, 2), (9, 1))
  heights = guess_heights(job, deadline, 3 * (deadline + 1) + 1)
  for round in 0..=deadline { expect heights[3 * round] - heights[3 * round + 2] == drop }
}
