test "a link that's too slow for the deadline drops as far as the detour around it" {
  job = Job {
    links: [(0, 2, 1), (0, 1, 9), (1, 2, 9)].map(((a, b, limit)) => Link { a, b, limit }),
    loads: [9, 0, 0],
    reserves: [0, 0, 0],
    least: [0, 0, 9],
    room: [0, 0, 0],
  }

  (deadline, drop) = each((8, 2), (9, 1))
  heights = guess_heights(job, deadline)
  expect heights[0] - heights[2] == drop
}
