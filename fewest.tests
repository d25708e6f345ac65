// Moves a load from one end of an empty chain to the other.
fn relay(load: Int, link_count: Int, limit: Int) -> Job {
  zeros = List.filled(link_count, 0)
  Job {
    links: List.filled_by(link_count, at => Link { a: at, b: at + 1, limit }),
    loads: [load] + zeros,
    reserves: zeros + [0],
    least: zeros + [load],
    room: zeros + [0],
  }
}

fn earliest(job: Job) -> Deadline? { earliest_deadline(job, try Deadline.of(plainly_needed(job))) }

test "each relay adds a round to what the bottleneck needs" {
  relays = each(0..40)
  expect bottleneck_rounds(relay(10, relays + 1, 3)) == 4
  expect earliest(relay(10, relays + 1, 3)) == 4 + relays
}

test "a group can finish by its fewest rounds or any later deadline" {
  deadline = each(0..60)
  expect can_finish_by(relay(30, 20, 1), deadline) == (deadline >= 49)
}

test "the misses only point to a deadline if fewer units were late for the last" {
  first = Miss { deadline: 10, late: 900 }
  expect likely_deadline([first, Miss { deadline: 12, late: 700 }]) == 19
  expect likely_deadline([first, Miss { deadline: 12, late: 701 }]) == 20
  expect likely_deadline([first, Miss { deadline: 12, late: each(899, 900) }]) is none
  expect likely_deadline([first]) is none
}

test "the search ends at the latest deadline" {
  expect earliest(relay(998, 3, 1)) == 1000
  expect earliest(relay(each(999, 1000, 1001, Int.max_value()), 3, 1)) is none
}

test "a region only absorbs as many spare units as there are, and as it has room for" {
  job = Job {
    links: [Link { a: 0, b: 1, limit: 1 }],
    loads: [9, 0],
    reserves: [0, 0],
    least: [4, 4],
    room: [5, 1],
  }

  expect bottleneck_rounds(job) == 4 and bottleneck_rounds(Job { ..job, room: [0, 1] }) == 5
}
