// Times the calls that the scripts here and in slow/ make.

// Returns what some work gives, and how long it took.
pub fn timed<T, E>(work: fn() -> T fails E) -> (T, Duration) {
  start = Clock.monotonic()
  answer = work()
  (answer, Clock.monotonic() - start)
}

// Prints a time, and ends the script if it's over the limit.
pub fn check_time(name: Str, taken: Duration, limit: Duration) {
  Console.print("{name}: {taken.ms()} ms, of {limit.ms()} allowed")
  if taken > limit { panic("that was too slow") }
}

// Does both, for work that gives a number of rounds.
pub fn timed_rounds<E>(name: Str, limit: Duration, work: fn() -> Int fails E) -> Int {
  (rounds, taken) = timed(work)
  check_time("{name}, {rounds} rounds", taken, limit)
  rounds
}
