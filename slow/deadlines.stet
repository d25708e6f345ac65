// Checks the time that NOTES.md allows for a deadline with ten times the network, or the rounds.
import /test/deadlines { check_kind, check_size }

fn main() {
  check_size(1000, 100, 60s)
  check_size(100, 1000, 60s)

  // With reserves, this is about the slowest kind, and should still be well inside the minute.
  check_kind(:diagonal_grid, :alike, :half_full, 100, 1000, 40s)
}
