// Checks the time that NOTES.md allows for a deadline with ten times the network, or the rounds.
import /test/deadlines { check_size }

fn main() {
  check_size(1000, 100, 60s)
  check_size(100, 1000, 60s)
}
