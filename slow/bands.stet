// Checks the time for many more bands than the gate does.
import /test/bands { check_random_pattern }

fn main() {
  for seed in 0..40 { check_random_pattern(seed) }
}
