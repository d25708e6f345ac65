// Checks the time for many more bands than the gate does.
import leveling { Node }
import random
import /test/bands { band, node_count, timed_targets }

// Loads and capacities that repeat make units change lanes all along the band.
fn check_random_pattern(seed: Int) {
  var rng = random.new(seed)
  (width, period) = (3 + 2 * rng.below(4), 2 << rng.below(2))
  (rarity, scale) = (width * period * rng.between(10, 300), 1 << rng.between(12, 28))
  nodes = List.filled_by(node_count, at => Node {
    load: if at % period == 1 { at * scale } else { 0 },
    capacity: 1 + Int(at % rarity == 0),
  })

  _ = timed_targets("{width} wide, with a load every {period}", nodes, band(width))
}

fn main() {
  for seed in 0..40 { check_random_pattern(seed) }
}
