// The slowest case that's known. Its heights are found at once, but spreading its flow over the
// rungs takes time that grows with the square of its length. This only checks that it gets no
// worse.
import /test/long { check_pattern }

fn main() { check_pattern(:ladder, :rising) }
