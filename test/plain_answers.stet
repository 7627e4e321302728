// Compares the package with the plain version on more worlds than a test has time for. The
// arguments are the first seed and the number of seeds.
import /tests/random_worlds { Cave, large_lakes, short_caves, small_lakes }
import /tests/seeds { Seeds }

fn main() -> u8 {
  Seeds.from_arguments(usual_count: 500).check_each(check_seed)
}

fn check_seed(seed: Int) {
  check_caves(seed, short_caves)
  check_caves(seed, small_lakes)
  if seed % 10 == 0 { check_caves(seed, large_lakes) }
}

fn check_caves(seed: Int, caves: [Cave]) {
  random_worlds.check_motion(seed, caves)
  random_worlds.check_changes(seed, caves)
  random_worlds.check_box_readings(seed, caves)
  random_worlds.check_pumps(seed, caves)
}
