// Compares the package's wide drains with the plain version's on more worlds than a test has time
// for. The arguments are the first seed and the number of seeds.
import /tests/random_worlds { short_caves, small_lakes }
import /tests/seeds { Seeds }

fn main() -> u8 {
  Seeds.from_arguments(usual_count: 300).check_each(check_seed)
}

fn check_seed(seed: Int) {
  random_worlds.check_wide_drains(seed, short_caves)
  random_worlds.check_wide_drains(seed, small_lakes)
  random_worlds.check_wide_drain_readings(seed, short_caves)
  random_worlds.check_wide_drain_readings(seed, small_lakes)
}
