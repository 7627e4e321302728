// Compares the package's sluices with the plain version's on more worlds than a test has time for.
// The arguments are the first seed and the number of seeds.
import /tests/random_worlds { large_lakes, short_caves, small_lakes }
import /tests/seeds { Seeds }

fn main() -> u8 {
  Seeds.from_arguments(usual_count: 300).check_each(check_seed)
}

fn check_seed(seed: Int) {
  random_worlds.check_sluices(seed, short_caves, edits: 40)
  random_worlds.check_sluices(seed, small_lakes, edits: 40)
  if seed % 20 == 0 { random_worlds.check_sluices(seed, large_lakes, edits: 40) }
  random_worlds.check_sluice_readings(seed, short_caves)
  random_worlds.check_sluice_readings(seed, small_lakes)
}
