// Compares the package's sluices with the plain version's on more worlds than a test has time for.
// The arguments are the first seed and the number of seeds.
import /tests/random_worlds { Broken, large_lakes, short_caves, small_lakes }

fn main() -> u8 {
  numbers = Env.args().map(text => text.to_int() else panic("an argument is a number"))
  (first, count) = (numbers.get(0) else 0, numbers.get(1) else 300)
  for seed in first..first + count {
    check_seed(seed) catch Broken(broken) {
      Log.line("with seed {seed}, this didn't hold: {broken.rule}")
      return 1
    }
  }

  Console.print("{count} seeds gave the plain version's answers")
  0
}

fn check_seed(seed: Int) {
  random_worlds.check_sluices(seed, short_caves, edits: 40)
  random_worlds.check_sluices(seed, small_lakes, edits: 40)
  if seed % 20 == 0 { random_worlds.check_sluices(seed, large_lakes, edits: 40) }
  random_worlds.check_sluice_readings(seed, short_caves)
  random_worlds.check_sluice_readings(seed, small_lakes)
}
