// Compares the package's wide drains with the plain version's on more worlds than a test has time
// for. The arguments are the first seed and the number of seeds.
import /tests/random_worlds { Broken, short_caves, small_lakes }

fn main() -> u8 {
  numbers = Env.args().map(text => text.to_int() else panic("an argument is a number"))
  (first, count) = (numbers.get(0) else 0, numbers.get(1) else 300)
  for seed in first..first + count {
    check_seed(seed) catch Broken(broken) {
      Log.line("with seed {seed}, this didn't hold: {broken.rule}")
      return 1
    }
  }

  Console.print("{count} seeds gave the plain version's answers")
  0
}

fn check_seed(seed: Int) {
  random_worlds.check_wide_drains(seed, short_caves)
  random_worlds.check_wide_drains(seed, small_lakes)
  random_worlds.check_wide_drain_readings(seed, short_caves)
  random_worlds.check_wide_drain_readings(seed, small_lakes)
}
