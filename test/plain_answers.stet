// Compares the package with the plain version on more worlds than a test has time for. The
// arguments are the first seed and the number of seeds.
import /tests/random_worlds { Broken, Cave, large_lakes, short_caves, small_lakes }

fn main() -> u8 {
  numbers = Env.args().map(text => text.to_int() else panic("an argument is a number"))
  (first, count) = (numbers.get(0) else 0, numbers.get(1) else 500)
  for seed in first..first + count {
    check_seed(seed) catch Broken(broken) {
      Log.line("with seed {seed}, this didn't hold: {broken.rule}")
      return 1
    }
  }

  Console.print("{count} seeds gave the plain version's answers")
  0
}

fn check_seed(seed: Int) {
  check_caves(seed, short_caves)
  check_caves(seed, small_lakes)
  if seed % 10 == 0 { check_caves(seed, large_lakes) }
}

fn check_caves(seed: Int, caves: [Cave]) {
  random_worlds.check_motion(seed, caves)
  random_worlds.check_changes(seed, caves)
  random_worlds.check_box_readings(seed, caves)
  random_worlds.check_pumps(seed, caves)
}
