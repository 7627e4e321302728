// Compares the package with the plain version on more worlds than a test has time for. The
// arguments are the first seed and the number of seeds.
import /tests/random_worlds { Broken }

fn main() -> u8 {
  numbers = Env.args().map(text => text.to_int() else panic("an argument is a number"))
  (first, count) = (numbers.get(0) else 0, numbers.get(1) else 1000)
  for seed in first..first + count {
    check_seed(seed) catch Broken(broken) {
      Log.line("with seed {seed}, this didn't hold: {broken.rule}")
      return 1
    }
  }

  Console.print("{count} seeds gave the plain version's answers")
  0
}

fn check_seed(seed: Int) {
  random_worlds.check_motion(seed)
  random_worlds.check_changes(seed)
  random_worlds.check_box_readings(seed)
  random_worlds.check_pumps(seed)
}
