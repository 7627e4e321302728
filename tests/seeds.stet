// The seeds of a script's random worlds. Its arguments are the first seed and the number of seeds.
import blockwater { Problem }
import ./checks { Broken }

pub data Seeds { first: Int, count: Int }

pub fn Seeds.from_arguments(usual_count: Int) -> Seeds {
  numbers = Env.args().map(text => text.to_int() else panic("an argument is a number"))
  Seeds { first: numbers.get(0) else 0, count: numbers.get(1) else usual_count }
}

pub fn Seeds.list(self) -> List<Int> { List.filled_by(@count, at => @first + at) }

// Checks each seed against the plain version, up to the first that breaks a rule. Returns the
// script's exit code.
pub fn Seeds.check_each(self, check_seed: fn(Int) fails Broken | Problem) -> u8 {
  for seed in @list() {
    check_seed(seed) catch Broken(broken) {
      Log.line("with seed {seed}, {broken}")
      return 1
    }
  }

  Console.print("{@count} seeds gave the plain version's answers")
  0
}
