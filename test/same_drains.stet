// Compares the package with the reference on large worlds that have wide drains. Half of them have
// sluices too. The arguments are the first seed and the number of worlds.
import /tests/twins

fn main() {
  numbers = Env.args().map(text => text.to_int() else panic("an argument is a number"))
  (first, count) = (numbers.get(0) else 0, numbers.get(1) else 100)
  for seed in first..first + count {
    twins.play(seed, limit: 130, steps: 100, has_sluices: seed % 2 == 0, has_wide_drains: true)
  }

  Console.print("{count} worlds gave the same answers")
}
