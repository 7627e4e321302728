// Compares the package with the reference on larger worlds than a test has time for. The arguments
// are the first seed and the number of worlds.
import /tests/twins

fn main() {
  numbers = Env.args().map(text => text.to_int() else panic("an argument is a number"))
  (first, count) = (numbers.get(0) else 0, numbers.get(1) else 1000)
  for seed in first..first + count { twins.play(seed, limit: 260, steps: 200) }
  Console.print("{count} worlds gave the same answers")
}
