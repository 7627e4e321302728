// Compares the package with the reference on large worlds that have sluices, and on 50 times as
// many small ones that are full of them. The arguments are the first seed and the number of large
// worlds.
import /tests/twins

fn main() {
  numbers = Env.args().map(text => text.to_int() else panic("an argument is a number"))
  (first, count) = (numbers.get(0) else 0, numbers.get(1) else 100)
  for seed in first..first + count { twins.play(seed, limit: 130, steps: 100, has_sluices: true) }
  for seed in 50 * first..50 * (first + count) { twins.play_plots(seed, steps: 12) }
  Console.print("{count} worlds gave the same answers")
}
