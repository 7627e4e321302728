// Compares the package with the reference on large worlds that have sluices, and on 50 times as
// many small ones that are full of them. The arguments are the first seed and the number of large
// worlds.
import /tests/seeds { Seeds }
import /tests/twins

fn main() {
  seeds = Seeds.from_arguments(usual_count: 100)
  for seed in seeds.list() { twins.play(seed, limit: 130, steps: 100, has_sluices: true) }
  small = Seeds { first: 50 * seeds.first, count: 50 * seeds.count }
  for seed in small.list() { twins.play_plots(seed, steps: 12) }
  Console.print("{seeds.count} worlds gave the same answers")
}
