// Compares the package with the reference on large worlds that have wide drains. Half of them have
// sluices too. The arguments are the first seed and the number of worlds.
import /tests/seeds { Seeds }
import /tests/twins

fn main() {
  seeds = Seeds.from_arguments(usual_count: 100)
  for seed in seeds.list() {
    twins.play(seed, limit: 130, steps: 100, has_sluices: seed % 2 == 0, has_wide_drains: true)
  }

  Console.print("{seeds.count} worlds gave the same answers")
}
