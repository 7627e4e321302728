// Compares the package with the reference on larger worlds than a test has time for. The arguments
// are the first seed and the number of worlds.
import /tests/seeds { Seeds }
import /tests/twins

fn main() {
  seeds = Seeds.from_arguments(usual_count: 1000)
  for seed in seeds.list() { twins.play(seed, limit: 260, steps: 200) }
  Console.print("{seeds.count} worlds gave the same answers")
}
