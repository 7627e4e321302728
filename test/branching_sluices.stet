// Draws irrigation builds whose pools branch like a tree, and checks that each takes about as long
// as when it's cut into small parts. The arguments are the first seed and the number of builds.
import random { Rng }

import blockwater { Area, Cell, World }
import /tests/seeds { Seeds }
import /tests/timing

const strips = 1000

// Which way the sluices on a column's east side let water pass.
type Passing = both | east | west

// A canal runs the whole length of the world. Any other column has a small pool in each strip. Its
// water stands at some height from `low` to `high`.
data Column { is_canal: Bool, low: Int, high: Int, passing: Passing, rate: Int }

fn main() {
  for seed in Seeds.from_arguments(usual_count: 30).list() {
    (whole, parts) = (build(seed, canal_length: strips), build(seed, canal_length: 10))
    timing.compare("the build with seed {seed}", whole, parts, steps: 4, factor: 5)
  }
}

// Canals lie side by side, with a chain of small pools on each side of them in every strip.
fn any_columns(edit rng: Rng) -> List<Column> {
  (west, canals, east) = (rng.below(4), 1 + rng.below(3), 1 + rng.below(3))
  List.filled_by(west + canals + east, at => {
    (is_canal, low) = (west <= at < west + canals, rng.below(6))
    high = if is_canal or rng.below(2) == 0 { low } else { rng.between(low, 5) }
    Column { is_canal, low, high, passing: Passing.all[rng.below(3)], rate: 1 + rng.below(7) }
  })
}

fn build(seed: Int, canal_length: Int) -> World {
  var rng = random.new(seed)
  columns = any_columns(edit rng)
  var world = World(2 * columns.size, 6, 2 * strips)
  world.build(world.bounds())
  for strip in 0..strips {
    for at, column in columns {
      (x, z) = (2 * at, 2 * strip)
      goes_on = column.is_canal and (strip + 1) % canal_length != 0
      basin = Area(Cell(x, 0, z), Cell(x + 1, 5, z + Int(goes_on)))
      world.dig(basin)
      _ = world.pour(Area(basin.low, Cell {
        ..basin.high,
        y: rng.between(column.low, column.high),
      }))

      if at + 1 < columns.size { add_weir(edit world, column, x + 1, z) }
    }
  }

  world
}

// It's one face of sluice, and closed gates shut the rest of the strip's side.
fn add_weir(edit world: World, column: Column, x: Int, z: Int) {
  _ = world.add_gate(Area(Cell(x, 1, z), Cell(x, 5, z)), :east)
  _ = world.add_gate(Area(Cell(x, 0, z + 1), Cell(x, 5, z + 1)), :east)
  _ = match column.passing {
    :both => world.add_sluice(Cell(x, 0, z).area(), :east, column.rate)
    :east => world.add_sluice(Cell(x, 0, z).area(), :east, column.rate, is_one_way: true)
    :west => world.add_sluice(Cell(x + 1, 0, z).area(), :west, column.rate, is_one_way: true)
  }
}
