// Checks that small machines in two lakes don't make a wide sluice between them much slower. The
// arguments are the first seed and the number of random builds.
import random

import blockwater { Area, Cell, World }
import /tests/seeds { Seeds }
import /tests/timing

fn main() {
  timing.compare("a drain on the floor", drained_lakes(0), drained_lakes(47), steps: 92, factor: 2)
  for seed in Seeds.from_arguments(usual_count: 40).list() {
    (busy, bare) = (any_lakes(seed, has_machines: true), any_lakes(seed, has_machines: false))
    timing.compare("the build with seed {seed}", busy, bare, steps: 8, factor: 3)
  }
}

// The lower lake may be too small to take all that the sluice could pass, or else within a block of
// the upper one. It leaves out what README.md calls slow: a drain that makes a hole at the sluice,
// and waterfalls that bring the two lakes' highest surfaces level.
fn any_lakes(seed: Int, has_machines: Bool) -> World {
  var rng = random.new(seed)
  (east, low) = ([132, 255][rng.below(2)], 8 + rng.below(4))
  high = low + if east == 255 { [1, 2, 12][rng.below(3)] } else { 12 }
  var world = World(east + 1, 40, 256)
  world.build(Area(Cell(127, 8, 0), Cell(128, 39, 255)))
  _ = world.pour(Area(Cell(0, 0, 0), Cell(east, low, 255)))
  _ = world.pour(Area(Cell(0, 0, 0), Cell(126, high, 255)))
  rate = if east == 255 { 2 } else { 7 }
  _ = world.add_sluice(Area(Cell(127, 0, 0), Cell(127, 7, 255)), :east, rate, rng.below(3) == 0)
  for machine in 0..Int(has_machines) * (1 + rng.below(3)) {
    (x, z) = ([rng.below(127), rng.between(129, east)][rng.below(2)], rng.below(256))
    _ = match rng.below(4) {
      0 if east == 255 => {
        spring = Cell(x, 39 - 4 * machine, z)
        _ = world.pour(Area(Cell(x, 0, z), spring))
        world.add_source(spring, 7)
      }
      1 => world.add_drain(Cell(127 + rng.below(2), rng.below(5), z), 1)
      else => world.add_drain(Cell(x, rng.below(low), z), 1 + rng.below(7), rng.below(2) == 0)
    }
  }

  world
}

// The upper lake has a drain at this height, and eight steps have been taken.
fn drained_lakes(y: Int) -> World {
  var world = World(512, 64, 512)
  world.build(Area(Cell(255, 0, 0), Cell(256, 63, 511)))
  world.dig(Area(Cell(255, 0, 0), Cell(256, 7, 399)))
  _ = world.pour(Area(Cell(0, 0, 0), Cell(511, 9, 511)))
  _ = world.pour(Area(Cell(0, 0, 0), Cell(254, 47, 511)))
  sluice = world.add_sluice(Area(Cell(255, 0, 0), Cell(255, 7, 399)), :east, 7)
  _ = world.add_drain(Cell(10, y, 10), 1)
  for _ in 0..8 { world.step() }

  var later = copy world
  while later.steps < 100 { later.step() }
  if later.flow(sluice).total != 2_240_000 { panic("each face passes its rate") }
  world
}
