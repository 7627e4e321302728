// Checks that small machines in two lakes don't make a wide sluice between them much slower.
import blockwater { Area, Cell, World }
import /tests/timing

fn main() {
  timing.compare("a drain on the floor", drained_lakes(0), drained_lakes(47), steps: 92, factor: 2)
}

// The upper lake has a drain at this height, and eight steps have been taken.
fn drained_lakes(y: Int) -> World {
  var world = World(512, 64, 512)
  world.build(Area(Cell(255, 0, 0), Cell(256, 63, 511)))
  world.dig(Area(Cell(255, 0, 0), Cell(256, 7, 399)))
  _ = world.pour(Area(Cell(0, 0, 0), Cell(511, 9, 511)))
  _ = world.pour(Area(Cell(0, 0, 0), Cell(254, 47, 511)))
  sluice = world.add_sluice(Area(Cell(255, 0, 0), Cell(255, 7, 399)), :east, 7)
  _ = world.add_drain(Cell(10, y, 10), 1)
  for _ in 0..8 { world.step() }

  var later = copy world
  while later.steps < 100 { later.step() }
  if later.flow(sluice).total != 2_240_000 { panic("each face passes its rate") }
  world
}
