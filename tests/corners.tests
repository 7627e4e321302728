// A meter stands in the corner of a shallow pool, and the water has a way round it.
import blockwater { Cell, Flow, Side, World }
import ./scenes { settle }

test "a meter in a corner reads nothing of a stream that a drain takes beside it" {
  is_mirrored = each(false, true)
  (corner, sump, spring) = if is_mirrored { (7, 6, 0) } else { (0, 1, 7) }
  var world = World(8, 1, 2)
  _ = world.pour(world.bounds(), 1)
  meter = world.add_meter(Cell(corner, 0, 1).area(), if is_mirrored { Side.west } else { :east })
  drain = world.add_drain(Cell(sump, 0, 0), 7)
  _ = world.add_source(Cell(spring, 0, 1), 1)
  for _ in 0..1000 {
    world.step()
    expect world.flow(meter) == Flow {}
  }

  expect world.flow(drain).total == 985
}

test "a meter reads nothing of a unit that starts and ends on one side of it" {
  var world = World(3, 1, 2)
  for at, units in [1, 0, 1, 1, 1, 2] { _ = world.pour(Cell(at % 3, 0, at / 3).area(), units) }
  meter = world.add_meter(Cell(0, 0, 1).area(), :east)
  settle(edit world)
  for at in 0..6 { expect world.depth_at(Cell(at % 3, 0, at / 3)) == 1 }
  expect world.flow(meter).total == 0
}
