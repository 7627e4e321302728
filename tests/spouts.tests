// Which openings a pump's water comes out at.
import blockwater { Area, Cell, World }

// A pump feeds a straight pipe at 62, and each end of the pipe has a spout with a drain. Returns
// what those have taken after 100 steps.
fn taken_at(ends: [Int; 2], rate: Int, is_along_x: Bool) -> List<Int> {
  var world = if is_along_x { World(128, 3, 1) } else { World(1, 3, 128) }
  intake = if is_along_x { Cell(62, 0, 0) } else { Cell(0, 0, 62) }
  spouts = ends.map(end => if is_along_x { Cell(end, 2, 0) } else { Cell(0, 2, end) })
  pipe = Area(spouts[0].toward(:down), spouts[1].toward(:down))
  world.build(world.bounds())
  for part in [pipe, spouts[0].area(), spouts[1].area(), intake.area()] { world.dig(part) }
  _ = world.pour(pipe)
  _ = world.add_source(intake, rate)
  _ = world.add_pump(intake, :up, rate)
  drains = spouts.map(spout => world.add_drain(spout, 7))
  for _ in 0..100 { world.step() }
  drains.map(drain => world.flow(drain).total)
}

test "a pump feeds the spout beside it, and not a distant one" {
  expect taken_at([14, 65], rate: 6, is_along_x: each(true, false)) == [0, 600]
}

test "equally near spouts get equal shares" {
  expect taken_at([59, 65], rate: 6, is_along_x: each(true, false)) == [300, 300]
}

test "equally near spouts share a trickle" {
  taken = taken_at([59, 65], rate: 1, is_along_x: each(true, false))
  expect taken.sum() == 100
  expect taken.all(units => units >= 30)
}
