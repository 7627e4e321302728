import blockwater { Area, Cell, Device, World }
import ./scenes { picture, settle, world_of }

// Three settled pools in a row, of which the middle one is a full pipe, and their two sluices.
fn locks() -> (World, List<Device>) {
  var world = world_of(["..#####..", "22#####22", "777777777"])
  sluices = [3, 4].map(x => world.add_sluice(Cell(x, 0, 0).area(), :east, 1))
  settle(edit world)
  (world, sluices)
}

test "settled pools wake when any of them is disturbed, however far from a sluice" {
  (settled, sluices) = locks()
  var world = settled
  for _ in 0..each(0..4) { world.step() }
  (x, passed) = each((0, 2), (8, -2))
  _ = world.pour(Cell(x, 1, 0).area(), 4)
  settle(edit world)
  expect picture(world)[1] == "33#####33"
  expect sluices.all(sluice => world.flow(sluice).total == passed)
}

test "adding a sluice or setting its rate ends the wait, for those joined to it too" {
  (settled, sluices) = locks()
  var world = settled
  world.set_rate(sluices[1], 0)
  _ = world.pour(Cell(0, 1, 0).area(), 4)
  settle(edit world)
  for _ in 0..each(0..4) { world.step() }
  if each(true, false) {
    world.set_rate(sluices[1], 1)
  } else {
    world.remove(sluices[1])
    _ = world.add_sluice(Cell(4, 0, 0).area(), :east, 1)
  }

  expect not world.is_settled()
  world.step()
  expect world.flow(sluices[0]).last_step == 1
}

test "a sluice wakes when the block beyond it is dug out" {
  var world = world_of(["6#"])
  _ = world.add_sluice(Cell(0, 0, 0).area(), :east, 1)
  settle(edit world)
  world.dig(Cell(1, 0, 0).area())
  expect not world.is_settled()
  settle(edit world)
  expect picture(world) == ["33"]
}

test "settled sluices cost no more than closed gates, while other water moves in their rows" {
  works = [true, false].map(has_sluices => {
    var world = world_of(["..#####..#...", "22#####22#...", "777777777#..."])
    for x in [3, 4] {
      area = Cell(x, 0, 0).area()
      _ = if has_sluices { world.add_sluice(area, :east, 1) } else { world.add_gate(area, :east) }
    }

    for _ in 0..20 { world.step() }
    before = world.work
    _ = world.add_source(Cell(10, 2, 0), 3)
    _ = world.add_drain(Cell(12, 0, 0), 3)
    for _ in 0..100 { world.step() }
    world.work - before
  })

  expect works[0] == works[1]
}

test "no sluice waits in the step after a pass, even for what has happened since the pass" {
  (settled, sluices) = locks()
  var world = settled
  while world.steps % 4 != 0 { world.step() }
  far = Cell(0, 1, 0)
  if each(true, false) { _ = world.pour(far.area(), 4) } else { _ = world.add_source(far, 4) }
  world.step()
  expect sluices.all(sluice => world.flow(sluice).last_step == 1)
}
