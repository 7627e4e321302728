import blockwater { Cell, Flow, World }
import ./scenes { picture, settle, world_of }

test "a source fills a basin up to its own cell, and then sleeps until there's room" {
  var world = world_of(["...", "...", "..."])
  source = world.add_source(Cell(0, 1, 0), 3)
  settle(edit world)
  expect picture(world)[0] == "..." and world.depth_at(Cell(0, 1, 0)) == 7
  expect world.flow(source).total == world.total_water()

  work = world.work
  for _ in 0..20 { world.step() }
  expect world.work == work

  _ = world.scoop(Cell(2, 0, 0).area())
  settle(edit world)
  expect world.depth_at(Cell(0, 1, 0)) == 7 and world.flow(source).total == world.total_water() + 7
}

test "a drain takes water at its rate, which can be changed" {
  var world = world_of(["7", "7"])
  drain = world.add_drain(Cell(0, 0, 0), 2)
  world.step()
  expect world.flow(drain) == Flow { last_step: 2, total: 2 }

  world.set_rate(drain, 0)
  settle(edit world)
  expect picture(world) == ["5", "7"]

  world.set_rate(drain, 7)
  settle(edit world)
  expect world.total_water() == 0 and world.removed == 14 and world.flow(drain).total == 14
}

test "a source in a block starts when the block is dug out" {
  var world = world_of(["###"])
  _ = world.add_source(Cell(1, 0, 0), 7)
  settle(edit world)
  expect world.total_water() == 0
  world.dig(Cell(1, 0, 0).area())
  settle(edit world)
  expect picture(world) == ["#7#"]
}

test "a machine has to be in the world, and only a machine has a rate" {
  var world = World(2, 2, 2)
  expect world.add_source(Cell(2, 0, 0), 1) fails :outside(_)
  expect world.add_drain(Cell(0, -1, 0), 1) fails :outside(_)
  expect world.set_rate(world.add_gate(Cell(0, 0, 0).area(), :up), 1) fails :has_no_rate

  source = world.add_source(Cell(0, 0, 0), 1)
  world.remove(source)
  expect world.set_rate(source, 1) fails :no_such_device
  settle(edit world)
  expect world.total_water() == 0
}
