import blockwater { Area, Cell, Flow, Side, World }
import ./scenes { picture, settle, world_of }

const middle = Cell(1, 0, 1)

test "a wide drain that all its cells wake still takes only its rate" {
  var world = World(66, 1, 3)
  drain = world.add_drain(Cell(63, 0, 1), 2, is_wide: true)
  for round in 0..3 {
    settle(edit world)
    _ = world.pour(Area(Cell(62, 0, 1), Cell(64, 0, 1)), 1)
    for z in [0, 2] { _ = world.pour(Cell(63, 0, z).area(), 1) }
    world.step()
    expect world.flow(drain) == Flow { last_step: 2, total: 5 * round + 2 }
  }
}

test "a wide drain that an older source wakes takes its water in the same step" {
  var world = World(3, 1, 3)
  source = world.add_source(middle.toward(each(Side.east, :west, :south, :north)), 0)
  drain = world.add_drain(middle, 7, is_wide: true)
  settle(edit world)
  world.set_rate(source, 1)
  world.step()
  expect world.flow(drain).last_step == 1
}

test "a wide drain notices a gate that was opened while the cell beyond was dry, or a block" {
  var world = world_of([each("..", ".#")])
  gate = world.add_gate(Cell(0, 0, 0).area(), :east)
  drain = world.add_drain(Cell(0, 0, 0), 7, is_wide: true)
  settle(edit world)
  world.open_gate(gate)
  settle(edit world)
  world.dig(Cell(1, 0, 0).area())
  settle(edit world)
  _ = world.pour(Cell(1, 0, 0).area(), 1)
  world.step()
  expect world.flow(drain).last_step == 1
}

test "a wide drain costs nothing while water that it can't take moves beside it" {
  (floor, has_gate) = each(("....", true), ("#...", false), (".#..", false))
  works = [true, false].map(has_drain => {
    var world = world_of([floor])
    if has_gate { _ = world.add_gate(Cell(0, 0, 0).area(), :east) }
    if has_drain { _ = world.add_drain(Cell(0, 0, 0), 7, is_wide: true) }
    world.step()
    before = world.work
    _ = world.add_source(Cell(2, 0, 0), 7)
    _ = world.add_drain(Cell(3, 0, 0), 7)
    for _ in 0..100 { world.step() }
    world.work - before
  })

  expect works[0] == works[1]
}

test "a wide drain that's removed in its sleep leaves nothing behind" {
  var world = world_of(["..."])
  drain = world.add_drain(Cell(1, 0, 0), 7, is_wide: true)
  settle(edit world)
  world.remove(drain)
  _ = world.add_drain(Cell(1, 0, 0), 7)
  _ = world.pour(world.bounds(), 1)
  settle(edit world)
  expect picture(world) == ["1.1"]
  expect world.flow(drain) fails :no_such_device
}
