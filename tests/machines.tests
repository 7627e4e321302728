import blockwater { Area, Cell, Flow, World }
import ./scenes { add_open_sheet, picture, readings, settle, world_of }

test "a source fills a basin up to its own cell, and then sleeps until there's room" {
  var world = world_of(["...", "...", "..."])
  source = world.add_source(Cell(0, 1, 0), 3)
  settle(edit world)
  expect picture(world)[0] == "..." and world.depth_at(Cell(0, 1, 0)) == 7
  expect world.flow(source).total == world.total_water()

  work = world.work
  for _ in 0..20 { world.step() }
  expect world.work == work

  _ = world.scoop(Cell(2, 0, 0).area())
  settle(edit world)
  expect world.depth_at(Cell(0, 1, 0)) == 7 and world.flow(source).total == world.total_water() + 7
}

test "a drain takes water at its rate, which can be changed" {
  var world = world_of(["7", "7"])
  drain = world.add_drain(Cell(0, 0, 0), 2)
  world.step()
  expect world.flow(drain) == Flow { last_step: 2, total: 2 }

  world.set_rate(drain, 0)
  settle(edit world)
  expect picture(world) == ["5", "7"]

  world.set_rate(drain, 7)
  settle(edit world)
  expect world.total_water() == 0 and world.removed == 14 and world.flow(drain).total == 14
}

test "a source in a block starts when the block is dug out" {
  var world = world_of(["###"])
  _ = world.add_source(Cell(1, 0, 0), 7)
  settle(edit world)
  expect world.total_water() == 0
  world.dig(Cell(1, 0, 0).area())
  settle(edit world)
  expect picture(world) == ["#7#"]
}

test "a machine has to be in the world, and a gate or a removed machine has no rate to set" {
  var world = World(2, 2, 2)
  expect world.add_source(Cell(2, 0, 0), 1) fails :outside(_)
  expect world.add_drain(Cell(0, -1, 0), 1) fails :outside(_)
  expect world.set_rate(world.add_gate(Cell(0, 0, 0).area(), :up), 1) fails :has_no_rate

  source = world.add_source(Cell(0, 0, 0), 1)
  world.remove(source)
  expect world.set_rate(source, 1) fails :no_such_device
  settle(edit world)
  expect world.total_water() == 0
}

test "a pump lifts water up a bent pipe, and a meter in the pipe counts it" {
  var world = world_of([
    "####.",
    "7###.",
    "7##..",
    "7##.#",
    "7...#",
  ])

  _ = world.add_source(Cell(0, 3, 0), 7)
  pump = world.add_pump(Cell(0, 0, 0), :east, 7)
  meter = world.add_meter(Cell(3, 1, 0).area(), :up)
  settle(edit world)
  expect picture(world) == [
    "####7",
    "7###7",
    "7##77",
    "7##7#",
    "7777#",
  ]

  expect world.flow(pump).total == 8 * 7 and world.flow(meter).total == 4 * 7
}

test "a pump under a lake keeps its full rate, and searches only near its outlet" {
  var world = World(400, 6, 100, pressure_period: 1000)
  world.build(Area(Cell(0, 0, 1), Cell(1, 5, 99)))
  world.build(Area(Cell(1, 1, 0), Cell(1, 5, 0)))
  pump = world.add_pump(Cell(0, 0, 0), :east, 0)
  _ = world.pour(Area(Cell(0, 0, 0), Cell(399, 2, 99)))
  settle(edit world)

  world.set_rate(pump, 5)
  work = world.work
  for _ in 0..4 { world.step() }
  expect world.flow(pump) == Flow { last_step: 5, total: 20 }
  expect world.work - work < 200  // The lake has 2,100 rows.
}

test "a pump that's off lets nothing run back" {
  var world = world_of([".#7", "..7"])
  pump = world.add_pump(Cell(1, 0, 0), :east, 0)
  settle(edit world)
  expect picture(world) == [".#7", "..7"]
  world.remove(pump)
  settle(edit world)
  expect picture(world)[0] == ".#."
}

test "a blocked pump sleeps, and starts again when a distant gate opens" {
  var world = world_of(["7#########.", "7777777777."])
  pump = world.add_pump(Cell(0, 0, 0), :east, 7)
  gate = world.add_gate(Cell(9, 0, 0).area(), :east)
  settle(edit world)
  expect world.flow(pump).total == 0 and world.depth_at(Cell(10, 0, 0)) == 0

  world.open_gate(gate)
  settle(edit world)
  expect picture(world) == [".#########7", ".7777777777"]
}

test "a pump notices a hole that was dug under its pipe while that was dry" {
  var world = World(1, 2, 30, pressure_period: 1000)
  world.build(Area(Cell(0, 0, 0), Cell(0, 0, 19)))
  _ = world.pour(Area(Cell(0, 1, 0), Cell(0, 1, 19)))
  _ = world.add_source(Cell(0, 1, 0), 7)
  pump = world.add_pump(Cell(0, 1, 0), :south, 7)
  world.step()
  expect world.flow(pump).last_step == 7

  _ = world.scoop(Cell(0, 1, 5).area())
  world.dig(Cell(0, 0, 5).area())
  _ = world.pour(Area(Cell(0, 1, 0), Cell(0, 1, 19)))
  world.step()
  expect world.flow(pump).last_step == 0  // Water that hangs over a hole passes no pressure.
}

test "meters side by side share what a pump pushes through them" {
  var world = world_of(["##.", "#77", "777"], pressure_period: 1000)
  _ = world.add_pump(Cell(0, 0, 0), :east, 4)
  meters = [0, 1].map(y => world.add_meter(Cell(1, y, 0).area(), :east))
  world.step()
  expect meters.map(meter => world.flow(meter).last_step) == [2, 2]
}

test "machines run oldest first, whether or not they had gone to sleep" {
  (intakes, expected) = each(([0, 1], "..7"), ([1, 0], ".7."))
  var world = world_of(["..."])
  for x in intakes { _ = world.add_pump(Cell(x, 0, 0), :east, 7) }
  for _ in 0..each(0, 2) { world.step() }
  _ = world.pour(Cell(0, 0, 0).area())
  world.step()
  expect picture(world) == [expected]
}

test "a machine that an older one wakes runs before a younger one that was awake" {
  var world = world_of([".."])
  _ = world.add_pump(Cell(0, 0, 0), :east, 7)
  woken = world.add_drain(Cell(1, 0, 0), 5)
  settle(edit world)
  awake = world.add_drain(Cell(1, 0, 0), 5)
  _ = world.pour(Cell(0, 0, 0).area())
  world.step()
  expect [woken, awake].map(drain => world.flow(drain).last_step) == [5, 2]
}

test "a pump notices that the water under its pipe has gone, beyond a meter" {
  var world = World(1, 2, 30, pressure_period: 1000)
  world.build(Area(Cell(0, 0, 0), Cell(0, 0, 19)))
  world.dig(Cell(0, 0, 5).area())
  _ = world.add_meter(Cell(0, 0, 5).area(), :up)
  _ = world.pour(Area(Cell(0, 0, 0), Cell(0, 1, 19)))
  _ = world.add_source(Cell(0, 1, 0), 7)
  pump = world.add_pump(Cell(0, 1, 0), :south, 7)
  world.step()
  expect world.flow(pump).last_step == 7

  _ = world.scoop(Cell(0, 0, 5).area())
  _ = world.pour(Area(Cell(0, 1, 0), Cell(0, 1, 19)))
  world.step()
  expect world.flow(pump).last_step == 0
}

test "a meter or an open gate doesn't turn a pump's water away from the nearest opening" {
  var world = world_of([
    ".######",
    "7######",
    "7#####.",
    "7777777",
    "#####7#",
  ])

  _ = world.add_pump(Cell(5, 0, 0), :up, 7)
  device = add_open_sheet(edit world, Cell(5, 1, 0).area(), :east, is_gate: each(false, true))
  world.step()
  expect picture(world)[..3] == [".######", "7######", "7#####7"]
  expect world.flow(device).last_step == 7
}

test "a pump that faces a block waits until it's dug out" {
  var world = world_of(["7#"])
  pump = world.add_pump(Cell(0, 0, 0), :east, 3)
  for _ in 0..8 { world.step() }
  expect world.is_settled() and world.flow(pump).total == 0

  world.dig(Cell(1, 0, 0).area())
  expect readings(edit world, pump, 4) == [3, 3, 1, 0]
  expect picture(world) == [".7"]
}
