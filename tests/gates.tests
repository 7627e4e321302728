import blockwater { Area, Cell, Flow, Side, World }
import ./scenes { picture, settle, world_of }

test "a gate holds a lake back until it's opened, and again once it's closed" {
  var world = world_of(["7#.", "7#.", "7#.", "7#.", "7.."])
  gate = world.add_gate(Cell(1, 0, 0).area(), :east)
  settle(edit world)
  expect picture(world) == [".#.", "7#.", "7#.", "7#.", "77."]

  world.open_gate(gate)
  settle(edit world)
  expect picture(world) == [".#.", ".#.", ".#.", "7#7", "777"]

  world.close_gate(gate)
  _ = world.scoop(Area(Cell(0, 0, 0), Cell(1, 4, 0)))
  settle(edit world)
  expect picture(world) == [".#.", ".#.", ".#.", ".#7", "..7"]
}

test "a gate is watertight on every side, even across a seam between rows" {
  side = each(Side.all)
  x = each(1, 63, 64)
  cell = Cell(x, 1, 1)
  var world = World(66, 3, 3)
  gates = Side.all.map(each_side => world.add_gate(cell.area(), each_side))
  _ = world.pour(world.bounds())
  _ = world.scoop(cell.area())
  settle(edit world)
  expect world.depth_at(cell) == 0

  world.open_gate(gates[Int(side)])
  settle(edit world)
  expect world.depth_at(cell) == 7
}

test "a device is refused if it would be at the world's edge, or on a face that has one" {
  var world = World(4, 4, 4)
  expect world.add_gate(Cell(3, 0, 0).area(), :east) fails :outside(Cell { x: 4, y: 0, z: 0 })
  expect world.add_meter(Cell(Int.max_value(), 0, 0).area(), :east) fails :outside(_)
  meter = world.add_meter(Area(Cell(0, 0, 0), Cell(1, 3, 3)), :east)
  expect world.add_gate(Cell(2, 2, 2).area(), :west) fails :face_taken
  expect world.open_gate(meter) fails :not_a_gate

  world.remove(meter)
  _ = world.add_gate(Cell(2, 2, 2).area(), :west)
  expect world.flow(meter) fails :no_such_device
  expect world.remove(meter) fails :no_such_device
  expect world.close_gate(meter) fails :no_such_device
}

test "each meter along a tunnel counts all that pressure sends past it" {
  var world = world_of(["7###.", "7###.", "7###.", "7###.", "77777"])
  down = world.add_meter(Cell(0, 1, 0).area(), :down)
  along = world.add_meter(Cell(2, 0, 0).area(), :east)
  against = world.add_meter(Cell(4, 1, 0).area(), :down)
  for _ in 0..4 { world.step() }
  expect world.flow(along) == Flow { last_step: 7, total: 7 }

  settle(edit world)
  world.step()
  expect [down, along, against].map(meter => world.flow(meter).total) == [14, 14, -14]
  expect world.flow(along).last_step == 0
}

test "two gates side by side share the flow" {
  var world = World(3, 5, 2)
  world.build(Area(Cell(1, 1, 0), Cell(1, 4, 1)))
  _ = world.pour(Area(Cell(0, 0, 0), Cell(2, 0, 1)))
  _ = world.pour(Area(Cell(0, 0, 0), Cell(0, 4, 1)))
  gates = [0, 1].map(z => world.add_gate(Cell(1, 0, z).area(), :east))
  for gate in gates { world.open_gate(gate) }
  settle(edit world)
  expect gates.map(gate => world.flow(gate).total) == [14, 14]
}

test "two gates side by side share a trickle too" {
  var world = World(3, 3, 8)
  world.build(Area(Cell(1, 1, 0), Cell(1, 2, 7)))
  _ = world.pour(Area(Cell(0, 0, 0), Cell(2, 0, 7)))
  _ = world.add_source(Cell(0, 2, 0), 1)
  for z in 0..8 { _ = world.add_drain(Cell(2, 1, z), 7) }
  gates = [0, 4].map(z => world.add_gate(Area(Cell(1, 0, z), Cell(1, 0, z + 3)), :east))
  for gate in gates { world.open_gate(gate) }
  for _ in 0..400 { world.step() }
  totals = gates.map(gate => world.flow(gate).total)
  expect totals.sum() > 380
  expect (totals[0] - totals[1]).abs() <= 8
}

test "a gate that's opened as soon as it's added doesn't restart a stalled pump early" {
  var bare = world_of(["7#########", "7777777777"], pressure_period: 20)
  _ = bare.add_pump(Cell(0, 0, 0), :east, 7)
  settle(edit bare)
  _ = bare.scoop(Cell(9, 0, 0).area())
  var gated = copy bare
  gated.open_gate(gated.add_gate(Cell(1, 0, 0).area(), :east))
  for _ in 0..40 {
    bare.step()
    gated.step()
    expect picture(gated) == picture(bare)
  }
}
