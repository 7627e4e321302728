import blockwater { Area, Cell, Flow, Side, World }
import ./plain { cells_of }
import ./scenes { add_open_sheet, picture, readings, settle, world_of }

const middle = Cell(1, 0, 1)
const corners: List<Cell> = [Cell(0, 0, 0), Cell(2, 0, 0), Cell(0, 0, 2), Cell(2, 0, 2)]

fn wet_cells(world: World) -> List<Cell> {
  cells_of(world.bounds()).filter(cell => world.depth_at(cell) != 0)
}

// A world of 3 × 1 × 3 with one unit in every cell.
fn film() -> World {
  var world = World(3, 1, 3)
  _ = world.pour(world.bounds(), 1)
  world
}

test "a wide drain takes from its own cell and the four beside it" {
  var world = film()
  drain = world.add_drain(middle, 7, is_wide: true)
  expect readings(edit world, drain, 1) == [5]
  settle(edit world)
  expect wet_cells(world) == corners and world.total_water() == 4 and world.removed == 5
}

test "a drain isn't wide unless the caller says so" {
  var world = film()
  _ = world.add_drain(middle, 7)
  settle(edit world)
  expect world.removed == 1
}

test "a wide drain takes from its own cell first, and then from the deepest" {
  var world = world_of(["511"])
  drain = world.add_drain(Cell(1, 0, 0), 5, is_wide: true)
  expect readings(edit world, drain, 1) == [5]
  expect picture(world) == ["1.1"]
  expect readings(edit world, drain, 1) == [2]
  expect picture(world) == ["..."]
}

test "equally deep cells draw lots for a wide drain" {
  var world = World(3, 1, 3)
  for corner in corners { world.build(corner.area()) }
  _ = world.pour(world.bounds(), 1)
  _ = world.add_drain(middle, 2, is_wide: true)
  world.step()
  expect wet_cells(world) == [Cell(1, 0, 0), Cell(0, 0, 1), Cell(2, 0, 1)]
  world.step()
  expect wet_cells(world) == [Cell(0, 0, 1)]
  world.step()
  expect wet_cells(world).is_empty()
}

test "a wide drain in a block takes nothing until it's dug out" {
  var world = world_of([".1", "#7"])
  drain = world.add_drain(Cell(0, 0, 0), 7, is_wide: true)
  expect readings(edit world, drain, 2) == [0, 0]
  world.dig(Cell(0, 0, 0).area())
  expect readings(edit world, drain, 2) == [7, 1]
  expect picture(world) == ["..", ".."]
}

test "a wide drain wakes for water across the seam between two rows" {
  (x, poured) = each((63, Cell(64, 0, 0)), (64, Cell(63, 0, 0)))
  var world = World(66, 1, 1)
  drain = world.add_drain(Cell(x, 0, 0), 7, is_wide: true)
  settle(edit world)
  _ = world.pour(poured.area(), 1)
  expect readings(edit world, drain, 1) == [1]
  expect world.depth_at(poured) == 0
}

test "a wide drain takes what an older source has just put beside it" {
  var world = world_of([".."])
  _ = world.add_source(Cell(0, 0, 0), 1)
  drain = world.add_drain(Cell(1, 0, 0), 7, is_wide: true)
  for _ in 0..3 {
    expect readings(edit world, drain, 1) == [1]
    expect picture(world) == [".."]
  }
}

test "a wide drain takes a younger source's water in the next step" {
  var world = world_of([".."])
  drain = world.add_drain(Cell(1, 0, 0), 7, is_wide: true)
  _ = world.add_source(Cell(0, 0, 0), 1)
  for expected in [0, 1, 1] {
    expect readings(edit world, drain, 1) == [expected]
    expect picture(world) == ["1."]
  }
}

test "a wide drain that's off starts when its rate is set" {
  var world = world_of([".1"])
  drain = world.add_drain(Cell(0, 0, 0), 0, is_wide: true)
  settle(edit world)
  expect world.removed == 0
  world.set_rate(drain, 3)
  expect readings(edit world, drain, 1) == [1]
}

fn pond_readings(is_wide: Bool) -> List<Int> {
  var world = World(10, 2, 10)
  _ = world.pour(world.bounds())
  drain = world.add_drain(Cell(5, 0, 5), 7, is_wide)
  taken = readings(edit world, drain, 700)
  expect world.is_settled()
  taken
}

test "a wide drain empties a pond sooner" {
  (wide, narrow) = (pond_readings(is_wide: true), pond_readings(is_wide: false))
  expect wide[..152] == List.filled(151, 7) + [6]
  expect wide.find_last_where(units => units > 0) == 269 - 1 and wide.sum() == 1305
  expect narrow.find_last_where(units => units > 0) == 681 - 1 and narrow.sum() == 1301
}

test "a wide drain takes nothing through a closed gate, a sluice or a pump, until that's removed" {
  var world = film()
  side = each(Side.east, :west, :south, :north)
  beyond = middle.toward(side)
  (from, facing) = each((middle, side), (beyond, side.opposite()))
  device = match each(0..3) {
    0 => world.add_gate(from.area(), facing)
    1 => world.add_sluice(from.area(), facing, 7)
    else => world.add_pump(from, facing, 0)
  }

  drain = world.add_drain(middle, 7, is_wide: true)
  settle(edit world)
  expect world.depth_at(beyond) == 1 and world.removed == 4 and world.flow(device).total == 0
  world.remove(device)
  expect readings(edit world, drain, 1) == [1]
}

test "a meter or an open gate counts what a wide drain takes through it" {
  var world = film()
  side = each(Side.east, :west, :south, :north)
  (from, facing, passed) = each((middle, side, -1), (middle.toward(side), side.opposite(), 1))
  device = add_open_sheet(edit world, from.area(), facing, is_gate: each(false, true))
  drain = world.add_drain(middle, 7, is_wide: true)
  expect readings(edit world, drain, 1) == [5]
  expect world.flow(device) == Flow { last_step: passed, total: passed }
}
