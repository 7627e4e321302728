import blockwater { Area, Cell, Change, Problem, Side, World }
import ./scenes { settle }

test "a world needs a size that can be stored" {
  size = each(0, -1, 1 << 32, Int.max_value(), Int.min_value())
  expect World(size, 1, 1) fails :bad_size
  expect World(1, size, 1) fails :bad_size
  expect World(1, 1, size) fails :bad_size
  expect World(1 << 20, 1 << 20, 1 << 20) fails :bad_size
}

test "an edit that reaches outside the world changes nothing" {
  var world = World(4, 4, 4)
  beyond = each(Cell(4, 3, 3), Cell(0, -1, 0), Cell(3, 3, Int.max_value()))
  area = Area(Cell(1, 1, 1), beyond)
  expect world.pour(area) fails :outside(_)
  expect world.build(area) fails :outside(_)
  expect world.take_changes().is_empty() and not world.is_solid(Cell(1, 1, 1))
  expect world.depth_at(beyond) is none and world.is_solid(beyond)
}

fn complaint_of(call: fn() fails Problem) -> Text? {
  call() catch problem { return "{problem}" }
  none
}

test "a problem says what's wrong" {
  var world = World(4, 4, 4)
  too_long = Area(Cell(1, 1, 1), Cell(4, 1, 1))
  expect complaint_of(() => { _ = world.pour(too_long) }) == "(4, 1, 1) is outside the world"

  meter = world.add_meter(Cell(1, 1, 1).area(), :east)
  expect complaint_of(() => world.open_gate(meter)) == "the device isn't a gate"
  expect complaint_of(() => world.set_rate(meter, 1)) == "a gate or a meter has no rate"
  world.remove(meter)
  expect complaint_of(() => { _ = world.flow(meter) }) == "the device has been removed"
}

test "pouring skips blocks, and stops when a cell is full" {
  var world = World(130, 2, 3)
  world.build(Area(Cell(65, 1, 2), Cell(62, 0, 0)))
  expect world.pour(world.bounds(), 5) == 126 * 6 * 5
  expect world.pour(world.bounds(), 5) == 126 * 6 * 2
  expect [61, 62, 65, 66, 129].map(x => world.depth_at(Cell(x, 1, 2))) == [7, 0, 0, 7, 7]
  expect world.scoop(Area(Cell(60, 0, 0), Cell(63, 0, 0)), 3) == 6
  expect world.total_water() == 126 * 6 * 7 - 6
}

test "a block can't be built in water" {
  var world = World(4, 2, 1)
  _ = world.pour(Cell(3, 1, 0).area(), 1)
  expect world.build(world.bounds()) fails :holds_water
  expect not world.is_solid(Cell(0, 0, 0))
  expect world.scoop(world.bounds()) == 1
  world.build(world.bounds())
  expect world.is_solid(Cell(3, 1, 0))
}

test "a changed cell is listed once, and not at all if it has changed back" {
  var world = World(100, 3, 3)
  _ = world.pour(Area(Cell(70, 2, 1), Cell(71, 2, 1)), 2)
  _ = world.pour(Cell(70, 2, 1).area(), 3)
  _ = world.scoop(Cell(71, 2, 1).area())
  expect world.take_changes() == [Change { cell: Cell(70, 2, 1), before: 0, after: 5 }]
  expect world.take_changes().is_empty()
}

// In a short world, the rows beside a tile's own are spread over two tiles.
test "a lone wet cell wakes when a block beside it is dug out" {
  length = each(5, 70)
  for side in Side.all {
    for z in 1..length - 1 by length / 4 {
      for y in 1..4 {
        cell = Cell(64 * y + (if side is :west { 0 } else { 63 }), y, z)
        var world = World(400, 5, length)
        world.build(world.bounds())
        world.dig(cell.area())
        _ = world.pour(cell.area())
        settle(edit world)
        world.dig(cell.toward(side).area())
        expect not world.is_settled()
      }
    }
  }
}
