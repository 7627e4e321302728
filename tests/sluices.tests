import blockwater { Area, Cell, Flow, World }
import ./plain { cells_of }
import ./scenes { settle }

const tunnel = Area(Cell(10, 0, 0), Cell(10, 0, 3))

// Two lakes that are full up to these layers, with a full tunnel through the wall between them.
fn two_lakes(west_top: Int, east_top: Int) -> World {
  var world = World(21, 8, 10)
  world.build(Area(Cell(10, 0, 0), Cell(10, 7, 9)))
  world.dig(tunnel)
  _ = world.pour(tunnel)
  _ = world.pour(Area(Cell(0, 0, 0), Cell(9, west_top, 9)))
  _ = world.pour(Area(Cell(11, 0, 0), Cell(20, east_top, 9)))
  world
}

// The levels that the columns have, apart from those under a wall.
fn levels(world: World) -> Set<Int> {
  var columns = Map<(Int, Int), Int>()
  for cell in cells_of(world.bounds()) {
    if world.is_solid(Cell { ..cell, y: world.bounds().high.y }) { continue }
    edit level = columns.get_or_insert((cell.x, cell.z), 0)
    if world.depth_at(cell) is some(depth) and depth > 0 { level = 7 * cell.y + depth }
  }

  Set.of(columns.values())
}

test "a sluice at rate 0 holds water like a closed gate, until it's removed" {
  var world = two_lakes(1, 5)
  sluice = world.add_sluice(tunnel, :east, 0)
  _ = world.take_changes()
  settle(edit world)
  expect world.take_changes().is_empty()
  expect world.flow(sluice) == Flow {}

  world.remove(sluice)
  settle(edit world)
  expect levels(world) == Set.of([28])
}

test "a sluice is placed, refused and removed as a gate is, but can't be opened or closed" {
  var world = World(4, 4, 4)
  expect world.add_sluice(Cell(3, 0, 0).area(), :east, 1) fails :outside(Cell { x: 4, y: 0, z: 0 })
  sluice = world.add_sluice(Area(Cell(0, 0, 0), Cell(1, 3, 3)), :east, 1)
  expect world.add_sluice(Cell(2, 2, 2).area(), :west, 1) fails :face_taken
  expect world.add_meter(Cell(1, 2, 2).area(), :east) fails :face_taken
  expect world.open_gate(sluice) fails :not_a_gate
  expect world.close_gate(sluice) fails :not_a_gate
  world.set_rate(sluice, 7)

  world.remove(sluice)
  _ = world.add_gate(Cell(2, 2, 2).area(), :west)
  expect world.add_sluice(Cell(1, 2, 2).area(), :east, 1) fails :face_taken
  expect world.set_rate(sluice, 1) fails :no_such_device
  expect world.flow(sluice) fails :no_such_device
  expect world.remove(sluice) fails :no_such_device
  settle(edit world)
}
