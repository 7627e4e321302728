import blockwater { Area, Cell, Flow, World }
import ./plain { cells_of }
import ./scenes { picture, readings, settle }

const tunnel = Area(Cell(10, 0, 0), Cell(10, 0, 3))

// Two lakes that are full up to these layers, with a full tunnel through the wall between them.
fn two_lakes(west_top: Int, east_top: Int) -> World {
  var world = World(21, 8, 10)
  world.build(Area(Cell(10, 0, 0), Cell(10, 7, 9)))
  world.dig(tunnel)
  _ = world.pour(tunnel)
  _ = world.pour(Area(Cell(0, 0, 0), Cell(9, west_top, 9)))
  _ = world.pour(Area(Cell(11, 0, 0), Cell(20, east_top, 9)))
  world
}

// The levels that the columns have, apart from those under a wall.
fn levels(world: World) -> Set<Int> {
  var columns = Map<(Int, Int), Int>()
  for cell in cells_of(world.bounds()) {
    if world.is_solid(Cell { ..cell, y: world.bounds().high.y }) { continue }
    edit level = columns.get_or_insert((cell.x, cell.z), 0)
    if world.depth_at(cell) is some(depth) and depth > 0 { level = 7 * cell.y + depth }
  }

  Set.of(columns.values())
}

fn depths(world: World, area: Area) -> Set<Int> {
  Set.of(cells_of(area).map(cell => Int(world.depth_at(cell) else panic("it's in the world"))))
}

test "a sluice at rate 0 holds water like a closed gate, until it's removed" {
  var world = two_lakes(1, 5)
  sluice = world.add_sluice(tunnel, :east, 0)
  _ = world.take_changes()
  settle(edit world)
  expect world.take_changes().is_empty()
  expect world.flow(sluice) == Flow {}

  world.remove(sluice)
  settle(edit world)
  expect levels(world) == Set.of([28])
}

test "a sluice is placed, refused and removed as a gate is, but can't be opened or closed" {
  var world = World(4, 4, 4)
  expect world.add_sluice(Cell(3, 0, 0).area(), :east, 1) fails :outside(Cell { x: 4, y: 0, z: 0 })
  sluice = world.add_sluice(Area(Cell(0, 0, 0), Cell(1, 3, 3)), :east, 1)
  expect world.add_sluice(Cell(2, 2, 2).area(), :west, 1) fails :face_taken
  expect world.add_meter(Cell(1, 2, 2).area(), :east) fails :face_taken
  expect world.open_gate(sluice) fails :not_a_gate
  expect world.close_gate(sluice) fails :not_a_gate
  world.set_rate(sluice, 7)

  world.remove(sluice)
  _ = world.add_gate(Cell(2, 2, 2).area(), :west)
  expect world.add_sluice(Cell(1, 2, 2).area(), :east, 1) fails :face_taken
  expect world.set_rate(sluice, 1) fails :no_such_device
  expect world.flow(sluice) fails :no_such_device
  expect world.remove(sluice) fails :no_such_device
  settle(edit world)
}

test "two lakes level at a sluice's rate, and again when one is topped up" {
  var world = two_lakes(5, 1)
  sluice = world.add_sluice(tunnel, :east, 3, is_one_way: each(false, true))
  expect readings(edit world, sluice, 117) == List.filled(116, 12) + [8]
  settle(edit world)
  expect world.flow(sluice).total == 1400
  expect levels(world) == Set.of([28])

  _ = world.pour(Area(Cell(0, 4, 0), Cell(4, 4, 9)), 4)
  settle(edit world)
  expect world.flow(sluice).total == 1500
  expect levels(world) == Set.of([29])
}

test "a sluice reads water that runs backward as negative" {
  var world = two_lakes(1, 5)
  sluice = world.add_sluice(tunnel, :east, 3)
  expect readings(edit world, sluice, 116) == List.filled(116, -12)
  settle(edit world)
  expect world.flow(sluice).total == -1400
}

test "nothing runs backward through a one-way sluice" {
  var world = two_lakes(1, 5)
  sluice = world.add_sluice(tunnel, :east, 3, is_one_way: true)
  _ = world.take_changes()
  settle(edit world)
  expect world.take_changes().is_empty()
  expect world.flow(sluice) == Flow {}
}

test "a sluice passes nothing once a gate has made one pool of its two sides" {
  var world = two_lakes(5, 1)
  sluice = world.add_sluice(Area(Cell(10, 0, 0), Cell(10, 0, 2)), :east, 3)
  gate = world.add_gate(Cell(10, 0, 3).area(), :east)
  expect readings(edit world, sluice, 10) == List.filled(10, 9)
  world.open_gate(gate)
  expect readings(edit world, sluice, 100) == List.filled(100, 0)
  expect world.is_settled()
  expect levels(world) == Set.of([28])
  expect (world.flow(sluice).total, world.flow(gate).total) == (90, 1310)
}

test "sluices in a row pass what the slowest does, and meters on the way count it" {
  var world = World(25, 8, 1)
  world.build(Area(Cell(10, 1, 0), Cell(14, 7, 0)))
  floor = Area(Cell(0, 0, 0), Cell(24, 0, 0))
  for area in [floor, Area(Cell(0, 1, 0), Cell(9, 5, 0)), Area(Cell(15, 1, 0), Cell(24, 1, 0))] {
    _ = world.pour(area)
  }

  devices = [
    world.add_sluice(Cell(10, 0, 0).area(), :east, 5),
    world.add_sluice(Cell(13, 0, 0).area(), :east, 2),
    world.add_meter(Cell(9, 0, 0).area(), :east),
    world.add_meter(Cell(11, 0, 0).area(), :east),
  ]

  for _ in 0..70 {
    world.step()
    expect devices.all(device => world.flow(device).last_step == 2)
    expect depths(world, floor) == Set.of([7])
  }

  settle(edit world)
  expect devices.all(device => world.flow(device).total == 140)
  expect levels(world) == Set.of([28])
}

test "a sluice pours into the air" {
  var world = World(31, 8, 1)
  hole = Cell(10, 4, 0).area()
  world.build(Area(Cell(10, 0, 0), Cell(10, 7, 0)))
  world.dig(hole)
  _ = world.pour(hole)
  _ = world.pour(Area(Cell(0, 0, 0), Cell(9, 5, 0)))
  sluice = world.add_sluice(hole, :east, 5)
  expect readings(edit world, sluice, 19) == List.filled(18, 5) + [4]
  settle(edit world)
  expect world.flow(sluice).total == 136
  expect depths(world, Area(Cell(0, 4, 0), Cell(9, 4, 0))) == Set.of([1])
}

test "a surface gives a sluice no more in a step than it holds" {
  var world = World(2, 6, 2)
  tank = Area(Cell(0, 4, 0), Cell(1, 5, 1))
  _ = world.pour(tank)
  sluice = world.add_sluice(tank, :down, 2)
  expect readings(edit world, sluice, 8) == [8, 8, 8, 4, 8, 8, 8, 4]
  settle(edit world)
  expect depths(world, Area(Cell(0, 0, 0), Cell(1, 1, 1))) == Set.of([7])
  expect depths(world, Area(Cell(0, 2, 0), Cell(1, 5, 1))) == Set.of([0])
}

test "the older of two sluices is used first" {
  var world = World(2, 1, 2)
  _ = world.pour(Area(Cell(0, 0, 0), Cell(0, 0, 1)), 7)
  _ = world.pour(Area(Cell(1, 0, 0), Cell(1, 0, 1)), 3)
  sluices = [1, 0].map(z => world.add_sluice(Cell(0, 0, z).area(), :east, 3))
  world.step()
  expect sluices.map(sluice => world.flow(sluice).last_step) == [3, 1]
  expect depths(world, world.bounds()) == Set.of([5])
}

test "a pump can't push through a sluice" {
  var world = World(4, 6, 1)
  world.build(Area(Cell(0, 2, 0), Cell(2, 5, 0)))
  world.build(Area(Cell(1, 0, 0), Cell(3, 0, 0)))
  _ = world.add_source(Cell(0, 0, 0), 7)
  _ = world.add_pump(Cell(0, 0, 0), :up, 7)
  sluice = world.add_sluice(Cell(1, 1, 0).area(), :east, 7)
  settle(edit world)
  expect world.flow(sluice).total == 12
  expect picture(world) == ["###.", "###.", "###.", "###.", "7766", "7###"]

  world.remove(sluice)
  settle(edit world)
  expect picture(world) == ["###7", "###7", "###7", "###7", "7777", "7###"]
}

test "an opening doesn't count for its own pool, but still does for another" {
  var world = World(2, 1, 2)
  _ = world.pour(Cell(0, 0, 0).area(), 7)
  _ = world.pour(Area(Cell(0, 0, 1), Cell(1, 0, 1)), 6)
  first = world.add_sluice(Cell(0, 0, 0).area(), :south, 7, is_one_way: true)
  second = world.add_sluice(Cell(1, 0, 1).area(), :north, 2)
  world.step()
  expect (world.flow(first).last_step, world.flow(second).last_step) == (1, 2)
}

test "a deep drain draws a low pond into a higher lake" {
  (rate, passed) = each((7, 53), (0, 0))
  var world = World(40, 8, 1)
  world.build(Area(Cell(4, 1, 0), Cell(4, 7, 0)))
  world.build(Area(Cell(36, 1, 0), Cell(39, 7, 0)))
  _ = world.pour(Area(Cell(0, 0, 0), Cell(4, 1, 0)))
  _ = world.pour(Area(Cell(5, 0, 0), Cell(39, 6, 0)))
  sluice = world.add_sluice(Cell(4, 0, 0).area(), :east, 7, is_one_way: true)
  _ = world.add_drain(Cell(39, 0, 0), rate)
  for _ in 0..12 { world.step() }
  expect world.flow(sluice).total == passed
}

test "a waterfall that backs up pushes water into a higher lake" {
  (rate, passed) = each((7, 1222), (6, 0))
  var world = World(40, 20, 1)
  world.build(Area(Cell(10, 1, 0), Cell(10, 19, 0)))
  _ = world.pour(Area(Cell(0, 0, 0), Cell(10, 0, 0)))
  _ = world.pour(Area(Cell(11, 0, 0), Cell(39, 7, 0)))
  sluice = world.add_sluice(Cell(10, 0, 0).area(), :east, 7, is_one_way: true)
  _ = world.add_source(Cell(1, 19, 0), rate)
  _ = world.add_drain(Cell(8, 2, 0), 7, is_wide: true)
  for _ in 0..1000 { world.step() }
  expect world.flow(sluice).total == passed
}
