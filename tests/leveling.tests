import blockwater { Area, Cell, World }
import ./scenes { picture, settle, world_of }

test "water runs through a tunnel and climbs the far side" {
  var world = world_of([
    "777####...",
    "777####...",
    "777####...",
    "777####...",
    "##7####.##",
    "##7##...##",
    "##77..####",
  ])

  settle(edit world)
  expect picture(world) == [
    "...####...",
    "...####...",
    "...####...",
    "777####777",
    "##7####7##",
    "##7##777##",
    "##7777####",
  ]
}

test "a shallow canal fills to its far end" {
  var world = world_of(["66666.........."])
  settle(edit world)
  expect picture(world) == ["222222222222222"]
}

test "water doesn't climb over a wall that's as high as its surface" {
  var world = world_of(["......", "777#..", "777#.."])
  settle(edit world)
  expect picture(world) == ["......", "777#..", "777#.."]
}

test "there's no air pressure, so a full pipe doesn't siphon" {
  var world = world_of([
    ".#777#..",
    "7#7#7#..",
    "7#7#7#..",
    "777#7...",
  ])

  settle(edit world)
  expect picture(world).map(line => line.first_bytes(4))[1..] == ["7#7#", "7#7#", "777#"]
}

test "a settled lake wakes when a tunnel is dug into it, along x or z" {
  (dx, dz) = each((1, 0), (0, 1))
  var world = World(80 * dx + 3 * dz, 8, 80 * dz + 3 * dx)
  far = world.bounds().high
  world.build(Area(Cell(10 * dx, 0, 10 * dz), Cell(far.x - 10 * dx, 7, far.z - 10 * dz)))
  _ = world.pour(Area(Cell(0, 0, 0), Cell(9 * dx + 2 * dz, 7, 9 * dz + 2 * dx)))
  settle(edit world)
  expect world.depth_at(Cell(far.x, 0, far.z)) == 0

  // Of the 240 full cells, the tunnel takes 60, which leaves three layers for each lake.
  world.dig(Area(Cell(10 * dx, 0, 10 * dz), Cell(69 * dx, 0, 69 * dz)))
  settle(edit world)
  expect world.depth_at(Cell(far.x, 2, far.z)) == 7 and world.depth_at(Cell(0, 3, 0)) == 0
}

test "a settled lake costs nothing, even while water moves in the same rows" {
  work = [0, 30].map(lake_length => {
    var world = World(64, 8, 30)
    world.build(Area(Cell(10, 0, 0), Cell(10, 7, 29)))
    world.build(Area(Cell(0, 0, 1), Cell(9, 7, 29)))
    if lake_length > 0 {
      _ = world.pour(Area(Cell(11, 0, 0), Cell(63, 5, lake_length - 1)))
    }

    settle(edit world)
    while world.steps % 4 != 0 { world.step() }

    before = world.work
    for _ in 0..100 { world.step() }
    expect world.work == before

    _ = world.pour(Area(Cell(0, 6, 0), Cell(3, 7, 0)))
    settle(edit world)
    world.work - before
  })

  expect work[0] > 0 and work[1] == work[0]
}

test "water that falls through the floor of a tank stays in one stream" {
  var world = World(9, 40, 9)
  world.build(Area(Cell(0, 30, 0), Cell(8, 30, 8)))
  _ = world.pour(Area(Cell(0, 31, 0), Cell(8, 39, 8)))
  world.dig(Cell(4, 30, 4).area())
  for _ in 0..28 { world.step() }
  expect every y in 3..30 { world.depth_at(Cell(4, y, 4)) == 7 }
  expect world.take_changes()
    .all(change => change.cell.y >= 30 or (change.cell.x, change.cell.z) == (4, 4))
}

test "a column that lands just as pressure acts is leveled by the next pass" {
  var world = world_of(["7#.", "7#.", ".#.", "777"], pressure_period: 1)
  settle(edit world)
  expect picture(world) == [".#.", ".#.", "7#7", "777"]
}

test "a roofed tank empties" {
  var world = world_of(["##......", "7#......", "7#......", "77777777"])
  settle(edit world)
  expect picture(world) == ["##......", ".#......", "2#222222", "77777777"]
}

test "an air pocket floods" {
  var world = world_of(["7##", "7##", "7##", "7#.", "777"])
  settle(edit world)
  expect picture(world) == [".##", "7##", "7##", "7#7", "777"]
}

test "pressure keeps to its period" {
  var world = world_of(["7#.", "7#.", "7#.", "7#.", "777"], pressure_period: 3)
  for depths in [[0, 0], [0, 0], [7, 0], [7, 0], [7, 0], [7, 7]] {
    world.step()
    for at, depth in depths { expect world.depth_at(Cell(2, 1 + at, 0)) == depth }
  }

  settle(edit world)
  expect picture(world) == [".#.", ".#.", "7#7", "7#7", "777"]
}
