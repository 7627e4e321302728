// Checks that thousands of pools aren't much slower for sharing a lake or a canal.
import blockwater { Area, Cell, World }
import /tests/timing

const count = 2000

fn main() {
  (one_way, two_way) = (tanks_and_fields(is_one_way: true), tanks_and_fields(is_one_way: false))
  timing.compare("one-way sluices", one_way, two_way, steps: 37, factor: 5)
  (shared, own) = (fields_and_ponds(is_shared: true), fields_and_ponds(is_shared: false))
  timing.compare("one lake", shared, own, steps: 45, factor: 5)
  if steps_to_settle(one_way) != 37 or steps_to_settle(shared) != 45 {
    panic("the water isn't what it was")
  }
}

fn steps_to_settle(take world: World) -> Int {
  while not world.is_settled() { world.step() }
  world.steps
}

// Tanks feed a canal, which feeds as many fields.
fn tanks_and_fields(is_one_way: Bool) -> World {
  var world = World(20, 8, 2 * count)
  world.build(world.bounds())
  world.dig(Area(Cell(9, 0, 0), Cell(10, 7, 2 * count - 1)))
  for z in 0..2 * count by 2 {
    dig_strip(edit world, z, [(0, 7), (12, 19)])
    for x in [8, 10] {
      _ = world.add_sluice(Cell(x, 0, z).area(), :east, 7, is_one_way)
    }
  }

  fill(world)
}

// A lake feeds fields, or each has its own, and each field feeds a pond.
fn fields_and_ponds(is_shared: Bool) -> World {
  var world = World(20, 8, 2 * count)
  world.build(world.bounds())
  if is_shared { world.dig(Area(Cell(0, 0, 0), Cell(7, 7, 2 * count - 1))) }
  for z in 0..2 * count by 2 {
    dig_strip(edit world, z, [(0, 7), (9, 12), (14, 19)])
    for x in [8, 13] { _ = world.add_sluice(Cell(x, 0, z).area(), :east, 7) }
  }

  fill(world)
}

// Digs basins from one x to another, and a tunnel that joins them.
fn dig_strip(edit world: World, z: Int, basins: [(Int, Int)]) {
  world.dig(Area(Cell(0, 0, z), Cell(19, 0, z)))
  for (west, east) in basins { world.dig(Area(Cell(west, 0, z), Cell(east, 7, z))) }
}

fn fill(take world: World) -> World {
  far = world.bounds().high
  for corner in [Cell { ..far, y: 0 }, Cell { ..far, x: 7 }] {
    _ = world.pour(Area(Cell(0, 0, 0), corner))
  }

  world
}
