// Floods a large, hilly world, and checks the rules cell by cell once it has settled.
import blockwater { Area, Cell, World }
import /tests/checks { check }

const size = 300
const height = 40

fn ground(x: Int, z: Int) -> Int { (x % 50 - 25).abs() / 4 + (z % 70 - 35).abs() / 6 }

fn index_of(cell: Cell) -> Int { (cell.y * size + cell.z) * size + cell.x }

// Steps until the world has settled, and applies each change to a copy of its depths.
fn settle(edit world: World, edit mirror: List<u8>) {
  limit = world.steps + 5000
  while not world.is_settled() {
    check(world.steps < limit, "the water settles")
    world.step()
    for change in world.take_changes() { mirror[index_of(change.cell)] = u8(change.after) }
  }
}

// The lowest and highest surface over these values of x, in units, and all the water there.
data Lake { lowest: Int = Int.max_value(), highest: Int = 0, volume: Int = 0 }

fn survey(world: World, mirror: [u8], from_x: Int, end_x: Int) -> Lake {
  var lake = Lake {}
  for x in from_x..end_x {
    for z in 0..size {
      var level = 0
      for y in 0..height {
        cell = Cell(x, y, z)
        depth = Int(mirror[index_of(cell)])
        check(world.depth_at(cell) == depth, "every change is listed")
        lake.volume += depth
        if depth > 0 { level = y * 7 + depth }
      }

      (lake.lowest, lake.highest) = (min(lake.lowest, level), max(lake.highest, level))
    }
  }

  lake
}

fn main() {
  var world = World(size, height, size), mirror = List.filled(size * size * height, u8(0))
  for x in 0..size {
    for z in 0..size { world.build(Area(Cell(x, 0, z), Cell(x, ground(x, z), z))) }
  }

  // A wall splits the world at a seam between rows. It has one hole, with a gate.
  world.build(Area(Cell(127, 0, 0), Cell(127, height - 1, size - 1)))
  hole = Cell(127, 2, 35)
  world.dig(hole.area())
  gate = world.add_gate(hole.area(), :east)
  poured = world.pour(Area(Cell(0, 0, 0), Cell(60, height - 1, size - 1)))
    + world.pour(Area(Cell(61, 12, 0), Cell(126, height - 1, size - 1)))
  settle(edit world, edit mirror)
  check(survey(world, mirror, 128, size).volume == 0, "a closed gate holds")

  world.open_gate(gate)
  settle(edit world, edit mirror)
  (west, east) = (survey(world, mirror, 0, 127), survey(world, mirror, 128, size))
  check(west.volume + 7 + east.volume == poured, "no water appears or vanishes")
  check(max(west.highest, east.highest) - min(west.lowest, east.lowest) <= 1, "the lakes are level")
  check(world.flow(gate).total == east.volume, "the gate counts all that passes it")

  work = world.work
  for _ in 0..1000 { world.step() }
  check(world.work == work, "settled water does no work")
  Console.print("{east.volume} units passed the gate in {world.steps - 1000} steps")
}
