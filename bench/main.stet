// Times the package on a large world. The argument is the world's width and length, 512 by default.
import blockwater { Area, Cell, World }

const height = 64

data BadSize {}

BadSize is Shown {
  fn text(self) -> LogLine { "the size has to be a number, and at least 64" }
}

// Steps a world until it settles or the limit is reached, and takes its changes as a game would.
fn measure(title: Str, edit world: World, limit: Int) {
  _ = world.take_changes()
  (first_step, first_work) = (world.steps, world.work)
  var stepping = 0s, slowest = 0s, listing = 0s, changes = 0
  while not world.is_settled() and world.steps - first_step < limit {
    start = Clock.monotonic()
    world.step()
    stepped = Clock.monotonic()
    changes += world.take_changes().size
    listing += Clock.monotonic() - stepped
    stepping += stepped - start
    slowest = max(slowest, stepped - start)
  }

  steps = world.steps - first_step
  Console.print(
    "{title}: {if world.is_settled() { "settled in" } else { "ran for" }} {steps} steps"
  )
  Console.print(
    "  a step: {(stepping / steps).micros()} us for {(world.work - first_work) / steps} rows, and {slowest.micros()} us at worst"
  )
  Console.print("  its changes: {(listing / steps).micros()} us for {changes / steps} cells")
}

fn dam_break(size: Int) {
  var world = World(size, height, size)
  _ = world.pour(Area(Cell(0, 0, 0), Cell(size / 4 - 1, 47, size - 1)))
  measure("dam break", edit world, 20_000)
}

fn two_lakes(size: Int) {
  var world = World(size, height, size)
  (west, east) = (size / 2 - 16, size / 2 + 16)
  world.build(Area(Cell(west, 0, 0), Cell(east, height - 1, size - 1)))
  _ = world.pour(Area(Cell(0, 0, 0), Cell(west - 1, 47, size - 1)))
  _ = world.pour(Area(Cell(east + 1, 0, 0), Cell(size - 1, 7, size - 1)))
  measure("two lakes at rest", edit world, 20_000)

  world.dig(Area(Cell(west, 1, 8), Cell(east, 2, 9)))
  mouth = Area(Cell(west, 1, 8), Cell(west, 2, 9))
  var slowed = copy world
  _ = slowed.add_sluice(mouth, :east, 7)
  measure("a sluice between them", edit slowed, 1000)

  _ = world.add_meter(mouth, :east)
  measure("a tunnel between them", edit world, 20_000)

  _ = world.add_source(Cell(3, height - 1, 3), 7)
  measure("a spring above them", edit world, 200)
}

fn rain_on_hills(size: Int) {
  var world = World(size, height, size)
  for x in 0..size {
    for z in 0..size {
      ground = 24.0
        + 12.0 * (F64(x) / 23.0).sin() * (F64(z) / 31.0).cos()
        + 6.0 * (F64(x + z) / 11.0).sin()
      world.build(Area(Cell(x, 0, z), Cell(x, ground.to_int() else panic("a sine is finite"), z)))
    }
  }

  _ = world.pour(Area(Cell(0, height - 2, 0), Cell(size - 1, height - 1, size - 1)))
  measure("rain on hills", edit world, 20_000)
}

fn main() {
  size = if Env.args() is [text] { text.to_int() else fail BadSize {} } else { 512 }
  if size < 64 { fail BadSize {} }
  dam_break(size)
  two_lakes(size)
  rain_on_hills(size)
}
