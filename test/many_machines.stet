// Checks that a step isn't much slower when its machines wake each other than when they were all
// awake to begin with.
import blockwater { Area, Cell, Device, World }

const size = 256

fn main() -> u8 {
  var world = World(size, 2, size), devices = List<Device>()
  for x in 0..size {
    for z in 0..size { devices.push(world.add_pump(Cell(x, 1, z), :down, 7)) }
  }

  for x in 0..size {
    for z in 0..size { devices.push(world.add_drain(Cell(x, 0, z), 7)) }
  }

  world.step()
  _ = world.pour(Area(Cell(0, 1, 0), world.bounds().high))
  asleep = step_time(world)
  for device in devices { world.set_rate(device, 7) }
  awake = step_time(world)
  if asleep < awake * 8 { return 0 }
  Log.line("a step took {asleep}, but only {awake} with every machine awake")
  1
}

// The best of three, since the machine may be busy.
fn step_time(world: World) -> Duration {
  var best = 1h
  for _ in 0..3 {
    var trial = copy world
    start = Clock.monotonic()
    trial.step()
    best = min(best, Clock.monotonic() - start)
  }

  best
}
