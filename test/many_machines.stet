// Checks that a step isn't much slower when its machines wake each other than when they were all
// awake to begin with, whichever kind is woken and in whatever order.
import random

import blockwater { Area, Cell, Device, World }

const size = 256

// The machine at the outlet of each pump.
type Follower = drain | pump

// The order in which the followers were added, beside that of the pumps.
type Order = same | opposite | shuffled

fn main() -> u8 {
  var failed: u8 = 0
  for follower in Follower.all {
    for order in Order.all {
      (asleep, awake) = step_times(follower, order)
      if asleep < awake * 8 { continue }
      Log.line("{follower}, {order}: a step took {asleep}, or {awake} with all awake")
      failed = 1
    }
  }

  failed
}

fn step_times(follower: Follower, order: Order) -> (Duration, Duration) {
  var world = World(size, 3, size), devices = List<Device>(), rng = random.new(1)
  var intakes = List.filled_by(size * size, at => Cell(at / size, 2, at % size))
  for intake in intakes { devices.push(world.add_pump(intake, :down, 7)) }
  if order is :opposite { intakes.reverse() }
  if order is :shuffled { rng.shuffle(edit intakes) }
  for intake in intakes {
    outlet = intake.toward(:down)
    devices.push(
      if follower is :drain { world.add_drain(outlet, 7) } else { world.add_pump(outlet, :down, 7) }
    )
  }

  // They all go to sleep, and then only the first pumps are woken.
  world.step()
  _ = world.pour(Area(Cell(0, 2, 0), world.bounds().high))
  asleep = step_time(world)
  for device in devices { world.set_rate(device, 7) }
  (asleep, step_time(world))
}

// The best of three, since the machine may be busy.
fn step_time(world: World) -> Duration {
  var best = 1h
  for _ in 0..3 {
    var trial = copy world
    start = Clock.monotonic()
    trial.step()
    best = min(best, Clock.monotonic() - start)
  }

  best
}
