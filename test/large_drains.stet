// Covers the floor of a large world with wide drains, and floods it twice. It checks the readings
// and the cost.
import blockwater { Area, Cell, Device, World }
import /tests/checks { check }

const size = 512
const rate = 2

fn main() {
  var world = World(size, 2, size)
  drains = List.filled_by(size * size, at => {
    world.add_drain(Cell(at / size, 0, at % size), rate, is_wide: true)
  })

  world.step()
  check(world.is_settled(), "dry drains sleep")
  for _ in 0..2 { flood(edit world, drains) }
}

fn flood(edit world: World, drains: [Device]) {
  _ = world.pour(world.bounds())
  for _ in 0..14 / rate {
    world.step()
    check(drains.all(drain => world.flow(drain).last_step == rate), "each drain takes its rate")
  }

  check(world.total_water() == 0, "the drains take all the water")
  for _ in 0..8 { world.step() }
  check(world.is_settled(), "drains that have run dry sleep")

  work = world.work
  _ = world.pour(Cell(64, 0, 64).area(), 1)
  world.step()
  check(world.total_water() == 0 and world.work - work < 20, "a drop wakes only the drains by it")
}
