// Levels two lakes of 7 million cells through a sluice of 4,096 faces, and has a lake feed 20,000
// ponds. It checks the readings, the levels and the cost.
import blockwater { Area, Cell, World }
import /tests/checks { check }

fn main() {
  level_two_lakes()
  feed_ponds(20_000)
}

fn work_of_step(edit world: World) -> Int {
  before = world.work
  world.step()
  world.work - before
}

fn level_two_lakes() {
  var world = World(481, 64, 512)
  tunnel = Area(Cell(240, 0, 0), Cell(240, 7, 511))
  world.build(Area(Cell(240, 8, 0), Cell(240, 63, 511)))
  _ = world.pour(Area(Cell(0, 0, 0), Cell(239, 47, 511)))
  _ = world.pour(Area(Cell(240, 0, 0), Cell(480, 7, 511)))
  sluice = world.add_sluice(tunnel, :east, 7)
  meter = world.add_meter(tunnel, :west)
  for _ in 0..150 {
    works = List.filled_by(4, _ => work_of_step(edit world))
    check(world.flow(sluice).total == world.steps * 4096 * 7, "each face passes its rate")
    check(works[2] <= 2 * (works[3] - works[2]), "a step visits at most twice the rows of a pass")
  }

  for _ in 0..8 { world.step() }
  check(world.is_settled() and work_of_step(edit world) == 0, "level lakes cost nothing")
  check(world.flow(sluice).total == 240 * 512 * 20 * 7, "the sluice reads what the lake lost")
  check(world.flow(meter).total == -world.flow(sluice).total, "the meter reads that too")
  for x in [0, 239, 241, 480] {
    depths = (world.depth_at(Cell(x, 27, x)), world.depth_at(Cell(x, 28, x)))
    check(depths == (7, 0), "the lakes are level")
  }
}

// This would take hours if each unit searched every pond.
fn feed_ponds(count: Size) {
  var world = World(10, 8, 2 * count)
  world.build(Area(Cell(8, 0, 0), world.bounds().high))
  _ = world.pour(world.bounds())
  sluices = List.filled_by(count, at => {
    world.dig(Area(Cell(8, 0, 2 * at), Cell(9, 0, 2 * at)))
    world.add_sluice(Cell(7, 0, 2 * at).area(), :east, 2)
  })

  for _ in 0..7 {
    world.step()
    check(sluices.all(sluice => world.flow(sluice).last_step == 2), "each pond fills at its rate")
  }

  for _ in 0..8 { world.step() }
  check(world.is_settled(), "full ponds settle")
  check(sluices.all(sluice => world.flow(sluice).total == 14), "each pond takes what fits")
}
