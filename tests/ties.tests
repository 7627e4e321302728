// Which of equally high cells gives a unit, and which of equally low ones gets it.
import blockwater { Area, Cell, Device, Side, World }
import ./scenes { picture, world_of }

// A slow spring between two like spouts, and the drain in each of those.
fn spring_between_spouts() -> (World, List<Device>) {
  var world = world_of([".####.####.", ".####.####.", ".####.####.", "77777777777"], 1)
  _ = world.add_source(Cell(5, 1, 0), 1)
  drains = [0, 10].map(x => world.add_drain(Cell(x, 1, 0), 7))
  (world, drains)
}

test "a meter doesn't change which spout gets a trickle" {
  (added_after, removed_after) = each((0, 200), (50, 120))
  (start, drains) = spring_between_spouts()
  var bare = copy start, metered = copy start, meter: Device? = none
  for step in 0..200 {
    if step == added_after { meter = metered.add_meter(Cell(2, 0, 0).area(), :east) }
    if step == removed_after and meter is some(device) { metered.remove(device) }
    bare.step()
    metered.step()
    expect picture(metered) == picture(bare)
    for drain in drains { expect metered.flow(drain) == bare.flow(drain) }
  }
}

test "two like spouts share a trickle" {
  (start, drains) = spring_between_spouts()
  var world = copy start
  for _ in 0..200 { world.step() }
  totals = drains.map(drain => world.flow(drain).total)
  expect totals.sum() == 198
  expect totals.all(total => total >= 70)
}

test "a slow spring on a flat floor makes a puddle, and not a stripe" {
  var world = World(41, 3, 41)
  _ = world.add_source(Cell(20, 0, 20), 1)
  for _ in 0..120 { world.step() }
  wet = world.take_changes().map(change => change.cell)
  for side in [Side.east, :west, :north, :south] {
    reach = wet.map(cell => (cell.x - 20) * side.dx + (cell.z - 20) * side.dz).max()
    expect reach is some(3..=13)
  }
}

test "of two tanks that share an opening, each fills it first about half the time" {
  var west_first = 0
  for delay in 0..200 {
    var world = world_of([".#.#.", ".....", "##.##"], pressure_period: 1)
    for _ in 0..delay { world.step() }
    for x in [0, 3] { _ = world.pour(Area(Cell(x, 1, 0), Cell(x + 1, 2, 0))) }
    world.step()

    // Spreading leaves room for two units in the middle.
    expect picture(world)[0] is "3#.#4" | "5#.#2"
    west_first += Int(picture(world)[0] == "3#.#4")
  }

  expect 70 <= west_first <= 130
}

// Four like pipes meet under a shaft, and each has a spout at its end. A slow source in the shaft
// feeds drains in the spouts, or else sources in the spouts feed a slow drain in the shaft.
data Cross {
  x: Int where 0 <= it <= 70,
  z: Int where 0 <= it <= 70,
  arm: Int where 2 <= it <= 9,
  period: Int where 1 <= it <= 3,
  flows_out: Bool,
}

test "over time, ties favor no direction, wherever a build is" (cross: Cross) {
  var world = World(90, 2, 90, cross.period), ends = List<Device>()
  world.build(world.bounds())
  shaft = Cell(cross.x + cross.arm, 1, cross.z + cross.arm)
  for side in [Side.east, :west, :north, :south] {
    spout = Cell(shaft.x + side.dx * cross.arm, 1, shaft.z + side.dz * cross.arm)
    pipe = Area(shaft.toward(:down), spout.toward(:down))
    for part in [shaft.area(), pipe, spout.area()] { world.dig(part) }
    _ = world.pour(if cross.flows_out { pipe } else { Area(shaft.toward(:down), spout) })
    ends.push(if cross.flows_out { world.add_drain(spout, 7) } else { world.add_source(spout, 7) })
  }

  _ = if cross.flows_out { world.add_source(shaft, 1) } else { world.add_drain(shaft, 1) }
  for _ in 0..800 { world.step() }

  // A fair share is 200, and chance gives that a standard deviation of 12.
  for end in ends { expect 130 <= world.flow(end).total <= 270 }
}
