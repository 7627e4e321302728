// Which openings a pump's water comes out at.
import blockwater { Area, Cell, Side, World }

// A pump feeds a straight pipe at 62, and each end of the pipe has a spout with a drain. Returns
// what those have taken after 100 steps.
fn taken_at(ends: [Int; 2], rate: Int, is_along_x: Bool) -> List<Int> {
  var world = if is_along_x { World(128, 3, 1) } else { World(1, 3, 128) }
  intake = if is_along_x { Cell(62, 0, 0) } else { Cell(0, 0, 62) }
  spouts = ends.map(end => if is_along_x { Cell(end, 2, 0) } else { Cell(0, 2, end) })
  pipe = Area(spouts[0].toward(:down), spouts[1].toward(:down))
  world.build(world.bounds())
  for part in [pipe, spouts[0].area(), spouts[1].area(), intake.area()] { world.dig(part) }
  _ = world.pour(pipe)
  _ = world.add_source(intake, rate)
  _ = world.add_pump(intake, :up, rate)
  drains = spouts.map(spout => world.add_drain(spout, 7))
  for _ in 0..100 { world.step() }
  drains.map(drain => world.flow(drain).total)
}

test "a pump feeds the spout beside it, and not a distant one" {
  expect taken_at([14, 65], rate: 6, is_along_x: each(true, false)) == [0, 600]
}

test "equally near spouts get equal shares" {
  expect taken_at([59, 65], rate: 6, is_along_x: each(true, false)) == [300, 300]
}

test "equally near spouts share a trickle" {
  taken = taken_at([59, 65], rate: 1, is_along_x: each(true, false))
  expect taken.sum() == 100
  expect taken.all(units => units >= 30)
}

// A pipe that runs level from a pump's outlet, dips, goes on for two cells, and rises to a spout.
data Branch {
  run: Int where 2 <= it <= 20,
  dip: Int where 0 <= it <= 4,
  rise: Int where 1 <= it <= 9,
}

fn Branch.length(self) -> Int { @run + @dip + 2 + @rise }

// Digs and fills the pipe, and returns its spout.
fn Branch.lay(self, edit world: World, outlet: Cell, side: Side) -> Cell {
  var cell = outlet
  for (way, cells) in [(side, @run), (Side.down, @dip), (side, 2), (Side.up, @rise)] {
    for _ in 0..cells {
      world.dig(cell.area())
      _ = world.pour(cell.area())
      cell = cell.toward(way)
    }
  }

  world.dig(cell.area())
  cell
}

// Rows and tiles meet at 64.
type Place = Int where 40 <= it <= 88

test "the nearer spout gets it all, however the build is turned or placed" (
  first: Branch,
  second: Branch,
  x: Place,
  z: Place,
) {
  sides = [Side.east, :south, :west, :north]
  for turn in 0..4 {
    for angle in 1..4 {
      // No pressure pass comes, which would level the two branches.
      var world = World(112, 14, 112, pressure_period: 1000)
      world.build(world.bounds())
      outlet = Cell(x, 4, z)
      spouts = [
        first.lay(edit world, outlet, sides[turn]),
        second.lay(edit world, outlet, sides[(turn + angle) % 4]),
      ]

      world.dig(outlet.toward(:up).area())
      _ = world.add_source(outlet.toward(:up), 6)
      _ = world.add_pump(outlet.toward(:up), :down, 6)
      drains = spouts.map(spout => world.add_drain(spout, 7))
      for _ in 0..3 { world.step() }

      // If they're equally near, the lower one gets it.
      one = (first.length(), spouts[0].y)
      other = (second.length(), spouts[1].y)
      expected = if one < other { [18, 0] } else if other < one { [0, 18] } else { [9, 9] }
      expect drains.map(drain => world.flow(drain).total) == expected
    }
  }
}

test "what a near spout can't take goes to a far one, until the near one is widened" {
  var world = World(2, 2, 32, pressure_period: 1000)
  world.build(world.bounds())
  (pipe, near, far) = (Area(Cell(0, 0, 0), Cell(0, 0, 30)), Cell(0, 1, 10), Cell(0, 1, 30))
  for part in [pipe, near.area(), far.area()] { world.dig(part) }
  _ = world.pour(pipe)
  _ = world.add_source(pipe.low, 7)
  _ = world.add_pump(pipe.low, :south, 7)
  drains = [world.add_drain(near, 1), world.add_drain(far, 7)]
  for _ in 0..10 { world.step() }
  expect drains.map(drain => world.flow(drain).last_step) == [1, 6]

  world.dig(near.toward(:east).area())
  world.step()
  expect drains.map(drain => world.flow(drain).last_step) == [1, 0]
}
