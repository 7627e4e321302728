// Two tunnels run side by side, with meters in one or both.
import blockwater { Area, Cell, Device, World }
import ./scenes { add_open_sheet }

// The tunnels go through a wall between two lakes. The second is this many cells wide.
fn two_lakes(width: Int) -> World {
  var world = World(9, 4, 2 + width)
  world.build(Area(Cell(3, 0, 0), Cell(5, 3, 1 + width)))
  world.dig(Area(Cell(3, 0, 0), Cell(5, 0, 0)))
  world.dig(Area(Cell(3, 0, 2), Cell(5, 0, 1 + width)))
  _ = world.pour(Area(Cell(0, 0, 0), Cell(8, 1, 1 + width)))
  world
}

fn totals_after(take world: World, steps: Int, devices: [Device]) -> List<Int> {
  for _ in 0..steps { world.step() }
  devices.map(device => world.flow(device).total)
}

fn totals_of_stream(take world: World, devices: [Device]) -> List<Int> {
  _ = world.add_source(Cell(0, 3, 1), 3)
  _ = world.add_drain(Cell(8, 2, 1), 7)
  totals_after(world, 1000, devices)
}

test "like tunnels share a stream evenly, though one has a second meter" {
  (are_gates, doubled) = (each(false, true), each(0, 1))
  var world = two_lakes(1)
  var devices = [0, 2].map(z => add_open_sheet(edit world, Cell(3, 0, z).area(), :east, are_gates))
  devices.push(world.add_meter(Cell(4, 0, 2 * doubled).area(), :east))
  totals = totals_of_stream(world, devices)
  expect totals[0] + totals[1] == 2954
  expect (totals[0] - 1477).abs() <= 50
  expect totals[2] == totals[doubled]
}

test "a tunnel that's twice as wide gets twice as much, though it has a second meter" {
  var world = two_lakes(2)
  areas = [
    Cell(3, 0, 0).area(),
    Area(Cell(3, 0, 2), Cell(3, 0, 3)),
    Area(Cell(4, 0, 2), Cell(4, 0, 3)),
  ]

  devices = areas.map(area => world.add_meter(area, :east))
  totals = totals_of_stream(world, devices)
  expect totals[0] + totals[1] == 2943
  expect (totals[0] - 981).abs() <= 50
  expect totals[2] == totals[1]
}

test "a meter misses a stream that has another tunnel" {
  var world = two_lakes(1)
  meter = world.add_meter(Cell(3, 0, 0).area(), :east)
  _ = world.add_source(Cell(0, 3, 1), 3)
  drain = world.add_drain(Cell(8, 2, 1), 7)
  expect totals_after(world, 1000, [drain, meter]) == [2918, 0]
}

const intake = Cell { x: 1, y: 0, z: 1 }
const spout = Cell { x: 6, y: 1, z: 1 }

// The tunnels make a full ring, with an intake beside one end and a spout on top of the other.
fn sealed_ring(width: Int) -> World {
  var world = World(9, 4, 2 + width)
  world.build(world.bounds())
  ring = Area(Cell(2, 0, 0), Cell(6, 0, 1 + width))
  world.dig(ring)
  world.build(Area(Cell(3, 0, 1), Cell(5, 0, 1)))
  _ = world.pour(ring)
  for cell in [intake, spout] { world.dig(cell.area()) }
  world
}

test "like tunnels share a pump's or a sluice's water evenly, though one has a second meter" {
  var world = sealed_ring(1)
  cells = [Cell(3, 0, 0), Cell(3, 0, 2), Cell(4, 0, 2)]
  meters = cells.map(cell => world.add_meter(cell.area(), :east))
  is_pumped = each(true, false)
  if is_pumped {
    _ = world.add_source(intake, 4)
    _ = world.add_pump(intake, :east, 4)
  } else {
    shaft = Area(intake, Cell(1, 3, 1))
    world.dig(shaft)
    _ = world.pour(shaft)
    _ = world.add_source(shaft.high, 4)
    _ = world.add_sluice(intake.area(), :east, 4)
  }

  _ = world.add_drain(spout, 7)
  totals = totals_after(world, 500, meters)
  expect totals[0] + totals[1] == 2000
  expect (totals[0] - 1000).abs() <= 50
  expect totals[2] == totals[1]
}

// A pump searches no farther than its spout, so it comes to fewer faces of a meter further along.
test "a second meter changes no share of a pump's water, though the tunnel is very wide" {
  (width, along) = (each(4..9), each((3, 4), (4, 3), (2, 5), (5, 2)))
  var world = sealed_ring(width)
  _ = world.add_source(intake, 4)
  _ = world.add_pump(intake, :east, 4)
  _ = world.add_drain(spout, 7)
  sections = [along.0, along.1].map(x => Area(Cell(x, 0, 2), Cell(x, 0, 1 + width)))
  meters = [Cell(3, 0, 0).area(), sections[0]].map(area => world.add_meter(area, :east))
  before = totals_after(world, 500, meters)
  _ = world.add_meter(sections[1], :east)
  for at, total in totals_after(world, 500, meters) { expect (total - before[at]).abs() <= 4 }
}
