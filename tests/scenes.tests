// Helpers that the tests share.
import blockwater { Area, Cell, Device, Side, World }

// Builds a world from its side view. A # is a block, a digit is a depth of water, and a . is air.
pub fn world_of(lines: [Str], pressure_period: Int = 4) -> World {
  var world = World(lines[0].size, lines.size, 1, pressure_period)
  for from_top, line in lines {
    for x, symbol in line.bytes {
      area = Cell(x, lines.size - 1 - from_top, 0).area()
      if symbol == '#' { world.build(area) }
      if symbol.is_digit() { _ = world.pour(area, Int(symbol - '0')) }
    }
  }

  world
}

pub fn picture(world: World) -> List<Text> {
  high = world.bounds().high
  var lines = List<Text>()
  for y in reverse 0..=high.y {
    var line = ""
    for x in 0..=high.x {
      cell = Cell(x, y, 0)
      depth = world.depth_at(cell) else panic("the cell is in bounds")
      line.add(if world.is_solid(cell) { "#" } else if depth == 0 { "." } else { "{depth}" })
    }

    lines.push(line)
  }

  lines
}

pub fn settle(edit world: World) {
  for _ in 0..5000 {
    if not world.is_settled() { world.step() }
  }

  expect world.is_settled()
}

// Takes some steps, and returns what a device read at each.
pub fn readings(edit world: World, device: Device, steps: Size) -> List<Int> {
  List.filled_by(steps, _ => {
    world.step()
    world.flow(device).last_step
  })
}

// Adds a meter, or a gate that's opened at once.
pub fn add_open_sheet(edit world: World, area: Area, side: Side, is_gate: Bool) -> Device {
  if not is_gate { return world.add_meter(area, side) }
  gate = world.add_gate(area, side)
  world.open_gate(gate)
  gate
}
