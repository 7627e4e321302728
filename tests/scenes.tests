// Side views for tests. A # is a block, a digit is a depth of water, and a . is air.
import blockwater { Cell, World }

pub fn world_of(lines: [Str], pressure_period: Int = 4) -> World {
  var world = World(lines[0].size, lines.size, 1, pressure_period)
  for from_top, line in lines {
    for x, symbol in line.bytes {
      area = Cell(x, lines.size - 1 - from_top, 0).area()
      if symbol == '#' { world.build(area) }
      if symbol.is_digit() { _ = world.pour(area, Int(symbol - '0')) }
    }
  }

  world
}

pub fn picture(world: World) -> List<Text> {
  high = world.bounds().high
  var lines = List<Text>()
  for y in reverse 0..=high.y {
    var line = ""
    for x in 0..=high.x {
      cell = Cell(x, y, 0)
      depth = world.depth_at(cell) else panic("the cell is in bounds")
      line.add(if world.is_solid(cell) { "#" } else if depth == 0 { "." } else { "{depth}" })
    }

    lines.push(line)
  }

  lines
}

pub fn settle(edit world: World) {
  for _ in 0..5000 {
    if not world.is_settled() { world.step() }
  }

  expect world.is_settled()
}
