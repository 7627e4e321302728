// A stream runs down a shaft, through a full tunnel and up a chimney to a drain. Meters stand side
// by side across the tunnel.
import blockwater { Area, Cell, Device, World }

type Few = Int where 1 <= it <= 4

data Stream {
  is_along_x: Bool,
  is_pumped: Bool,
  rate: Int where 1 <= it <= 7,
  period: Few,
  tunnel_height: Few,
  meter_widths: List<Few> where 2 <= it.size <= 3,
}

// It's high enough that all of the tunnel is nearer to a pump than the drain is.
const chimney_top = 24

fn Stream.cell(self, along: Int, y: Int, across: Int) -> Cell {
  if @is_along_x { Cell(along, y, across) } else { Cell(across, y, along) }
}

fn Stream.world(self) -> World {
  (width, roof) = (@meter_widths.sum(), @tunnel_height)
  size = @cell(4, chimney_top + 4, width)
  var world = World(size.x, size.y, size.z, @period)
  world.build(world.bounds())
  spring = @cell(0, if @is_pumped { roof } else { chimney_top + 3 }, 0)
  world.dig(Area(@cell(0, 0, 0), @cell(3, roof - 1, width - 1)))
  world.dig(Area(@cell(0, 0, 0), spring))
  world.dig(Area(@cell(3, 0, 0), @cell(3, chimney_top, 0)))
  _ = world.pour(Area(Cell(0, 0, 0), Cell { ..world.bounds().high, y: chimney_top - 1 }))
  _ = world.add_source(spring, @rate)
  if @is_pumped { _ = world.add_pump(spring, :down, @rate) }
  _ = world.add_drain(@cell(3, chimney_top, 0), 7)
  world
}

test "over time, meters side by side share any stream by their size" (stream: Stream) {
  var world = stream.world(), meters = List<Device>(), across = 0
  for width in stream.meter_widths {
    far = stream.cell(1, stream.tunnel_height - 1, across + width - 1)
    side = if stream.is_along_x { blockwater.Side.east } else { :south }
    meters.push(world.add_meter(Area(stream.cell(1, 0, across), far), side))
    across += width
  }

  for _ in 0..400 { world.step() }
  passed = meters.sum(meter => world.flow(meter).total)
  expect passed > 350
  for at, meter in meters {
    share = passed * stream.meter_widths[at] / across
    expect (world.flow(meter).total - share).abs() <= passed / 20
  }
}
