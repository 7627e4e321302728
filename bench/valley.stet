// A game's world, and what its players do to it: rolling hills, a sea, lakes, canals and machines.
// The players never look at the water, so every build of the package gets the same calls.
import random { Rng }

import blockwater { Area, Cell, Device, Side, World }

pub const height = 64

// The top layer of the sea.
const sea_top = 31

// `top` is the height of its rim, and `bed` is its lowest layer of water.
data Lake { x: Int, z: Int, radius: Int, top: Int, bed: Int }

pub type Valley {
  pub world: World,
  pub readonly devices: List<Device> = [],
  size: Int,
  rng: Rng,

  // The height of each column's top block.
  ground: List<u8>,
  lakes: List<Lake> = [],
  dams: List<Area> = [],
  gates: List<Device> = [],
  machines: List<Device> = [],
}

fn wave(at: Int, period: F64) -> F64 { (F64(at) / period).sin() }

fn whole(x: F64) -> Int { x.to_int() else panic("a wave is finite") }

fn Valley.coast(self, z: Int) -> Int { @size / 3 + whole(14.0 * wave(z, 57.0)) }

fn Valley.ground_at(self, x: Int, z: Int) -> Int { @ground[z * @size + x] }

fn Valley.set_ground(edit self, x: Int, z: Int, y: Int) { @ground[z * @size + x] = u8(y) }

// The size is the world's width and length, and has to be at least 512. At 1024 there are 48 lakes,
// 6 dams, 300 gates and meters, 100 pumps, and 100 springs and drains.
pub fn Valley.new(size: Int, seed: Int) -> Valley {
  var valley = Valley {
    world: World(size, height, size),
    size,
    rng: random.new(seed),
    ground: List.filled(size * size, u8(0)),
  }

  valley.shape_hills()
  valley.shape_lakes()
  for z in 0..size {
    for x in 0..size {
      valley.world.build(Area(Cell(x, 0, z), Cell(x, valley.ground_at(x, z), z)))
    }
  }

  valley.fill_with_water()
  valley.build_dams()
  valley.join_lakes()
  valley.add_machines()
  valley
}

fn Valley.shape_hills(edit self) {
  for z in 0..@size {
    coast = @coast(z)
    for x in 0..@size {
      swell = wave(x, 37.0) * wave(z + 50, 43.0)
      ripple = wave(x + z, 17.0)
      seabed = 6.5 + 4.0 * swell + ripple
      hill = 43.0 + 6.0 * swell + 2.0 * ripple
      inland = (F64(x - coast + 16) / 24.0).clamp(0.0, 1.0)
      @set_ground(x, z, whole(seabed + (hill - seabed) * inland))
    }
  }
}

// Each lake is a bowl somewhere in its own plot of land.
fn Valley.shape_lakes(edit self) {
  west = @size / 3 + 70
  for plot_x in west..=@size - 100 by 100 {
    for plot_z in 0..=@size - 128 by 128 {
      radius = @rng.between(6, 42)
      x = plot_x + @rng.between(radius + 3, 96 - radius)
      z = plot_z + @rng.between(radius + 3, 100 - radius)
      depth = 3 + radius / 3
      var top = height
      for (dx, dz) in disc(radius + 2) { top = min(top, @ground_at(x + dx, z + dz)) }
      for (dx, dz) in disc(radius) {
        @set_ground(x + dx, z + dz, top - depth + depth * (dx * dx + dz * dz) / (radius * radius))
      }

      @lakes.push(Lake { x, z, radius, top, bed: top - depth + 1 })
    }
  }
}

fn disc(radius: Int) -> List<(Int, Int)> {
  var offsets = List<(Int, Int)>()
  for dz in -radius..=radius {
    for dx in -radius..=radius {
      if dx * dx + dz * dz < radius * radius { offsets.push((dx, dz)) }
    }
  }

  offsets
}

fn Valley.fill_with_water(edit self) {
  for z in 0..@size {
    _ = @world.pour(Area(Cell(0, 0, z), Cell(@coast(z) + 8, sea_top, z)))
  }

  for lake in @lakes {
    _ = @world.pour(
      Area(
        Cell(lake.x - lake.radius, lake.bed, lake.z - lake.radius),
        Cell(lake.x + lake.radius, min(lake.top, @lowest_around(lake)), lake.z + lake.radius),
      )
    )
  }
}

// The lowest ground in the corners of the square around a lake.
fn Valley.lowest_around(self, lake: Lake) -> Int {
  var lowest = height
  for dz in -lake.radius..=lake.radius {
    for dx in -lake.radius..=lake.radius {
      if dx * dx + dz * dz >= lake.radius * lake.radius {
        lowest = min(lowest, @ground_at(lake.x + dx, lake.z + dz))
      }
    }
  }

  lowest
}

// Each dam holds a reservoir of 40 × 18 × 100 cells on the cliff above the sea.
fn Valley.build_dams(edit self) {
  for z in 30..=@size - 110 by 165 {
    x = @size / 3 + 24
    @world.build(Area(Cell(x, 39, z - 1), Cell(x + 41, 58, z + 100)))
    reservoir = Area(Cell(x + 1, 40, z), Cell(x + 40, 57, z + 99))
    @world.dig(Area(reservoir.low, Cell { ..reservoir.high, y: 58 }))
    _ = @world.pour(reservoir)
    @dams.push(Area(Cell(x - 40, 40, z + 20), Cell(x, 58, z + 79)))
  }
}

// Digs from each corner to the next, and returns the straight stretches.
fn Valley.dig_along(edit self, corners: [Cell], bore: Cell) -> List<Area> {
  var stretches = List<Area>()
  for at in 1..corners.size {
    line = Area(corners[at - 1], corners[at])
    top = min(line.high.y + bore.y - 1, height - 1)
    stretch = Area(line.low, Cell(line.high.x + bore.x - 1, top, line.high.z + bore.z - 1))
    @world.dig(stretch)
    stretches.push(stretch)
  }

  stretches
}

// Joins each lake to the next by a canal or a tunnel, and the last to the sea.
fn Valley.join_lakes(edit self) {
  var stretches = List<Area>()
  for at, from in copy @lakes {
    to = @lakes.get(at + if at % 3 == 2 { @size / 128 } else { 1 })
      else Lake { x: @size / 4, z: from.z + 9, radius: 0, top: sea_top, bed: 20 }
    if at % 2 == 0 and to.radius > 0 and (to.z - from.z).abs() < 200 {
      y = min(from.top, to.top) - 1
      corners = [Cell(from.x, y, from.z), Cell(from.x, y, to.z), Cell(to.x, y, to.z)]
      stretches.append(@dig_along(corners, Cell(3, height, 3)))
    } else {
      y = 12 + at % 4 * 3
      corners = [
        Cell(from.x, from.bed, from.z),
        Cell(from.x, y, from.z),
        Cell(from.x, y, to.z),
        Cell(to.x, y, to.z),
        Cell(to.x, to.bed, to.z),
      ]

      stretches.append(@dig_along(corners, Cell(2, 2, 2)))
    }
  }

  stretches.retain(area => max(area.high.x - area.low.x, area.high.z - area.low.z) > 12)
  while @devices.size < @share_of(300) {
    (area, side) = @cut_across(stretches[@devices.size % stretches.size])
    is_gate = @rng.below(2) == 0
    device = (if is_gate {
      @world.add_gate(area, side)
    } else {
      @world.add_meter(area, side)
    }) catch :face_taken {
      continue
    }

    @devices.push(device)
    if is_gate { @gates.push(device) }
    if is_gate and @rng.below(2) == 0 { @world.open_gate(device) }
  }
}

// A smaller world has fewer devices.
fn Valley.share_of(self, count: Int) -> Int { count * @size * @size / (1024 * 1024) }

fn Valley.cut_across(edit self, stretch: Area) -> (Area, Side) {
  (low, high) = (stretch.low, stretch.high)
  top = min(high.y, low.y + 11)
  if high.x - low.x > high.z - low.z {
    x = @rng.between(low.x, high.x - 1)
    (Area(Cell(x, low.y, low.z), Cell(x, top, high.z)), :east)
  } else {
    z = @rng.between(low.z, high.z - 1)
    (Area(Cell(low.x, low.y, z), Cell(high.x, top, z)), :south)
  }
}

fn Valley.any_lake(edit self) -> Lake { @lakes[@rng.below(@lakes.size)] }

// A cell on the bed of a lake.
fn Valley.cell_in(edit self, lake: Lake) -> Cell {
  reach = lake.radius / 2
  (x, z) = (lake.x + @rng.between(-reach, reach), lake.z + @rng.between(-reach, reach))
  Cell(x, @ground_at(x, z) + 1, z)
}

fn Valley.cell_in_sea(edit self) -> Cell {
  (x, z) = (@rng.between(4, @size / 3 - 40), @rng.between(4, @size - 5))
  Cell(x, @ground_at(x, z) + 1, z)
}

fn Valley.cell_on_land(edit self) -> Cell {
  (x, z) = (@rng.between(@size / 3 + 70, @size - 5), @rng.between(4, @size - 5))
  Cell(x, @ground_at(x, z) + 1, z)
}

fn Valley.add_machines(edit self) {
  while @machines.size < @share_of(100) {
    pump = @add_pump(@machines.size % 10) catch :face_taken { continue }
    @machines.push(pump)
  }

  for at in 0..@share_of(100) {
    cell = match at % 10 {
      0 | 1 => @cell_in_sea()
      2 | 3 | 5 | 7 => @cell_in(@any_lake())
      else => @cell_on_land()
    }

    rate = @rng.between(1, 7)
    @machines.push(
      if at % 2 == 1 {
        @world.add_drain(cell, rate)
      } else {
        // A spring has no pressure, so it has to be above the water.
        @world.add_source(Cell { ..cell, y: max(cell.y, if at % 10 == 0 { 35 } else { 46 }) }, rate)
      }
    )
  }

  @devices.extend(@machines)
}

// Of every ten pumps, three lift water onto a bank, three feed long pipes, two have their outlets
// on the bed of a lake, and two on the bed of the sea.
fn Valley.add_pump(edit self, kind: Int) -> Device {
  rate = @rng.between(3, 7)
  bore = Cell(1, 1, 1)
  lake = @any_lake()
  start = if kind < 8 { @cell_in(lake) } else { @cell_in_sea() }

  // Each draws from a sump that's just under the bed.
  intake = Cell { ..start, y: max(start.y - 2, 0) }
  _ = @dig_along([start, intake], bore)
  end = if kind < 3 {
    Cell(start.x, 0, lake.z + lake.radius + 4)
  } else if kind < 6 {
    z = start.z + @rng.between(100, 300) * if start.z < @size / 2 { 1 } else { -1 }
    Cell(start.x + @rng.between(-60, 0), 0, z.clamp(0, @size - 1))
  } else {
    Cell(start.x, 0, start.z + 3)
  }

  outlet = intake.toward(:down)
  y = if kind < 6 { @rng.between(2, 11) } else { max(outlet.y, 0) }
  side = if kind < 6 { Side.down } else { Side.south }
  first = intake.toward(side)
  _ = @dig_along(
    [
      first,
      Cell { ..first, y },
      Cell(first.x, y, end.z),
      Cell { ..end, y },
      Cell { ..end, y: @ground_at(end.x, end.z) + 1 },
    ],
    bore,
  )

  @world.add_pump(intake, side, rate)
}

// What the players do before a step: a few small edits, and now and then a breach in a dam.
pub fn Valley.play(edit self, step: Int) {
  if step % 500 == 250 and @dams.get(step / 500) is some(breach) { @world.dig(breach) }
  for _ in 0..@rng.between(2, 5) {
    (x, z) = (@rng.below(@size - 2), @rng.below(@size - 2))
    y = @ground_at(x, z)
    reach = @rng.below(3)
    around = Area(Cell(x, max(y - reach, 0), z), Cell(x + reach, y + 1, z + reach))
    surface = max(y + 1, sea_top)
    match @rng.below(5) {
      0 => @world.dig(around)
      1 => {
        _ = @world.scoop(around)
        @world.build(around)
      }
      2 => _ = @world.pour(Area(Cell(x, surface + 1, z), Cell(x + reach, surface + 2, z + reach)))
      3 => _ = @world.scoop(Area(Cell(x, surface - 1, z), Cell(x + reach, surface, z + reach)))
      else => {
        gate = @gates[@rng.below(@gates.size)]
        if @rng.below(2) == 0 { @world.open_gate(gate) } else { @world.close_gate(gate) }
      }
    }
  }
}

pub fn Valley.switch_off(edit self) {
  for machine in @machines { @world.set_rate(machine, 0) }
}
