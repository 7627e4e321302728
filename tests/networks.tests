// Lakes that are joined at random by full tunnels, with meters and open gates across those.
import random { Rng }

import blockwater { Area, Cell, Side, World }
import ./scenes { add_open_sheet }

// What drives a stream through a lake.
type Works = nothing | spring | pump | sluice | drain

data Lake { works: Works, rate: Int }

// It runs under any lakes that are between its ends.
data Tunnel { from: Int, to: Int, width: Int }

// A meter or an open gate, or else one for each face. It stands in a throat that has this many wet
// faces, though it covers the tunnel's whole width.
data Sheet { tunnel: Int, along: Int, faces: Int, is_gate: Bool, is_split: Bool }

data Network {
  lakes: List<Lake>,
  tunnels: List<Tunnel> = [],
  sheets: List<Sheet> = [],
  drain_height: Int,
  period: Int,
  is_along_x: Bool,
  is_mirrored: Bool,
}

const lake_spacing = 10

// A stream runs from the first lake to the second.
fn Network.new(edit rng: Rng, drain_height: Int) -> Network {
  works = [Works.spring, :pump, :sluice][rng.below(3)]
  Network {
    lakes: [Lake { works, rate: 1 + rng.below(7) }, Lake { works: :drain, rate: 7 }],
    drain_height,
    period: 1 + rng.below(4),
    is_along_x: rng.below(2) == 0,
    is_mirrored: rng.below(2) == 0,
  }
}

// Adds a tunnel that has from one to three sheets.
fn Network.add_tunnel(edit self, edit rng: Rng, from: Int, to: Int) {
  @tunnels.push(Tunnel { from, to, width: 1 + rng.below(3) })
  for _ in 0..=rng.below(3) {
    @add_sheet(edit rng, @tunnels.size - 1, 1 + rng.below(@tunnels[@tunnels.size - 1].width))
  }
}

fn Network.add_sheet(edit self, edit rng: Rng, tunnel: Int, faces: Int) {
  Tunnel { from, to, .. } = @tunnels[tunnel]
  loop {
    along = 2 * rng.between(from * lake_spacing / 2 + 1, to * lake_spacing / 2 - 1)
    if @sheets.any(sheet => sheet.tunnel == tunnel and sheet.along == along) { continue }
    (is_gate, is_split) = (rng.below(2) == 0, rng.below(3) == 0)
    return @sheets.push(Sheet { tunnel, along, faces, is_gate, is_split })
  }
}

fn Network.length(self) -> Int { (@lakes.size - 1) * lake_spacing + 1 }

fn Network.cell(self, along: Int, y: Int, across: Int) -> Cell {
  placed = if @is_mirrored { @length() - 1 - along } else { along }
  if @is_along_x { Cell(placed, y, across) } else { Cell(across, y, placed) }
}

fn Network.onward(self) -> Side {
  side = if @is_along_x { Side.east } else { :south }
  if @is_mirrored { side.opposite() } else { side }
}

fn lane_of(tunnel: Int) -> Int { 1 + 4 * tunnel }

// The part of a tunnel's cross section from one of its lanes to another.
fn Network.section(self, sheet: Sheet, first: Int, last: Int) -> Area {
  lane = lane_of(sheet.tunnel)
  Area(@cell(sheet.along, 0, lane + first), @cell(sheet.along, 0, lane + last))
}

// The world with its water and machines, but none of the sheets. A lake is a full gallery.
fn Network.world(self) -> World {
  (length, width) = (@length(), lane_of(@tunnels.size))
  (x, z) = if @is_along_x { (length, width) } else { (width, length) }
  var world = World(x, @drain_height + 4, z, @period)
  world.build(world.bounds())
  for at, Tunnel { from, to, width: wide } in @tunnels {
    (first, last) = (lane_of(at), lane_of(at) + wide - 1)
    world.dig(Area(@cell(from * lake_spacing, 0, first), @cell(to * lake_spacing, 0, last)))
    for end in [from, to] {
      world.dig(Area(@cell(end * lake_spacing, 1, first), @cell(end * lake_spacing, 1, last)))
    }
  }

  for sheet in @sheets { world.build(@section(sheet, sheet.faces, 3)) }
  for at, lake in @lakes {
    foot = @cell(at * lake_spacing, 2, 0)
    world.dig(Area(foot, @cell(at * lake_spacing, 2, width - 1)))
    top = match lake.works {
      :nothing => foot
      :pump => foot.toward(:up)
      :drain => Cell { ..foot, y: @drain_height }
      :spring | :sluice => Cell { ..foot, y: @drain_height + 3 }
    }

    world.dig(Area(foot, top))
    if lake.works is :spring | :pump | :sluice { _ = world.add_source(top, lake.rate) }
    if lake.works is :pump { _ = world.add_pump(top, :down, lake.rate) }
    if lake.works is :sluice { _ = world.add_sluice(foot.area(), :up, lake.rate) }
    if lake.works is :drain { _ = world.add_drain(top, lake.rate) }
  }

  _ = world.pour(Area(Cell(0, 0, 0), Cell { ..world.bounds().high, y: @drain_height - 1 }))
  world
}

// What each device of these sheets reads in all, after a while.
fn Network.totals(self, sheets: [Sheet]) -> List<List<Int>> {
  var world = @world()
  devices = sheets.map(sheet => {
    areas = if sheet.is_split {
      List.filled_by(sheet.faces, lane => @section(sheet, lane, lane))
    } else {
      List.filled(1, @section(sheet, 0, @tunnels[sheet.tunnel].width - 1))
    }

    areas.map(area => add_open_sheet(edit world, area, @onward(), sheet.is_gate))
  })

  for _ in 0..120 { world.step() }
  devices.map(parts => parts.map(device => world.flow(device).total))
}

// How far rounding may take a total from its share.
const slack = 8

test "each tunnel gets the share of its narrowest device, and all of them read that" (seed: Int) {
  var rng = random.new(seed)

  // The drain is high enough that all of each tunnel is nearer to a pump.
  var network = Network(edit rng, drain_height: 36)
  for _ in 0..2 + rng.below(3) { network.add_tunnel(edit rng, 0, 1) }
  rng.shuffle(edit network.sheets)
  totals = network.totals(network.sheets)
  var passed = List.filled(network.tunnels.size, 0), narrowest = network.tunnels.map(_ => 3)
  for at, sheet in network.sheets {
    passed[sheet.tunnel] = totals[at].sum()
    narrowest[sheet.tunnel] = min(narrowest[sheet.tunnel], sheet.faces)
  }

  expect passed.sum() > 100
  for at, sheet in network.sheets {
    expect totals[at].sum() == passed[sheet.tunnel]
    share = passed.sum() * narrowest[sheet.tunnel] / narrowest.sum()
    for total in totals[at] { expect (total - share / totals[at].size).abs() <= slack }
  }
}

test "another device of the same size changes no share, however the ways branch" (seed: Int) {
  var rng = random.new(seed)
  var network = Network(edit rng, drain_height: 4 + rng.below(30))
  for _ in 0..rng.below(4) {
    works = [Works.nothing, :nothing, :spring, :pump, :sluice, :drain][rng.below(6)]
    network.lakes.push(Lake { works, rate: 1 + rng.below(7) })
  }

  rng.shuffle(edit network.lakes)
  for _ in 0..network.lakes.size + rng.below(5) {
    to = 1 + rng.below(network.lakes.size - 1)
    network.add_tunnel(edit rng, rng.below(to), to)
  }

  rng.shuffle(edit network.sheets)
  (count, twin) = (network.sheets.size, copy network.sheets[0])
  network.add_sheet(edit rng, twin.tunnel, twin.faces)
  after = network.totals(network.sheets)
  for at, totals in network.totals(network.sheets[..count]) {
    for part, total in totals { expect (after[at][part] - total).abs() <= 2 * slack }
  }

  expect after[count].sum() == after[0].sum()
}
