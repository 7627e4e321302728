// Water for a world of blocks. It falls, spreads, levels out through tunnels and bends, and costs
// nothing once it has settled.
//
// Each cell holds from 0 to 7 units, and every amount here is counted in those units. A call that
// fails changes nothing.

pub module

import ./engine/cells/depths { has_lane }
import ./engine/cells/layout { Layout, lane_of }
import ./engine/claims/rules { Spot, is_no_higher }
import ./engine/claims/watch
import ./engine/flow
import ./engine/grid/changes
import ./engine/grid/grid { Grid }
import ./engine/machines/machines { Machine, Machines }
import ./engine/machines/pumps { Pumps }
import ./engine/pools/survey { Survey }
import ./engine/pools/transfer { Transfer }
import ./engine/pressure
import ./engine/readings/gauges
import ./engine/slots { Handle, Slots }
import ./engine/sluices/sluices { Sluice, Sluices }

pub type Cell = layout.Cell
pub type Area = layout.Area
pub type Side = layout.Side
pub type Depth = depths.Depth
pub type Change = changes.Change
pub type Flow = gauges.Flow

// The most units that a machine, or each face of a sluice, moves in a step. At 0 it's switched off.
pub type Rate = Depth

// A number of steps.
pub type Period = Int where it >= 1

// The depth of a full cell.
pub const full = 7

pub type Problem =
  | bad_size
  | outside(Cell)
  | holds_water
  | face_taken
  | no_such_device
  | not_a_gate
  | has_no_rate

Problem is Shown {
  fn text(self) -> Text {
    match self {
      :bad_size => "a world needs at least one cell, and fewer than 2^32 rows of 64"
      :outside(cell) => "({cell.x}, {cell.y}, {cell.z}) is outside the world"
      :holds_water => "the water has to be scooped out before a block is built there"
      :face_taken => "another device is already on one of those faces"
      :no_such_device => "the device has been removed"
      :not_a_gate => "the device isn't a gate"
      :has_no_rate => "a gate or a meter has no rate"
    }
  }
}

// Refers to a device in the world that returned it. Once that's removed, it refers to nothing.
// Don't pass it to another world, which may take it for one of its own.
pub type Device { handle: Handle }

Device is Equal

type Kind =
  | gate(Area, Side)
  | meter(Area, Side)
  | sluice(Area, Side)
  | pump(Cell, Side)
  | source_or_drain

pub type World {
  grid: Grid,
  pressure_period: Period,
  devices: Slots<Kind> = Slots.new(),
  machines: Machines = Machines(),
  pumps: Pumps,
  sluices: Sluices = Sluices(),

  // The parts of a step take turns with these, to find pools and to move water in them.
  survey: Survey,
  transfer: Transfer,

  pub readonly steps: Int = 0,

  // All the water that has ever been put in, and all that has been taken out.
  pub readonly added: Int = 0,
  pub readonly removed: Int = 0,

  // How many rows of 64 cells, machines and sluices all the steps so far have visited, as a measure
  // of their cost.
  pub readonly work: Int = 0,
}
  claim @grid.is_walled(), @survey.is_clear()
  // No water appears or vanishes: the cells hold all that was added, less all that was removed.
  claim @grid.total() == @added - @removed
  // Wherever water could fall or spread, the next step will look.
  claim @grid.watch().tends_all()
  // A call that fails changes nothing.
  claim every pub method {
    if fails { identical(self, old self) }
  }
  // Only pouring, scooping and stepping change any water.
  claim every pub method except [pour, scoop, step] {
    @grid.water == old @grid.water and @added == old @added and @removed == old @removed
  }

// A world of air, whose edges hold water in. Its sizes are along x, y and z, and y is up.
//
// Pressure acts once in every `pressure_period` steps, and moves a level by up to one block. So a
// longer period makes lakes level out more slowly, and costs less for each step.
pub fn World.new(width: Int, height: Int, length: Int, pressure_period: Period = 4) -> World
    fails Problem {
  shape = Layout.of(width, height, length) else fail :bad_size
  World {
    grid: Grid(shape),
    pressure_period,
    pumps: Pumps(shape),
    survey: Survey(shape),
    transfer: Transfer(shape.height),
  }
}

// The area that has every cell.
pub fn World.bounds(self) -> Area { @grid.layout.whole() }

pub fn World.total_water(self) -> Int {
  claim result == @grid.total()

  @added - @removed
}

// Returns none for a cell that's outside the world, and 0 for a block.
pub fn World.depth_at(self, cell: Cell) -> Depth? {
  spec spot = Spot { row: @grid.layout.row_of(cell), lane: lane_of(cell) }

  // It reads the water that the other claims speak of, from the place that they take to be this
  // cell.
  claim if @grid.layout.has(cell) {
    result == @grid.watch().depth(spot) and @grid.layout.cell_at(spot.row, spot.lane) == cell
  } by {
    @grid.layout.finds(cell)
  }

  // Water never enters a block.
  claim if @is_solid(cell) { (result else 0) == 0 }

  if @grid.layout.has(cell) { @grid.depth_at(cell) } else { none }
}

// Whether a cell is a block. Everything outside the world is.
pub fn World.is_solid(self, cell: Cell) -> Bool {
  not (@grid.layout.has(cell)
    and has_lane(@grid.hollow_in(@grid.layout.row_of(cell)), lane_of(cell)))
}

// Fills an area with blocks. It fails if there's water in the area, so `scoop` that out first.
pub fn World.build(edit self, area: Area) fails Problem {
  @check_inside(area)
  if @grid.has_water(area) { fail :holds_water }
  @grid.build(area)
}

// Removes the blocks in an area.
pub fn World.dig(edit self, area: Area) fails Problem {
  @check_inside(area)
  @grid.dig(area)
}

// Adds `units` to each cell of an area, or as much as fits, and returns how much went in.
pub fn World.pour(edit self, area: Area, units: Depth = full) -> Int fails Problem {
  claim @added == old @added + (if succeeds { result } else { 0 }), @removed == old @removed

  @check_inside(area)
  var poured = 0
  (copy @grid.layout).visit_spans(area, span => { poured += @grid.pour(span, units) })
  @added += poured
  poured
}

// Takes `units` from each cell of an area, or as much as it has, and returns how much came out.
pub fn World.scoop(edit self, area: Area, units: Depth = full) -> Int fails Problem {
  claim @removed == old @removed + (if succeeds { result } else { 0 }), @added == old @added

  @check_inside(area)
  var scooped = 0
  (copy @grid.layout).visit_spans(area, span => { scooped += @grid.scoop(span, units) })
  @removed += scooped
  scooped
}

// Adds a closed gate that covers one side of an area. It's a thin sheet between two cells, so it
// takes up no room, and can close under water.
pub fn World.add_gate(edit self, area: Area, side: Side) -> Device fails Problem {
  @add_on_faces(:gate(area, side), area, side, is_shut: true)
}

pub fn World.open_gate(edit self, gate: Device) fails Problem { @move_gate(gate, is_shut: false) }

pub fn World.close_gate(edit self, gate: Device) fails Problem { @move_gate(gate, is_shut: true) }

// Adds a meter that covers one side of an area. It counts the water that passes, and holds none
// back. It misses what pressure moves if there's a way round it, so cover the whole channel.
pub fn World.add_meter(edit self, area: Area, side: Side) -> Device fails Problem {
  @add_on_faces(:meter(area, side), area, side, is_shut: false)
}

// Adds a sluice that covers one side of an area. Each of its faces lets up to `rate` units run
// downhill in a step, from the pool on one side to the other. If it's one-way, water only passes
// out of the area.
pub fn World.add_sluice(
  edit self,
  area: Area,
  side: Side,
  rate: Rate,
  is_one_way: Bool = false,
) -> Device fails Problem {
  device = @add_on_faces(:sluice(area, side), area, side, is_shut: true)
  @sluices.add(edit @grid, Sluice { device: device.handle, area, side, rate, is_one_way })
  device
}

// Adds a pump on one side of a cell, which pushes that cell's water into the next. If that one is
// full, the water comes out of its pool at the openings that are the fewest cells away, however
// high. So a pump can feed a pipe. Even when it's off, no water runs through it by itself.
pub fn World.add_pump(edit self, intake: Cell, side: Side, rate: Rate) -> Device fails Problem {
  device = @add_on_faces(:pump(intake, side), intake.area(), side, is_shut: true)
  @machines.add(edit @grid, device.handle, Machine { job: :pump(side), cell: intake, rate })
  device
}

// Adds a source, which puts water in a cell at each step, as long as the cell has room.
pub fn World.add_source(edit self, cell: Cell, rate: Rate) -> Device fails Problem {
  @add_in_cell(Machine { job: :source, cell, rate })
}

// Adds a drain, which takes water from a cell at each step. A wide one makes up the rest of its
// rate from the four cells beside it, deepest first, but not through a closed gate, a sluice or a
// pump.
pub fn World.add_drain(edit self, cell: Cell, rate: Rate, is_wide: Bool = false) -> Device
    fails Problem {
  @add_in_cell(Machine { job: if is_wide { :wide_drain } else { :drain }, cell, rate })
}

pub fn World.set_rate(edit self, device: Device, rate: Rate) fails Problem {
  match @kind_of(device) {
    :gate(_, _) | :meter(_, _) => fail :has_no_rate
    :sluice(_, _) => @sluices.set_rate(edit @grid, device.handle, rate)
    :pump(_, _) | :source_or_drain => @machines.set_rate(edit @grid, device.handle, rate)
  }
}

pub fn World.remove(edit self, device: Device) fails Problem {
  match @devices.remove(device.handle) else fail :no_such_device {
    :gate(area, side) | :meter(area, side) => @grid.unfit(device.handle.slot, area, side)
    :sluice(area, side) => {
      @sluices.remove(edit @grid, device.handle)
      @grid.unfit(device.handle.slot, area, side)
    }
    :source_or_drain => @machines.remove(edit @grid, device.handle)
    :pump(intake, side) => {
      @machines.remove(edit @grid, device.handle)
      @pumps.forget(device.handle.slot)
      @grid.unfit(device.handle.slot, intake.area(), side)
    }
  }
}

// How much water has passed a device. For a gate, a meter or a sluice, that's what left its area
// through its side, less what came back.
pub fn World.flow(self, device: Device) -> Flow fails Problem {
  if not @devices.has(device.handle) { fail :no_such_device }
  @grid.gauges.read(device.handle.slot, @steps)
}

// Whether a step would have nothing to do.
pub fn World.is_settled(self) -> Bool {
  // It's never true while water could fall, or two neighbors are more than a unit apart.
  claim if result { @grid.watch().is_calm() } by { watch.unwatched_is_calm(@grid.watch()) }

  @grid.is_settled()
}

// Moves the water on by one tick.
pub fn World.step(edit self) {
  // Once everything has settled, a step only counts itself.
  claim if (old self).is_settled() { identical(self, World { ..old self, steps: old @steps + 1 }) }

  // Only a source adds water, and only a drain removes any.
  claim @machines.has_job(:source) or @added == old @added
  claim @machines.has_job(:drain) or @machines.has_job(:wide_drain) or @removed == old @removed

  // Without a pump or a source, the highest water never rises.
  claim if @machines.are_all_drains() { is_no_higher(@grid.layout, old @grid.water, @grid.water) }

  @steps += 1
  if @is_settled() { return }
  @grid.start_step(@steps)
  outcome = @machines.run(edit @grid, edit @pumps, edit @transfer)
  @added += outcome.added
  @removed += outcome.removed
  follows_pass = (@steps - 1) % @pressure_period == 0
  @work += outcome.work + @sluices.run(edit @grid, edit @survey, edit @transfer, follows_pass)
  @work += flow.run(edit @grid)
  if @steps % @pressure_period == 0 {
    @work += pressure.run(edit @grid, edit @survey, edit @transfer)
  }
}

// Lists each cell whose depth isn't what it was at the last call, once and in no special order.
// The first call compares with an empty world.
pub fn World.take_changes(edit self) -> List<Change> { @grid.take_changes() }

fn World.add_on_faces(edit self, kind: Kind, area: Area, side: Side, is_shut: Bool) -> Device
    fails Problem {
  @check_inside(area)
  @check_inside(area.beyond(side))
  var taken: u64 = 0
  @grid.layout.visit_spans(area.beyond(side), span => {
    taken |= @grid.fittings.taken(span.row).on(side.opposite()) & span.lanes
  })

  if taken != 0 { fail :face_taken }
  device = @register(kind)
  @grid.fit(device.handle.slot, area, side, is_shut)
  device
}

fn World.add_in_cell(edit self, machine: Machine) -> Device fails Problem {
  @check_inside(machine.cell.area())
  device = @register(:source_or_drain)
  @machines.add(edit @grid, device.handle, machine)
  device
}

fn World.kind_of(self, device: Device) -> Kind fails Problem {
  @devices.get(device.handle) else fail :no_such_device
}

fn World.register(edit self, kind: Kind) -> Device {
  handle = @devices.add(kind)
  @grid.gauges.reset(handle)
  Device { handle }
}

fn World.move_gate(edit self, gate: Device, is_shut: Bool) fails Problem {
  :gate(area, side) = @kind_of(gate) else fail :not_a_gate
  @grid.fit(gate.handle.slot, area, side, is_shut)
}

fn World.check_inside(self, area: Area) fails Problem {
  for cell in [area.low, area.high] {
    if not @grid.layout.has(cell) { fail :outside(cell) }
  }
}
