// An untuned engine that follows the package's rules, and changes when they do. It searches every
// disturbed pool a row at a time, and remembers nothing. The package has to give the same answers,
// down to which of two meters reads a unit of water, so don't make this faster, or share more code
// with it than depths.stet.
import blockwater { Area, Cell, Change, Depth, Flow, Period, Problem, Rate, Side, full }
import /engine/cells/depths { has_lane }
import ./flow
import ./grid { Grid }
import ./layout { Layout, lane_of }
import ./machines { Machine, Machines }
import ./pressure { Pressure }
import ./sluices { Sluice, Sluices }

pub type Device { id: Int }

Device is Equal

type Kind =
  | gate(Area, Side)
  | meter(Area, Side)
  | sluice(Area, Side)
  | pump(Cell, Side)
  | source_or_drain

pub type World {
  grid: Grid,
  pressure: Pressure,
  pressure_period: Period,
  devices: Map<Int, Kind> = Map(),
  machines: Machines = Machines(),
  sluices: Sluices = Sluices(),
  next_device: Int = 0,

  pub readonly steps: Int = 0,

  // All the water that has ever been put in, and all that has been taken out.
  pub readonly added: Int = 0,
  pub readonly removed: Int = 0,

  // How many rows of 64 cells all the steps so far have visited, as a measure of their cost.
  pub readonly work: Int = 0,
}

pub fn World.new(width: Int, height: Int, length: Int, pressure_period: Period = 4) -> World
    fails Problem {
  shape = Layout.of(width, height, length) else fail :bad_size
  World { grid: Grid(shape), pressure: Pressure(shape), pressure_period }
}

pub fn World.bounds(self) -> Area { @grid.layout.whole() }

pub fn World.total_water(self) -> Int { @added - @removed }

pub fn World.depth_at(self, cell: Cell) -> Depth? {
  if @grid.layout.has(cell) { @grid.depth_at(cell) } else { none }
}

pub fn World.is_solid(self, cell: Cell) -> Bool {
  not (@grid.layout.has(cell) and has_lane(@grid.hollow[@grid.layout.row_of(cell)], lane_of(cell)))
}

pub fn World.build(edit self, area: Area) fails Problem {
  if @spans(area).any(span => @grid.has_water(span)) { fail :holds_water }
  for span in @spans(area) { @grid.build(span) }
}

pub fn World.dig(edit self, area: Area) fails Problem {
  for span in @spans(area) { @grid.dig(span) }
}

pub fn World.pour(edit self, area: Area, units: Depth = full) -> Int fails Problem {
  var poured = 0
  for span in @spans(area) { poured += @grid.pour(span, units) }
  @added += poured
  poured
}

pub fn World.scoop(edit self, area: Area, units: Depth = full) -> Int fails Problem {
  var scooped = 0
  for span in @spans(area) { scooped += @grid.scoop(span, units) }
  @removed += scooped
  scooped
}

pub fn World.add_gate(edit self, area: Area, side: Side) -> Device fails Problem {
  @add_on_faces(:gate(area, side), area, side, is_shut: true)
}

pub fn World.open_gate(edit self, gate: Device) fails Problem { @move_gate(gate, is_shut: false) }

pub fn World.close_gate(edit self, gate: Device) fails Problem { @move_gate(gate, is_shut: true) }

pub fn World.add_meter(edit self, area: Area, side: Side) -> Device fails Problem {
  @add_on_faces(:meter(area, side), area, side, is_shut: false)
}

pub fn World.add_sluice(edit self, area: Area, side: Side, rate: Rate, is_one_way: Bool) -> Device
    fails Problem {
  device = @add_on_faces(:sluice(area, side), area, side, is_shut: true)
  @sluices.add(edit @grid, device.id, Sluice { area, side, rate, is_one_way })
  device
}

pub fn World.add_pump(edit self, intake: Cell, side: Side, rate: Rate) -> Device fails Problem {
  device = @add_on_faces(:pump(intake, side), intake.area(), side, is_shut: true)
  @machines.add(edit @grid, device.id, Machine { job: :pump(side), cell: intake, rate })
  device
}

pub fn World.add_source(edit self, cell: Cell, rate: Rate) -> Device fails Problem {
  @add_in_cell(Machine { job: :source, cell, rate })
}

pub fn World.add_drain(edit self, cell: Cell, rate: Rate, is_wide: Bool = false) -> Device
    fails Problem {
  @add_in_cell(Machine { job: if is_wide { :wide_drain } else { :drain }, cell, rate })
}

pub fn World.set_rate(edit self, device: Device, rate: Rate) fails Problem {
  match @kind_of(device) {
    :gate(_, _) | :meter(_, _) => fail :has_no_rate
    :sluice(_, _) => @sluices.set_rate(edit @grid, device.id, rate)
    :pump(_, _) | :source_or_drain => @machines.set_rate(edit @grid, device.id, rate)
  }
}

pub fn World.remove(edit self, device: Device) fails Problem {
  match @devices.swap_remove(device.id) else fail :no_such_device {
    :gate(area, side) | :meter(area, side) => @grid.unfit(device.id, area, side)
    :sluice(area, side) => {
      @sluices.remove(edit @grid, device.id)
      @grid.unfit(device.id, area, side)
    }
    :source_or_drain => @machines.remove(edit @grid, device.id)
    :pump(intake, side) => {
      @machines.remove(edit @grid, device.id)
      @grid.unfit(device.id, intake.area(), side)
    }
  }

  @grid.gauges.remove(device.id)
}

pub fn World.flow(self, device: Device) -> Flow fails Problem {
  if not @devices.has(device.id) { fail :no_such_device }
  @grid.gauges.read(device.id, @steps)
}

pub fn World.is_settled(self) -> Bool { @grid.is_settled() }

pub fn World.step(edit self) {
  @steps += 1
  if @is_settled() { return }
  @grid.gauges.start_step(@steps)
  @grid.disturb_refitted()
  outcome = @machines.run(edit @grid, edit @pressure)
  @added += outcome.added
  @removed += outcome.removed
  @sluices.run(edit @grid, edit @pressure.survey, (@steps - 1) % @pressure_period == 0)
  @work += outcome.work + flow.run(edit @grid)
  if @steps % @pressure_period == 0 { @work += @pressure.run(edit @grid) }
}

pub fn World.take_changes(edit self) -> List<Change> { @grid.take_changes() }

fn World.add_on_faces(edit self, kind: Kind, area: Area, side: Side, is_shut: Bool) -> Device
    fails Problem {
  @check_inside(area)
  for span in @spans(area.beyond(side)) {
    if (@grid.fittings.taken(span.row, side.opposite()) & span.lanes) != 0 { fail :face_taken }
  }

  device = @register(kind)
  @grid.fit(device.id, area, side, is_shut)
  device
}

fn World.add_in_cell(edit self, machine: Machine) -> Device fails Problem {
  @check_inside(machine.cell.area())
  device = @register(:source_or_drain)
  @machines.add(edit @grid, device.id, machine)
  device
}

fn World.kind_of(self, device: Device) -> Kind fails Problem {
  @devices.get(device.id) else fail :no_such_device
}

fn World.register(edit self, kind: Kind) -> Device {
  id = @next_device
  @next_device += 1
  @devices[id] = kind
  Device { id }
}

fn World.move_gate(edit self, gate: Device, is_shut: Bool) fails Problem {
  :gate(area, side) = @kind_of(gate) else fail :not_a_gate
  @grid.fit(gate.id, area, side, is_shut)
}

fn World.spans(self, area: Area) -> layout.Spans fails Problem {
  @check_inside(area)
  @grid.layout.spans(area)
}

fn World.check_inside(self, area: Area) fails Problem {
  for cell in [area.low, area.high] {
    if not @grid.layout.has(cell) { fail :outside(cell) }
  }
}
