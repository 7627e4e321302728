// Runs the package beside the plain version, in small worlds that are edited at random.
part random_drains, random_sluices

import random { Rng }

import /blockwater { Area, Cell, Device, Side, World }
import ./checks { Broken, check }
import ./plain { Model, PlainPool, PlainSluice, cells_of, faces_of, is_in, offset }

data Sheet { device: Device, is_gate: Bool, faces: List<(Cell, Cell)> }

// A pump has its outlet.
type Job = source | drain | wide_drain | pump(Cell)

// A pump `is_stalled` from when it finds no room until a pressure pass has found some.
data Machine { device: Device, cell: Cell, job: Job, rate: Int, is_stalled: Bool = false }

data Trial {
  rng: Rng,
  world: World,
  model: Model,
  period: Int,
  sheets: List<Sheet> = [],

  // Oldest first.
  machines: List<Machine> = [],
  sluices: List<Sluice> = [],

  // Whether pressure, a pump or a sluice may have moved water across a pool in this step, by no set
  // path.
  has_jumped: Bool = false,

  // The meters and open gates that such water may have had no way round.
  in_the_way: List<Device> = [],
}

// A world is solid but for a cave, which runs from this x and z to its far corner.
pub data Cave { from_x: Int = 0, width: Int, from_z: Int = 0, length: Int, is_lake: Bool = false }

// These may lie across the seam between two rows, or fill a row from end to end.
pub const short_caves = [
  Cave { width: 6, length: 4 },
  Cave { from_x: 60, width: 68, length: 3 },
  Cave { from_x: 123, width: 128, length: 4 },
  Cave { from_x: 59, width: 70, length: 1 },
  Cave { width: 64, length: 1 },
  Cave { width: 1, length: 7 },
]

// Worlds that are at least 32 long are searched by tiles, which meet at multiples of 64.
pub const small_lakes = [
  Cave { width: 1, length: 32, is_lake: true },
  Cave { width: 2, from_z: 58, length: 70, is_lake: true },
  Cave { from_x: 63, width: 65, from_z: 56, length: 64, is_lake: true },
  Cave { from_x: 62, width: 66, from_z: 60, length: 68, is_lake: true },
]

// These cover whole tiles, or whole rows that have a row on each side.
pub const large_lakes = [
  Cave { width: 5, length: 33, is_lake: true },
  Cave { width: 1, length: 130, is_lake: true },
  Cave { from_x: 63, width: 65, from_z: 60, length: 132, is_lake: true },
  Cave { from_x: 63, width: 129, from_z: 61, length: 67, is_lake: true },
]

fn Trial.new(seed: Int, caves: [Cave]) -> Trial {
  var rng = random.new(seed)
  cave = caves[rng.below(caves.size)]
  (height, period) = (1 + rng.below(7), 1 + rng.below(5))
  var world = World(cave.width, height, cave.length, period)
  area = Area(Cell(cave.from_x, 0, cave.from_z), world.bounds().high)
  world.build(world.bounds())
  world.dig(area)
  var trial = Trial { rng, world, model: Model(area), period }

  // The search only takes rows together where it finds open water, so most lakes have few blocks.
  cells_per_block = if cave.is_lake { [4, 12, 50, 1000][trial.rng.below(4)] } else { 4 }
  for cell in cells_of(area) {
    if trial.rng.below(cells_per_block) == 0 { trial.build(cell.area()) }
  }

  if cave.is_lake { trial.flood() }
  trial
}

// Fills the cave to some level, and perhaps walls off a part of it, apart from one hole.
fn Trial.flood(edit self) {
  (low, high, level) = (@model.area.low, @model.area.high, @any_cell().y)
  if level > 0 { @pour(Area(low, Cell { ..high, y: level - 1 }), 7) }
  @pour(Area(Cell { ..low, y: level }, Cell { ..high, y: level }), 1 + @rng.below(7))
  for _ in 0..@rng.below(3) {
    hole = @any_cell()
    @build(
      if @rng.below(3) == 0 {
        Area(Cell { ..low, x: hole.x }, Cell { ..high, x: hole.x })
      } else {
        Area(Cell { ..low, z: hole.z }, Cell { ..high, z: hole.z })
      }
    )

    if @rng.below(3) > 0 { @dig(hole.area()) }
  }
}

fn Trial.any_cell(edit self) -> Cell {
  (low, high) = (@model.area.low, @model.area.high)
  Cell(@rng.between(low.x, high.x), @rng.between(low.y, high.y), @rng.between(low.z, high.z))
}

fn Trial.small_area(edit self) -> Area {
  from = @any_cell()
  to = offset(from, @rng.below(4), @rng.below(3), @rng.below(3))
  high = @model.area.high
  Area(from, Cell(min(to.x, high.x), min(to.y, high.y), min(to.z, high.z)))
}

fn Trial.build(edit self, area: Area) {
  @scoop(area, 7)
  @world.build(area)
  for cell in cells_of(area) { @model.blocks[@model.index(cell)] = true }
}

fn Trial.dig(edit self, area: Area) {
  @world.dig(area)
  for cell in cells_of(area) { @model.blocks[@model.index(cell)] = false }
}

fn Trial.pour(edit self, area: Area, units: Int) {
  before = @model.depths.sum()
  for cell in cells_of(area) {
    if not @model.is_solid(cell) { @model.add(cell, min(units, 7 - @model.depth(cell))) }
  }

  check(@world.pour(area, units) == @model.depths.sum() - before, "a pour says what went in")
}

fn Trial.scoop(edit self, area: Area, units: Int) {
  before = @model.depths.sum()
  for cell in cells_of(area) { @model.add(cell, -min(units, @model.depth(cell))) }
  check(@world.scoop(area, units) == before - @model.depths.sum(), "a scoop says what came out")
}

// Adds a gate or a meter, unless it would stick out of the cave.
fn Trial.add_sheet(edit self, area: Area, side: Side, is_gate: Bool) {
  faces = faces_of(area, side)
  if not faces.all(((_, outer)) => is_in(@model.area, outer)) { return }
  if faces.any(face => @is_taken(face)) {
    _ = @world.add_gate(area, side) catch :face_taken { return }
    fail Broken { rule: "a face holds one device at most" }
  }

  device = if is_gate { @world.add_gate(area, side) } else { @world.add_meter(area, side) }
  @sheets.push(Sheet { device, is_gate, faces })
  @shut_faces(faces, is_gate)
}

fn Trial.is_taken(self, face: (Cell, Cell)) -> Bool {
  @sheets.any(sheet => sheet.faces.has(face) or sheet.faces.has((face.1, face.0)))
}

fn Trial.shut_faces(edit self, faces: [(Cell, Cell)], is_shut: Bool) {
  for face in faces.flat_map(((a, b)) => [(a, b), (b, a)]) {
    if is_shut { @model.shut.add(face) } else { _ = @model.shut.swap_remove(face) }
  }
}

fn Trial.move_a_gate(edit self) {
  gates = @sheets.filter(sheet => sheet.is_gate)
  gate = @rng.choice(gates) else return
  is_shut = @rng.below(3) == 0
  if is_shut { @world.close_gate(gate.device) } else { @world.open_gate(gate.device) }
  @shut_faces(gate.faces, is_shut)
}

fn Trial.remove_a_sheet(edit self) {
  if @rng.choice(@sheets) is some(sheet) { @remove(sheet.device) }
}

fn Trial.remove(edit self, device: Device) {
  @world.remove(device)
  @machines.retain(machine => machine.device != device)
  @sluices.retain(sluice => sluice.device != device)
  if @sheets.find_where(sheet => sheet.device == device) is some(at) {
    sheet = @sheets.remove(at)
    @shut_faces(sheet.faces, false)
  }
}

// Machines often share a cell, or follow on from a pump, so that their order matters.
fn Trial.place_for_machine(edit self) -> Cell {
  if @rng.below(2) == 0 and @rng.choice(@machines) is some(other) {
    return if other.job is :pump(outlet) and @rng.below(2) == 0 { outlet } else { other.cell }
  }

  @any_cell()
}

fn Trial.add_tap(edit self, is_source: Bool) {
  (cell, rate) = (@place_for_machine(), @rng.below(8))
  device = if is_source { @world.add_source(cell, rate) } else { @world.add_drain(cell, rate) }
  @machines.push(Machine { device, cell, job: if is_source { :source } else { :drain }, rate })
}

// Adds a pump, unless it would stick out of the cave or its face is taken.
fn Trial.add_pump(edit self) {
  (cell, side, rate) = (@place_for_machine(), Side.all[@rng.below(6)], 1 + @rng.below(7))
  outlet = offset(cell, side.dx, side.dy, side.dz)
  if not is_in(@model.area, outlet) or @is_taken((cell, outlet)) { return }
  device = @world.add_pump(cell, side, rate)
  @machines.push(Machine { device, cell, job: :pump(outlet), rate })
  @sheets.push(Sheet { device, is_gate: false, faces: [(cell, outlet)] })
  @shut_faces([(cell, outlet)], true)
}

fn Trial.change_a_machine(edit self) {
  if @machines.is_empty() { return }
  at = @rng.below(@machines.size)
  if @rng.below(2) == 0 { @remove(@machines[at].device) } else { @set_rate(at, @rng.below(8)) }
}

fn Trial.set_rate(edit self, at: Int, rate: Int) {
  @machines[at] = Machine { ..@machines[at], rate, is_stalled: false }
  @world.set_rate(@machines[at].device, rate)
}

fn Trial.edit_at_random(edit self) {
  match @rng.below(18) {
    0 => @build(@any_cell().area())
    1 => @dig(@any_cell().area())
    2 => @scoop(@small_area(), @rng.below(8))
    3 | 4 => @add_sheet(@small_area(), Side.all[@rng.below(6)], @rng.below(3) > 0)
    5 | 6 => @move_a_gate()
    7 => @remove_a_sheet()
    8 => @add_tap(is_source: @rng.below(2) == 0)
    9 | 10 => @change_a_machine()
    11 | 12 => @pour(@small_area(), @rng.below(8))
    13 | 14 => @add_pump()
    else => @pour(@small_area(), 7)
  }
}

fn Trial.depths(self) -> List<Int> { @depths_in(@world) }

fn Trial.depths_in(self, world: World) -> List<Int> {
  cells_of(@model.area).map(cell => world.depth_at(cell) else panic("the cave is in the world"))
}

fn Trial.step(edit self) {
  before = copy @world
  @world.step()
  @check_unsteered(before)
  @model.steps += 1
  @model.moved = Map()
  (@has_jumped, @in_the_way) = (false, [])
  for at in 0..@machines.size {
    units = @run_machine(at)
    check(@reading(at) == units, "a machine moves what it can")
  }

  @run_sluices()
  @model.flow()
  if @world.steps % @period == 0 { @run_pressure() }
  check(@has_readings_of(@model, @has_jumped), "a device reads what passed it")
  check(
    @open_sheets().all(sheet => @in_the_way.has(sheet.device) or @reads_flow_of(@model, sheet)),
    "a device reads nothing that has a way round it",
  )

  check(@depths() == @model.depths, "the depths match")
  check(@world.total_water() == @model.depths.sum(), "the total is what the cells hold")
  if @world.is_settled() { @check_settled() }
}

// The meters and open gates.
fn Trial.open_sheets(self) -> List<Sheet> {
  @sheets.filter(sheet => not @model.shut.has(sheet.faces[0]))
}

// Notes each meter or open gate that has a face with no way round it, through the cells of a pool
// and its openings that are within this distance.
fn Trial.note_in_the_way(edit self, model: Model, pool: PlainPool, reach: Int = Int.max_value()) {
  open = @open_sheets()
  if open.is_empty() { return }
  part_of = model.parts_of(pool, reach, Set.of(open.flat_map(sheet => sheet.faces)))
  for sheet in open {
    if sheet.faces.any(((a, b)) => part_of.has(a) and part_of.has(b) and part_of[a] != part_of[b]) {
      @in_the_way.push(sheet.device)
    }
  }
}

// Takes the last step again without its meters and open gates, and then with new ones.
fn Trial.check_unsteered(edit self, take before: World) {
  open = @open_sheets()
  for sheet in open { before.remove(sheet.device) }
  if not open.is_empty() { @check_same_step(before) }

  // These go round one cell, which is often a pump's outlet.
  cell = @place_for_machine()
  for side in Side.all {
    gate = before.add_gate(cell.area(), side) catch :face_taken | :outside(_) { continue }
    before.open_gate(gate)
  }

  @check_same_step(before)
}

fn Trial.check_same_step(self, take other: World) {
  other.step()
  check(@depths_in(other) == @depths(), "meters and open gates steer no water")
  check(
    @machines.all(machine => other.flow(machine.device) == @world.flow(machine.device)),
    "meters and open gates change no machine's reading",
  )

  check(
    @sluices.all(sluice => other.flow(sluice.device) == @world.flow(sluice.device)),
    "meters and open gates change no sluice's reading",
  )
}

fn Trial.reading(self, at: Int) -> Int { @world.flow(@machines[at].device).last_step }

// Gives a machine its turn in the model, and returns how much it moved.
fn Trial.run_machine(edit self, at: Int) -> Int {
  machine = @machines[at]
  wanted = min(machine.rate, @model.depth(machine.cell))
  gain = match machine.job {
    :source => min(machine.rate, @model.room(machine.cell))
    :drain => -wanted
    :wide_drain => return @model.drain_widely(machine.cell, machine.rate)
    :pump(outlet) => -@deliver(at, outlet, wanted)
  }

  @model.add(machine.cell, gain)
  gain.abs()
}

// Puts a pump's water in its outlet and then that cell's pool, and returns how much fitted.
fn Trial.deliver(edit self, at: Int, outlet: Cell, wanted: Int) -> Int {
  direct = min(wanted, @model.room(outlet))

  // A stalled pump may notice room before the pressure pass does, but it needn't.
  if direct == 0 and @machines[at].is_stalled and @reading(at) == 0 { return 0 }
  @model.add(outlet, direct)
  pushed = if direct < wanted and @model.is_resting(outlet) {
    @push(outlet, wanted - direct)
  } else {
    0
  }

  if pushed > 0 { @has_jumped = true }
  @machines[at].is_stalled = wanted > 0 and direct + pushed == 0
  direct + pushed
}

// A way round only counts if it's no farther than the openings that are fed.
fn Trial.push(edit self, outlet: Cell, units: Int) -> Int {
  before = copy @model
  (pool, pushed) = (before.pool_at(outlet), @model.push(outlet, units))
  fed = pool.openings.filter(cell => @model.depth(cell) > before.depth(cell))
  farthest = fed.map(cell => pool.distances[cell]).max() else return 0
  @note_in_the_way(before, pool, if pushed == units { farthest } else { Int.max_value() })
  pushed
}

// After a jump, what open gates and meters read is left to the checks on boxes and spaces.
fn Trial.has_readings_of(self, model: Model, has_jumped: Bool) -> Bool {
  for sheet in @sheets {
    if @machines.any(machine => machine.device == sheet.device) { continue }
    if @sluices.any(sluice => sluice.device == sheet.device) { continue }
    if has_jumped and not model.shut.has(sheet.faces[0]) { continue }
    if not @reads_flow_of(model, sheet) { return false }
  }

  true
}

fn Trial.reads_flow_of(self, model: Model, sheet: Sheet) -> Bool {
  @world.flow(sheet.device).last_step == sheet.faces.sum(face => model.moved.get(face) else 0)
}

// Runs a pressure pass in the model. The depths are compared afterward, so this check holds of the
// package too.
fn Trial.run_pressure(edit self) {
  before = copy @model
  pools = before.pools()
  for pool in pools {
    @restart_pumps(pool)
    @note_in_the_way(before, pool)
  }

  @model.press(pools)
  @has_jumped = true

  tops = pools.map(pool => pool.surfaces.map(cell => before.level(cell)).max() else 0)
  for cell in cells_of(@model.area).filter(cell => @model.depth(cell) > before.depth(cell)) {
    check(
      any at, pool in pools { pool.openings.has(cell) and @model.level(cell) < tops[at] },
      "water stays below its pool's highest surface",
    )
  }
}

fn Trial.restart_pumps(edit self, pool: PlainPool) {
  if pool.openings.is_empty() { return }
  for edit machine in @machines {
    if machine.job is :pump(outlet) and pool.members.has(outlet) { machine.is_stalled = false }
  }
}

fn Trial.settle(edit self) {
  // A source and a drain can keep water moving forever, so one kind is switched off.
  stopped: List<Job> = if @rng.below(3) > 0 { [:source] } else { [:drain, :wide_drain] }
  for at in 0..@machines.size {
    if stopped.has(@machines[at].job) { @set_rate(at, 0) }
  }

  // A slow source or drain may take a step for each unit that the cave can hold.
  for steps in 0..max(5000, 8 * @model.depths.size) {
    if @world.is_settled() { break }
    @step()

    // A pump can go on forever too, if it doesn't run dry or stall.
    for at in 0..@machines.size {
      if steps >= 20 and @machines[at].job is :pump(_) and @reading(at) > 0 { @set_rate(at, 0) }
    }
  }

  check(@world.is_settled(), "the water settles")
  @check_settled()

  // The plain version agrees that there's nothing left to do.
  work = @world.work
  @step()
  check(@world.work == work, "settled water does no work")
}

fn Trial.check_settled(self) {
  check(@model.moved.is_empty(), "settled water is still")
  @check_sluices_are_still()
  for cell in cells_of(@model.area) {
    check(@model.depth(cell) == 0 or @model.is_resting(cell), "no water hangs in the air")
  }

  for pool in @model.pools() {
    top = pool.members.map(cell => @model.level(cell)).max() else panic("a pool has a cell")
    check(pool.openings.all(cell => @model.level(cell) >= top - 1), "a settled pool is level")
  }

  for machine in @machines {
    is_stuck = match machine.job {
      :source => @model.room(machine.cell) == 0
      :drain => @model.depth(machine.cell) == 0
      :wide_drain => @model.next_to_drain(machine.cell) is none
      :pump(outlet) => @model.depth(machine.cell) == 0
        or @model.is_solid(outlet)
        or @model.pool_at(outlet).openings.is_empty()
    }

    check(machine.rate == 0 or is_stuck, "a machine sleeps only when stuck")
  }
}

// Edits come both while the water is moving and after it has gone to sleep.
pub fn check_motion(seed: Int, caves: [Cave]) {
  var trial = Trial(seed, caves)
  for _ in 0..40 {
    trial.edit_at_random()
    if trial.rng.below(3) == 0 { trial.settle() } else { trial.step() }
  }

  trial.settle()
}

pub fn check_changes(seed: Int, caves: [Cave]) {
  var trial = Trial(seed, caves)
  var mirror = Model(trial.model.area)
  for _ in 0..15 {
    trial.edit_at_random()
    for _ in 0..trial.rng.below(4) { trial.step() }
    for change in trial.world.take_changes() {
      check(
        change.before == mirror.depth(change.cell) and change.after != change.before,
        "a listed change is true",
      )
      mirror.add(change.cell, change.after - change.before)
    }

    check(mirror.depths == trial.depths(), "every change is listed")
  }
}

pub fn check_box_readings(seed: Int, caves: [Cave]) {
  var trial = Trial(seed, caves)
  box = trial.small_area()
  for side in Side.all { trial.add_sheet(box, side, is_gate: trial.rng.below(3) == 0) }
  around = trial.sheets.map(sheet => sheet.device)
  for _ in 0..20 {
    trial.pour(trial.small_area(), 7)
    trial.scoop(trial.small_area(), trial.rng.below(8))
    trial.add_sheet(trial.small_area(), Side.all[trial.rng.below(6)], is_gate: false)
    trial.move_a_gate()
    for _ in 0..3 {
      before = cells_of(box).sum(cell => trial.model.depth(cell))
      trial.step()
      after = cells_of(box).sum(cell => trial.model.depth(cell))
      check(
        around.sum(device => trial.world.flow(device).last_step) == before - after,
        "the readings around a box add up",
      )
    }
  }
}

// Takes a step, in which each space that blocks and devices enclose has to gain just what those
// devices read, less what the wide drains in it read.
fn Trial.step_and_check_spaces(edit self) {
  before = copy @model
  @step()
  drained = @drained_in(cells_of(@model.area))
  check(@model.depths.sum() == before.depths.sum() - drained, "pumps keep the total")

  // A device's reading covers all its faces, so it can't say which of several spaces they fed.
  var walled = copy @model
  for sheet in @sheets {
    if sheet.faces is [(a, b)] { walled.shut.extend([(a, b), (b, a)]) }
  }

  for space in walled.spaces() {
    inflow = @sheets.sum(sheet => {
      [(from, to)] = sheet.faces else return 0
      @world.flow(sheet.device).last_step * (Int(space.has(to)) - Int(space.has(from)))
    })

    check(
      space.sum(cell => @model.depth(cell) - before.depth(cell)) == inflow - @drained_in(space),
      "a space gains what its devices read",
    )
  }
}

// What the wide drains that stand in these cells read in the last step.
fn Trial.drained_in(self, cells: [Cell]) -> Int {
  @machines
    .filter(machine => machine.job is :wide_drain and cells.has(machine.cell))
    .sum(drain => @world.flow(drain.device).last_step)
}

pub fn check_pumps(seed: Int, caves: [Cave]) {
  var trial = Trial(seed, caves)
  for _ in 0..8 {
    if trial.rng.below(3) == 0 { trial.add_pump() }
    trial.add_sheet(trial.small_area(), Side.all[trial.rng.below(6)], is_gate: true)
    for _ in 0..2 {
      trial.add_sheet(trial.any_cell().area(), Side.all[trial.rng.below(6)], is_gate: false)
    }

    for _ in 0..3 { trial.pour(trial.small_area(), 7) }
    trial.scoop(trial.any_cell().area(), 7)
    trial.move_a_gate()
    for _ in 0..20 { trial.step_and_check_spaces() }
  }
}
