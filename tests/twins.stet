// Makes the same random calls on the package and on the reference, and compares all their answers.
// The worlds are large enough to have open water, long pipes and rows that several pools share.
//
// A third, bare world has no meters or gates that stay open, and has to have the same water.
import random { Rng }

import blockwater { Area, Cell, Change, Device, Problem, Side, World }
import ./plain { cells_of }
import ./reference/world as untuned

pub data Mismatch { seed: Int, step: Int, about: Text }

pub Mismatch is Shown {
  fn text(self) -> Text {
    "with seed {@seed}, at step {@step}, the two differ in {@about}"
  }
}

// A sluice has its rate, and whether it's one-way.
type Kind =
  | gate
  | open_gate
  | meter
  | sluice(Int, Bool)
  | pump(Int)
  | source(Int)
  | drain(Int)
  | wide_drain(Int)

// `near` is where it is, since edits there are the likeliest to matter.
data Pair { kind: Kind, fast: Device, reference: untuned.Device, bare: Device?, near: Cell }

type Twins {
  seed: Int,
  rng: Rng,
  fast: World,
  reference: untuned.World,
  bare: World,
  far: Cell,
  pairs: List<Pair> = [],
  has_sluices: Bool = false,
}

// Plays a world for this many steps. Its width and length are at most `limit`.
pub fn play(
  seed: Int,
  limit: Int,
  steps: Int,
  has_sluices: Bool = false,
  has_wide_drains: Bool = false,
) {
  sizes = [1, 5, 31, 63, 64, 65, 127, 128, 130, 192, 260].filter(size => size <= limit)
  var twins = Twins(seed, sizes, tallest: limit / 16 + 5)
  twins.shape_land()
  if has_sluices {
    for _ in 0..=twins.rng.below(4) { twins.add_sluices() }
  }

  if has_wide_drains {
    for _ in 0..=twins.rng.below(8) { twins.add_wide_drain() }
  }

  calm = 1 + twins.rng.below(12)
  for _ in 0..steps {
    if twins.rng.below(calm) == 0 {
      for _ in 0..=twins.rng.below(3) { twins.edit_at_random() }
      if has_sluices and twins.rng.below(12) == 0 { twins.add_sluices() }
      if has_wide_drains and twins.rng.below(6) == 0 { twins.add_wide_drain() }
    }

    twins.step()
  }

  twins.compare_cells()
}

// Plays a small world in which each column is a pool, and sluices join those into trees and loops.
pub fn play_plots(seed: Int, steps: Int) {
  var twins = Twins(seed, sizes: [1, 2, 3, 4, 5, 6, 7], tallest: 4)
  twins.part_into_plots()
  for _ in 0..steps {
    column = twins.any_cell()
    twins.pour(Area(Cell { ..column, y: 0 }, column), twins.rng.below(8))
    twins.scoop(twins.any_cell().area(), twins.rng.below(8))
    twins.step()
  }

  twins.compare_cells()
}

// Some sides are left open, so that pools differ in size and share openings. Drains keep an opening
// low in a pool that stands high. In a third of the worlds, there's just one wall.
fn Twins.part_into_plots(edit self) {
  @has_sluices = true
  (open, shut, one_way) = (@rng.below(3), @rng.below(7), @rng.below(5))
  only_wall = if @rng.below(3) == 0 { @rng.below(@far.x + 1) } else { none }
  for floor in cells_of(Area(Cell(0, 0, 0), Cell { ..@far, y: 0 })) {
    top = Cell { ..floor, y: @far.y }
    for side in [Side.east, :south] {
      if only_wall is some(x) and (floor.x != x or side is :south) { continue }
      if only_wall is none and @rng.below(10) < open { continue }
      if @rng.below(10) >= shut {
        face = Cell { ..floor, y: @rng.below(2) * @rng.below(@far.y + 1) }
        kind = Kind.sluice(1 + @rng.below(7), @rng.below(4) < one_way)
        (from, facing) = [(face, side), (face.toward(side), side.opposite())][@rng.below(2)]
        @add(kind, from.area(), facing)
      }

      for cell in cells_of(Area(floor, top)) { @add(:gate, cell.area(), side) }
    }

    @pour(Area(floor, Cell { ..floor, y: @rng.below(@far.y + 1) }), 7 * @rng.below(2))
    @pour(floor.area(), @rng.below(8))
    if @rng.below(6) == 0 { @add(:drain(1 + @rng.below(7)), floor.area(), :down) }
  }
}

fn Twins.new(seed: Int, sizes: [Int], tallest: Int) -> Twins {
  var rng = random.new(seed)
  width = sizes[max(rng.below(sizes.size), rng.below(sizes.size))]
  length = sizes[max(rng.below(sizes.size), rng.below(sizes.size))]
  height = 2 + rng.below(tallest - 1)
  period = 1 + rng.below(5)
  Twins {
    seed,
    rng,
    fast: World(width, height, length, period),
    reference: untuned.World(width, height, length, period),
    bare: World(width, height, length, period),
    far: Cell(width - 1, height - 1, length - 1),
  }
}

fn Twins.check(self, is_same: Bool, about: Str) {
  if not is_same { fail Mismatch { seed: @seed, step: @reference.steps, about } }
}

// Makes a flat or rolling floor, floods it, and adds pipes and devices.
fn Twins.shape_land(edit self) {
  (wide, long) = (8 + @rng.below(60), 8 + @rng.below(60))
  rise = @rng.below(@far.y + 1)
  for x in 0..=@far.x by 4 {
    for z in 0..=@far.z by 2 {
      slope = (x % wide - wide / 2).abs() * long + (z % long - long / 2).abs() * wide
      top = slope * rise / (wide * long)
      @build(Area(Cell(x, 0, z), @inside(Cell(x + 3, top, z + 1))))
    }
  }

  surface = max(@rng.below(@far.y + 1), @rng.below(@far.y + 1))
  @pour(Area(Cell(0, 0, 0), Cell { ..@far, y: max(surface - 1, 0) }), 7)
  @pour(Area(Cell(0, surface, 0), Cell { ..@far, y: surface }), @rng.below(8))
  for _ in 0..@rng.below(4) { @lay_pipe() }
  for _ in 0..@rng.below(6) { @add_any_device() }
}

fn Twins.inside(self, cell: Cell) -> Cell {
  Cell(cell.x.clamp(0, @far.x), cell.y.clamp(0, @far.y), cell.z.clamp(0, @far.z))
}

fn Twins.any_cell(edit self) -> Cell {
  if @rng.below(2) == 0 and @rng.choice(@pairs) is some(pair) {
    (x, y, z) = (@rng.between(-1, 1), @rng.between(-1, 3), @rng.between(-3, 3))
    return @inside(Cell(pair.near.x + x, pair.near.y + y, pair.near.z + z))
  }

  Cell(@rng.below(@far.x + 1), @rng.below(@far.y + 1), @rng.below(@far.z + 1))
}

fn Twins.any_area(edit self) -> Area {
  from = @any_cell()
  reach = [1, 1, 3, 3, 12, 100][@rng.below(6)]
  (x, y, z) = (@rng.below(reach), @rng.below(reach), @rng.below(reach))
  Area(from, @inside(Cell(from.x + x, from.y + y, from.z + z)))
}

fn Twins.pour(edit self, area: Area, units: Int) {
  @check(@fast.pour(area, units) == @reference.pour(area, units), "what was poured")
  _ = @bare.pour(area, units)
}

fn Twins.scoop(edit self, area: Area, units: Int) {
  @check(@fast.scoop(area, units) == @reference.scoop(area, units), "what was scooped")
  _ = @bare.scoop(area, units)
}

fn Twins.dig(edit self, area: Area) {
  @fast.dig(area)
  @reference.dig(area)
  @bare.dig(area)
}

fn Twins.build(edit self, area: Area) {
  problem = problem_of(() => @fast.build(area))
  @check(problem == problem_of(() => @reference.build(area)), "building")
  @check(problem == problem_of(() => @bare.build(area)), "building, in the bare world")
}

fn problem_of(call: fn() fails Problem) -> Problem? {
  call() catch problem { return problem }
  none
}

// Lays a full pipe, with a pump at its start, and perhaps meters, gates and drains in it.
fn Twins.lay_pipe(edit self) {
  (start, side, reach) = (@any_cell(), Side.all[@rng.below(6)], 2 + @rng.below(80))
  end = Cell(start.x + side.dx * reach, start.y + side.dy * reach, start.z + side.dz * reach)
  pipe = Area(start, @inside(end))
  (low, high) = (pipe.low, pipe.high)
  casing = Area(
    @inside(Cell(low.x - 1, low.y - 1, low.z - 1)),
    @inside(Cell(high.x + 1, high.y + 1, high.z + 1)),
  )

  @scoop(casing, 7)
  @build(casing)
  for part in [pipe, @inside(start.toward(:up)).area(), @inside(@inside(end).toward(:up)).area()] {
    @dig(part)
    @pour(part, 7)
  }

  if @rng.below(2) == 0 { @add(:source(7), start.area(), side) }
  @add(:pump(1 + @rng.below(7)), start.area(), side)
  for _ in 0..@rng.below(4) {
    cell =
      Cell(@rng.between(low.x, high.x), @rng.between(low.y, high.y), @rng.between(low.z, high.z))
    kind = [Kind.meter, :meter, :meter, :gate, :open_gate, :drain(1 + @rng.below(3))][@rng.below(6)]
    @add(kind, cell.area(), if @rng.below(2) == 0 { side } else { Side.all[@rng.below(6)] })
  }
}

fn Twins.add_any_device(edit self) {
  rate = @rng.below(8)
  kinds = [Kind.gate, :open_gate, :meter, :pump(rate), :pump(7), :source(rate), :drain(rate)]
  @add(kinds[@rng.below(kinds.size)], @any_area(), Side.all[@rng.below(6)])
}

// Puts sluices all round a small box, or else in a hole through a new wall, with meters beside
// them.
fn Twins.add_sluices(edit self) {
  @has_sluices = true
  from = @any_cell()
  to = @inside(Cell(from.x + @rng.below(4), from.y + @rng.below(3), from.z + @rng.below(4)))
  if @rng.below(3) == 0 {
    for side in Side.all { @add_sluice(Area(from, to), side) }
    return
  }

  (side, wall, hole) = if @rng.below(2) == 0 {
    (Side.east, Area(Cell(from.x, 0, 0), Cell { ..@far, x: from.x }), Cell { ..to, x: from.x })
  } else {
    (Side.north, Area(Cell(0, 0, from.z), Cell { ..@far, z: from.z }), Cell { ..to, z: from.z })
  }

  @scoop(wall, 7)
  @build(wall)
  @dig(Area(from, hole))
  @add_sluice(Area(from, hole), side)
  for y in from.y..=hole.y {
    @add(:meter, Area(Cell { ..from, y }, Cell { ..hole, y }), side.opposite())
  }
}

fn Twins.add_sluice(edit self, area: Area, side: Side) {
  @add(:sluice(@rng.below(8), @rng.below(4) == 0), area, side)
}

// Adds a wide drain, with devices on some of its faces.
fn Twins.add_wide_drain(edit self) {
  area = @any_cell().area()
  @add(:wide_drain(@rng.below(8)), area, :down)
  for _ in 0..@rng.below(5) {
    kind = [Kind.gate, :open_gate, :meter, :pump(@rng.below(8))][@rng.below(4)]
    @add(kind, area, Side.all[@rng.below(6)])
  }
}

fn Twins.add(edit self, kind: Kind, area: Area, side: Side) {
  var fast: Device? = none, reference: untuned.Device? = none
  fast_problem = problem_of(() => { fast = add_to(edit @fast, kind, area, side) })
  reference_problem = problem_of(() => {
    reference = match kind {
      :gate | :open_gate => @reference.add_gate(area, side)
      :meter => @reference.add_meter(area, side)
      :sluice(rate, is_one_way) => @reference.add_sluice(area, side, rate, is_one_way)
      :pump(rate) => @reference.add_pump(area.low, side, rate)
      :source(rate) => @reference.add_source(area.low, rate)
      :drain(rate) => @reference.add_drain(area.low, rate)
      :wide_drain(rate) => @reference.add_drain(area.low, rate, is_wide: true)
    }
  })

  @check(fast_problem == reference_problem, "adding a device")
  if fast is some(a) and reference is some(b) {
    if kind is :open_gate {
      @fast.open_gate(a)
      @reference.open_gate(b)
    }

    bare = if kind is :meter | :open_gate { none } else { add_to(edit @bare, kind, area, side) }
    @pairs.push(Pair { kind, fast: a, reference: b, bare, near: area.low })
  }
}

fn add_to(edit world: World, kind: Kind, area: Area, side: Side) -> Device {
  match kind {
    :gate | :open_gate => world.add_gate(area, side)
    :meter => world.add_meter(area, side)
    :sluice(rate, is_one_way) => world.add_sluice(area, side, rate, is_one_way)
    :pump(rate) => world.add_pump(area.low, side, rate)
    :source(rate) => world.add_source(area.low, rate)
    :drain(rate) => world.add_drain(area.low, rate)
    :wide_drain(rate) => world.add_drain(area.low, rate, is_wide: true)
  }
}

// A removed device stays in the list, so that later calls are made on it too.
fn Twins.change_a_device(edit self) {
  pair = @rng.choice(@pairs) else return
  (choice, rate) = (@rng.below(8), @rng.below(8))
  if pair.kind is :open_gate and choice == 4 { return }  // That would close it.
  fast_problem = problem_of(() => change(edit @fast, pair.fast, choice, rate))
  reference_problem = problem_of(() => match choice {
    0 => @reference.remove(pair.reference)
    1 | 2 | 3 => @reference.open_gate(pair.reference)
    4 => @reference.close_gate(pair.reference)
    else => @reference.set_rate(pair.reference, rate)
  })

  @check(fast_problem == reference_problem, "changing a device")
  if fast_problem is none and pair.bare is some(device) { change(edit @bare, device, choice, rate) }
}

fn change(edit world: World, device: Device, choice: Int, rate: Int) {
  match choice {
    0 => world.remove(device)
    1 | 2 | 3 => world.open_gate(device)
    4 => world.close_gate(device)
    else => world.set_rate(device, rate)
  }
}

fn Twins.edit_at_random(edit self) {
  area = @any_area()
  match @rng.below(12) {
    0 | 1 => @dig(area)
    2 => @build(area)
    3 => {
      @scoop(area, 7)
      @build(area)
    }
    4 | 5 => @pour(area, @rng.between(1, 7))
    6 => @scoop(area, @rng.below(8))
    7 => @add_any_device()
    8 => @lay_pipe()
    else => @change_a_device()
  }
}

fn Twins.step(edit self) {
  @check(@fast.is_settled() == @reference.is_settled(), "whether they've settled")
  @fast.step()
  @reference.step()
  @bare.step()
  @check(@fast.added == @reference.added and @fast.removed == @reference.removed, "their totals")
  for pair in @pairs {
    fast = @fast.flow(pair.fast) catch :no_such_device { none }
    reference = @reference.flow(pair.reference) catch :no_such_device { none }
    @check(fast == reference, "a reading")
    if fast is not none and pair.kind is not :gate and pair.bare is some(machine) {
      @check(fast == @bare.flow(machine), "a machine's reading, in the bare world")
    }
  }

  if @rng.below(8) > 0 { @compare_changes() }
}

// Changes are listed in no special order, but without sluices it's the same one as the reference's.
fn Twins.compare_changes(edit self) {
  changes = @fast.take_changes()
  reference = @reference.take_changes()
  @check(
    changes == reference or (@has_sluices and @by_position(changes) == @by_position(reference)),
    "their changes",
  )

  bare = @bare.take_changes()
  @check(
    changes == bare or @by_position(changes) == @by_position(bare),
    "their changes, in the bare world",
  )
}

fn Twins.by_position(self, take changes: List<Change>) -> List<Change> {
  (width, length) = (@far.x + 1, @far.z + 1)
  changes.sort_by_int(change => (change.cell.y * length + change.cell.z) * width + change.cell.x)
  changes
}

fn Twins.compare_cells(edit self) {
  @compare_changes()
  for _ in 0..2000 {
    cell = @any_cell()
    @check(@fast.depth_at(cell) == @reference.depth_at(cell), "a depth")
    @check(@fast.is_solid(cell) == @reference.is_solid(cell), "a block")
  }
}
