// Devices that move water at each step. One that can't move any sleeps until that may have changed.
import blockwater { Cell, Side }
import /engine/cells/depths { Depth, Depths }
import ./grid { Grid }
import ./layout { Span }
import ./pressure { Pressure, rank_of }

const level_sides = [Side.east, :west, :north, :south]

pub type Job = source | drain | wide_drain | pump(Side)

pub data Machine { job: Job, cell: Cell, rate: Depth }

// What the machines did in one step.
pub data Outcome { added: Int = 0, removed: Int = 0, work: Int = 0 }

pub type Machines { by_device: Map<Int, Machine> = Map() }

pub fn Machines.new() -> Machines { Machines {} }

pub fn Machines.add(edit self, edit grid: Grid, device: Int, machine: Machine) {
  @by_device[device] = machine
  grid.sleepers.add_awake(device)
}

pub fn Machines.set_rate(edit self, edit grid: Grid, device: Int, rate: Depth) {
  edit machine = @by_device.get(device) else panic("the device is a machine")
  machine.rate = rate
  wake(edit grid, machine)
}

pub fn Machines.remove(edit self, edit grid: Grid, device: Int) {
  // The next step drops it from the list of those that are awake.
  wake(edit grid, @by_device.swap_remove(device) else panic("the device is a machine"))
}

fn wake(edit grid: Grid, machine: Machine) {
  grid.wake_machines(grid.layout.span_of(machine.cell))
  if machine.job is :pump(side) {
    grid.wake_machines(grid.layout.span_of(machine.cell.toward(side)))
  }
}

pub fn Machines.run(self, edit grid: Grid, edit pressure: Pressure) -> Outcome {
  var outcome = Outcome {}, last = -1
  while grid.sleepers.take_next(last) is some(device) {
    last = device
    machine = @by_device.get(device) else continue
    outcome.work += 1
    moved = run_machine(edit grid, edit pressure, machine, edit outcome)
    if moved == 0 and machine.job is :wide_drain {
      for cell in watched_cells(grid, machine) { grid.put_to_sleep(device, cell, :wide_drain) }
    } else if moved == 0 {
      grid.put_to_sleep(device, awaited_cell(grid, machine))
    } else {
      grid.gauges.record(device, moved)
      grid.sleepers.add_awake(device)
    }
  }

  outcome
}

// Returns how many units the machine moved.
fn run_machine(
  edit grid: Grid,
  edit pressure: Pressure,
  machine: Machine,
  edit outcome: Outcome,
) -> Int {
  cell = grid.layout.span_of(machine.cell)
  match machine.job {
    :source => {
      poured = grid.pour(cell, machine.rate)
      outcome.added += poured
      poured
    }
    :drain => {
      scooped = grid.scoop(cell, machine.rate)
      outcome.removed += scooped
      scooped
    }
    :wide_drain => {
      var scooped = grid.scoop(cell, machine.rate)
      for _ in 0..machine.rate - scooped { scooped += scoop_beside(edit grid, machine.cell) }
      outcome.removed += scooped
      scooped
    }
    :pump(side) => {
      outlet = grid.layout.span_of(machine.cell.toward(side))
      wanted = min(machine.rate, grid.depth_at(machine.cell))
      var moved = grid.pour(outlet, wanted)
      if moved < wanted {
        push = pressure.push(edit grid, outlet, wanted - moved)
        moved += push.units
        outcome.work += push.work
      }

      grid.scoop(cell, moved)
    }
  }
}

// Takes a unit from the deepest cell that's open to a wide drain, and returns 0 if they're all dry.
fn scoop_beside(edit grid: Grid, drain: Cell) -> Int {
  Span { row, lanes } = grid.layout.span_of(drain)
  open = level_sides.filter(side => (grid.open_faces(row).on(side) & lanes) != 0)
  by_lot = open.sorted_by(side => rank_of(grid, drain.toward(side)))
  deepest = by_lot.min_by(side => -grid.depth_at(drain.toward(side))) else return 0
  from = grid.layout.span_of(drain.toward(deepest))
  units = grid.scoop(from, 1)
  grid.record(from.row, deepest.opposite(), Depths.filled(from.lanes, units))
  units
}

// The cells whose disturbance wakes an idle wide drain.
fn watched_cells(grid: Grid, drain: Machine) -> List<Span> {
  Span { row, lanes } = grid.layout.span_of(drain.cell)
  can_take = drain.rate > 0 and (grid.hollow[row] & lanes) != 0
  beside = level_sides
    .filter(side => can_take and (grid.fittings.unshut(row).on(side) & lanes) != 0)
    .map(side => drain.cell.toward(side))
    .filter(cell => grid.layout.has(cell))
  (beside + [drain.cell]).map(cell => grid.layout.span_of(cell))
}

// The cell that has to be disturbed before an idle machine can move water again. The pressure pass
// counts all of a pool as disturbed, so a blocked pump hears of room that opens far from its
// outlet.
fn awaited_cell(grid: Grid, machine: Machine) -> Span {
  if machine.job is :pump(side) and grid.depth_at(machine.cell) > 0 {
    grid.layout.span_of(machine.cell.toward(side))
  } else {
    grid.layout.span_of(machine.cell)
  }
}
