// Devices that move water at each step. One that can't move any sleeps until that may have changed.
import ../cells/depths { Depth }
import ../cells/layout { Cell, Side }
import ../claims/rules { is_no_higher }
import ../grid/grid { Grid }
import ../grid/sleepers { Wait }
import ../pools/transfer { Transfer }
import ../slots { Handle }
import ./pumps { Pumps }
import ./wide_drains

pub type Job = source | drain | wide_drain | pump(Side)

spec fn Job.is_drain(self) -> Bool { self is :drain | :wide_drain }

pub data Machine { job: Job, cell: Cell, rate: Depth }

// What the machines did in one step.
pub data Outcome { added: Int = 0, removed: Int = 0, work: Int = 0 }

data Installed { device: Handle, machine: Machine }

pub type Machines { by_slot: List<Installed?> = [] }

pub fn Machines.new() -> Machines { Machines {} }

pub fn Machines.add(edit self, edit grid: Grid, device: Handle, machine: Machine) {
  @by_slot.grow_to(device.slot + 1, none)
  @by_slot[device.slot] = Installed { device, machine }
  grid.sleepers.turns.add_for_next_step(device)
}

pub fn Machines.set_rate(edit self, edit grid: Grid, device: Handle, rate: Depth) {
  edit installed = @by_slot[device.slot] else panic("the device is a machine")
  installed.machine.rate = rate
  wake(edit grid, installed.machine)
}

pub fn Machines.remove(edit self, edit grid: Grid, device: Handle) {
  // The next step drops it from the list of those that are awake.
  installed = @by_slot[device.slot].take() else panic("the device is a machine")
  wake(edit grid, installed.machine)
}

fn wake(edit grid: Grid, machine: Machine) {
  grid.sleepers.wake(grid.layout.span_of(machine.cell))
  if machine.job is :pump(side) {
    grid.sleepers.wake(grid.layout.span_of(machine.cell.toward(side)))
  }
}

pub spec fn Machines.are_all_drains(self) -> Bool {
  every slot in @by_slot {
    if slot is some(installed) { installed.machine.job.is_drain() } else { true }
  }
}

pub spec fn Machines.has_job(self, job: Job) -> Bool {
  any slot in @by_slot { slot is some(installed) and installed.machine.job == job }
}

pub fn Machines.run(self, edit grid: Grid, edit pumps: Pumps, edit transfer: Transfer) -> Outcome {
  claim grid.total() == (old grid).total() + result.added - result.removed
  claim @has_job(:source) or result.added == 0
  claim @has_job(:drain) or @has_job(:wide_drain) or result.removed == 0
  claim grid.watch().keeps_up((old grid).watch())
  claim if @are_all_drains() { is_no_higher(grid.layout, old grid.water, grid.water) }

  var outcome = Outcome {}
  grid.sleepers.turns.start_step()
  while grid.sleepers.turns.next() is some(device) {
    installed = @by_slot[device.slot] else continue
    if installed.device != device { continue }
    machine = installed.machine
    outcome.work += 1
    moved = run_machine(edit grid, edit pumps, edit transfer, device.slot, machine, edit outcome)
    if moved == 0 {
      grid.sleepers.rest_machine(device, wait_of(grid, machine))
    } else {
      grid.gauges.record(device.slot, moved)
      grid.sleepers.turns.add_for_next_step(device)
    }
  }

  outcome
}

// Returns how many units the machine moved.
fn run_machine(
  edit grid: Grid,
  edit pumps: Pumps,
  edit transfer: Transfer,
  slot: Int,
  machine: Machine,
  edit outcome: Outcome,
) -> Int {
  // Only a source adds water, and only a drain removes any.
  claim outcome.added == old outcome.added + if machine.job is :source { result } else { 0 }
  claim outcome.removed == old outcome.removed + if machine.job.is_drain() { result } else { 0 }
  claim grid.total() - (old grid).total() == match machine.job {
    :source => result
    :drain | :wide_drain => -result
    :pump(_) => 0
  }

  claim grid.watch().keeps_up((old grid).watch())
  claim if machine.job.is_drain() { is_no_higher(grid.layout, old grid.water, grid.water) }

  cell = grid.layout.place_of(machine.cell)
  match machine.job {
    :source => {
      poured = grid.pour(cell.span(), machine.rate)
      outcome.added += poured
      poured
    }
    :drain => {
      scooped = grid.scoop(cell.span(), machine.rate)
      outcome.removed += scooped
      scooped
    }
    :wide_drain => {
      taken = wide_drains.run(edit grid, machine.cell, machine.rate)
      outcome.removed += taken
      taken
    }
    :pump(side) => {
      outlet = grid.layout.place_of(machine.cell.toward(side))
      wanted = min(machine.rate, grid.depth_at(machine.cell))
      var moved = grid.pour(outlet.span(), wanted)
      if moved < wanted {
        push = pumps.push(edit grid, edit transfer, slot, outlet, wanted - moved)
        moved += push.units
        outcome.work += push.work
      }

      if grid.scoop(cell.span(), moved) != moved {
        panic("a pump delivers no more than its intake has")
      }

      moved
    }
  }
}

// What has to be disturbed before an idle machine can move water again. The pressure pass counts
// all of a pool as disturbed, so a blocked pump hears of room that opens far from its outlet.
fn wait_of(grid: Grid, machine: Machine) -> Wait {
  Machine { job, cell, rate } = machine
  match job {
    :pump(side) if grid.depth_at(cell) > 0 => Wait { cell: grid.layout.place_of(cell.toward(side)) }
    :source | :drain | :pump(_) => Wait { cell: grid.layout.place_of(cell) }
    :wide_drain => wide_drains.wait_of(grid, cell, rate)
  }
}
