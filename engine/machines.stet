// Devices that move water at each step. One that can't move any sleeps until that may have changed.
import ./depths { Depth }
import ./grid { Grid }
import ./layout { Cell }

pub type Job = source | drain

pub data Machine { job: Job, cell: Cell, rate: Depth }

// What the machines did in one step.
pub data Outcome { added: Int = 0, removed: Int = 0, work: Int = 0 }

pub type Machines { by_device: Map<Int, Machine> = Map() }

pub fn Machines.new() -> Machines { Machines {} }

pub fn Machines.add(edit self, edit grid: Grid, device: Int, machine: Machine) {
  @by_device[device] = machine
  grid.sleepers.add_awake(device)
}

pub fn Machines.set_rate(edit self, edit grid: Grid, device: Int, rate: Depth) {
  edit machine = @by_device.get(device) else panic("the device is a machine")
  machine.rate = rate
  wake(edit grid, machine)
}

pub fn Machines.remove(edit self, edit grid: Grid, device: Int) {
  // The next step drops it from the list of those that are awake.
  wake(edit grid, @by_device.swap_remove(device) else panic("the device is a machine"))
}

fn wake(edit grid: Grid, machine: Machine) { grid.wake_machines(grid.layout.span_of(machine.cell)) }

pub fn Machines.run(self, edit grid: Grid) -> Outcome {
  var outcome = Outcome {}
  for device in grid.sleepers.take_awake() {
    machine = @by_device.get(device) else continue
    cell = grid.layout.span_of(machine.cell)
    outcome.work += 1
    moved = match machine.job {
      :source => {
        poured = grid.pour(cell, machine.rate)
        outcome.added += poured
        poured
      }
      :drain => {
        scooped = grid.scoop(cell, machine.rate)
        outcome.removed += scooped
        scooped
      }
    }

    if moved == 0 {
      grid.put_to_sleep(device, cell)
    } else {
      grid.gauges.record(device, moved)
      grid.sleepers.add_awake(device)
    }
  }

  outcome
}
