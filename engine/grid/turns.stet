// The order in which the machines that are awake run, which is oldest first.
import ../slots { Handle }

pub type Turns {
  // Those that will have a turn in the next step.
  next_step: List<Handle> = [],

  // While machines take their turns: whose turn it is, and those still to come, youngest first.
  running: Handle? = none,
  waiting: List<Handle> = [],

  // Those that are still to come too, since an older machine has woken them.
  woken: Heap<Handle> = Heap(),
}

pub fn Turns.new() -> Turns { Turns {} }

// Whether the next step has no machine to run.
pub fn Turns.is_empty(self) -> Bool { @next_step.is_empty() }

pub inline fn Turns.add_for_next_step(edit self, machine: Handle) { @next_step.push(machine) }

// Gives a machine that has just woken its next turn. That's in this step, if an older machine is
// running.
pub inline fn Turns.add_woken(edit self, machine: Handle) {
  if @running is some(other) and is_older(other, machine) {
    @woken.push(machine, is_older)
  } else {
    @next_step.push(machine)
  }
}

pub fn Turns.start_step(edit self) {
  swap(edit @next_step, edit @waiting)
  @waiting.sort_by(machine => -machine.number)
}

// The oldest machine that's waiting for its turn. The caller has to add it back, or put it to
// sleep.
pub fn Turns.next(edit self) -> Handle? {
  is_woken = @woken.peek() is some(woken)
    and not (@waiting.last() is some(waiting) and is_older(waiting, woken))
  @running = if is_woken { @woken.pop(is_older) } else { @waiting.pop() }
  @running
}

fn is_older(a: Handle, b: Handle) -> Bool { a.number < b.number }
