// Keeps track of which machines have to run, and which cell each of the others is waiting for.
import ./layout { Span }
import ./row_map { RowMap }
import ./slots { Handle }

data Sleeper { device: Handle, lanes: u64 }

// Each machine is either awake, or asleep on one cell.
pub type Sleepers {
  by_row: RowMap<List<Sleeper>>,

  // Those that will have a turn in the next step.
  awake: List<Handle> = [],

  // While machines take their turns: whose turn it is, and those still to come, youngest first.
  running: Handle? = none,
  waiting: List<Handle> = [],

  // Those that are still to come too, since an older machine has woken them.
  woken: Heap<Handle> = Heap(),

  // The sluices that have to act at their next turn.
  pub sluices: Set<Handle> = Set(),
}

pub fn Sleepers.new(tile_count: Size) -> Sleepers { Sleepers { by_row: RowMap.new(tile_count) } }

pub fn Sleepers.are_all_asleep(self) -> Bool { @awake.is_empty() and @sluices.is_empty() }

pub inline fn Sleepers.has_row(self, row: Int) -> Bool { @by_row.has(row) }

pub inline fn Sleepers.rows_in(self, tile: Int) -> u64 { @by_row.rows_in(tile) }

pub fn Sleepers.add_awake(edit self, device: Handle) { @awake.push(device) }

pub fn Sleepers.add_asleep(edit self, device: Handle, cell: Span) {
  @by_row.add_if_new(cell.row, [])
  @by_row.at(cell.row).push(Sleeper { device, lanes: cell.lanes })
}

// Wakes the machines that are asleep on these cells. One whose turn hasn't passed runs in this
// step.
pub inline fn Sleepers.wake(edit self, cells: Span) {
  if @has_row(cells.row) { @wake_in_row(cells) }
}

fn Sleepers.wake_in_row(edit self, cells: Span) {
  edit sleepers = @by_row.at(cells.row)
  for sleeper in sleepers {
    if (sleeper.lanes & cells.lanes) == 0 { continue }
    device = sleeper.device
    if @running is some(running) and is_older(running, device) {
      @woken.push(device, is_older)
    } else {
      @awake.push(device)
    }
  }

  sleepers.retain(sleeper => (sleeper.lanes & cells.lanes) == 0)
  if sleepers.is_empty() { @by_row.remove(cells.row) }
}

// Gives each machine that's awake a turn in this step.
pub fn Sleepers.start_turns(edit self) {
  swap(edit @awake, edit @waiting)
  @waiting.sort_by(device => -device.number)
}

// The oldest machine that's waiting for its turn. The caller has to add it back.
pub fn Sleepers.next_turn(edit self) -> Handle? {
  is_woken = @woken.peek() is some(woken)
    and not (@waiting.last() is some(waiting) and is_older(waiting, woken))
  @running = if is_woken { @woken.pop(is_older) } else { @waiting.pop() }
  @running
}

fn is_older(a: Handle, b: Handle) -> Bool { a.number < b.number }
