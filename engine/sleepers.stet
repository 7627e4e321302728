// Keeps track of which machines and sluices have to run, and which cells the others are waiting
// for.
import ./layout { Span }
import ./row_map { RowMap }
import ./slots { Handle }

data Sleeper { device: Handle, lanes: u64, is_sluice: Bool }

// Each machine is either awake, or asleep on one cell. A sluice is listed on the cells at all its
// faces, whether it's awake or not.
pub type Sleepers {
  by_row: RowMap<List<Sleeper>>,

  // Those that will have a turn in the next step.
  awake: List<Handle> = [],

  // While machines take their turns: whose turn it is, and those still to come, youngest first.
  running: Handle? = none,
  waiting: List<Handle> = [],

  // Those that are still to come too, since an older machine has woken them.
  woken: Heap<Handle> = Heap(),

  // The sluices that have to act at their next turn.
  pub sluices: Set<Handle> = Set(),
}

pub fn Sleepers.new(tile_count: Size) -> Sleepers { Sleepers { by_row: RowMap.new(tile_count) } }

pub fn Sleepers.are_all_asleep(self) -> Bool { @awake.is_empty() and @sluices.is_empty() }

pub inline fn Sleepers.has_row(self, row: Int) -> Bool { @by_row.has(row) }

pub inline fn Sleepers.rows_in(self, tile: Int) -> u64 { @by_row.rows_in(tile) }

pub fn Sleepers.add_awake(edit self, device: Handle) { @awake.push(device) }

pub fn Sleepers.add_asleep(edit self, device: Handle, cells: Span, is_sluice: Bool = false) {
  @by_row.add_if_new(cells.row, [])
  @by_row.at(cells.row).push(Sleeper { device, lanes: cells.lanes, is_sluice })
}

pub fn Sleepers.remove_from_row(edit self, device: Handle, row: Int) {
  if not @has_row(row) { return }
  @by_row.at(row).retain(sleeper => sleeper.device != device)
  if @by_row.at(row).is_empty() { @by_row.remove(row) }
}

// Wakes whatever is asleep on these cells. If its turn hasn't passed, it runs in this step.
pub inline fn Sleepers.wake(edit self, cells: Span) {
  if @has_row(cells.row) { @wake_in_row(cells) }
}

fn Sleepers.wake_in_row(edit self, cells: Span) {
  edit sleepers = @by_row.at(cells.row)
  for sleeper in sleepers {
    if (sleeper.lanes & cells.lanes) == 0 { continue }
    device = sleeper.device
    if sleeper.is_sluice {
      @sluices.add(device)
    } else if @running is some(running) and is_older(running, device) {
      @woken.push(device, is_older)
    } else {
      @awake.push(device)
    }
  }

  sleepers.retain(sleeper => sleeper.is_sluice or (sleeper.lanes & cells.lanes) == 0)
  if sleepers.is_empty() { @by_row.remove(cells.row) }
}

// Gives each machine that's awake a turn in this step.
pub fn Sleepers.start_turns(edit self) {
  swap(edit @awake, edit @waiting)
  @waiting.sort_by(device => -device.number)
}

// The oldest machine that's waiting for its turn. The caller has to add it back.
pub fn Sleepers.next_turn(edit self) -> Handle? {
  is_woken = @woken.peek() is some(woken)
    and not (@waiting.last() is some(waiting) and is_older(waiting, woken))
  @running = if is_woken { @woken.pop(is_older) } else { @waiting.pop() }
  @running
}

fn is_older(a: Handle, b: Handle) -> Bool { a.number < b.number }
