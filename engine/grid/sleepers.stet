// Keeps track of which machines and sluices have to run, and which cells the others are waiting
// for.
import ../cells/layout { Span }
import ../cells/row_map { RowMap }
import ../slots { Handle }

pub type Kind = machine | wide_drain | sluice

data Sleeper { device: Handle, lanes: u64, kind: Kind }

// Each machine is either awake, or asleep on one cell, or on several if it's a wide drain. A sluice
// is listed on the cells at all its faces, whether it's awake or not.
pub type Sleepers {
  by_row: RowMap<List<Sleeper>>,

  // The cells of each wide drain that's asleep.
  wide_drains: Map<Handle, List<Span>> = Map(),

  // Those that will have a turn in the next step.
  awake: List<Handle> = [],

  // While machines take their turns: whose turn it is, and those still to come, youngest first.
  running: Handle? = none,
  waiting: List<Handle> = [],

  // Those that are still to come too, since an older machine has woken them.
  woken: Heap<Handle> = Heap(),

  // The sluices that have to act at their next turn.
  pub sluices: Set<Handle> = Set(),
}

pub fn Sleepers.new(tile_count: Size) -> Sleepers { Sleepers { by_row: RowMap.new(tile_count) } }

pub fn Sleepers.are_all_asleep(self) -> Bool { @awake.is_empty() and @sluices.is_empty() }

pub inline fn Sleepers.has_row(self, row: Int) -> Bool { @by_row.has(row) }

pub inline fn Sleepers.rows_in(self, tile: Int) -> u64 { @by_row.rows_in(tile) }

pub fn Sleepers.add_awake(edit self, device: Handle) { @awake.push(device) }

pub fn Sleepers.add_asleep(edit self, device: Handle, cells: Span, kind: Kind = :machine) {
  @by_row.add_if_new(cells.row, [])
  @by_row.at(cells.row).push(Sleeper { device, lanes: cells.lanes, kind })
}

// Rests a wide drain until any one of these cells is disturbed.
pub fn Sleepers.add_wide_drain(edit self, device: Handle, take cells: List<Span>) {
  for cell in cells { @add_asleep(device, cell, :wide_drain) }
  @wide_drains[device] = cells
}

pub fn Sleepers.remove_from_row(edit self, device: Handle, row: Int) {
  @remove_where(row, other => other == device)
}

fn Sleepers.remove_where(edit self, row: Int, is_leaving: fn(Handle) -> Bool) {
  if not @has_row(row) { return }
  @by_row.at(row).retain(sleeper => not is_leaving(sleeper.device))
  if @by_row.at(row).is_empty() { @by_row.remove(row) }
}

// Wakes whatever is asleep on these cells. If its turn hasn't passed, it runs in this step.
pub inline fn Sleepers.wake(edit self, cells: Span) {
  if @has_row(cells.row) { @wake_in_row(cells) }
}

fn Sleepers.wake_in_row(edit self, cells: Span) {
  edit sleepers = @by_row.at(cells.row)
  var has_wide_drain = false
  for sleeper in sleepers {
    if (sleeper.lanes & cells.lanes) == 0 { continue }
    device = sleeper.device
    match sleeper.kind {
      :machine => line_up(device, @running, edit @woken, edit @awake)
      :wide_drain => has_wide_drain = true
      :sluice => { @sluices.add(device) }
    }
  }

  sleepers.retain(sleeper => sleeper.kind is not :machine or (sleeper.lanes & cells.lanes) == 0)
  if sleepers.is_empty() { @by_row.remove(cells.row) }
  if has_wide_drain { @wake_wide_drains(cells) }
}

// Wakes just the wide drains on these cells. Each leaves all its other cells too, or one of those
// could give it a second turn.
pub fn Sleepers.wake_wide_drains(edit self, cells: Span) {
  if not @has_row(cells.row) { return }
  var drains = Set<Handle>(), rows = List<Int>()
  for Sleeper { device, lanes, kind } in @by_row.at(cells.row) {
    if kind is not :wide_drain or (lanes & cells.lanes) == 0 { continue }
    awaited = @wide_drains.swap_remove(device) else continue
    for cell in awaited { rows.push_unique(cell.row) }
    drains.add(device)
    line_up(device, @running, edit @woken, edit @awake)
  }

  // They leave together, so that a crowded row is only gone through once.
  for row in rows { @remove_where(row, device => drains.has(device)) }
}

inline fn line_up(
  device: Handle,
  running: Handle?,
  edit this_step: Heap<Handle>,
  edit next_step: List<Handle>,
) {
  if running is some(other) and is_older(other, device) {
    this_step.push(device, is_older)
  } else {
    next_step.push(device)
  }
}

// Gives each machine that's awake a turn in this step.
pub fn Sleepers.start_turns(edit self) {
  swap(edit @awake, edit @waiting)
  @waiting.sort_by(device => -device.number)
}

// The oldest machine that's waiting for its turn. The caller has to add it back.
pub fn Sleepers.next_turn(edit self) -> Handle? {
  is_woken = @woken.peek() is some(woken)
    and not (@waiting.last() is some(waiting) and is_older(waiting, woken))
  @running = if is_woken { @woken.pop(is_older) } else { @waiting.pop() }
  @running
}

fn is_older(a: Handle, b: Handle) -> Bool { a.number < b.number }
