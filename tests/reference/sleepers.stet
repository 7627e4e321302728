// Keeps track of which machines have to run, and which cell each of the others is waiting for.
import ./layout { Span }

pub type Kind = machine | wide_drain | sluice

data Sleeper { device: Int, lanes: u64, kind: Kind }

// Each machine is either awake, or asleep on one cell, or on several if it's a wide drain. A sluice
// is always listed on its cells, and is in `sluices` if it's awake.
pub type Sleepers {
  by_row: Map<Int, List<Sleeper>> = Map(),
  awake: List<Int> = [],
  pub sluices: Set<Int> = Set(),
}

pub fn Sleepers.new() -> Sleepers { Sleepers {} }

pub fn Sleepers.are_all_asleep(self) -> Bool { @awake.is_empty() and @sluices.is_empty() }

pub fn Sleepers.has_row(self, row: Int) -> Bool { @by_row.has(row) }

pub fn Sleepers.add_awake(edit self, device: Int) { @awake.push(device) }

pub fn Sleepers.add_asleep(edit self, device: Int, cell: Span, kind: Kind) {
  @by_row.get_or_insert(cell.row, []).push(Sleeper { device, lanes: cell.lanes, kind })
}

pub fn Sleepers.remove_sluice(edit self, device: Int) {
  _ = @sluices.swap_remove(device)
  for row in @by_row.keys() { @by_row[row].retain(sleeper => sleeper.device != device) }
}

// Wakes the machines that are asleep on these cells.
pub fn Sleepers.wake(edit self, cells: Span) {
  @wake_wide_drains(cells)
  edit sleepers = @by_row.get(cells.row) else return
  for sleeper in sleepers {
    if (sleeper.lanes & cells.lanes) == 0 { continue }
    if sleeper.kind is :sluice { @sluices.add(sleeper.device) } else { @awake.push(sleeper.device) }
  }

  sleepers.retain(sleeper => sleeper.kind is :sluice or (sleeper.lanes & cells.lanes) == 0)
  if sleepers.is_empty() { _ = @by_row.swap_remove(cells.row) }
}

pub fn Sleepers.wake_wide_drains(edit self, cells: Span) {
  if not @has_row(cells.row) { return }
  for Sleeper { device, lanes, kind } in copy @by_row[cells.row] {
    if kind is not :wide_drain or (lanes & cells.lanes) == 0 { continue }
    @awake.push(device)
    for row in @by_row.keys() { @by_row[row].retain(sleeper => sleeper.device != device) }
  }
}

// Takes the oldest machine that's awake and is younger than `last`. The caller has to add it back.
pub fn Sleepers.take_next(edit self, last: Int) -> Int? {
  next = try @awake.filter(device => device > last).min()
  @awake.retain(device => device != next)
  next
}
