// Keeps track of which machines and sluices are awake, and which cells would wake the others.
//
// A device is listed on some cells, and wakes when any of those is disturbed. A machine is only
// listed while it's asleep, since it may wait for other cells next time. A sluice stays listed,
// since its cells never change, and it may have thousands.
import ../cells/layout { Place, Span }
import ../cells/row_map { RowMap }
import ../slots { Handle }
import ./turns { Turns }

// The cells that an idle machine is waiting for. If it `minds_faces`, it also wakes when a device
// stops shutting a face of one of them, though there may be no water there to disturb.
pub data Wait { cell: Place, others: List<Place> = [], minds_faces: Bool = false }

inline fn Wait.visit_cells(self, visit: fn(Place)) {
  visit(@cell)
  for other in @others { visit(other) }
}

// Some cells of one row that a device is listed on. It `has_others` if it's a machine that's
// waiting for more than one cell.
data Listing {
  device: Handle,
  lanes: u64,
  is_sluice: Bool = false,
  minds_faces: Bool = false,
  has_others: Bool = false,
}

pub type Sleepers {
  by_row: RowMap<List<Listing>>,

  // By slot, the wait of each machine that's asleep on more than one cell. Any other is found by
  // its one listing.
  waits: List<Wait?> = [],

  // The machines that are awake.
  pub turns: Turns = Turns(),

  // The sluices that have to act at their next turn.
  pub readonly awake_sluices: Set<Handle> = Set(),
}

pub fn Sleepers.new(tile_count: Size) -> Sleepers { Sleepers { by_row: RowMap.new(tile_count) } }

pub fn Sleepers.are_all_asleep(self) -> Bool { @turns.is_empty() and @awake_sluices.is_empty() }

pub inline fn Sleepers.rows_in(self, tile: Int) -> u64 { @by_row.rows_in(tile) }

pub inline fn Sleepers.rest_machine(edit self, device: Handle, take wait: Wait) {
  (minds_faces, has_others) = (wait.minds_faces, not wait.others.is_empty())
  wait.visit_cells(cell => {
    @list(cell.row, Listing { device, lanes: cell.span().lanes, minds_faces, has_others })
  })

  if has_others {
    @waits.grow_to(device.slot + 1, none)
    @waits[device.slot] = wait
  }
}

pub fn Sleepers.list_sluice(edit self, device: Handle, cells: Span) {
  @list(cells.row, Listing { device, lanes: cells.lanes, is_sluice: true })
}

pub fn Sleepers.unlist_sluice(edit self, device: Handle, row: Int) {
  keep_listed(edit @by_row, row, listing => listing.device != device)
}

pub inline fn Sleepers.wake_sluice(edit self, device: Handle) { @awake_sluices.add(device) }

pub fn Sleepers.rest_sluice(edit self, device: Handle) { _ = @awake_sluices.swap_remove(device) }

pub fn Sleepers.rest_all_sluices(edit self) { @awake_sluices.clear() }

// Wakes whatever is listed on these cells. If its turn hasn't passed, it runs in this step.
pub inline fn Sleepers.wake(edit self, cells: Span) {
  if @by_row.has(cells.row) { @wake_listed(cells, _ => true) }
}

// Call this with the cells that have a face that a device no longer shuts.
pub fn Sleepers.note_unshut(edit self, cells: Span) {
  if @by_row.has(cells.row) { @wake_listed(cells, listing => listing.minds_faces) }
}

fn Sleepers.wake_listed(edit self, cells: Span, hears: fn(Listing) -> Bool) {
  var stale_rows = List<Int>()
  edit listings = @by_row.at(cells.row)
  for listing in listings {
    if (listing.lanes & cells.lanes) == 0 or not hears(listing) { continue }
    if listing.is_sluice {
      @awake_sluices.add(listing.device)
      continue
    }

    if listing.has_others {
      // Another of these cells may have woken it already.
      wait = @waits[listing.device.slot].take() else continue
      wait.visit_cells(cell => { stale_rows.push_unique(cell.row) })
    }

    @turns.add_woken(listing.device)
  }

  listings.retain(
    listing => (listing.lanes & cells.lanes) == 0 or listing.is_sluice or not hears(listing)
  )
  if listings.is_empty() { @by_row.remove(cells.row) }

  // The machines that woke leave their other cells together, so that a crowded row is only gone
  // through once.
  for row in stale_rows {
    keep_listed(edit @by_row, row, listing => {
      not listing.has_others or @waits[listing.device.slot] is not none
    })
  }
}

inline fn Sleepers.list(edit self, row: Int, listing: Listing) {
  if @by_row.has(row) { @by_row.at(row).push(listing) } else { @by_row.add_if_new(row, [listing]) }
}

inline fn keep_listed(edit by_row: RowMap<List<Listing>>, row: Int, stays: fn(Listing) -> Bool) {
  if not by_row.has(row) { return }
  edit listings = by_row.at(row)
  listings.retain(stays)
  if listings.is_empty() { by_row.remove(row) }
}
