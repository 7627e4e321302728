// Lets a pump's search start from a later ring, past the full pipe or deep water that it went
// through before.
//
// A search comes to the same ring again for as long as the rows inside it have the same shape, and
// the same cells of those are full and resting. Nearly all of them are both, which is checked a
// tile at a time. The rest are the shortcut's quirks.
import ../cells/depths { lane_bit, visit_bits }
import ../cells/layout { Span }
import ../grid/grid { Grid }
import ../pools/seen { Seen, Snapshot }

// Equally distant cells of one row. It `is_metered` if a cell on the way to them has a meter or an
// open gate.
pub data Visit { cells: Span, is_metered: Bool }

// A visit that has a cell which isn't both full and resting.
pub data Quirk { visit: Visit, full: u64, resting: u64 }

pub type Shortcut {
  pub readonly ring: List<Visit>,
  pub readonly distance: Int,

  // The cells inside the ring, and those of the ring that the submerged ones rest on.
  pub readonly quirks: List<Quirk>,
  submerged: Snapshot,
  supports: List<Span>,

  // The version of the grid's shapes when this was made.
  made_at: Int,
}

// A shortcut to the ring that a search has just come to. It leaves `seen` with the same cells.
pub simd fn Shortcut.new(
  edit grid: Grid,
  edit seen: Seen,
  ring: [Visit],
  distance: Int,
  quirks: [Quirk],
) -> Shortcut {
  for visit in ring { seen.forget(visit.cells) }
  for quirk in quirks {
    cells = quirk.visit.cells
    seen.forget(cells)
    grid.shapes.watch(cells.row >> 6, lane_bit(cells.row & 63))
  }

  seen.visit_tiles((tile, rows) => grid.shapes.watch(tile, rows))
  var supports = List<Span>()
  for Visit { cells, .. } in ring {
    above = seen.lanes(cells.row + grid.layout.y_stride)
    if (cells.lanes & above) == 0 { continue }
    supports.push(Span { row: cells.row, lanes: cells.lanes & above & grid.covered(cells.row) })
  }

  submerged = seen.take_snapshot()
  shortcut = Shortcut { ring, distance, quirks, submerged, supports, made_at: grid.shapes.version }
  shortcut.resume(grid, edit seen)
  shortcut
}

// Whether a search for this many units would come to the same ring, and still need more there.
pub inline fn Shortcut.holds(self, grid: Grid, units: Int) -> Bool {
  var room = 0
  for quirk in @quirks {
    Span { row, lanes } = quirk.visit.cells
    water = grid.water_in(row)
    room += water.room().only(lanes).total()
    if room >= units
        or (water.full() & lanes) != quirk.full
        or (grid.resting(row) & lanes) != quirk.resting
        or not grid.shapes.is_unchanged(row >> 6, @made_at) {
      return false
    }
  }

  for part in @submerged.whole {
    if (part.rows & ~grid.brimming_rows(part.tile)) != 0 { return false }
    if not grid.shapes.is_unchanged(part.tile, @made_at) { return false }
  }

  var next = 0
  for part in @submerged.partial {
    var missing: u64 = 0
    visit_bits(part.rows & ~grid.brimming_rows(part.tile), bit => {
      lanes = @submerged.lanes[next + (part.rows & (lane_bit(bit) - 1)).count_ones()]
      missing |= lanes & ~grid.water_in(part.tile * 64 + bit).full()
    })

    if missing != 0 or not grid.shapes.is_unchanged(part.tile, @made_at) { return false }
    next += part.rows.count_ones()
  }

  @supports.all(span => grid.is_full(span))
}

// Marks the cells that the search had seen.
pub inline fn Shortcut.resume(self, grid: Grid, edit seen: Seen) {
  seen.restore(@submerged)
  for Quirk { visit, .. } in @quirks { seen.add(visit.cells, grid.hollow_in(visit.cells.row)) }
  for visit in @ring { seen.add(visit.cells, grid.hollow_in(visit.cells.row)) }
}
