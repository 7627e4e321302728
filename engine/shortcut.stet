// Lets a pump's search start from the middle, past the full pipe or deep water that it went through
// before.
//
// A search goes the same way again for as long as the rows that it reached have the same shape, and
// the same cells of those are full and resting. Nearly all of them are both, which is checked a
// tile at a time. The rest are the shortcut's quirks.
import ./depths { lane_bit, visit_bits }
import ./grid { Grid }
import ./layout { Span }
import ./seen { Seen, Snapshot }
import ./trail { Piece }

// A piece that a search has reached. It `is_metered` if it, or any piece on the way to it, has a
// meter or an open gate.
pub data Visit { piece: Piece, is_metered: Bool }

// A piece that has a cell which isn't both full and resting.
pub data Quirk { piece: Piece, is_metered: Bool, full: u64 }

// A point that a search came to, as the sizes of its lists.
pub data Progress { explored: Size = 0, reached: Size = 0, quirks: Size = 0 }

// The default one skips nothing.
pub type Shortcut {
  pub readonly quirks: List<Quirk> = [],

  // The other pieces that had been reached, and the cells beyond them that they rest on.
  submerged: Snapshot = Snapshot {},
  supports: List<Span> = [],

  pub readonly unexplored: List<Visit> = [],

  // The version of the grid's shapes when this was made.
  made_at: Int = 0,

  // How many pieces it skips.
  pub readonly saving: Int = 0,
}

pub fn Shortcut.new() -> Shortcut { Shortcut {} }

// Makes a longer shortcut, to a point in a search that has just gone on from this one. That search
// made `visits`, and had `quirks` at its end. `seen` has to be empty, and is left so.
pub simd fn Shortcut.extended(
  self,
  edit grid: Grid,
  edit seen: Seen,
  visits: [Visit],
  quirks: [Quirk],
  to: Progress,
) -> Shortcut {
  seen.restore(@submerged)
  var supports = copy @supports
  for Visit { piece, .. } in visits[..to.reached] {
    if piece.is_submerged(grid.water_in(piece.row)) {
      seen.add(Span { row: piece.row, lanes: piece.reached }, grid.hollow_in(piece.row))
    }
  }

  for Visit { piece, .. } in visits[..to.reached] {
    below = piece.row - grid.layout.y_stride
    lanes = piece.members & grid.hollow_in(below) & ~grid.fittings.shut(piece.row).down
    if (lanes & ~seen.lanes(below)) != 0 { supports.push(Span { row: below, lanes }) }
  }

  supports.retain(span => (span.lanes & ~seen.lanes(span.row)) != 0)
  seen.visit_tiles((tile, rows) => grid.shapes.watch(tile, rows))
  for quirk in quirks[..to.quirks] {
    grid.shapes.watch(quirk.piece.row >> 6, lane_bit(quirk.piece.row & 63))
  }

  submerged = seen.take_snapshot()
  inherited = min(to.explored, @unexplored.size)
  Shortcut {
    quirks: quirks[..to.quirks],
    submerged,
    supports,
    unexplored: @unexplored[inherited..] + visits[to.explored - inherited..to.reached],
    made_at: grid.shapes.version,
    saving: @saving + to.explored,
  }
}

// Whether a search for this many units would come the same way, and still need more at the end.
pub inline fn Shortcut.holds(self, grid: Grid, units: Int) -> Bool {
  var room = 0
  for quirk in @quirks {
    piece = quirk.piece
    water = grid.water_in(piece.row)
    room += water.room().only(piece.reached).total()
    if room >= units
        or (water.full() & piece.reached) != quirk.full
        or (grid.resting(piece.row) & piece.reached) != piece.members
        or not grid.shapes.is_unchanged(piece.row >> 6, @made_at) {
      return false
    }
  }

  for part in @submerged.whole {
    if (part.rows & ~grid.brimming_rows(part.tile)) != 0 { return false }
    if not grid.shapes.is_unchanged(part.tile, @made_at) { return false }
  }

  var next = 0
  for part in @submerged.partial {
    var missing: u64 = 0
    visit_bits(part.rows & ~grid.brimming_rows(part.tile), bit => {
      lanes = @submerged.lanes[next + (part.rows & (lane_bit(bit) - 1)).count_ones()]
      missing |= lanes & ~grid.water_in(part.tile * 64 + bit).full()
    })

    if missing != 0 or not grid.shapes.is_unchanged(part.tile, @made_at) { return false }
    next += part.rows.count_ones()
  }

  @supports.all(span => grid.is_full(span))
}

// Marks the cells that the search had seen.
pub inline fn Shortcut.resume(self, grid: Grid, edit seen: Seen) {
  seen.restore(@submerged)
  for quirk in @quirks {
    piece = quirk.piece
    seen.add(Span { row: piece.row, lanes: piece.reached }, grid.hollow_in(piece.row))
  }
}
