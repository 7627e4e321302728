// The cells and openings of the pools whose sluices have gone to sleep. It may have other cells
// too, which only costs a search.
import ../cells/depths { visit_bits }
import ../cells/layout { Layout, Span }
import ../grid/grid { Grid }
import ../pools/seen { Seen }
import ../pools/trail { Patch }

// It has the lanes of each row, but takes no memory until it's first used.
pub type Footprint { by_row: List<u64> = [] }

pub fn Footprint.new() -> Footprint { Footprint {} }

pub simd fn Footprint.add(edit self, layout: Layout, pools: Seen, openings: [Patch]) {
  @by_row.grow_to(layout.tile_count * 64, 0)
  visit_rows(pools, row => { @by_row[row] |= pools.lanes(row) })
  for patch in openings { @by_row[patch.row] |= patch.lanes }
}

pub simd fn Footprint.remove(edit self, pools: Seen) {
  visit_rows(pools, row => { @by_row[row] &= ~pools.lanes(row) })
}

// Removes and returns the cells that have been disturbed since the last pressure pass.
pub fn Footprint.take_stirred(edit self, grid: Grid) -> List<Span> {
  var stirred = List<Span>()
  if @by_row.is_empty() { return stirred }
  for row in grid.stirred {
    lanes = @by_row[row] & grid.stirred_lanes(row)
    if lanes == 0 { continue }
    @by_row[row] &= ~lanes
    stirred.push(Span { row, lanes })
  }

  stirred
}

inline fn visit_rows(seen: Seen, visit: fn(Int)) {
  seen.visit_tiles((tile, rows) => visit_bits(rows, bit => visit(tile * 64 + bit)))
}
