// Pours a pool's water into the air in one go, through all its spouts.
import ../cells/depths { Depth, Depths }
import ../cells/layout { Layout, Span }
import ../claims/rules { is_no_higher }
import ../grid/grid { Grid }
import ../pools/trail { Patch }
import ../pools/transfer { Transfer, only_moves }
import ../readings/routes { Routes }
import ./sluices { has_dropped }

// Some cells that each get up to `depth` more, and how many units that is in all.
pub data Spill { cells: Span, depth: Depth, units: Int }

pub inline fn Spill.new(grid: Grid, cells: Span, depth: Depth) -> Spill {
  fitting = Depths.filled(cells.lanes, depth).at_most(grid.water_in(cells.row).room())
  Spill { cells, depth, units: fitting.total() }
}

// Fills some separate cells from a pool's highest surfaces. Returns false, and does nothing, unless
// those have enough in the layers above all the cells.
pub simd fn pour(
  edit grid: Grid,
  edit transfer: Transfer,
  edit routes: Routes,
  surfaces: [Patch],
  spills: [Spill],
) -> Bool {
  claim has_dropped(old grid, grid)

  var units = 0, above = 0
  for spill in spills {
    units += spill.units
    above = max(above, grid.layout.y_of(spill.cells.row) + 1)
  }

  if units == 0 { return false }
  limit = transfer.limit_for(grid, surfaces, units, bottom: above) else return false
  high = surfaces.first_where(patch => patch.y >= above) else panic("the tally has counted one")
  var taken = 0
  for spill in spills {
    invariant grid.watch().keeps_up((old grid).watch())

    taken += pour_below(edit grid, high.row, spill)
  }

  spec poured = grid.water
  given = transfer.lower_surfaces(edit grid, edit routes, surfaces, limit)
  proof loss_is_no_higher(grid.layout, poured, grid.water, surfaces)
  if taken != given { panic("a pool's spouts take what its surfaces give") }
  true
}

fn pour_below(edit grid: Grid, higher: Int, spill: Spill) -> Int {
  require grid.water_in(higher).wet() != 0,
    grid.layout.y_of(spill.cells.row) < grid.layout.y_of(higher)

  claim grid.total() == (old grid).total() + result
  claim grid.watch().keeps_up((old grid).watch())
  claim is_no_higher(grid.layout, old grid.water, grid.water)

  Span { row, lanes } = spill.cells
  before = grid.water_in(row)
  added = Depths.filled(lanes & grid.hollow_in(row), spill.depth).at_most(before.room())
  proof rules.row_fills(grid.layout, grid.water, row, before.plus(added), higher)
  grid.add_water(row, added)
}

proof fn loss_is_no_higher(layout: Layout, before: [Depths], after: [Depths], surfaces: [Patch]) {
  require after.size == before.size, only_moves(before, after, from: surfaces, to: [])
  claim is_no_higher(layout, before, after)
}
