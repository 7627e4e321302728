// The slower pass: in each pool that has been disturbed, water moves from the highest surfaces to
// the lowest openings.
import ./cells/depths { visit_bits }
import ./cells/layout { Span }
import ./claims/rules { is_no_higher }
import ./grid/grid { Grid }
import ./pools/seen { Seen }
import ./pools/survey { Survey }
import ./pools/transfer { Transfer }

// Levels each pool that has a stirred cell, or is next to one. Returns how many rows it searched.
pub fn run(edit grid: Grid, edit survey: Survey, edit transfer: Transfer) -> Int {
  proved require survey.is_clear()

  claim survey.is_clear()
  claim grid.total() == (old grid).total()
  claim grid.watch().keeps_up((old grid).watch())
  claim is_no_higher(grid.layout, old grid.water, grid.water)

  // Every pool is found before any water moves, so that none of it moves twice.
  survey.find_pools(edit grid)
  grid.forget_stirred()
  grid.stir_free_falling()
  wake_sleepers(edit grid, survey.seen())
  for at in 0..survey.pools.count() {
    _ = transfer.level(edit grid, edit survey.routes, survey.pools.at(at))
  }

  survey.finish(edit grid.gauges)
}

// Wakes the machines and sluices that are asleep anywhere in the pools that were found.
fn wake_sleepers(edit grid: Grid, pools: Seen) {
  pools.visit_tiles((tile, rows) => visit_bits(rows & grid.sleepers.rows_in(tile), bit => {
    row = tile * 64 + bit
    grid.sleepers.wake(Span { row, lanes: pools.lanes(row) & grid.hollow_in(row) })
  }))
}
