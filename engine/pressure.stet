// The slower pass: in each pool that has been disturbed, water moves from the highest surfaces to
// the lowest openings.
import ./cells/depths { Depths, visit_bits }
import ./cells/layout { Layout, Span }
import ./claims/rules { gains_are_below, is_no_higher, is_under }
import ./grid/grid { Grid }
import ./pools/seen { Seen }
import ./pools/survey { Survey }
import ./pools/tally { are_under }
import ./pools/trail { Patch, are_placed }
import ./pools/transfer { Transfer }

// Levels each pool that has a stirred cell, or is next to one. Returns how many rows it searched.
pub fn run(edit grid: Grid, edit survey: Survey, edit transfer: Transfer) -> Int {
  proved require survey.is_clear()

  claim survey.is_clear()
  claim grid.total() == (old grid).total()
  claim grid.watch().keeps_up((old grid).watch())
  claim is_no_higher(grid.layout, old grid.water, grid.water)

  // Every pool is found before any water moves, so that none of it moves twice.
  survey.find_pools(edit grid)
  grid.forget_stirred()
  grid.stir_free_falling()
  wake_sleepers(edit grid, survey.seen())
  for at in 0..survey.pools.count() {
    spec before = grid
    pool = survey.pools.at(at)
    _ = transfer.level(edit grid, edit survey.routes, pool)
    proof pool_is_no_higher(before, grid.water, pool.surfaces)
  }

  survey.finish(edit grid.gauges)
}

// Wakes the machines and sluices that are asleep anywhere in the pools that were found.
fn wake_sleepers(edit grid: Grid, pools: Seen) {
  pools.visit_tiles((tile, rows) => visit_bits(rows & grid.sleepers.rows_in(tile), bit => {
    row = tile * 64 + bit
    grid.sleepers.wake(Span { row, lanes: pools.lanes(row) & grid.hollow_in(row) })
  }))
}

proof fn pool_is_no_higher(grid: Grid, after: [Depths], surfaces: [Patch]) {
  require after.size == grid.water.size, are_placed(grid.layout, surfaces)
  require every height: Int {
    not are_under(grid, surfaces, height) or gains_are_below(grid.layout, grid.water, after, height)
  }

  claim is_no_higher(grid.layout, grid.water, after)

  prove every height: Int {
    if is_under(grid.layout, grid.water, height) { is_under(grid.layout, after, height) }
  } by {
    prove are_under(grid, surfaces, height)
  }
}
