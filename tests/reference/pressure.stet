// The slower pass: in each pool that has been disturbed, water moves from the highest surfaces to
// the lowest openings.
//
// Heights here are notches. A cell at height y has the seven notches from 7 * y up, and its water
// fills the lowest of them. A unit only ever moves to a lower notch, so a pool can't slosh forever.
import sorted

import blockwater { Cell }
import /engine/cells/depths { Depth, Depths, full_depth, lane_bit, visit_bits }
import ./grid { Grid }
import ./layout { Layout, Span }
import ./pool { Patch, Pool, Survey }
import ./routes { Routes }

pub type Pressure {
  pub survey: Survey,
  stirred: List<Span> = [],

  // For each notch, how many of the pool's surface cells fill it, and how many openings don't.
  filled: Tally,
  vacant: Tally,
}

pub fn Pressure.new(layout: Layout) -> Pressure {
  Pressure { survey: Survey(layout.row_count), filled: Tally(layout), vacant: Tally(layout) }
}

// Levels each pool that has a stirred cell, or is next to one. Returns how many rows it searched.
pub fn Pressure.run(edit self, edit grid: Grid) -> Int {
  grid.take_stirred(edit @stirred)

  // A falling column is full cells on full cells, but pressure there would spray it in mid-air.
  for span in grid.free_falling { @survey.leave_out(span) }
  grid.stir_free_falling()

  // Every pool is found before any water moves, so that none of it moves twice.
  for span in @stirred {
    exits = grid.open_faces(span.row).only(span.lanes)
    beside = (exits.east <<% 1) | (exits.west >> 1)
    @survey.add_pools_in(grid, Span { row: span.row, lanes: span.lanes | beside })
    grid.layout.visit_other_rows(span.row, exits, next => @survey.add_pools_in(grid, next))
  }

  for span in @survey.near_sleepers { grid.wake_machines(span) }
  for (_, pool) in @ranked_pools(grid) { @level(edit grid, pool) }
  @survey.routes.report(edit grid.gauges)
  @survey.clear()
}

// The pools that have a surface, in the order that they're leveled.
fn Pressure.ranked_pools(self, grid: Grid) -> List<(Rank, Pool)> {
  var ranked = List<(Rank, Pool)>()
  for pool in @survey.pools {
    starts = @survey.surfaces[pool.first_surface..pool.surfaces_end].map(
      patch => cell_of(grid, patch, patch.lanes.trailing_zeros())
    )
    first = starts.min_by(cell => (cell.y, cell.z, cell.x)) else continue
    ranked.push((rank_of(grid, first), pool))
  }

  ranked.sorted_by(((rank, _)) => rank)
}

// How much water a push delivered, and how many rows it searched.
pub data Push { units: Int, work: Int }

// Forces up to `units` of new water into the pool of a full cell. It comes out at the nearest
// openings, however high they are.
pub fn Pressure.push(edit self, edit grid: Grid, cell: Span, units: Int) -> Push {
  var delivered = 0
  for openings in @survey.add_nearest_room(grid, cell, units) {
    @vacant.count(grid, openings, (water, notch) => ~water.deeper_than(notch))
    fitting = min(units - delivered, @vacant.total())
    if fitting == 0 { continue }
    raise_openings(edit grid, edit @survey.routes, openings, @vacant.lowest(fitting))
    @survey.routes.add_gain(0, -fitting)
    delivered += fitting
  }

  @survey.routes.report(edit grid.gauges)
  Push { units: delivered, work: @survey.clear() }
}

// No cell gives more than it holds or takes more than fits, so a level moves by one block at most.
fn Pressure.level(edit self, edit grid: Grid, pool: Pool) {
  surfaces = @survey.surfaces[pool.first_surface..pool.surfaces_end]
  openings = @survey.openings[pool.first_opening..pool.openings_end]
  @filled.count(grid, surfaces, (water, notch) => water.deeper_than(notch))
  @vacant.count(grid, openings, (water, notch) => ~water.deeper_than(notch))
  units = units_that_can_drop(@filled, @vacant)
  if units == 0 { return }
  lower_surfaces(edit grid, edit @survey.routes, surfaces, @filled.highest(units))
  raise_openings(edit grid, edit @survey.routes, openings, @vacant.lowest(units))
}

// A count for each notch. All those outside `low..end` are 0.
type Tally { counts: List<Int>, low: Int = 0, end: Int = 0 }

// Where a transfer stops. It covers `count` of the units in this notch, and all those before it.
data Limit { notch: Int, count: Int }

fn Tally.new(layout: Layout) -> Tally {
  Tally { counts: List.filled(layout.height * full_depth, 0) }
}

// Counts the cells that `select` picks from a row's water, for each of the cells' seven notches.
inline fn Tally.count(edit self, grid: Grid, patches: [Patch], select: fn(Depths, Depth) -> u64) {
  if @low < @end { @counts[@low..@end].fill(0) }
  (@low, @end) = (@counts.size, 0)
  for patch in patches {
    bottom = Int(patch.y) * full_depth
    (@low, @end) = (min(@low, bottom), max(@end, bottom + full_depth))
    water = grid.rows[patch.row].water
    for notch in 0..full_depth {
      @counts[bottom + notch] += (select(water, notch) & patch.lanes).count_ones()
    }
  }
}

fn Tally.total(self) -> Int {
  if @low < @end { @counts[@low..@end].sum() } else { 0 }
}

fn Tally.highest(self, units: Int) -> Limit {
  var limit = Limit { notch: @end - 1, count: units }
  while limit.count > @counts[limit.notch] {
    limit = Limit { notch: limit.notch - 1, count: limit.count - @counts[limit.notch] }
  }

  limit
}

fn Tally.lowest(self, units: Int) -> Limit {
  var limit = Limit { notch: @low, count: units }
  while limit.count > @counts[limit.notch] {
    limit = Limit { notch: limit.notch + 1, count: limit.count - @counts[limit.notch] }
  }

  limit
}

// Pairs the highest unit with the lowest vacancy, and so on for as long as the unit is higher.
fn units_that_can_drop(filled: Tally, vacant: Tally) -> Int {
  var above = 0
  for notch in vacant.low..filled.end { above += filled.counts[notch] }

  // Any units can drop that are above some notch, into vacancies that are at or below it.
  var below = 0, most = 0
  for notch in vacant.low..filled.end {
    above -= filled.counts[notch]
    below += vacant.counts[notch]
    most = max(most, min(above, below))
  }

  most
}

fn lower_surfaces(edit grid: Grid, edit routes: Routes, surfaces: [Patch], limit: Limit) {
  winners = draw_lots(grid, surfaces, limit, (water, notch) => water.deeper_than(notch))
  for at, patch in surfaces {
    notch = limit.notch - Int(patch.y) * full_depth
    if notch >= full_depth { continue }
    before = grid.rows[patch.row].water
    var kept = Depths {}
    if notch >= 0 {
      chosen = winners[at]
      kept = Depths.filled(~chosen, notch + 1).plus(Depths.filled(chosen, notch))
    }

    given = before.excess_over(kept).only(patch.lanes)
    grid.set_water(patch.row, before.minus(given))
    routes.add_gain(patch.zone, -given.total())
  }
}

fn raise_openings(edit grid: Grid, edit routes: Routes, openings: [Patch], limit: Limit) {
  winners = draw_lots(grid, openings, limit, (water, notch) => ~water.deeper_than(notch))
  for at, patch in openings {
    notch = limit.notch - Int(patch.y) * full_depth
    if notch < 0 { continue }
    before = grid.rows[patch.row].water
    var wanted = Depths.filled(patch.lanes, full_depth)
    if notch < full_depth {
      chosen = winners[at]
      wanted = Depths.filled(~chosen, notch).plus(Depths.filled(chosen, notch + 1))
    }

    taken = wanted.excess_over(before).only(patch.lanes)
    grid.set_water(patch.row, before.plus(taken))
    routes.add_gain(patch.zone, taken.total())
  }
}

// For each patch, the lanes that give or get a unit of the limit's own notch, of those that
// `select` picks.
fn draw_lots(
  grid: Grid,
  patches: [Patch],
  limit: Limit,
  select: fn(Depths, Depth) -> u64,
) -> List<u64> {
  var tied = List<(Rank, Int, u64)>()
  for at, patch in patches {
    if patch.y != limit.notch / full_depth { continue }
    lanes = select(grid.rows[patch.row].water, limit.notch % full_depth) & patch.lanes
    visit_bits(lanes, lane => {
      tied.push((rank_of(grid, cell_of(grid, patch, lane)), at, lane_bit(lane)))
    })
  }

  sorted.select_nth(edit tied, limit.count - 1, (a, b) => a.0 < b.0)
  var winners = List.filled(patches.size, u64(0))
  for (_, at, lanes) in tied[..limit.count] { winners[at] |= lanes }
  winners
}

pub fn cell_of(grid: Grid, patch: Patch, lane: Int) -> Cell {
  first = grid.layout.first_cell(patch.row)
  Cell { ..first, x: first.x + lane }
}

// A cell's lot, y and z. The least wins a tie.
pub type Rank = (u32, Int, Int)

pub fn rank_of(grid: Grid, cell: Cell) -> Rank {
  var lot: u32 = 0
  for number in [grid.gauges.step, cell.y, cell.z, cell.x] {
    lot = lot +% u32.wrap(number)
    lot = (lot ^ (lot >> 16)) *% 0x85eb_ca6b
    lot = (lot ^ (lot >> 13)) *% 0xc2b2_ae35
    lot ^= lot >> 16
  }

  (lot, cell.y, cell.z)
}
