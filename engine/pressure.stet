// The slower pass: in each pool that has been disturbed, water moves from the highest surfaces to
// the lowest openings.
//
// Heights here are slots. A cell at height y has the seven slots from 7 * y up, and its water fills
// the lowest of them. A unit only ever moves to a lower slot, so a pool can't slosh forever.
import ./depths { Depth, Depths, full_depth, visit_bits }
import ./grid { Grid }
import ./layout { Layout, Span }
import ./pool { Pool, Survey }
import ./room { RoomSearch }
import ./routes { Routes }
import ./trail { Patch, Trail }

pub type Pressure {
  trail: Trail,
  survey: Survey,
  room: RoomSearch = RoomSearch(),
  stirred: List<Span> = [],

  // For each slot, how many of the pool's surface cells fill it, and how many openings don't.
  filled: Tally,
  vacant: Tally,
}

pub fn Pressure.new(layout: Layout) -> Pressure {
  Pressure {
    trail: Trail(layout.tile_count),
    survey: Survey(layout),
    filled: Tally(layout),
    vacant: Tally(layout),
  }
}

// Levels each pool that has a stirred cell, or is next to one. Returns how many rows it searched.
pub fn Pressure.run(edit self, edit grid: Grid) -> Int {
  grid.take_stirred(edit @stirred)

  // Every pool is found before any water moves, so that none of it moves twice.
  @survey.find_pools(edit grid, edit @trail, @stirred)
  grid.stir_free_falling()
  @wake_machines(edit grid)
  for at in 0..@survey.pools.size { @level(edit grid, @survey.pools[at]) }
  @trail.routes.report(edit grid.gauges)
  @trail.seen.clear()
  @survey.clear()
}

// Wakes the machines that are asleep anywhere in the pools that were found.
fn Pressure.wake_machines(self, edit grid: Grid) {
  @trail.seen.visit_tiles((tile, rows) => visit_bits(rows & grid.sleepers.rows_in(tile), bit => {
    row = tile * 64 + bit
    grid.sleepers.wake(Span { row, lanes: @trail.seen.lanes(row) & grid.row(row).hollow })
  }))
}

// How much water a push delivered, and how many rows it searched.
pub data Push { units: Int, work: Int }

// Forces up to `units` of new water into the pool of a full cell. It comes out at the nearest
// openings, however high they are.
pub fn Pressure.push(edit self, edit grid: Grid, pump: Int, cell: Span, units: Int) -> Push {
  work = @room.run(edit grid, edit @trail, pump, cell, units)
  @vacant.count(grid, @room.openings(), (water, slot) => ~water.deeper_than(slot))
  delivered = min(units, @vacant.total())
  if delivered > 0 {
    raise_openings(edit grid, edit @trail.routes, @room.openings(), @vacant.lowest(delivered))
  }

  @trail.routes.report(edit grid.gauges)
  Push { units: delivered, work }
}

pub fn Pressure.forget_pump(edit self, pump: Int) { @room.forget(pump) }

// No cell gives more than it holds or takes more than fits, so a level moves by one block at most.
fn Pressure.level(edit self, edit grid: Grid, pool: Pool) {
  surfaces = @survey.surfaces[pool.first_surface..pool.surfaces_end]
  openings = @survey.openings[pool.first_opening..pool.openings_end]
  @filled.count(grid, surfaces, (water, slot) => water.deeper_than(slot))
  @vacant.count(grid, openings, (water, slot) => ~water.deeper_than(slot))
  units = units_that_can_drop(@filled, @vacant)
  if units == 0 { return }
  lower_surfaces(edit grid, edit @trail.routes, surfaces, @filled.highest(units))
  raise_openings(edit grid, edit @trail.routes, openings, @vacant.lowest(units))
}

// A count for each slot. All those outside `low..end` are 0.
type Tally { counts: List<Int>, low: Int = 0, end: Int = 0 }

// Where a transfer stops. It covers `count` of the units in this slot, and all those before it.
data Limit { slot: Int, count: Int }

fn Tally.new(layout: Layout) -> Tally {
  Tally { counts: List.filled(layout.height * full_depth, 0) }
}

// Counts the cells that `select` picks from a row's water, for each of the cells' seven slots.
inline fn Tally.count(edit self, grid: Grid, patches: [Patch], select: fn(Depths, Depth) -> u64) {
  if @low < @end { @counts[@low..@end].fill(0) }
  (@low, @end) = (@counts.size, 0)
  for patch in patches {
    bottom = Int(patch.y) * full_depth
    (@low, @end) = (min(@low, bottom), max(@end, bottom + full_depth))
    water = grid.row(patch.row).water
    for slot in 0..full_depth {
      @counts[bottom + slot] += (select(water, slot) & patch.lanes).count_ones()
    }
  }
}

fn Tally.total(self) -> Int {
  if @low < @end { @counts[@low..@end].sum() } else { 0 }
}

fn Tally.highest(self, units: Int) -> Limit {
  var limit = Limit { slot: @end - 1, count: units }
  while limit.count > @counts[limit.slot] {
    limit = Limit { slot: limit.slot - 1, count: limit.count - @counts[limit.slot] }
  }

  limit
}

fn Tally.lowest(self, units: Int) -> Limit {
  var limit = Limit { slot: @low, count: units }
  while limit.count > @counts[limit.slot] {
    limit = Limit { slot: limit.slot + 1, count: limit.count - @counts[limit.slot] }
  }

  limit
}

// Pairs the highest unit with the lowest vacancy, and so on for as long as the unit is higher.
fn units_that_can_drop(filled: Tally, vacant: Tally) -> Int {
  var above = 0
  for slot in vacant.low..filled.end { above += filled.counts[slot] }

  // Any units can drop that are above some slot, into vacancies that are at or below it.
  var below = 0, most = 0
  for slot in vacant.low..filled.end {
    above -= filled.counts[slot]
    below += vacant.counts[slot]
    most = max(most, min(above, below))
  }

  most
}

fn lower_surfaces(edit grid: Grid, edit routes: Routes, surfaces: [Patch], limit: Limit) {
  var left = limit.count
  for patch in surfaces {
    slot = limit.slot - Int(patch.y) * full_depth
    if slot >= full_depth { continue }
    before = grid.row(patch.row).water
    var kept = Depths {}
    if slot >= 0 {
      chosen = first_lanes(before.deeper_than(slot) & patch.lanes, left)
      left -= chosen.count_ones()
      kept = Depths.filled(~chosen, slot + 1).plus(Depths.filled(chosen, slot))
    }

    given = before.excess_over(kept).only(patch.lanes)
    grid.set_water(patch.row, before.minus(given))
    routes.add_gain(patch.zone, -given.total())
  }
}

fn raise_openings(edit grid: Grid, edit routes: Routes, openings: [Patch], limit: Limit) {
  var left = limit.count
  for patch in openings {
    slot = limit.slot - Int(patch.y) * full_depth
    if slot < 0 { continue }
    before = grid.row(patch.row).water
    var wanted = Depths.filled(patch.lanes, full_depth)
    if slot < full_depth {
      chosen = first_lanes(~before.deeper_than(slot) & patch.lanes, left)
      left -= chosen.count_ones()
      wanted = Depths.filled(~chosen, slot).plus(Depths.filled(chosen, slot + 1))
    }

    taken = wanted.excess_over(before).only(patch.lanes)
    grid.set_water(patch.row, before.plus(taken))
    routes.add_gain(patch.zone, taken.total())
  }
}

// The lowest `count` of these lanes, or all of them if there are no more than that.
inline fn first_lanes(lanes: u64, count: Int) -> u64 {
  if lanes.count_ones() <= count { return lanes }
  var rest = lanes
  for _ in 0..count { rest &= rest - 1 }
  lanes ^ rest
}
