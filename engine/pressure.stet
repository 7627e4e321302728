// The slower pass: in each pool that has been disturbed, water moves from the highest surfaces to
// the lowest openings.
//
// A unit only ever moves to a lower notch, as pools/tally.stet counts them, so a pool can't slosh
// forever.
import ./cells/depths { Depth, Depths, all_lanes, full_depth, has_lane, visit_bits }
import ./cells/layout { Layout, Place, Span }
import ./cells/lots { Draw }
import ./claims/rules { gains_are_below, is_no_higher, is_under }
import ./grid/grid { Grid }
import ./machines/room_search { RoomSearch }
import ./pools/survey { Pool, Survey }
import ./pools/tally { Limit, Tally, are_under, units_that_can_drop }
import ./pools/trail { Patch, Trail, are_placed, covers }
import ./readings/routes { Routes }

pub type Pressure {
  // Sluices use these too, between passes.
  pub trail: Trail,
  pub survey: Survey,

  room: RoomSearch,
  draw: Draw = Draw(),

  // For each notch, how many of the pool's surface cells fill it, and how many openings don't.
  filled: Tally,
  vacant: Tally,
}

pub fn Pressure.new(layout: Layout) -> Pressure {
  Pressure {
    trail: Trail(layout.tile_count),
    survey: Survey(layout),
    room: RoomSearch(layout),
    filled: Tally(layout.height),
    vacant: Tally(layout.height),
  }
}

// Whether no cells are left over from the last pass.
pub spec fn Pressure.is_clear(self) -> Bool {
  @survey.surfaces.is_empty() and @survey.openings.is_empty()
}

// Whether no water was made or lost, the highest is no higher, and all that could move is awake.
pub spec fn has_dropped(before: Grid, after: Grid) -> Bool {
  after.total() == before.total()
    and is_no_higher(before.layout, before.water, after.water)
    and after.watch().keeps_up(before.watch())
}

// Levels each pool that has a stirred cell, or is next to one. Returns how many rows it searched.
pub fn Pressure.run(edit self, edit grid: Grid) -> Int {
  proved require @is_clear()

  claim @is_clear()
  claim grid.total() == (old grid).total()
  claim grid.watch().keeps_up((old grid).watch())
  claim is_no_higher(grid.layout, old grid.water, grid.water)

  // Every pool is found before any water moves, so that none of it moves twice.
  @survey.find_pools(edit grid, edit @trail)
  grid.forget_stirred()
  grid.stir_free_falling()
  @wake_machines(edit grid)
  for at in 0..@survey.pools.size {
    spec before = grid
    pool = @survey.pools[at]
    _ = @level(edit grid, pool)
    proof pool_is_no_higher(
      before,
      grid.water,
      part_of(@survey.surfaces, pool.first_surface, pool.surfaces_end),
    )
  }

  @finish(edit grid)
}

// Tells the gates and meters what has passed them, and forgets the pools. Returns how many rows
// those took to search.
pub inline fn Pressure.finish(edit self, edit grid: Grid) -> Int {
  @trail.routes.report(edit grid.gauges)
  @trail.seen.clear()
  @survey.clear()
}

// Wakes the machines and sluices that are asleep anywhere in the pools that were found.
fn Pressure.wake_machines(self, edit grid: Grid) {
  @trail.seen.visit_tiles((tile, rows) => visit_bits(rows & grid.sleepers.rows_in(tile), bit => {
    row = tile * 64 + bit
    grid.sleepers.wake(Span { row, lanes: @trail.seen.lanes(row) & grid.hollow_in(row) })
  }))
}

// How much water a push delivered, and how many rows it searched.
pub data Push { units: Int, work: Int }

// Forces up to `units` of new water into the pool of a full cell. It comes out at the nearest
// openings, however high they are.
pub simd fn Pressure.push(edit self, edit grid: Grid, pump: Int, cell: Place, units: Int) -> Push {
  claim grid.total() == (old grid).total() + result.units
  claim grid.watch().keeps_up((old grid).watch())

  work = @room.run(edit grid, edit @trail, pump, cell, units)
  var delivered = 0
  for openings in [@room.nearer_openings(), @room.openings()] {
    @vacant.count_vacant(grid, openings, grid.layout.height)
    fitting = min(units - delivered, @vacant.total())
    if fitting == 0 { continue }
    limit = @vacant.lowest(fitting)
    delivered += raise_openings(edit grid, edit @trail.routes, edit @draw, openings, limit)
  }

  // It all came from the outlet, whose zone is the first.
  if delivered > 0 { @trail.routes.add_gain(0, -delivered) }
  @trail.routes.report(edit grid.gauges)
  Push { units: delivered, work }
}

pub fn Pressure.forget_pump(edit self, pump: Int) { @room.forget(pump) }

// No cell gives more than it holds or takes more than fits, so a level moves by one block at most.
// Returns how many units moved.
pub simd fn Pressure.level(
  edit self,
  edit grid: Grid,
  pool: Pool,
  most: Int = Int.max_value(),
) -> Int {
  proved require @survey.is_placed(grid.layout)

  spec tops = part_of(old @survey.surfaces, pool.first_surface, pool.surfaces_end)
  spec gaps = part_of(old @survey.openings, pool.first_opening, pool.openings_end)

  claim grid.total() == (old grid).total()
  claim grid.watch().keeps_up((old grid).watch())

  // Water only leaves the pool's surfaces, and only comes out at its openings.
  claim only_moves(old grid.water, grid.water, from: tops, to: gaps)

  // It ends up below the highest of those surfaces.
  claim every height: Int {
    if are_under(old grid, tops, height) {
      gains_are_below(grid.layout, old grid.water, grid.water, height)
    }
  }

  if pool.lowest_opening > pool.highest_surface { return 0 }
  surfaces = @survey.surfaces[pool.first_surface..pool.surfaces_end]
  openings = @survey.openings[pool.first_opening..pool.openings_end]
  @filled.count_filled(grid, surfaces, pool.lowest_opening)
  @vacant.count_vacant(grid, openings, pool.highest_surface)
  units = min(units_that_can_drop(@filled, @vacant), most)
  if units <= 0 { return 0 }
  given =
    lower_surfaces(edit grid, edit @trail.routes, edit @draw, surfaces, @filled.highest(units))
  taken = raise_openings(edit grid, edit @trail.routes, edit @draw, openings, @vacant.lowest(units))

  // They could only differ if the search or the tallies were wrong, and those aren't proved.
  if taken != given { panic("a pool's openings take what its surfaces give") }
  given
}

// Some cells that each get up to `depth` more, and how many units that is in all.
pub data Spill { cells: Span, depth: Depth, units: Int }

pub inline fn Spill.new(grid: Grid, cells: Span, depth: Depth) -> Spill {
  fitting = Depths.filled(cells.lanes, depth).at_most(grid.water_in(cells.row).room())
  Spill { cells, depth, units: fitting.total() }
}

// Fills some separate cells from a pool's highest surfaces. Returns false, and does nothing, unless
// those have enough in the layers above all the cells.
pub simd fn Pressure.spill(edit self, edit grid: Grid, pool: Pool, spills: [Spill]) -> Bool {
  claim has_dropped(old grid, grid)

  surfaces = @survey.surfaces[pool.first_surface..pool.surfaces_end]
  var units = 0, above = 0
  for spill in spills {
    units += spill.units
    above = max(above, grid.layout.y_of(spill.cells.row) + 1)
  }

  @filled.count_filled(grid, surfaces, above)
  if units == 0 or @filled.total() < units { return false }
  high = surfaces.first_where(patch => patch.y >= above) else panic("the tally has counted one")
  var taken = 0
  for spill in spills {
    invariant grid.watch().keeps_up((old grid).watch())

    taken += pour_below(edit grid, high.row, spill)
  }

  spec poured = grid.water
  given =
    lower_surfaces(edit grid, edit @trail.routes, edit @draw, surfaces, @filled.highest(units))
  proof loss_is_no_higher(grid.layout, poured, grid.water, surfaces)
  if taken != given { panic("a pool's spouts take what its surfaces give") }
  true
}

fn pour_below(edit grid: Grid, higher: Int, spill: Spill) -> Int {
  require grid.water_in(higher).wet() != 0,
    grid.layout.y_of(spill.cells.row) < grid.layout.y_of(higher)

  claim grid.total() == (old grid).total() + result
  claim grid.watch().keeps_up((old grid).watch())
  claim is_no_higher(grid.layout, old grid.water, grid.water)

  Span { row, lanes } = spill.cells
  before = grid.water_in(row)
  added = Depths.filled(lanes & grid.hollow_in(row), spill.depth).at_most(before.room())
  proof rules.row_fills(grid.layout, grid.water, row, before.plus(added), higher)
  grid.add_water(row, added)
}

spec fn part_of(patches: [Patch], first: Int, end: Int) -> [Patch] {
  if 0 <= first <= end <= patches.size { patches[first..end] } else { [] }
}

// Whether only cells of `from` have lost water, and only cells of `to` have gained any.
spec fn only_moves(before: [Depths], after: [Depths], from: [Patch], to: [Patch]) -> Bool {
  every row in 0..min(before.size, after.size) {
    every lane in 0..64 {
      (after[row].at(lane) >= before[row].at(lane) or covers(from, row, lane))
        and (after[row].at(lane) <= before[row].at(lane) or covers(to, row, lane))
    }
  }
}

proof fn loss_is_no_higher(layout: Layout, before: [Depths], after: [Depths], surfaces: [Patch]) {
  require after.size == before.size, only_moves(before, after, from: surfaces, to: [])
  claim is_no_higher(layout, before, after)
}

proof fn pool_is_no_higher(grid: Grid, after: [Depths], surfaces: [Patch]) {
  require after.size == grid.water.size, are_placed(grid.layout, surfaces)
  require every height: Int {
    not are_under(grid, surfaces, height) or gains_are_below(grid.layout, grid.water, after, height)
  }

  claim is_no_higher(grid.layout, grid.water, after)

  prove every height: Int {
    if is_under(grid.layout, grid.water, height) { is_under(grid.layout, after, height) }
  } by {
    prove are_under(grid, surfaces, height)
  }
}

// Returns how many units it took.
simd fn lower_surfaces(
  edit grid: Grid,
  edit routes: Routes,
  edit draw: Draw,
  surfaces: [Patch],
  limit: Limit,
) -> Int {
  claim grid.total() == (old grid).total() - result
  claim grid.watch().keeps_up((old grid).watch())
  claim only_moves(old grid.water, grid.water, from: surfaces, to: [])

  (y, notch) = (limit.notch / full_depth, limit.notch % full_depth)
  settle_tie(edit draw, grid, surfaces, limit, water => water.deeper_than(notch))
  var moved = 0
  for at, patch in surfaces {
    if patch.y < y { continue }
    before = grid.water_in(patch.row)
    var given = before.only(patch.lanes)
    if patch.y == y {
      chosen = draw.winners[at]
      kept = Depths.filled(~chosen, notch + 1).plus(Depths.filled(chosen, notch))
      deep = kept.less_than(before) & patch.lanes
      if deep == 0 { continue }
      given = before.minus(kept).only(deep)
    }

    prove every lane in 0..64 {
      before.minus(given).at(lane) == before.at(lane)
        or (has_lane(patch.lanes, lane) and before.minus(given).at(lane) < before.at(lane))
    }

    units = grid.take_water(patch.row, given)
    routes.add_gain(patch.zone, -units)
    moved += units
  }

  moved
}

// Returns how many units it added.
simd fn raise_openings(
  edit grid: Grid,
  edit routes: Routes,
  edit draw: Draw,
  openings: [Patch],
  limit: Limit,
) -> Int {
  claim grid.total() == (old grid).total() + result
  claim grid.watch().keeps_up((old grid).watch())
  claim only_moves(old grid.water, grid.water, from: [], to: openings)
  claim if are_placed(grid.layout, openings) and limit.notch >= 0 {
    gains_are_below(grid.layout, old grid.water, grid.water, limit.notch + 2)
  }

  (y, notch) = (limit.notch / full_depth, limit.notch % full_depth)
  settle_tie(edit draw, grid, openings, limit, water => ~water.deeper_than(notch))
  var moved = 0
  for at, patch in openings {
    invariant if are_placed(grid.layout, openings) and limit.notch >= 0 {
      gains_are_below(grid.layout, old grid.water, grid.water, limit.notch + 2)
    }

    if patch.y > y { continue }
    (before, lanes) = (grid.water_in(patch.row), patch.lanes & grid.hollow_in(patch.row))
    var taken = before.room().only(lanes)
    if patch.y == y {
      chosen = draw.winners[at]
      wanted = Depths.filled(~chosen, notch).plus(Depths.filled(chosen, notch + 1))
      shallow = before.less_than(wanted) & lanes
      if shallow == 0 { continue }
      taken = wanted.minus(before).only(shallow)
    }

    prove every lane in 0..64 {
      before.plus(taken).at(lane) == before.at(lane)
        or (has_lane(patch.lanes, lane)
          and before.at(lane) < before.plus(taken).at(lane)
          and (patch.y < y or before.plus(taken).at(lane) <= notch + 1))
    }

    units = grid.add_water(patch.row, taken)
    routes.add_gain(patch.zone, units)
    moved += units
  }

  moved
}

// Draws the cells that give or get the units of a limit's own notch. `could` says which of a row's
// lanes are able to.
inline fn settle_tie(
  edit draw: Draw,
  grid: Grid,
  patches: [Patch],
  limit: Limit,
  could: fn(Depths) -> u64,
) {
  y = limit.notch / full_depth
  draw.start(patches.size)
  for at, patch in patches {
    if patch.y != y { continue }
    tied = could(grid.water_in(patch.row)) & patch.lanes & grid.hollow_in(patch.row)
    if tied != 0 { draw.enter(at, grid.lots_in(patch.row), tied) }
  }

  draw.pick(limit.count)
}
