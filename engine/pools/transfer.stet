// Takes many units at once from the highest of some surfaces, and puts them in the lowest of some
// openings. Pressure, pumps and sluices all move water this way. The routes are told what
// each zone has gained or lost.
import ../cells/depths { Depths, full_depth, has_lane }
import ../cells/lots { Draw }
import ../claims/rules { gains_are_below, is_no_higher, is_under }
import ../grid/grid { Grid }
import ../readings/routes { Routes }
import ./pools { Pool }
import ./tally { Limit, Tally, are_under, units_that_can_drop }
import ./trail { Patch, are_placed, covers }

// It only holds memory for reuse, and remembers nothing from one call to the next.
pub type Transfer {
  draw: Draw = Draw(),

  // For each notch, how many surface cells fill it, and how many openings don't.
  filled: Tally,
  vacant: Tally,
}

pub fn Transfer.new(height: Size) -> Transfer {
  Transfer { filled: Tally(height), vacant: Tally(height) }
}

// Whether only cells of `from` have lost water, and only cells of `to` have gained any.
pub spec fn only_moves(before: [Depths], after: [Depths], from: [Patch], to: [Patch]) -> Bool {
  every row in 0..min(before.size, after.size) {
    every lane in 0..64 {
      (after[row].at(lane) >= before[row].at(lane) or covers(from, row, lane))
        and (after[row].at(lane) <= before[row].at(lane) or covers(to, row, lane))
    }
  }
}

// Moves up to `most` units within a pool, and returns how many. A unit only ever moves to a lower
// notch, so a pool can't slosh forever. No cell gives more than it holds or takes more than fits,
// so a level moves by one block at most.
pub simd fn Transfer.level(
  edit self,
  edit grid: Grid,
  edit routes: Routes,
  pool: Pool,
  most: Int = Int.max_value(),
) -> Int {
  proved require pool.is_placed(grid.layout)

  claim grid.total() == (old grid).total()
  claim grid.watch().keeps_up((old grid).watch())

  // Water only leaves the pool's surfaces, and only comes out at its openings.
  claim only_moves(old grid.water, grid.water, from: pool.surfaces, to: pool.openings)

  // It ends up below the highest of those surfaces.
  claim every height: Int {
    if are_under(old grid, pool.surfaces, height) {
      gains_are_below(grid.layout, old grid.water, grid.water, height)
    }
  }

  claim is_no_higher(grid.layout, old grid.water, grid.water) by {
    pool_is_no_higher(old grid, grid.water, pool.surfaces)
  }

  if pool.lowest_opening > pool.highest_surface { return 0 }
  @filled.count_filled(grid, pool.surfaces, pool.lowest_opening)
  @vacant.count_vacant(grid, pool.openings, pool.highest_surface)
  units = min(units_that_can_drop(@filled, @vacant), most)
  if units <= 0 { return 0 }
  (down_to, up_to) = (@filled.highest(units), @vacant.lowest(units))
  given = @lower_surfaces(edit grid, edit routes, pool.surfaces, down_to)
  taken = @raise_openings(edit grid, edit routes, pool.openings, up_to)

  // They could only differ if the search or the tallies were wrong, and those aren't proved.
  if taken != given { panic("a pool's openings take what its surfaces give") }
  given
}

proof fn pool_is_no_higher(grid: Grid, after: [Depths], surfaces: [Patch]) {
  require after.size == grid.water.size, are_placed(grid.layout, surfaces)
  require every height: Int {
    not are_under(grid, surfaces, height) or gains_are_below(grid.layout, grid.water, after, height)
  }

  claim is_no_higher(grid.layout, grid.water, after)

  prove every height: Int {
    if is_under(grid.layout, grid.water, height) { is_under(grid.layout, after, height) }
  } by {
    prove are_under(grid, surfaces, height)
  }
}

// Puts up to `most` new units in the lowest of some openings, and returns how many fitted.
pub inline fn Transfer.fill(
  edit self,
  edit grid: Grid,
  edit routes: Routes,
  openings: [Patch],
  most: Int,
) -> Int {
  claim grid.total() == (old grid).total() + result
  claim grid.watch().keeps_up((old grid).watch())

  @vacant.count_vacant(grid, openings, grid.layout.height)
  fitting = min(most, @vacant.total())
  if fitting == 0 { return 0 }
  @raise_openings(edit grid, edit routes, openings, @vacant.lowest(fitting))
}

// How far some surfaces have to be lowered to give this many units. Returns none unless they have
// that many from the layer `bottom` up.
pub inline fn Transfer.limit_for(
  edit self,
  grid: Grid,
  surfaces: [Patch],
  units: Int,
  bottom: Int,
) -> Limit? {
  @filled.count_filled(grid, surfaces, bottom)
  if @filled.total() < units { none } else { @filled.highest(units) }
}

// Returns how many units it took.
pub simd fn Transfer.lower_surfaces(
  edit self,
  edit grid: Grid,
  edit routes: Routes,
  surfaces: [Patch],
  limit: Limit,
) -> Int {
  claim grid.total() == (old grid).total() - result
  claim grid.watch().keeps_up((old grid).watch())
  claim only_moves(old grid.water, grid.water, from: surfaces, to: [])

  (y, notch) = (limit.notch / full_depth, limit.notch % full_depth)
  settle_tie(edit @draw, grid, surfaces, limit, water => water.deeper_than(notch))
  var moved = 0
  for at, patch in surfaces {
    if patch.y < y { continue }
    before = grid.water_in(patch.row)
    var given = before.only(patch.lanes)
    if patch.y == y {
      chosen = @draw.winners[at]
      kept = Depths.filled(~chosen, notch + 1).plus(Depths.filled(chosen, notch))
      deep = kept.less_than(before) & patch.lanes
      if deep == 0 { continue }
      given = before.minus(kept).only(deep)
    }

    prove every lane in 0..64 {
      before.minus(given).at(lane) == before.at(lane)
        or (has_lane(patch.lanes, lane) and before.minus(given).at(lane) < before.at(lane))
    }

    units = grid.take_water(patch.row, given)
    routes.add_gain(patch.zone, -units)
    moved += units
  }

  moved
}

// Returns how many units it added.
simd fn Transfer.raise_openings(
  edit self,
  edit grid: Grid,
  edit routes: Routes,
  openings: [Patch],
  limit: Limit,
) -> Int {
  claim grid.total() == (old grid).total() + result
  claim grid.watch().keeps_up((old grid).watch())
  claim only_moves(old grid.water, grid.water, from: [], to: openings)
  claim if are_placed(grid.layout, openings) and limit.notch >= 0 {
    gains_are_below(grid.layout, old grid.water, grid.water, limit.notch + 2)
  }

  (y, notch) = (limit.notch / full_depth, limit.notch % full_depth)
  settle_tie(edit @draw, grid, openings, limit, water => ~water.deeper_than(notch))
  var moved = 0
  for at, patch in openings {
    invariant if are_placed(grid.layout, openings) and limit.notch >= 0 {
      gains_are_below(grid.layout, old grid.water, grid.water, limit.notch + 2)
    }

    if patch.y > y { continue }
    (before, lanes) = (grid.water_in(patch.row), patch.lanes & grid.hollow_in(patch.row))
    var taken = before.room().only(lanes)
    if patch.y == y {
      chosen = @draw.winners[at]
      wanted = Depths.filled(~chosen, notch).plus(Depths.filled(chosen, notch + 1))
      shallow = before.less_than(wanted) & lanes
      if shallow == 0 { continue }
      taken = wanted.minus(before).only(shallow)
    }

    prove every lane in 0..64 {
      before.plus(taken).at(lane) == before.at(lane)
        or (has_lane(patch.lanes, lane)
          and before.at(lane) < before.plus(taken).at(lane)
          and (patch.y < y or before.plus(taken).at(lane) <= notch + 1))
    }

    units = grid.add_water(patch.row, taken)
    routes.add_gain(patch.zone, units)
    moved += units
  }

  moved
}

// Draws the cells that give or get the units of a limit's own notch. `could` says which of a row's
// lanes are able to.
inline fn settle_tie(
  edit draw: Draw,
  grid: Grid,
  patches: [Patch],
  limit: Limit,
  could: fn(Depths) -> u64,
) {
  y = limit.notch / full_depth
  draw.start(patches.size)
  for at, patch in patches {
    if patch.y != y { continue }
    tied = could(grid.water_in(patch.row)) & patch.lanes & grid.hollow_in(patch.row)
    if tied != 0 { draw.enter(at, grid.lots_in(patch.row), tied) }
  }

  draw.pick(limit.count)
}
