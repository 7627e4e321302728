// The slower pass: in each pool that has been disturbed, water moves from the highest surfaces to
// the lowest openings.
import ./cells/depths { Depths, visit_bits }
import ./cells/layout { Layout, Place, Span }
import ./claims/rules { gains_are_below, is_no_higher, is_under }
import ./grid/grid { Grid }
import ./machines/room_search { RoomSearch }
import ./pools/survey { Survey }
import ./pools/tally { are_under }
import ./pools/trail { Patch, Trail, are_placed }
import ./pools/transfer { Transfer }

pub type Pressure {
  // Sluices use these too, between passes.
  pub trail: Trail,
  pub survey: Survey,

  pub transfer: Transfer,

  room: RoomSearch,
}

pub fn Pressure.new(layout: Layout) -> Pressure {
  Pressure {
    trail: Trail(layout.tile_count),
    survey: Survey(layout),
    room: RoomSearch(layout),
    transfer: Transfer(layout.height),
  }
}

// Whether no cells are left over from the last pass.
pub spec fn Pressure.is_clear(self) -> Bool { @survey.pools.is_clear() }

// Levels each pool that has a stirred cell, or is next to one. Returns how many rows it searched.
pub fn Pressure.run(edit self, edit grid: Grid) -> Int {
  proved require @is_clear()

  claim @is_clear()
  claim grid.total() == (old grid).total()
  claim grid.watch().keeps_up((old grid).watch())
  claim is_no_higher(grid.layout, old grid.water, grid.water)

  // Every pool is found before any water moves, so that none of it moves twice.
  @survey.find_pools(edit grid, edit @trail)
  grid.forget_stirred()
  grid.stir_free_falling()
  @wake_machines(edit grid)
  for at in 0..@survey.pools.count() {
    spec before = grid
    pool = @survey.pools.at(at)
    _ = @transfer.level(edit grid, edit @trail.routes, pool)
    proof pool_is_no_higher(before, grid.water, pool.surfaces)
  }

  @finish(edit grid)
}

// Tells the gates and meters what has passed them, and forgets the pools. Returns how many rows
// those took to search.
pub inline fn Pressure.finish(edit self, edit grid: Grid) -> Int {
  @trail.routes.report(edit grid.gauges)
  @trail.seen.clear()
  @survey.clear()
}

// Wakes the machines and sluices that are asleep anywhere in the pools that were found.
fn Pressure.wake_machines(self, edit grid: Grid) {
  @trail.seen.visit_tiles((tile, rows) => visit_bits(rows & grid.sleepers.rows_in(tile), bit => {
    row = tile * 64 + bit
    grid.sleepers.wake(Span { row, lanes: @trail.seen.lanes(row) & grid.hollow_in(row) })
  }))
}

// How much water a push delivered, and how many rows it searched.
pub data Push { units: Int, work: Int }

// Forces up to `units` of new water into the pool of a full cell. It comes out at the nearest
// openings, however high they are.
pub simd fn Pressure.push(edit self, edit grid: Grid, pump: Int, cell: Place, units: Int) -> Push {
  claim grid.total() == (old grid).total() + result.units
  claim grid.watch().keeps_up((old grid).watch())

  work = @room.run(edit grid, edit @trail, pump, cell, units)
  var delivered = 0
  for openings in [@room.nearer_openings(), @room.openings()] {
    delivered += @transfer.fill(edit grid, edit @trail.routes, openings, units - delivered)
  }

  // It all came from the outlet, whose zone is the first.
  if delivered > 0 { @trail.routes.add_gain(0, -delivered) }
  @trail.routes.report(edit grid.gauges)
  Push { units: delivered, work }
}

pub fn Pressure.forget_pump(edit self, pump: Int) { @room.forget(pump) }

proof fn pool_is_no_higher(grid: Grid, after: [Depths], surfaces: [Patch]) {
  require after.size == grid.water.size, are_placed(grid.layout, surfaces)
  require every height: Int {
    not are_under(grid, surfaces, height) or gains_are_below(grid.layout, grid.water, after, height)
  }

  claim is_no_higher(grid.layout, grid.water, after)

  prove every height: Int {
    if is_under(grid.layout, grid.water, height) { is_under(grid.layout, after, height) }
  } by {
    prove are_under(grid, surfaces, height)
  }
}
