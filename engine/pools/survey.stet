// Finds whole pools, along with the cells that each can give from and the cells that it can fill.
//
// The search goes depth first. Its order moves no water, but it numbers the zones, which decides
// how gates and meters round a flow. So it has to stay the order of tests/reference/pool.stet.
//
// That order runs along z for as long as it can, and leaves the rows on each side for later. Among
// simple rows, such a run is taken in one go, and the rows on its sides wait as a ribbon.
import ../cells/depths { all_lanes, has_lane, lane_bit }
import ../cells/layout { Faces, Layout, Place, Span }
import ../grid/grid { Grid }
import ../readings/gauges { Gauges }
import ../readings/routes { Routes }
import ./chart { Chart }
import ./pools { Pools }
import ./seen { Seen }
import ./trail { Patch, Piece, Trail, patch_of }

// Cells of one row, with their zone, and their pool's position among the survey's.
pub data Stretch { cells: Span, pool: Int, zone: u32 }

// Something that has been reached, and is waiting to be explored.
type Task = piece(Piece) | simple_row(Int) | ribbon

// The simple rows on each side of a run through a tile.
data Ribbon { tile: Int, ran_south: Bool, east: u64, west: u64, up: u64, down: u64 }

// Pressure and sluices take turns with one survey, so that only one chart has to be kept up to
// date.
pub type Survey {
  // What has been found since the last `finish`. Whoever moves the water tells the routes.
  pub pools: Pools = Pools(),
  pub routes: Routes = Routes(),

  trail: Trail,
  chart: Chart,
  searched: Int = 0,

  // These are about the pool that's being found, and are empty between searches.
  tasks: List<Task> = [],
  ribbons: List<Ribbon> = [],
}

pub fn Survey.new(layout: Layout) -> Survey {
  Survey { trail: Trail(layout.tile_count), chart: Chart(layout) }
}

// Whether no cells are left over from the last time.
pub spec fn Survey.is_clear(self) -> Bool { @pools.is_clear() }

// The cells of the pools that have been found.
pub inline fn Survey.seen(self) -> read Seen { @trail.seen }

// Tells the gates and meters what has passed them, and forgets the pools. Returns how many rows
// those took to search.
pub fn Survey.finish(edit self, edit gauges: Gauges) -> Int {
  @routes.report(edit gauges)
  @start_again()
  replace(edit @searched, 0)
}

// Forgets every pool and zone, but not what they cost.
pub inline fn Survey.start_again(edit self) {
  @pools.clear()
  @routes.clear()
  @trail.seen.clear()
}

// Finds each pool that has a stirred cell, or is next to one, and lists them in order of rank.
pub simd fn Survey.find_pools(edit self, edit grid: Grid) {
  claim if (old @pools).is_placed(grid.layout) { @pools.is_placed(grid.layout) }

  @chart.update(edit grid)

  // A falling column is full cells on full cells, but pressure there would spray it in mid-air.
  for span in grid.free_falling {
    @chart.exclude(span.row)
    @trail.seen.add(span, grid.hollow_in(span.row))
  }

  for row in grid.stirred {
    // Any pool next to a row that's all in one pool is that pool.
    if not (@chart.is_simple(row) and @trail.seen.has_whole(row)) {
      @add_pools_around(grid, Span { row, lanes: grid.stirred_lanes(row) }, _ => {})
    }
  }

  @pools.sort_by_rank()
}

// Gets ready to find a few pools as the water now stands, with no cell counted as in free fall.
pub fn Survey.start_between_passes(edit self, edit grid: Grid) { @chart.exclude_changes(edit grid) }

// Finds each pool that has one of these cells, or is next to one, as `add_pools_in` does.
pub simd fn Survey.add_pools_around(
  edit self,
  grid: Grid,
  stirred: Span,
  visit_fitted: fn(Stretch),
) {
  claim if (old @pools).is_placed(grid.layout) { @pools.is_placed(grid.layout) }

  (row, lanes) = (stirred.row, stirred.lanes & grid.hollow_in(stirred.row))
  exits = Faces.all(lanes).without(grid.fittings.shut(row))
  beside = (exits.east <<% 1) | (exits.west >> 1)
  @add_pools_in(grid, Span { row, lanes: lanes | beside }, visit_fitted)
  grid.layout.visit_other_rows(row, exits, next => @add_pools_in(grid, next, visit_fitted))
}

// Finds each pool that has a cell in this span, unless it has been found already. It calls
// `visit_fitted` with such a pool's own cells in each row that has fittings.
pub inline fn Survey.add_pools_in(edit self, grid: Grid, span: Span, visit_fitted: fn(Stretch)) {
  if span.lanes == 0 { return }
  wet = span.lanes & grid.water_in(span.row).wet()
  if wet == 0 { return }
  loop {
    unseen = wet & ~@trail.seen.lanes(span.row)
    if unseen == 0 { return }
    resting = unseen & grid.supported(span.row)
    if resting == 0 { return }
    @add_pool(grid, Place { row: span.row, lane: resting.trailing_zeros() }, visit_fitted)
  }
}

fn Survey.add_pool(edit self, grid: Grid, start: Place, visit_fitted: fn(Stretch)) {
  claim if (old @pools).is_placed(grid.layout) { @pools.is_placed(grid.layout) }

  @add_zone(grid, start)
  while @trail.next_entrance() is some(entrance) { @add_zone(grid, entrance) }
  @trail.visit_fitted((cells, zone) => visit_fitted(Stretch { cells, pool: @pools.count(), zone }))
  @trail.finish_pool(grid, edit @routes)
  @pools.finish_pool(grid)
}

// Finds as much of a pool as can be reached from `start` without passing a gate or a meter.
simd fn Survey.add_zone(edit self, grid: Grid, start: Place) {
  claim if (old @pools).is_placed(grid.layout) { @pools.is_placed(grid.layout) }

  @trail.start_zone(edit @routes)
  @reach(grid, start.span())
  while @tasks.pop() is some(task) {
    var row = 0
    match task {
      :piece(piece) => {
        @explore(grid, piece)
        continue
      }
      :simple_row(index) => row = index
      :ribbon => row = @next_in_ribbon(grid) else continue
    }

    @explore_simple(grid, row)
  }
}

// The span's cells have to be hollow and unseen.
inline fn Survey.reach(edit self, grid: Grid, span: Span) {
  if @chart.is_simple(span.row) { @reach_simple(span.row) } else { @reach_piece(grid, span) }
}

inline fn Survey.reach_piece(edit self, grid: Grid, span: Span) {
  @searched += 1
  @chart.catch_up(grid, span.row >> 6)
  @tasks.push(:piece(@trail.reach(grid, span.row, span.lanes)))
}

inline fn Survey.reach_simple(edit self, row: Int) {
  @searched += 1
  @chart.prefetch(row >> 6)
  @trail.seen.add_whole_rows(row >> 6, lane_bit(row & 63))
  @tasks.push(:simple_row(row))
}

// The rows of a tile that lead on, on each side, to a row that isn't wholly seen.
inline fn Survey.leads_in(self, layout: Layout, tile: Int) -> Faces {
  (across, layer) = (layout.x_stride >> 6, layout.y_stride >> 6)
  own = @trail.seen.whole_rows(tile)
  @chart.tile(tile).onward.without(Faces {
    east: @trail.seen.whole_rows(tile + across),
    west: @trail.seen.whole_rows(tile - across),
    up: @trail.seen.whole_rows(tile + layer),
    down: @trail.seen.whole_rows(tile - layer),
    south: (own >> 1) | (@trail.seen.whole_rows(tile + 1) <<% 63),
    north: (own <<% 1) | (@trail.seen.whole_rows(tile - 1) >> 63),
  })
}

// Explores a simple row, or else a whole run that starts with it.
inline fn Survey.explore_simple(edit self, grid: Grid, row: Int) {
  claim if (old @pools).is_placed(grid.layout) { @pools.is_placed(grid.layout) }

  (tile, bit) = (row >> 6, row & 63)
  leads = @leads_in(grid.layout, tile)
  if not has_lane(leads.any(), bit) { return @add_simple_patches(grid, row) }
  goes_south = has_lane(leads.south, bit)
  if goes_south != has_lane(leads.north, bit) and @run(grid, row, leads, goes_south) { return }

  @add_simple_patches(grid, row)
  layout = grid.layout
  if has_lane(leads.east, bit) { @go(grid, row + layout.x_stride, () => 1) }
  if has_lane(leads.west, bit) { @go(grid, row - layout.x_stride, () => lane_bit(63)) }

  if has_lane(leads.up, bit) {
    @go(grid, row + layout.y_stride, () => grid.water_in(row).full())
  }

  if has_lane(leads.down, bit) { @go(grid, row - layout.y_stride, () => grid.hollow_in(row)) }

  if has_lane(leads.south, bit) { @go(grid, row + 1, () => grid.hollow_in(row)) }
  if has_lane(leads.north, bit) { @go(grid, row - 1, () => grid.hollow_in(row)) }
}

// Goes into a row that isn't wholly seen, by a face that's open. If it's simple, the lanes don't
// matter.
inline fn Survey.go(edit self, grid: Grid, row: Int, lanes: fn() -> u64) {
  if @chart.is_simple(row) {
    @reach_simple(row)
  } else {
    entered = @trail.entrances(grid, Span { row, lanes: lanes() })
    if entered != 0 { @reach_piece(grid, Span { row, lanes: entered }) }
  }
}

// Explores rows along z from `row`, for as long as they lead only to simple rows, and stay in its
// tile. Returns false if even the first doesn't.
inline fn Survey.run(edit self, grid: Grid, row: Int, leads: Faces, goes_south: Bool) -> Bool {
  claim if (old @pools).is_placed(grid.layout) { @pools.is_placed(grid.layout) }

  (tile, bit) = (row >> 6, row & 63)
  (across, layer) = (grid.layout.x_stride >> 6, grid.layout.y_stride >> 6)
  rough = (leads.east & ~@chart.simple_rows(tile + across))
    | (leads.west & ~@chart.simple_rows(tile - across))
    | (leads.up & ~@chart.simple_rows(tile + layer))
    | (leads.down & ~@chart.simple_rows(tile - layer))
  simple = @chart.simple_rows(tile)
  stops =
    rough | ~(if goes_south { leads.south & (simple >> 1) } else { leads.north & (simple <<% 1) })
  if has_lane(stops, bit) { return false }

  // The run is from `bit` up to `end`, which is reached but not explored.
  end = if goes_south {
    (stops & (all_lanes <<% bit)).trailing_zeros()
  } else {
    (stops & (lane_bit(bit) - 1)).bit_width() - 1
  }

  between = lane_bit(max(bit, end)) - lane_bit(min(bit, end))
  rows = if goes_south { between } else { between << 1 }
  var shallow = rows & ~@chart.tile(tile).inner
  while shallow != 0 {
    next = if goes_south { shallow.trailing_zeros() } else { shallow.bit_width() - 1 }
    shallow ^= lane_bit(next)
    @add_simple_patches(grid, tile * 64 + next)
  }

  @chart.prefetch(if goes_south { tile + 1 } else { tile - 1 })
  sides = leads.only(rows)
  @trail.seen.add_whole_rows(tile, rows | lane_bit(end))
  @searched += rows.count_ones()
  if (sides.east | sides.west | sides.up | sides.down) != 0 {
    for (side, claimed) in [
      (tile + across, sides.east),
      (tile - across, sides.west),
      (tile + layer, sides.up),
      (tile - layer, sides.down),
    ] {
      @trail.seen.add_whole_rows(side, claimed)
      if claimed != 0 { @chart.prefetch(side) }
      @searched += claimed.count_ones()
    }

    @ribbons.push(Ribbon {
      tile,
      ran_south: goes_south,
      east: sides.east,
      west: sides.west,
      up: sides.up,
      down: sides.down,
    })

    @tasks.push(:ribbon)
  }

  @tasks.push(:simple_row(tile * 64 + end))
  true
}

// Explores the newest ribbon's rows, from the last that was reached, up to one that leads further.
// Returns that one, and leaves the rest as a task.
inline fn Survey.next_in_ribbon(edit self, grid: Grid) -> Int? {
  claim if (old @pools).is_placed(grid.layout) { @pools.is_placed(grid.layout) }

  ribbon = @ribbons.pop() else panic("each of these tasks has a ribbon")
  (across, layer) = (grid.layout.x_stride >> 6, grid.layout.y_stride >> 6)
  tiles = [ribbon.tile - layer, ribbon.tile + layer, ribbon.tile - across, ribbon.tile + across]
  var rows = [ribbon.down, ribbon.up, ribbon.west, ribbon.east], leading = [u64(0); 4]
  for side in 0..4 {
    if rows[side] == 0 { continue }
    leading[side] = @leads_in(grid.layout, tiles[side]).any()
    rows[side] &= leading[side] | ~@chart.tile(tiles[side]).inner
  }

  loop {
    left = rows[0] | rows[1] | rows[2] | rows[3]
    if left == 0 { return none }
    bit = if ribbon.ran_south { left.bit_width() - 1 } else { left.trailing_zeros() }
    for side in 0..4 {
      if not has_lane(rows[side], bit) { continue }
      rows[side] ^= lane_bit(bit)
      row = tiles[side] * 64 + bit
      if has_lane(leading[side], bit) {
        @ribbons.push(Ribbon { ..ribbon, down: rows[0], up: rows[1], west: rows[2], east: rows[3] })
        @tasks.push(:ribbon)
        return row
      }

      @add_simple_patches(grid, row)
    }
  }
}

// The chart usually says enough that the row itself needn't be read.
inline fn Survey.add_simple_patches(edit self, grid: Grid, row: Int) {
  claim if (old @pools).is_placed(grid.layout) { @pools.is_placed(grid.layout) }

  tile = @chart.tile(row >> 6)
  if has_lane(tile.inner, row & 63) { return }
  patch = patch_of(grid, row, @trail.zone, all_lanes)
  if has_lane(tile.bare, row & 63) {
    @pools.add_surface(patch)
  } else {
    @pools.add_surface(Patch { ..patch, lanes: ~grid.covered(row) })
  }

  if not grid.is_brimming(row) { @pools.add_opening(patch) }
}

// Records a piece's surfaces and openings, and goes on to the rows around it.
inline fn Survey.explore(edit self, grid: Grid, piece: Piece) {
  claim if (old @pools).is_placed(grid.layout) { @pools.is_placed(grid.layout) }

  @add_patches(grid, piece)
  if piece.members == 0 { return }
  exits = @trail.exits(grid, piece)
  grid.layout.visit_other_rows(piece.row, exits, span => {
    entered = @trail.entrances(grid, span)
    if entered != 0 { @reach(grid, Span { row: span.row, lanes: entered }) }
  })
}

inline fn Survey.add_patches(edit self, grid: Grid, piece: Piece) {
  claim if (old @pools).is_placed(grid.layout) { @pools.is_placed(grid.layout) }

  surface = piece.members & ~grid.covered(piece.row)
  opening = @trail.claim_openings(grid, piece)
  if (surface | opening) == 0 { return }
  patch = patch_of(grid, piece.row, @trail.zone, surface)
  if surface != 0 { @pools.add_surface(patch) }
  if opening != 0 { @pools.add_opening(Patch { ..patch, lanes: opening }) }
}
