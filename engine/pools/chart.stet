// Marks the rows that a search can treat as single points, so that it can take 64 of them at once.
//
// A row is simple if its hollow cells are one unbroken run of resting water, and it has no
// fittings. A search that enters any of those cells reaches all of them. Most of a lake is like
// that.
import masks { bitmask_x64 }

import ../cells/depths { has_lane, lane_bit, visit_bits }
import ../cells/layout { Faces, Layout }
import ../grid/grid { Grid }

// Each of these has a bit for each of a tile's rows, and is only right for those that are simple.
pub data Tile {
  // The rows that are all full and under water, and those that have no cell like that.
  inner: u64 = 0,
  bare: u64 = 0,

  // The rows that a pool goes on from, on each side. Only a full cell leads up.
  onward: Faces = Faces {},
}

data Upkeep {
  // The rows that need another look, and whether the tile is in the chart's list of those.
  outdated: u64 = 0,
  is_listed: Bool = false,

  // Whether the tile's `onward` and the two sets below are right for its present shape.
  is_mapped: Bool = false,

  // The rows that are one run with no fittings, and those that have no block on top of any cell.
  one_run: u64 = 0,
  roofless: u64 = 0,
}

pub type Chart {
  simple: List<u64>,
  tiles: List<Tile>,
  upkeep: List<Upkeep>,
  outdated: List<Int> = [],
}

pub fn Chart.new(layout: Layout) -> Chart {
  Chart {
    simple: List.filled(layout.tile_count, u64(0)),
    tiles: List.filled(layout.tile_count, Tile {}),
    upkeep: List.filled(layout.tile_count, Upkeep {}),
  }
}

pub inline fn Chart.tile(self, index: Int) -> read Tile { @tiles[index] }

pub inline fn Chart.prefetch(self, tile: Int) { @tiles.prefetch(tile) }

pub inline fn Chart.simple_rows(self, tile: Int) -> u64 { @simple[tile] }

pub inline fn Chart.is_simple(self, row: Int) -> Bool { has_lane(@simple[row >> 6], row & 63) }

// Catches up with the grid. Call it at every pressure pass, straight after the water has flowed.
pub simd fn Chart.update(edit self, edit grid: Grid) {
  // Where the neighbors of a tile's rows aren't a tile too, no row counts as simple.
  if not grid.layout.is_tiled() { return }
  @outdate_changes(edit grid)
  for at in 0..@outdated.size {
    @upkeep[@outdated[at]].is_listed = false
    @update_tile(grid, @outdated[at])
  }

  @outdated.clear()
}

// Makes the chart safe for a search between passes, which mustn't pay for the rest of the world.
// Rows that may have changed count as not simple, until `catch_up` or the next pass comes to them.
pub fn Chart.exclude_changes(edit self, edit grid: Grid) {
  if not grid.layout.is_tiled() { return }
  @outdate_changes(edit grid)

  // Water that has lost its support hasn't fallen yet.
  layer = grid.layout.y_stride >> 6
  for tile in grid.stirred_tiles { @outdate(tile + layer, grid.stirred_rows(tile)) }
  for tile in @outdated { @simple[tile] &= ~@upkeep[tile].outdated }
}

// Brings one tile up to date. After `update`, there's nothing to do for any.
pub inline fn Chart.catch_up(edit self, grid: Grid, tile: Int) {
  if not @outdated.is_empty() and @upkeep[tile].outdated != 0 { @update_tile(grid, tile) }
}

inline fn Chart.outdate_changes(edit self, edit grid: Grid) {
  grid.shapes.take_changed((tile, rows) => {
    @upkeep[tile].is_mapped = false
    @outdate(tile, rows)
  })

  for tile in grid.stirred_tiles { @outdate(tile, grid.stirred_rows(tile)) }

  // Whether a row is covered depends on the one above. It also depends on the one below, but if it
  // had lost its support, its own water would have fallen in this step, and stirred it.
  layer = grid.layout.y_stride >> 6
  for tile in grid.stirred_tiles { @outdate(tile - layer, grid.stirred_rows(tile)) }
}

// Makes a row count as not simple, until it's next disturbed.
pub inline fn Chart.exclude(edit self, row: Int) { @simple[row >> 6] &= ~lane_bit(row & 63) }

inline fn Chart.outdate(edit self, tile: Int, rows: u64) {
  if not replace(edit @upkeep[tile].is_listed, true) { @outdated.push(tile) }
  @upkeep[tile].outdated |= rows
}

simd fn Chart.update_tile(edit self, grid: Grid, index: Int) {
  rows = replace(edit @upkeep[index].outdated, 0)
  if not grid.has_been_wet(index) { return }
  if not @upkeep[index].is_mapped { @map_tile(grid, index) }
  upkeep = @upkeep[index]
  layer = grid.layout.y_stride >> 6

  // These are deep under water, and needn't be read.
  deep = rows
    & upkeep.one_run
    & upkeep.roofless
    & grid.brimming_rows(index)
    & grid.brimming_rows(index - layer)
    & grid.brimming_rows(index + layer)
  var simple = deep, inner = deep, bare: u64 = 0, rising = deep
  visit_bits(rows & upkeep.one_run & ~deep, bit => {
    row = index * 64 + bit
    hollow = grid.hollow_in(row)
    if grid.water_in(row).wet() == hollow and (hollow & ~grid.supported(row)) == 0 {
      simple |= lane_bit(bit)
      covered = grid.covered(row)
      inner |= u64(covered == hollow) << bit
      rising |= u64((grid.water_in(row).full() & grid.hollow_in(row + grid.layout.y_stride)) != 0)
        << bit
      bare |= u64(covered == 0) << bit
    }
  })

  @simple[index] = (@simple[index] & ~rows) | simple
  if simple == 0 { return }
  edit tile = @tiles[index]
  tile.onward.up = (tile.onward.up & ~rows) | rising
  tile.bare = (tile.bare & ~rows) | bare
  tile.inner = (tile.inner & ~rows) | inner
}

simd fn Chart.map_tile(edit self, grid: Grid, index: Int) {
  (first, x_stride, y_stride) = (index * 64, grid.layout.x_stride, grid.layout.y_stride)
  own = grid.hollow_from(first)
  (east, west) = (grid.hollow_from(first + x_stride), grid.hollow_from(first - x_stride))
  (up, down) = (grid.hollow_from(first + y_stride), grid.hollow_from(first - y_stride))
  (south, north) = (grid.hollow_from(first + 1), grid.hollow_from(first - 1))
  @tiles[index].onward = Faces {
    east: bitmask_x64(row => ((own[row] >> 63) & east[row]) != 0),
    west: bitmask_x64(row => (own[row] & (west[row] >> 63)) != 0),
    up: @tiles[index].onward.up,
    down: bitmask_x64(row => (own[row] & down[row]) != 0),
    south: bitmask_x64(row => (own[row] & south[row]) != 0),
    north: bitmask_x64(row => (own[row] & north[row]) != 0),
  }

  edit upkeep = @upkeep[index]
  upkeep.is_mapped = true
  upkeep.roofless = bitmask_x64(row => (own[row] & ~up[row]) == 0)
  upkeep.one_run = bitmask_x64(row => (own[row] & ~(own[row] <<% 1)).is_power_of_two())
    & ~grid.fittings.rows_in(index)
}
