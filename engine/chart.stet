// Marks the rows that a search can treat as single points, so that it can take 64 of them at once.
//
// A row is simple if its hollow cells are one unbroken run of resting water, and it has no
// fittings. A search that enters any of those cells reaches all of them. Most of a lake is like
// that.
import ./depths { has_lane, lane_bit, set_bit, visit_bits }
import ./grid { Grid }
import ./layout { Faces, Layout, Span }

// Each of these has a bit for each of a tile's rows, and is only right for those that are simple.
pub data Tile {
  // The rows that are all full and under water, and those that have no cell like that.
  inner: u64 = 0,
  bare: u64 = 0,

  // The rows that have an open face on each side.
  passages: Faces = Faces {},
}

// `mapped` has the rows whose passages are right, and `outdated` those that need another look.
data Upkeep { mapped: u64 = 0, outdated: u64 = 0 }

pub type Chart {
  simple: List<u64>,
  tiles: List<Tile>,
  upkeep: List<Upkeep>,
  outdated: List<Int> = [],
}

pub fn Chart.new(layout: Layout) -> Chart {
  Chart {
    simple: List.filled(layout.tile_count, u64(0)),
    tiles: List.filled(layout.tile_count, Tile {}),
    upkeep: List.filled(layout.tile_count, Upkeep {}),
  }
}

pub inline fn Chart.tile(self, index: Int) -> read Tile { @tiles[index] }

pub inline fn Chart.prefetch(self, tile: Int) { @tiles.prefetch(tile) }

pub inline fn Chart.simple_rows(self, tile: Int) -> u64 { @simple[tile] }

pub inline fn Chart.is_simple(self, row: Int) -> Bool { has_lane(@simple[row >> 6], row & 63) }

// Catches up with the grid, given the cells that have been disturbed since the last call.
pub simd fn Chart.update(edit self, edit grid: Grid, stirred: [Span]) {
  // Where the neighbors of a tile's rows aren't a tile too, no row counts as simple.
  if not grid.layout.is_tiled() { return }
  grid.shapes.take_changed((tile, rows) => {
    @upkeep[tile].mapped &= ~rows
    @outdate(tile, rows)
  })

  for span in stirred { @outdate(span.row >> 6, lane_bit(span.row & 63)) }

  // Whether a row rests depends on the one below, and whether it's covered on the one above.
  layer = grid.layout.y_stride >> 6
  changed = @outdated.map(tile => (tile, @upkeep[tile].outdated))
  for (tile, rows) in changed {
    @outdate(tile - layer, rows)
    @outdate(tile + layer, rows)
  }

  for at in 0..@outdated.size { @update_tile(grid, @outdated[at]) }
  @outdated.clear()
}

// Makes a row count as not simple, until it's next disturbed.
pub inline fn Chart.exclude(edit self, row: Int) { @simple[row >> 6] &= ~lane_bit(row & 63) }

inline fn Chart.outdate(edit self, tile: Int, rows: u64) {
  if @upkeep[tile].outdated == 0 { @outdated.push(tile) }
  @upkeep[tile].outdated |= rows
}

inline fn Chart.update_tile(edit self, grid: Grid, index: Int) {
  edit upkeep = @upkeep[index]
  rows = replace(edit upkeep.outdated, 0)
  var simple: u64 = 0, inner: u64 = 0, bare: u64 = 0
  visit_bits(rows & ~grid.fittings.rows_in(index), bit => {
    row = index * 64 + bit
    hollow = grid.hollow_in(row)
    run_starts = hollow & ~(hollow <<% 1)
    if run_starts.is_power_of_two() and grid.resting(row) == hollow {
      simple |= lane_bit(bit)
      covered = grid.covered(row)
      inner |= u64(covered == hollow) << bit
      bare |= u64(covered == 0) << bit
    }
  })

  @simple[index] = (@simple[index] & ~rows) | simple
  if simple == 0 { return }
  edit tile = @tiles[index]
  tile.bare = (tile.bare & ~rows) | bare
  tile.inner = (tile.inner & ~rows) | inner
  visit_bits(simple & ~upkeep.mapped, bit => {
    open = grid.open_faces(index * 64 + bit)
    edit passages = tile.passages
    set_bit(edit passages.east, bit, (open.east >> 63) != 0)
    set_bit(edit passages.west, bit, (open.west & 1) != 0)
    set_bit(edit passages.up, bit, open.up != 0)
    set_bit(edit passages.down, bit, open.down != 0)
    set_bit(edit passages.south, bit, open.south != 0)
    set_bit(edit passages.north, bit, open.north != 0)
  })

  upkeep.mapped |= simple
}
