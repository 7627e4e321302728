// The cells that a search mustn't enter again. A row that's wholly seen takes one bit, and only the
// others take a set of lanes.
import ./depths { all_lanes, has_lane, lane_bit, visit_bits }
import ./layout { Span }

// A bit for each of a tile's rows whose lanes are in its page. The page's other items are left
// over.
data Listing { rows: u64 = 0, page: Size = 0 }

pub type Seen {
  // For each tile, a bit for each row whose hollow cells have all been seen.
  whole: List<u64>,

  listings: List<Listing>,
  pages: List<[u64; 64]> = [],

  // The tiles that have had a whole row, and those that have a page, in the order of their pages.
  whole_tiles: List<Int> = [],
  listed_tiles: List<Int> = [],
}

pub fn Seen.new(tile_count: Size) -> Seen {
  Seen { whole: List.filled(tile_count, u64(0)), listings: List.filled(tile_count, Listing {}) }
}

pub inline fn Seen.whole_rows(self, tile: Int) -> u64 { @whole[tile] }

pub inline fn Seen.has_whole(self, row: Int) -> Bool { has_lane(@whole[row >> 6], row & 63) }

// The lanes of a row that have been seen. It may include blocks.
pub inline fn Seen.lanes(self, row: Int) -> u64 {
  if @has_whole(row) { all_lanes } else { @listed_lanes(row) }
}

// The same, for a row that isn't whole.
pub inline fn Seen.listed_lanes(self, row: Int) -> u64 {
  listing = @listings[row >> 6]
  if has_lane(listing.rows, row & 63) { @pages[listing.page][row & 63] } else { 0 }
}

pub inline fn Seen.add_whole_rows(edit self, tile: Int, rows: u64) {
  before = @whole[tile]
  @whole[tile] = before | rows
  if before == 0 and rows != 0 { @whole_tiles.push(tile) }
}

// Sets the lanes of a row that have been seen, of those that are `hollow`.
pub inline fn Seen.set(edit self, row: Int, lanes: u64, hollow: u64) {
  if lanes == hollow { @add_whole_rows(row >> 6, lane_bit(row & 63)) }
  if @listings[row >> 6].rows == 0 { @add_page(row >> 6) }
  edit listing = @listings[row >> 6]
  listing.rows |= lane_bit(row & 63)
  @pages[listing.page][row & 63] = lanes
}

pub fn Seen.add(edit self, span: Span, hollow: u64) {
  @set(span.row, @lanes(span.row) | span.lanes, hollow)
}

// Forgets some lanes of a row that was given to `set`.
pub inline fn Seen.forget(edit self, span: Span) {
  @whole[span.row >> 6] &= ~lane_bit(span.row & 63)
  @pages[@listings[span.row >> 6].page][span.row & 63] &= ~span.lanes
}

// Calls `visit` with each tile that has a seen cell, and with a bit for each row that may. A tile
// can come up more than once.
pub inline fn Seen.visit_tiles(self, visit: fn(Int, u64)) {
  for tile in @whole_tiles { visit(tile, @whole[tile]) }
  for tile in @listed_tiles { visit(tile, @listings[tile].rows) }
}

pub data TileRows { tile: Int, rows: u64 }

// A compact copy of what was seen. `lanes` has an item for each partial row, in order.
pub data Snapshot {
  whole: List<TileRows> = [],
  partial: List<TileRows> = [],
  lanes: List<u64> = [],
}

pub fn Seen.snapshot(self) -> Snapshot {
  var snapshot = Snapshot { whole: @whole_tiles.map(tile => TileRows { tile, rows: @whole[tile] }) }
  for page, tile in @listed_tiles {
    rows = @listings[tile].rows & ~@whole[tile]
    if rows != 0 { snapshot.partial.push(TileRows { tile, rows }) }
    visit_bits(rows, bit => snapshot.lanes.push(@pages[page][bit]))
  }

  snapshot
}

// Nothing may have been seen yet.
pub inline fn Seen.restore(edit self, snapshot: Snapshot) {
  for part in snapshot.whole {
    @whole[part.tile] = part.rows
    @whole_tiles.push(part.tile)
  }

  var next = 0
  for part in snapshot.partial {
    @add_page(part.tile)
    @listings[part.tile].rows = part.rows
    edit page = @pages[@listings[part.tile].page]
    visit_bits(part.rows, bit => {
      page[bit] = snapshot.lanes[next]
      next += 1
    })
  }
}

fn Seen.add_page(edit self, tile: Int) {
  @listings[tile].page = @listed_tiles.size
  @listed_tiles.push(tile)
  if @pages.size < @listed_tiles.size { @pages.push([0; 64]) }
}

pub fn Seen.clear(edit self) {
  for tile in @whole_tiles { @whole[tile] = 0 }
  for tile in @listed_tiles { @listings[tile].rows = 0 }
  @whole_tiles.clear()
  @listed_tiles.clear()
}
