// The cells that a search mustn't enter again. A row that's wholly seen takes one bit, and only the
// others take a set of lanes.
import ./depths { all_lanes, has_lane, lane_bit, visit_bits }
import ./layout { Span }

// `whole` has a bit for each row whose hollow cells have all been seen. Each row in `listed` has
// its lanes in the tile's page, which starts at `page` and may have old lanes for the other rows.
data Tile { whole: u64 = 0, listed: u64 = 0, page: Size = 0, is_used: Bool = false }

pub type Seen {
  tiles: List<Tile>,
  used: List<Int> = [],
  pages: List<u64> = [],
  pages_end: Size = 0,
}

pub fn Seen.new(tile_count: Size) -> Seen { Seen { tiles: List.filled(tile_count, Tile {}) } }

pub inline fn Seen.whole_rows(self, tile: Int) -> u64 { @tiles[tile].whole }

pub inline fn Seen.has_whole(self, row: Int) -> Bool { has_lane(@whole_rows(row >> 6), row & 63) }

// The lanes of a row that have been seen. It may include blocks.
pub inline fn Seen.lanes(self, row: Int) -> u64 {
  tile = @tiles[row >> 6]
  if has_lane(tile.whole, row & 63) { return all_lanes }
  if has_lane(tile.listed, row & 63) { @pages[tile.page + (row & 63)] } else { 0 }
}

pub inline fn Seen.add_whole_rows(edit self, index: Int, rows: u64) {
  edit tile = @tiles[index]
  tile.whole |= rows
  if not tile.is_used {
    tile.is_used = true
    @used.push(index)
  }
}

// Sets the lanes of a row that have been seen, of those that are `hollow`.
pub inline fn Seen.set(edit self, row: Int, lanes: u64, hollow: u64) {
  @add_whole_rows(row >> 6, u64(lanes == hollow) << (row & 63))
  if @tiles[row >> 6].listed == 0 {
    @tiles[row >> 6].page = @pages_end
    @add_page()
  }

  edit tile = @tiles[row >> 6]
  tile.listed |= lane_bit(row & 63)
  @pages[tile.page + (row & 63)] = lanes
}

pub fn Seen.add(edit self, span: Span, hollow: u64) {
  @set(span.row, @lanes(span.row) | span.lanes, hollow)
}

// Forgets some lanes of a row that was given to `set`.
pub inline fn Seen.forget(edit self, span: Span) {
  edit tile = @tiles[span.row >> 6]
  tile.whole &= ~lane_bit(span.row & 63)
  @pages[tile.page + (span.row & 63)] &= ~span.lanes
}

// Calls `visit` with each tile that has a seen cell, and with a bit for each row that may.
pub inline fn Seen.visit_tiles(self, visit: fn(Int, u64)) {
  for index in @used { visit(index, @tiles[index].whole | @tiles[index].listed) }
}

pub data TileRows { tile: Int, whole: u64, partial: u64 }

// A compact copy of what was seen. `lanes` has an item for each partial row, in order.
pub data Snapshot { tiles: List<TileRows> = [], lanes: List<u64> = [] }

pub fn Seen.snapshot(self) -> Snapshot {
  var lanes = List<u64>()
  tiles = @used.map(index => {
    tile = @tiles[index]
    partial = tile.listed & ~tile.whole
    visit_bits(partial, bit => lanes.push(@pages[tile.page + bit]))
    TileRows { tile: index, whole: tile.whole, partial }
  })

  Snapshot { tiles, lanes }
}

// Nothing may have been seen yet.
pub inline fn Seen.restore(edit self, snapshot: Snapshot) {
  var next = 0
  for rows in snapshot.tiles {
    page = @pages_end
    @tiles[rows.tile] = Tile { whole: rows.whole, listed: rows.partial, page, is_used: true }
    @used.push(rows.tile)
    if rows.partial == 0 { continue }
    @add_page()
    visit_bits(rows.partial, bit => {
      @pages[page + bit] = snapshot.lanes[next]
      next += 1
    })
  }
}

inline fn Seen.add_page(edit self) {
  @pages_end += 64
  if @pages.size < @pages_end { @pages.grow_by(64, 0) }
}

pub fn Seen.clear(edit self) {
  for index in @used { @tiles[index] = Tile {} }
  @used.clear()
  @pages_end = 0
}
