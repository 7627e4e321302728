// The cells that a search mustn't enter again. A row that's wholly seen needs only one bit. The
// lanes of the others are kept in a page for their tile.
import ../cells/depths { all_lanes, has_lane, lane_bit, visit_bits }
import ../cells/layout { Span }

// Some rows of one tile.
pub data TileRows { tile: Int, rows: u64 }

// Every tile that has no page of its own shares this one, so that reading takes no branch.
const blank_page = 0

pub type Seen {
  // For each tile, a bit for each row whose hollow cells have all been seen.
  whole: List<u64>,

  page_of: List<u32>,
  pages: List<[u64; 64]> = [[0; 64]],

  // For each page that's in use, its tile and the rows that have been set. The rest are 0.
  owners: List<TileRows> = [TileRows { tile: 0, rows: 0 }],

  // The tiles that have a whole row, though it may leave out those that have a page.
  whole_tiles: List<Int> = [],
}

pub fn Seen.new(tile_count: Size) -> Seen {
  Seen { whole: List.filled(tile_count, u64(0)), page_of: List.filled(tile_count, u32(blank_page)) }
}

pub inline fn Seen.whole_rows(self, tile: Int) -> u64 { @whole[tile] }

pub inline fn Seen.has_whole(self, row: Int) -> Bool { has_lane(@whole[row >> 6], row & 63) }

// The lanes of a row that have been seen. It may include blocks.
pub inline fn Seen.lanes(self, row: Int) -> u64 {
  @pages[@page_of[row >> 6]][row & 63] | (u64(@has_whole(row)) * all_lanes)
}

pub inline fn Seen.add_whole_rows(edit self, tile: Int, rows: u64) {
  before = @whole[tile]
  @whole[tile] = before | rows
  if before == 0 and rows != 0 { @whole_tiles.push(tile) }
}

// `hollow` has the row's lanes that aren't blocks.
pub inline fn Seen.add(edit self, span: Span, hollow: u64) {
  (tile, bit) = (span.row >> 6, span.row & 63)
  if @page_of[tile] == blank_page { @add_page(tile) }
  page = @page_of[tile]
  lanes = @pages[page][bit] | span.lanes
  @pages[page][bit] = lanes
  @owners[page].rows |= lane_bit(bit)
  @whole[tile] |= u64(lanes == hollow) << bit
}

inline fn Seen.add_page(edit self, tile: Int) {
  @page_of[tile] = u32(@owners.size)
  @owners.push(TileRows { tile, rows: 0 })
  if @pages.size < @owners.size { @pages.push([0; 64]) }
}

// Forgets some lanes that were given to `add`.
pub inline fn Seen.forget(edit self, span: Span) {
  @whole[span.row >> 6] &= ~lane_bit(span.row & 63)
  @pages[@page_of[span.row >> 6]][span.row & 63] &= ~span.lanes
}

// Calls `visit` with each tile that has a seen cell, and with a bit for each row that may. A tile
// can come up more than once.
pub inline fn Seen.visit_tiles(self, visit: fn(Int, u64)) {
  for tile in @whole_tiles { visit(tile, @whole[tile]) }
  for owner in @owners[1..] { visit(owner.tile, owner.rows | @whole[owner.tile]) }
}

// A compact copy of what was seen. `lanes` has an item for each partial row, in order.
pub data Snapshot {
  whole: List<TileRows> = [],
  partial: List<TileRows> = [],
  lanes: List<u64> = [],
}

// Returns what has been seen, and forgets it.
pub fn Seen.take_snapshot(edit self) -> Snapshot {
  var snapshot = Snapshot {}
  for page, owner in @owners {
    rows = owner.rows & ~@whole[owner.tile]
    if rows != 0 { snapshot.partial.push(TileRows { tile: owner.tile, rows }) }
    visit_bits(rows, bit => snapshot.lanes.push(@pages[page][bit]))
  }

  for tile in @whole_tiles + @owners.map(owner => owner.tile) {
    rows = replace(edit @whole[tile], 0)
    if rows != 0 { snapshot.whole.push(TileRows { tile, rows }) }
  }

  @clear()
  snapshot
}

// Nothing may have been seen yet.
pub inline fn Seen.restore(edit self, snapshot: Snapshot) {
  for part in snapshot.whole {
    @whole[part.tile] = part.rows
    @whole_tiles.push(part.tile)
  }

  var next = 0
  for part in snapshot.partial {
    @add_page(part.tile)
    page = @page_of[part.tile]
    @owners[page].rows = part.rows
    visit_bits(part.rows, bit => {
      @pages[page][bit] = snapshot.lanes[next]
      next += 1
    })
  }
}

pub simd fn Seen.clear(edit self) {
  for tile in @whole_tiles { @whole[tile] = 0 }
  for page, owner in @owners {
    (@whole[owner.tile], @page_of[owner.tile]) = (0, blank_page)
    visit_bits(owner.rows, bit => { @pages[page][bit] = 0 })
  }

  @whole_tiles.clear()
  @owners.truncate(1)
}
