// Keeps track of the rows whose blocks, fittings or faces have changed, for what depends on those.
import ../cells/depths { has_lane, lane_bit }

// A bit for each of a tile's rows that has changed since the last pressure pass, and for each that
// a shortcut depends on.
data Tile { changed: u64 = 0, watched: u64 = 0 }

pub type Shapes {
  tiles: List<Tile>,
  changed_tiles: List<Int> = [],

  // This goes up whenever a watched row changes, and each tile has what it was the last time.
  pub readonly version: Int = 0,
  tile_versions: List<Int>,
}

pub fn Shapes.new(tile_count: Size) -> Shapes {
  Shapes { tiles: List.filled(tile_count, Tile {}), tile_versions: List.filled(tile_count, 0) }
}

pub fn Shapes.note_change(edit self, row: Int) {
  edit tile = @tiles[row >> 6]
  if tile.changed == 0 { @changed_tiles.push(row >> 6) }
  tile.changed |= lane_bit(row & 63)
  if has_lane(tile.watched, row & 63) {
    tile.watched = 0
    @version += 1
    @tile_versions[row >> 6] = @version
  }
}

// Calls `visit` with each tile's rows that have changed since the last call.
pub inline fn Shapes.take_changed(edit self, visit: fn(Int, u64)) {
  for tile in @changed_tiles { visit(tile, replace(edit @tiles[tile].changed, 0)) }
  @changed_tiles.clear()
}

pub inline fn Shapes.watch(edit self, tile: Int, rows: u64) { @tiles[tile].watched |= rows }

// Whether the rows of a tile that were being watched at this version are still as they were.
pub inline fn Shapes.is_unchanged(self, tile: Int, version: Int) -> Bool {
  @tile_versions[tile] <= version
}
