// The rows that a step has to visit. One that's woken is visited for the rest of that step, and all
// of the next. They're visited in order, without reading through the world's quiet stretches.
import ./depths { all_lanes, has_lane, lane_bit, visit_bits }

// A bit for each of a tile's rows. `earlier` has those that were woken before this step began, and
// `later` those since. The rows `at_edge` were woken for their first or last lane.
data Tile { earlier: u64 = 0, later: u64 = 0, earlier_at_edge: u64 = 0, later_at_edge: u64 = 0 }

// `summary` has a bit for each tile that has an awake row.
pub type Awake { tiles: List<Tile>, summary: List<u64>, pub readonly has_later: Bool = false }

const edge_lanes: u64 = 0x8000_0000_0000_0001

pub fn Awake.new(tile_count: Size) -> Awake {
  Awake {
    tiles: List.filled(tile_count, Tile {}),
    summary: List.filled((tile_count >> 6) + 1, u64(0)),
  }
}

pub inline fn Awake.wake(edit self, row: Int, lanes: u64) {
  edit tile = @tiles[row >> 6]
  tile.later |= lane_bit(row & 63)
  tile.later_at_edge |= u64((lanes & edge_lanes) != 0) << (row & 63)
  @summary[row >> 12] |= lane_bit((row >> 6) & 63)
  @has_later = true
}

pub inline fn Awake.rows_in(self, tile: Int) -> u64 { @tiles[tile].earlier | @tiles[tile].later }

pub inline fn Awake.has(self, row: Int) -> Bool { has_lane(@rows_in(row >> 6), row & 63) }

pub inline fn Awake.edge_rows_in(self, tile: Int) -> u64 {
  @tiles[tile].earlier_at_edge | @tiles[tile].later_at_edge
}

// Counts an awake row as woken at its edge, for this step only.
pub inline fn Awake.add_edge(edit self, row: Int) {
  @tiles[row >> 6].earlier_at_edge |= lane_bit(row & 63)
}

// The first tile in `from..end` that has an awake row.
pub inline fn Awake.first_tile_in(self, from: Int, end: Int) -> Int? {
  var later = all_lanes <<% (from & 63)
  for group in (from >> 6)..=(end >> 6) {
    used = @summary[group] & later
    if used != 0 {
      tile = group * 64 + used.trailing_zeros()
      return if tile < end { tile } else { none }
    }

    later = all_lanes
  }

  none
}

pub simd fn Awake.start_step(edit self) {
  for group, edit used in @summary {
    var kept: u64 = 0
    visit_bits(used, bit => {
      edit tile = @tiles[group * 64 + bit]
      tile = Tile { earlier: tile.later, earlier_at_edge: tile.later_at_edge }
      kept |= u64(tile.earlier != 0) << bit
    })

    used = kept
  }

  @has_later = false
}
