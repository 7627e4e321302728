// The rows that a step has to visit. One that's woken is visited for the rest of that step, and all
// of the next. They're visited in order, without reading through the world's quiet stretches.
import ../cells/depths { Lane, all_lanes, has_lane, lane_bit, take_lowest }

// A bit for each of a tile's rows. `earlier` has those that were woken before this step began, and
// `later` those since. The rows `at_edge` were woken for their first or last lane.
data Tile { earlier: u64 = 0, later: u64 = 0, earlier_at_edge: u64 = 0, later_at_edge: u64 = 0 }

// `summary` has a bit for each tile that has an awake row.
pub type Awake { tiles: List<Tile>, summary: List<u64>, pub readonly has_later: Bool = false }
  claim @summary.size == (@tiles.size >> 6) + 1
  claim every at in 0..@tiles.size {
    (@tiles[at].earlier | @tiles[at].later) == 0 or has_lane(@summary[at >> 6], at & 63)
  }
  claim @has_later or every at in 0..@tiles.size { @tiles[at].later == 0 }

spec fn Awake.tile_of(self, row: Int) -> Tile { @tiles.get(row >> 6) else Tile {} }

// Whether this step visits a row, and whether it visits the seams at its ends too.
pub spec fn Awake.visits(self, row: Int) -> Bool {
  has_lane(@tile_of(row).earlier | @tile_of(row).later, row & 63)
}

pub spec fn Awake.visits_ends(self, row: Int) -> Bool {
  @visits(row) and has_lane(@tile_of(row).earlier_at_edge | @tile_of(row).later_at_edge, row & 63)
}

// Whether the next step will look at all the faces of a cell.
pub spec fn Awake.watches(self, row: Int, lane: Lane) -> Bool {
  opaque

  claim if result { 0 <= row < @tiles.size * 64 }

  has_lane(@tile_of(row).later, row & 63)
    and (0 < lane < 63 or has_lane(@tile_of(row).later_at_edge, row & 63))
}

pub spec fn Awake.watches_all(self, row: Int, lanes: u64) -> Bool {
  every lane in 0..64 { not has_lane(lanes, lane) or @watches(row, lane) }
}

// Whether nothing has gone to sleep.
pub spec fn Awake.includes(self, before: Awake) -> Bool {
  every row in 0..before.tiles.size * 64 {
    (@visits(row) or not before.visits(row))
      and (@visits_ends(row) or not before.visits_ends(row))
      and every lane in 0..64 { @watches(row, lane) or not before.watches(row, lane) }
  }
}

const edge_lanes: u64 = 0x8000_0000_0000_0001

pub fn Awake.new(tile_count: Size) -> Awake {
  Awake {
    tiles: List.filled(tile_count, Tile {}),
    summary: List.filled((tile_count >> 6) + 1, u64(0)),
  }
}

pub inline fn Awake.wake(edit self, row: Int, lanes: u64) {
  claim @includes(old self), @watches_all(row, lanes)
  claim every lane in 1..63 { @watches(row, lane) }

  edit tile = @tiles[row >> 6]
  tile.later |= lane_bit(row & 63)
  tile.later_at_edge |= u64((lanes & edge_lanes) != 0) << (row & 63)
  @summary[row >> 12] |= lane_bit((row >> 6) & 63)
  @has_later = true
}

pub inline fn Awake.rows_in(self, tile: Int) -> u64 { @tiles[tile].earlier | @tiles[tile].later }

pub inline fn Awake.has(self, row: Int) -> Bool { has_lane(@rows_in(row >> 6), row & 63) }

pub inline fn Awake.edge_rows_in(self, tile: Int) -> u64 {
  @tiles[tile].earlier_at_edge | @tiles[tile].later_at_edge
}

// Counts an awake row as woken at its edge, for this step only.
pub inline fn Awake.add_edge(edit self, row: Int) {
  claim @includes(old self), @visits_ends(row) == (old self).visits(row)

  @tiles[row >> 6].earlier_at_edge |= lane_bit(row & 63)
}

// The first tile in `from..end` that has an awake row.
pub inline fn Awake.first_tile_in(self, from: Int, end: Int) -> Int? {
  claim if result is some(tile) { from <= tile < end }
  claim every row in from * 64..(result else end) * 64 { not @visits(row) }

  var later = all_lanes <<% (from & 63)
  for group in (from >> 6)..(end >> 6) + 1 {
    invariant later == if group == (from >> 6) { all_lanes <<% (from & 63) } else { all_lanes }

    used = @summary[group] & later
    if used != 0 {
      tile = group * 64 + used.trailing_zeros()

      return if tile < end { tile } else { none }
    }

    later = all_lanes
  }

  none
}

pub inline fn Awake.first_row_from(self, from: Int) -> Int? {
  claim if result is some(first) { from <= first }
  claim every row in from..(result else Int.max_value()) { not @visits(row) }

  if (from >> 6) >= @tiles.size { return none }
  rows = @rows_in(from >> 6) & (all_lanes <<% (from & 63))
  if rows != 0 { return (from >> 6) * 64 + rows.trailing_zeros() }
  tile = try @first_tile_in((from >> 6) + 1, @tiles.size)
  tile * 64 + @rows_in(tile).trailing_zeros()
}

// Whether this step visits all that was watched before it.
pub spec fn Awake.follows(self, before: Awake) -> Bool {
  every row in 0..before.tiles.size * 64 {
    every lane in 0..64 {
      not before.watches(row, lane) or (@visits(row) and (0 < lane < 63 or @visits_ends(row)))
    }
  }
}

pub simd fn Awake.start_step(edit self) {
  claim @follows(old self)

  for group in 0..@summary.size {
    invariant every at in 0..@tiles.size {
      if (at >> 6) < group {
        has_turned((old @tiles)[at], @tiles[at], has_lane(@summary[at >> 6], at & 63))
      } else {
        @tiles[at] == (old @tiles)[at]
      }
    }

    @summary[group] = turn_group(edit @tiles, group, @summary[group])
  }

  @has_later = false
}

// Starts a step for the `used` tiles of a group of 64, and returns those that are still awake.
inline fn turn_group(edit tiles: [Tile], group: Int, used: u64) -> u64 {
  claim every at in 0..tiles.size {
    if (at >> 6) == group and has_lane(used, at & 63) {
      has_turned((old tiles)[at], tiles[at], has_lane(result, at & 63))
    } else {
      tiles[at] == (old tiles)[at]
    }
  }

  var kept: u64 = 0, rest = used
  while take_lowest(edit rest) is some(bit) {
    invariant (rest & ~used) == 0
    invariant every at in 0..tiles.size {
      if (at >> 6) == group and has_lane(used, at & 63) and not has_lane(rest, at & 63) {
        has_turned((old tiles)[at], tiles[at], has_lane(kept, at & 63))
      } else {
        tiles[at] == (old tiles)[at]
      }
    }

    edit tile = tiles[group * 64 + bit]
    tile = Tile { earlier: tile.later, earlier_at_edge: tile.later_at_edge }
    kept |= u64(tile.earlier != 0) << bit
  }

  kept
}

spec fn has_turned(before: Tile, after: Tile, is_listed: Bool) -> Bool {
  after.later == 0
    and after.earlier == before.later
    and (after.earlier == 0 or (is_listed and after.earlier_at_edge == before.later_at_edge))
}
