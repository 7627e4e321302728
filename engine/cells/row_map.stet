// Values for a few of the world's rows. One bit says whether a row has one, and nothing is hashed.
import ./depths { Lane, has_lane, lane_bit }

// For each tile, a bit for each row that has a value, and those values in order.
pub type RowMap<Value: Owned> { rows: List<u64>, values: List<List<Value>> }

pub fn RowMap.new(tile_count: Size) -> RowMap<Value> {
  RowMap {
    rows: List.filled(tile_count, u64(0)),
    values: List.filled_by(tile_count, _ => List<Value>()),
  }
}

// A bit for each of a tile's rows that has a value.
pub inline fn RowMap.rows_in(self, tile: Int) -> u64 { @rows[tile] }

pub inline fn RowMap.has(self, row: Int) -> Bool { has_lane(@rows_in(row >> 6), row & 63) }

inline fn RowMap.rank(self, row: Int) -> Int { ones_below(@rows_in(row >> 6), row & 63) }

inline fn ones_below(bits: u64, lane: Lane) -> Int { (bits & (lane_bit(lane) - 1)).count_ones() }

pub spec fn RowMap.find(self, row: Int) -> Value? {
  bits = try @rows.get(row >> 6)
  values = try @values.get(row >> 6)
  if has_lane(bits, row & 63) { values.get(ones_below(bits, row & 63)) } else { none }
}

// The value of a row that has one.
pub inline fn RowMap.at(self, row: Int) -> edit Value {
  require @has(row)

  @values[row >> 6][@rank(row)]
}

// Gives a row this value, unless it has one.
pub fn RowMap.add_if_new(edit self, row: Int, take value: Value) {
  claim every other: Int {
    other == row or identical(@find(other), (old self).find(other))
  } by {
    ranks_shift((old self).rows_in(row >> 6), row & 63, other & 63)
  }

  if @has(row) { return }
  rank = @rank(row)
  @values[row >> 6].insert(rank, value)
  @rows[row >> 6] |= lane_bit(row & 63)
}

pub fn RowMap.remove(edit self, row: Int) {
  claim every other: Int {
    other == row or identical(@find(other), (old self).find(other))
  } by {
    ranks_shift((old self).rows_in(row >> 6), row & 63, other & 63)
  }

  if not @has(row) { return }
  rank = @rank(row)
  _ = @values[row >> 6].remove(rank)
  @rows[row >> 6] &= ~lane_bit(row & 63)
}

// So an edit through `at` leaves the other rows alone.
pub proof fn RowMap.rows_are_apart(self, row: Int, other: Int) {
  spec bits = @rows.get(row >> 6) else 0
  claim if has_lane(bits, row & 63) and has_lane(bits, other & 63) and (row & 63) != (other & 63) {
    ones_below(bits, row & 63) != ones_below(bits, other & 63)
  }

  ranks_shift(bits, row & 63, other & 63)
}

proof fn ranks_shift(bits: u64, at: Lane, other: Lane) {
  claim if other < at {
    ones_below(bits, other) + Int(has_lane(bits, other)) <= ones_below(bits, at)
  }

  claim if at < other {
    ones_below(bits, at) + Int(has_lane(bits, at)) <= ones_below(bits, other)
  }

  claim ones_below(bits | lane_bit(at), other)
    == ones_below(bits, other) + Int(at < other and not has_lane(bits, at))
  claim ones_below(bits & ~lane_bit(at), other)
    == ones_below(bits, other) - Int(at < other and has_lane(bits, at))
}
