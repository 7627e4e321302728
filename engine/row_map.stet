// Values for a few of the world's rows. One bit says whether a row has one, and nothing is hashed.
import ./depths { has_lane, lane_bit }

// For each tile, a bit for each row that has a value, and those values in order.
pub type RowMap<Value: Owned> { rows: List<u64>, values: List<List<Value>> }

pub fn RowMap.new(tile_count: Size) -> RowMap<Value> {
  RowMap {
    rows: List.filled(tile_count, u64(0)),
    values: List.filled_by(tile_count, _ => List<Value>()),
  }
}

// A bit for each of a tile's rows that has a value.
pub inline fn RowMap.rows_in(self, tile: Int) -> u64 { @rows[tile] }

pub inline fn RowMap.has(self, row: Int) -> Bool { has_lane(@rows_in(row >> 6), row & 63) }

inline fn RowMap.rank(self, row: Int) -> Int {
  (@rows_in(row >> 6) & (lane_bit(row & 63) - 1)).count_ones()
}

pub spec fn RowMap.find(self, row: Int) -> Value? {
  if not (0 <= row < min(@rows.size, @values.size) * 64 and @has(row)) { return none }
  @values[row >> 6].get(@rank(row))
}

// The value of a row that has one.
pub inline fn RowMap.at(self, row: Int) -> edit Value {
  require @has(row)

  @values[row >> 6][@rank(row)]
}

// Gives a row this value, unless it has one.
pub fn RowMap.add_if_new(edit self, row: Int, take value: Value) {
  if @has(row) { return }
  rank = @rank(row)
  @values[row >> 6].insert(rank, value)
  @rows[row >> 6] |= lane_bit(row & 63)
}

pub fn RowMap.remove(edit self, row: Int) {
  if not @has(row) { return }
  rank = @rank(row)
  _ = @values[row >> 6].remove(rank)
  @rows[row >> 6] &= ~lane_bit(row & 63)
}
