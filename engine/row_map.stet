// Values for a few of the world's rows. One bit says whether a row has one, and nothing is hashed.
import ./depths { has_lane, lane_bit }

// The values of a tile's rows, in order. `rows` has a bit for each.
data Shelf<Value: Owned> { rows: u64, values: List<Value> }

pub type RowMap<Value: Owned> { shelves: List<Shelf<Value>> }

pub fn RowMap.new(tile_count: Size) -> RowMap<Value> {
  RowMap { shelves: List.filled_by(tile_count, _ => Shelf<Value> { rows: 0, values: [] }) }
}

// A bit for each of a tile's rows that has a value.
pub inline fn RowMap.rows_in(self, tile: Int) -> u64 { @shelves[tile].rows }

pub inline fn RowMap.has(self, row: Int) -> Bool { has_lane(@rows_in(row >> 6), row & 63) }

inline fn RowMap.rank(self, row: Int) -> Int {
  (@rows_in(row >> 6) & (lane_bit(row & 63) - 1)).count_ones()
}

// The value of a row that has one.
pub inline fn RowMap.at(self, row: Int) -> edit Value {
  require @has(row)

  @shelves[row >> 6].values[@rank(row)]
}

// Gives a row this value, unless it has one.
pub fn RowMap.add_if_new(edit self, row: Int, take value: Value) {
  if @has(row) { return }
  rank = @rank(row)
  @shelves[row >> 6].values.insert(rank, value)
  @shelves[row >> 6].rows |= lane_bit(row & 63)
}

pub fn RowMap.remove(edit self, row: Int) {
  if not @has(row) { return }
  rank = @rank(row)
  _ = @shelves[row >> 6].values.remove(rank)
  @shelves[row >> 6].rows &= ~lane_bit(row & 63)
}
