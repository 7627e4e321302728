// A set of row numbers that's visited in order, without reading through its empty stretches.
import /engine/cells/depths { all_lanes, has_lane, lane_bit }

// `words` has a bit for each row, and `summary` has a bit for each word that isn't zero.
pub type RowSet { words: List<u64>, summary: List<u64>, pub readonly size: Int = 0 }

// An empty set, for rows from 0 to `limit`.
pub fn RowSet.new(limit: Size) -> RowSet {
  RowSet {
    words: List.filled((limit >> 6) + 1, u64(0)),
    summary: List.filled((limit >> 12) + 1, u64(0)),
  }
}

pub inline fn RowSet.has(self, row: Int) -> Bool { has_lane(@words[row >> 6], row & 63) }

// Returns whether the row is new.
pub inline fn RowSet.add(edit self, row: Int) -> Bool {
  if @has(row) { return false }
  @words[row >> 6] |= lane_bit(row & 63)
  @summary[row >> 12] |= lane_bit((row >> 6) & 63)
  @size += 1
  true
}

// The first row of the set in `from..end`.
pub inline fn RowSet.first_in(self, from: Int, end: Int) -> Int? {
  rest = @words[from >> 6] >> (from & 63)
  row = if rest != 0 { from + rest.trailing_zeros() } else { try @first_after_word(from >> 6, end) }
  if row < end { row } else { none }
}

fn RowSet.first_after_word(self, word: Int, end: Int) -> Int? {
  var later = (all_lanes <<% (word & 63)) <<% 1
  for group in (word >> 6)..=(end >> 12) {
    used = @summary[group] & later
    if used != 0 {
      found = group * 64 + used.trailing_zeros()
      return found * 64 + @words[found].trailing_zeros()
    }

    later = all_lanes
  }

  none
}

pub fn RowSet.clear(edit self) {
  for group, edit used in @summary {
    while used != 0 {
      @words[group * 64 + used.trailing_zeros()] = 0
      used &= used - 1
    }
  }

  @size = 0
}
