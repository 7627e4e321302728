// Lemmas that add up the claims about each lane, for a set of lanes.
part of depths

pub proof fn total_is_amount(row: Depths) { claim row.total() == row.amount_in(all_lanes) }

// Two rows trade water lane by lane, and only where both lanes are counted or neither is.
pub proof fn trade_keeps_amount(
  a: Depths,
  b: Depths,
  new_a: Depths,
  new_b: Depths,
  in_a: u64,
  in_b: u64,
) {
  require every lane in 0..64 { new_a.at(lane) + new_b.at(lane) == a.at(lane) + b.at(lane) }
  require every lane in 0..64 {
    new_a.at(lane) == a.at(lane) or has_lane(in_a, lane) == has_lane(in_b, lane)
  }

  claim new_a.amount_in(in_a) + new_b.amount_in(in_b) == a.amount_in(in_a) + b.amount_in(in_b)
}

pub proof fn one_lane_changes(before: Depths, after: Depths, lane: Lane, counted: u64) {
  require after.differs_from(before) == lane_bit(lane)
  claim after.amount_in(counted) - before.amount_in(counted)
    == after.part_at(counted, lane) - before.part_at(counted, lane)

  prove every other in 0..64 { other == lane or after.at(other) == before.at(other) }

  sum_differs_at(
    range_list(0, 64),
    lane,
    at => after.part_at(counted, at),
    at => before.part_at(counted, at),
  )
}

// The sum up to `end` is as it was, unless `end` cuts a pair in two.
proof fn pairs_keep_amount(before: Depths, after: Depths, pairs: u64, counted: u64, end: Int) {
  require 0 <= end <= 64, end == 0 or not has_lane(pairs, end - 1)
  require (pairs & (pairs >> 1)) == 0, ((counted ^ (counted >> 1)) & pairs) == 0
  require every lane in 0..63 {
    not has_lane(pairs, lane)
      or after.at(lane) + after.at(lane + 1) == before.at(lane) + before.at(lane + 1)
  }

  require every lane in 0..64 {
    has_lane(pairs | (pairs <<% 1), lane) or after.at(lane) == before.at(lane)
  }

  decreases end
  claim range_list(0, end).sum(lane => after.part_at(counted, lane))
    == range_list(0, end).sum(lane => before.part_at(counted, lane))

  if end >= 2 and has_lane(pairs, end - 2) {
    prove has_lane(counted, end - 2) == has_lane(counted, end - 1)
    prove after.part_at(counted, end - 2) + after.part_at(counted, end - 1)
      == before.part_at(counted, end - 2) + before.part_at(counted, end - 1)
    pairs_keep_amount(before, after, pairs, counted, end - 2)
  } else {
    if end >= 1 {
      prove not has_lane(pairs | (pairs <<% 1), end - 1)
      prove after.part_at(counted, end - 1) == before.part_at(counted, end - 1)
      pairs_keep_amount(before, after, pairs, counted, end - 1)
    }
  }
}

pub proof fn totals_add_up(a: Depths, b: Depths, sum: Depths) {
  require every lane in 0..64 { sum.at(lane) == a.at(lane) + b.at(lane) }
  claim sum.total() == a.total() + b.total()
}

pub proof fn one_lane_is_at_most(row: Depths, lanes: u64, depth: Depth) {
  require every lane in 0..64 {
    row.at(lane) <= if has_lane(lanes, lane) { depth } else { 0 }
  }

  claim if lanes.count_ones() == 1 { 0 <= row.total() <= depth }

  if lanes.count_ones() != 1 { return }
  lane = lanes.trailing_zeros()
  prove lanes == lane_bit(lane)
  prove (row.wet() & ~lanes) == 0
  total_of_one_lane(row, lane)
}

proof fn total_of_one_lane(row: Depths, lane: Lane) {
  require (row.wet() & ~lane_bit(lane)) == 0
  claim row.total() == row.at(lane)

  count_of_one_lane(row.ones, lane)
  count_of_one_lane(row.twos, lane)
  count_of_one_lane(row.fours, lane)
}

proof fn count_of_one_lane(bits: u64, lane: Lane) {
  claim if (bits & ~lane_bit(lane)) == 0 { bits.count_ones() == Int((bits >> lane) & 1) }
}

// If every wet cell may give, an uneven row always changes.
pub proof fn still_row_is_even(row: Depths, open: u64, gives: u64) {
  require spread(row, open, gives).row == row, (row.wet() & ~gives) == 0
  claim every lane in 0..63 {
    not has_lane(open, lane) or -1 <= row.at(lane) - row.at(lane + 1) <= 1
  }

  if (row.far_from(row.shifted_down(1)) & open) == 0 { return }
  even = ripple(row, open & even_lanes, gives).row
  pairs_keep_sums(row, open & even_lanes, gives, even, 0)
  pairs_keep_sums(even, open & odd_lanes, gives, row, 1)
  odd_cant_undo_even(row, even, 63)
  same_lanes_are_equal(even, row)
  still_pairs_are_even(row, open & even_lanes, gives)
  still_pairs_are_even(row, open & odd_lanes, gives)
  prove every lane in 0..63 {
    not has_lane(open, lane)
      or has_lane(open & even_lanes, lane)
      or has_lane(open & odd_lanes, lane)
  }
}

proof fn still_pairs_are_even(row: Depths, pairs: u64, gives: u64) {
  require (pairs & (pairs >> 1)) == 0, (pairs >> 63) == 0
  require ripple(row, pairs, gives).row == row, (row.wet() & ~gives) == 0
  claim every lane in 0..63 {
    not has_lane(pairs, lane) or -1 <= row.at(lane) - row.at(lane + 1) <= 1
  }
}

spec fn has_same_sums(before: Depths, after: Depths, parity: Int) -> Bool {
  every lane in 0..63 {
    lane % 2 != parity
      or after.at(lane) + after.at(lane + 1) == before.at(lane) + before.at(lane + 1)
  }
}

proof fn pairs_keep_sums(row: Depths, pairs: u64, gives: u64, after: Depths, parity: Int) {
  require 0 <= parity <= 1, (pairs & ~(if parity == 0 { even_lanes } else { odd_lanes })) == 0
  require after == ripple(row, pairs, gives).row
  claim has_same_sums(row, after, parity), parity == 0 or after.at(0) == row.at(0)

  prove every lane in 0..63 {
    lane % 2 != parity
      or has_lane(pairs, lane)
      or not (has_lane(pairs | (pairs <<% 1), lane) or has_lane(pairs | (pairs <<% 1), lane + 1))
  }
}

proof fn odd_cant_undo_even(row: Depths, middle: Depths, last: Lane) {
  require has_same_sums(row, middle, 0), has_same_sums(middle, row, 1), middle.at(0) == row.at(0)
  claim every lane in 0..=last { middle.at(lane) == row.at(lane) }

  if last == 0 { return }
  odd_cant_undo_even(row, middle, last - 1)
}

proof fn same_lanes_are_equal(a: Depths, b: Depths) {
  require every lane in 0..64 { a.at(lane) == b.at(lane) }
  claim a == b
}
