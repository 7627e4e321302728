// Lemmas that add up the claims about each lane, for a set of lanes.
part of depths

pub proof fn total_is_amount(row: Depths) {
  claim row.total() == row.amount_in(all_lanes)

  ones_by_lane(row.ones)
  ones_by_lane(row.twos)
  ones_by_lane(row.fours)
}

proof fn ones_by_lane(bits: u64) {
  claim bits.count_ones() == range_list(0, 64).sum(lane => Int((bits >> lane) & 1))
}

// Two rows trade water lane by lane, and only where both lanes are counted or neither is.
pub proof fn trade_keeps_amount(
  a: Depths,
  b: Depths,
  new_a: Depths,
  new_b: Depths,
  in_a: u64,
  in_b: u64,
) {
  require every lane in 0..64 { new_a.at(lane) + new_b.at(lane) == a.at(lane) + b.at(lane) }
  require every lane in 0..64 {
    new_a.at(lane) == a.at(lane) or has_lane(in_a, lane) == has_lane(in_b, lane)
  }

  claim new_a.amount_in(in_a) + new_b.amount_in(in_b) == a.amount_in(in_a) + b.amount_in(in_b)
}

pub proof fn one_lane_changes(before: Depths, after: Depths, lane: Lane, counted: u64) {
  require after.differs_from(before) == lane_bit(lane)
  claim after.amount_in(counted) - before.amount_in(counted)
    == after.part_at(counted, lane) - before.part_at(counted, lane)

  prove every other in 0..64 { other == lane or after.at(other) == before.at(other) }

  sum_differs_at(
    range_list(0, 64),
    lane,
    at => after.part_at(counted, at),
    at => before.part_at(counted, at),
  )
}

// The sum up to `end` is as it was, unless `end` cuts a pair in two.
proof fn pairs_keep_amount(before: Depths, after: Depths, pairs: u64, counted: u64, end: Int) {
  require 0 <= end <= 64, end == 0 or not has_lane(pairs, end - 1)
  require (pairs & (pairs >> 1)) == 0, ((counted ^ (counted >> 1)) & pairs) == 0
  require every lane in 0..63 {
    not has_lane(pairs, lane)
      or after.at(lane) + after.at(lane + 1) == before.at(lane) + before.at(lane + 1)
  }

  require every lane in 0..64 {
    has_lane(pairs | (pairs <<% 1), lane) or after.at(lane) == before.at(lane)
  }

  decreases end
  claim range_list(0, end).sum(lane => after.part_at(counted, lane))
    == range_list(0, end).sum(lane => before.part_at(counted, lane))

  if end >= 2 and has_lane(pairs, end - 2) {
    prove has_lane(counted, end - 2) == has_lane(counted, end - 1)
    prove after.part_at(counted, end - 2) + after.part_at(counted, end - 1)
      == before.part_at(counted, end - 2) + before.part_at(counted, end - 1)
    pairs_keep_amount(before, after, pairs, counted, end - 2)
  } else {
    if end >= 1 {
      prove not has_lane(pairs | (pairs <<% 1), end - 1)
      prove after.part_at(counted, end - 1) == before.part_at(counted, end - 1)
      pairs_keep_amount(before, after, pairs, counted, end - 1)
    }
  }
}

pub proof fn totals_add_up(a: Depths, b: Depths, sum: Depths) {
  require every lane in 0..64 { sum.at(lane) == a.at(lane) + b.at(lane) }
  claim sum.total() == a.total() + b.total()

  total_is_amount(a)
  total_is_amount(b)
  total_is_amount(sum)
}
