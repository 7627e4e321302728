// Puts these depths in the first lanes.
fn row_of(depths: [Depth]) -> Depths {
  var row = Depths {}
  for lane, depth in depths { row = row.plus(Depths.filled(lane_bit(lane), depth)) }
  row
}

test "water falls as far as there's room, in the open lanes" {
  result = fall(row_of([7, 5, 3, 6]), row_of([0, 4, 7, 0]), 0b0111)
  expect result.upper == row_of([0, 2, 3, 6]) and result.lower == row_of([7, 7, 7, 0])
}

test "neighbors split their difference, and the deeper one keeps the odd unit" {
  result = share(row_of([7, 1, 3, 6]), row_of([0, 5, 2, 0]), 0b0111, all_lanes)
  expect result.first == row_of([4, 3, 3, 6]) and result.second == row_of([3, 3, 2, 0])
}

test "a ripple stays within its pairs" {
  expect ripple(row_of([7, 0, 6, 0, 0, 4]), 0b010001, all_lanes).row == row_of([4, 3, 6, 0, 2, 2])
}

test "a row's total is the sum of its cells" (row: Depths) {
  var sum = 0
  for lane in 0..64 { sum += row.at(lane) }
  expect row.total() == sum
}
