import ../cells/depths { has_lane }

test "a census gives the number of cells that fill each notch" (rows: List<(Depths, u64)>) {
  var census = Census {}, expected = [0; 7]
  for (row, lanes) in rows {
    census.add(row, lanes)
    for lane in 0..64 {
      for notch in 0..row.at(lane) { expected[notch] += Int(has_lane(lanes, lane)) }
    }
  }

  expect census.filling() == expected
}
