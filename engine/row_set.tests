test "a RowSet finds what a search of a list does" (rows: List<u16>, from: u16, end: u16) {
  var set = RowSet(65_535)
  for at, row in rows { expect set.add(row) == not rows[..at].has(row) }
  for start in rows.map(row => Int(row)) + [Int(from)] {
    for after in start..=min(start + 1, 65_535) {
      expected = rows.map(row => Int(row)).filter(row => after <= row < end).min()
      expect set.first_in(after, end) == expected
    }
  }

  set.clear()
  expect set.size == 0 and set.first_in(0, 65_535) is none and not rows.any(row => set.has(row))
}

test "a row is found across the ends of words and groups" {
  row = each(63, 64, 4095, 4096, 8191)
  var set = RowSet(8192)
  _ = set.add(row)
  expect set.first_in(each(0, row - 1, row), 8192) == row
  expect set.first_in(0, row) is none and set.first_in(row + 1, 8192) is none
}
