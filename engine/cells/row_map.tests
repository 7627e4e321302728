test "a RowMap holds what a Map does" (calls: List<(u8, Bool)>) {
  var rows = RowMap<Int>.new(4), plain = Map<Int, Int>()
  for at, (row, is_added) in calls {
    if is_added {
      rows.add_if_new(row, at)
      _ = plain.get_or_insert(row, at)
    } else {
      rows.remove(row)
      _ = plain.swap_remove(row)
    }
  }

  for row in 0..256 { expect rows.has(row) == plain.has(row) }
  for row, value in plain { expect rows.at(row) == value }
}
