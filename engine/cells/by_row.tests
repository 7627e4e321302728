test "a row's items are those that a filter finds" (items: List<(u8, Int)>) {
  sorted = items.sorted_by(item => item.0)
  for row in -1..=256 {
    expect items_in(sorted, row, item => item.0) == items.filter(item => item.0 == row)
  }
}
