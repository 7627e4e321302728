// Looks things up in a list that's sorted by row.

// The items that are in one row.
pub inline fn items_in<Item>(sorted: [Item], row: Int, row_of: fn(Item) -> Int) -> [Item] {
  first = sorted.partition_point(item => row_of(item) < row)
  var end = first
  while sorted.get(end) is some(item) and row_of(item) == row { end += 1 }
  sorted[first..end]
}
