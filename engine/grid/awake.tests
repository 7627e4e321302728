test "the awake tiles are those that a search of a list finds" (
  rows: List<u16>,
  from: u16,
  end: u16,
) {
  var awake = Awake(1024)
  for at, row in rows {
    expect awake.has(row) == rows[..at].has(row)
    awake.wake(row, 1)
  }

  tiles = rows.map(row => Int(row) >> 6)
  for start in tiles + [Int(from) >> 6] {
    for after in start..=start + 1 {
      expected = tiles.filter(tile => after <= tile < (end >> 6)).min()
      expect awake.first_tile_in(after, end >> 6) == expected
    }
  }

  // They stay awake for one more step.
  awake.start_step()
  expect not awake.has_later and rows.all(row => awake.has(row))
  awake.start_step()
  expect awake.first_tile_in(0, 1024) is none and not rows.any(row => awake.has(row))
}

test "a tile is found across the ends of groups" {
  tile = each(1, 63, 64, 127)
  var awake = Awake(128)
  awake.wake(tile * 64 + each(0, 63), 1)
  expect awake.first_tile_in(each(0, tile - 1, tile), 128) == tile
  expect awake.first_tile_in(0, tile) is none and awake.first_tile_in(tile + 1, 128) is none
}

test "only a row's first and last lanes wake its edge" {
  lane = each(0, 1, 62, 63)
  var awake = Awake(1)
  awake.wake(0, lane_bit(lane))
  expect (awake.edge_rows_in(0) == 1) == (lane is 0 | 63)
}
