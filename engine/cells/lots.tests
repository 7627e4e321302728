import ./depths { has_lane }

test "a lot is the one that NOTES.md gives" { expect Rank(4, Cell(1, 2, 3)).lot == 1_516_256_576 }

test "a draw picks the cells that sorting them would" (rows: List<u64>, step: u32, choice: u32) {
  var draw = Draw(), cells = List<Cell>()
  draw.start(rows.size)
  for z, lanes in rows {
    draw.enter(z, RowLots(step, Cell(64, 5, z)), lanes)
    visit_bits(lanes, lane => cells.push(Cell(64 + lane, 5, z)))
  }

  count = Int(choice) % (cells.size + 1)
  draw.pick(count)
  expect draw.winners.sum(lanes => lanes.count_ones()) == count
  cells.sort_by(cell => Rank(step, cell))
  expect cells[..count].all(cell => has_lane(draw.winners[cell.z], cell.x - 64))
}

test "of equal lots, the one with the lower z wins, whichever was entered first" {
  expect Rank(1, Cell(1, 0, 1875)).lot == Rank(1, Cell(0, 0, 15110)).lot
  rows = [(1875, lane_bit(1)), (15110, lane_bit(0))]
  var draw = Draw()
  draw.start(rows.size)
  for number in each([0, 1], [1, 0]) {
    draw.enter(number, RowLots(1, Cell(0, 0, rows[number].0)), rows[number].1)
  }

  draw.pick(1)
  expect draw.winners == [lane_bit(1), 0]
}
