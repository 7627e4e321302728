import ../cells/layout { Cell, Layout, Side, lane_of }
import ../pools/survey { Survey }

// A sluice of rate 2 between two cells that hold this much, with blocks all round them.
fn passages_of(inner: Cell, side: Side, depths: (Int, Int), is_one_way: Bool = false) -> Passages {
  shape = Layout.of(66, 3, 3) else panic("the size is fine")
  var grid = Grid(shape), survey = Survey(shape), fitted = List<Stretch>()
  cells = [(inner, depths.0), (inner.toward(side), depths.1)]
  grid.build(shape.whole())
  grid.fit(0, inner.area(), side, is_shut: true)
  for (cell, depth) in cells {
    grid.dig(cell.area())
    _ = grid.pour(shape.span_of(cell), depth)
  }

  survey.start_between_passes(edit grid)
  for (cell, _) in cells {
    survey.add_pools_in(grid, shape.span_of(cell), stretch => fitted.push(stretch))
  }

  device = Handle { number: 0, slot: 0 }
  Passages(grid, survey.pools, fitted, [
    Sluice { device, area: inner.area(), side, rate: 2, is_one_way },
  ])
}

test "both directions spend a face's rate, on every side and across a seam between rows" {
  (cell, side) = (Cell(each(1, 63, 64), 1, 1), each(Side.all))
  var passages = passages_of(cell, side, (7, 7))
  expect passages.all.size == 2
  for at in 0..2 {
    passages.spend(at, lane_of(if passages.all[at].sign > 0 { cell.toward(side) } else { cell }), 1)
  }

  expect passages.unspent(0) == 0 and passages.unspent(1) == 0
}

test "no passage leads backward through a one-way sluice, or up out of a cell that isn't full" {
  cell = Cell(1, 1, 1)
  expect passages_of(cell, :east, (7, 7), is_one_way: true).all.map(found => found.sign) == [1]
  expect passages_of(cell, :up, (6, 6)).all.map(found => found.sign) == [-1]
  expect passages_of(cell, :up, (7, 0)).all.map(found => found.to is none) == [true]
}
