import ../cells/layout { Area, Cell }

test "a search between passes sees that water has lost its support, before it falls" {
  shape = Layout.of(4, 5, 40) else panic("the size is fine")
  var grid = Grid(shape), survey = Survey(shape), fitted = List<Stretch>()
  shape.visit_spans(shape.whole(), span => { _ = grid.pour(span, 7) })
  grid.fit(0, Cell(1, 0, 0).area(), :east, is_shut: true)
  survey.find_pools(edit grid)
  grid.forget_stirred()
  _ = survey.finish(edit grid.gauges)

  // The layer above this one hangs, so it's in no pool.
  shape.visit_spans(Area(Cell(0, 1, 0), Cell(3, 1, 39)), span => { _ = grid.scoop(span, 1) })
  survey.start_between_passes(edit grid)
  for (y, pools) in [(2, 0), (3, 1), (4, 1), (1, 2)] {
    survey.add_pools_in(grid, shape.span_of(Cell(0, y, 20)), stretch => fitted.push(stretch))
    expect survey.pools.count() == pools
  }

  expect fitted.map(stretch => (stretch.pool, stretch.cells.lanes)) == [(1, u64(15))]
}
