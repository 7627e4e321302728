import ../cells/layout { Cell, Layout }
import ../pools/survey { Survey }

test "the lines follow a pool's highest surface and lowest opening as water moves" {
  shape = Layout.of(3, 1, 1) else panic("the size is fine")
  var grid = Grid(shape), survey = Survey(shape)
  for x, depth in [3, 7, 5] { _ = grid.pour(shape.span_of(Cell(x, 0, 0)), depth) }
  survey.add_pools_in(grid, shape.span_of(Cell(0, 0, 0)), _ => {})
  passages = Passages(grid, survey.pools, [], [])
  var entrants = Entrants {}
  entrants.add(grid, survey.pools, 0, Levels(grid, survey.pools.at(0)))
  var lineups = Lineups(grid, entrants, 1, passages)
  surface = lineups.first(grid, passages, 0, :surface) else panic("there's a surface")
  opening = lineups.first(grid, passages, 0, :opening) else panic("there's an opening")
  expect (surface.lane, surface.order, opening.lane, opening.order) == (1, -7, 0, 3)

  // The middle cell is now the lowest, but it was full when the openings were found.
  _ = grid.scoop(shape.span_of(Cell(1, 0, 0)), 3)
  _ = grid.pour(shape.span_of(Cell(0, 0, 0)), 3)
  for moved in [surface, opening] { lineups.note_move(grid, passages, moved) }
  expect lineups.first(grid, passages, 0, :surface)?.lane == 0
  expect lineups.first(grid, passages, 0, :opening)?.lane == 2
}
