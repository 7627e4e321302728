import ../cells/layout { Cell, Layout, Side }
import ../grid/grid { Grid }
import ../pools/survey { Survey }
import ../slots { Handle }
import ./sluices { Sluice }

// Four cells in a square are each a pool, with a sluice of rate 1 between each two. This sends
// units from (0, 0, 0) for as long as there's a way, and returns what the sluices read for each.
fn readings_on_ways_to(goal: Cell) -> List<List<Int>> {
  shape = Layout.of(2, 1, 2) else panic("the size is fine")
  var grid = Grid(shape), survey = Survey(shape), fitted = List<Stretch>()
  var sluices = List<Sluice>()
  for slot, (x, z, side) in [(1, 0, Side.south), (0, 1, :north), (0, 0, :east), (1, 1, :west)] {
    (area, device) = (Cell(x, 0, z).area(), Handle { number: slot, slot })
    _ = grid.pour(shape.span_of(area.low), 1)
    grid.fit(slot, area, side, is_shut: true)
    grid.gauges.reset(device)
    sluices.push(Sluice { device, area, side, rate: 1, is_one_way: false })
  }

  survey.start_between_passes(edit grid)
  for sluice in sluices {
    survey.add_pools_in(grid, shape.span_of(sluice.area.low), stretch => fitted.push(stretch))
  }

  home = fitted.first_where(stretch => stretch.cells == shape.span_of(goal))
  var ways = Ways(Passages(grid, survey.pools, fitted, sluices), 4), readings = List<List<Int>>()
  while ways.find(2, shape.place_of(goal), home) is some(way) {
    step = readings.size + 1
    grid.gauges.start_step(step)
    ways.pass(edit grid.gauges, edit survey.routes, 2, way)
    readings.push(List.filled_by(4, slot => grid.gauges.read(slot, step).last_step))
  }

  readings
}

test "a unit takes the way with the fewest faces that aren't spent" {
  expect readings_on_ways_to(Cell(1, 0, 0)) == [[0, 0, 1, 0], [-1, -1, 0, -1]]
}

test "of equally short ways, it takes the one whose first sluice is older" {
  expect readings_on_ways_to(Cell(1, 0, 1)) == [[0, -1, 0, -1], [1, 0, 1, 0]]
}
