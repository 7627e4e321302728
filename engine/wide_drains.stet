// A wide drain takes from its own cell, and then from the cells beside it. That water comes through
// the faces in between, so a shut face holds it back, and a meter or an open gate counts it.
import ./depths { Depth, Depths }
import ./grid { Grid }
import ./layout { Cell, Side, Span }
import ./lots { Rank }
import ./rules { is_no_higher }

const sides = [Side.east, :west, :south, :north]

// Gives a wide drain its turn, and returns how many units it took.
pub fn run(edit grid: Grid, cell: Cell, rate: Depth) -> Int {
  claim grid.total() == (old grid).total() - result
  claim grid.watch().keeps_up((old grid).watch())
  claim is_no_higher(grid.layout, old grid.water, grid.water)

  own = grid.layout.span_of(cell)
  var taken = grid.scoop(own, rate)
  while taken < rate {
    side = deepest_side(grid, cell) else break
    giver = grid.layout.span_of(cell.toward(side))
    taken += grid.scoop(giver, 1)
    grid.record(giver.row, side.opposite(), Depths.filled(giver.lanes, 1))
  }

  taken
}

// The open face that has the deepest water beyond it. A block has no open faces.
fn deepest_side(grid: Grid, cell: Cell) -> Side? {
  own = grid.layout.span_of(cell)
  open = grid.open_faces(own.row).only(own.lanes)
  sides
    .filter(side => open.on(side) != 0 and grid.depth_at(cell.toward(side)) > 0)
    .min_by(side => (-grid.depth_at(cell.toward(side)), Rank(grid.gauges.step, cell.toward(side))))
}

// The cells that an idle wide drain has to hear from. Water that it can't take mustn't keep waking
// it. Digging out its cell, setting its rate and opening a shut face all wake it to look again.
pub fn awaited_cells(grid: Grid, cell: Cell, rate: Depth) -> List<Span> {
  own = grid.layout.span_of(cell)
  var cells: List<Span> = [own]
  if rate == 0 or (grid.hollow_in(own.row) & own.lanes) == 0 { return cells }

  // A block beside it is included, since that may be dug out.
  shut = grid.fittings.shut(own.row).only(own.lanes)
  for side in sides {
    beside = cell.toward(side)
    if shut.on(side) == 0 and grid.layout.has(beside) { cells.push(grid.layout.span_of(beside)) }
  }

  cells
}
