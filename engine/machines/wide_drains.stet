// A wide drain takes from its own cell, and then from the cells beside it. That water comes through
// the faces in between, so a shut face holds it back, and a meter or an open gate counts it.
import ../cells/depths { Depth, Depths, lane_bit }
import ../cells/layout { Cell, Side, lane_of }
import ../claims/rules { Spot, Terrain, is_no_higher }
import ../grid/grid { Grid }
import ../grid/sleepers { Wait }

const sides = [Side.east, :west, :south, :north]

// Whether a spot is a drain's own cell, or is beside it with an open face between them.
spec fn is_in_reach(terrain: Terrain, drain: Cell, spot: Spot) -> Bool {
  own = Spot { row: terrain.layout.row_of(drain), lane: lane_of(drain) }
  spot == own or any side: Side {
    side.dy == 0 and terrain.is_open(own, side) and spot == terrain.beside(own, side)
  }
}

// Gives a wide drain its turn, and returns how many units it took.
pub fn run(edit grid: Grid, cell: Cell, rate: Depth) -> Int {
  claim 0 <= result <= rate
  claim grid.total() == (old grid).total() - result
  claim grid.watch().keeps_up((old grid).watch())
  claim is_no_higher(grid.layout, old grid.water, grid.water)

  // It takes nothing through a block or a shut face, or from any other cell.
  claim every spot: Spot {
    is_in_reach(grid.terrain(), cell, spot)
      or grid.watch().depth(spot) == (old grid).watch().depth(spot)
  }

  var taken = grid.scoop(grid.layout.span_of(cell), rate)
  while taken < rate {
    side = deepest_side(grid, cell) else break
    giver = grid.layout.place_of(cell.toward(side))
    taken += grid.scoop(giver.span(), 1)
    grid.record(giver.row, side.opposite(), Depths.filled(lane_bit(giver.lane), 1))
  }

  taken
}

// The open face that has the deepest water beyond it. A block has no open faces.
fn deepest_side(grid: Grid, cell: Cell) -> Side? {
  spec spot = Spot { row: grid.layout.row_of(cell), lane: lane_of(cell) }
  claim if result is some(side) { side.dy == 0 and grid.terrain().is_open(spot, side) }

  own = grid.layout.place_of(cell)
  open = grid.open_faces(own.row)
  sides
    .filter(side => own.is_among(open.on(side)) and grid.depth_at(cell.toward(side)) > 0)
    .min_by(side => (-grid.depth_at(cell.toward(side)), grid.rank_of(cell.toward(side))))
}

// The cells that an idle wide drain has to hear from. Water that it can't take mustn't keep waking
// it. Digging out its cell, setting its rate and opening a shut face all wake it to look again.
pub fn wait_of(grid: Grid, cell: Cell, rate: Depth) -> Wait {
  own = grid.layout.place_of(cell)
  var wait = Wait { cell: own, minds_faces: true }
  if rate == 0 or not own.is_among(grid.hollow_in(own.row)) { return wait }

  // A block beside it is included, since that may be dug out.
  shut = grid.fittings.shut(own.row)
  for side in sides {
    beside = cell.toward(side)
    if not own.is_among(shut.on(side)) and grid.layout.has(beside) {
      wait.others.push(grid.layout.place_of(beside))
    }
  }

  wait
}
