// Where water can cross the sluices in one step, and how much of its rate each face has left.
import ./depths { Depths, Lane, has_lane, lane_bit }
import ./grid { Grid }
import ./layout { Span }
import ./lots { RowLots }
import ./pool { Stretch, Survey }
import ./slots { Handle }
import ./sluices { Sluice }

// Some faces of a sluice that lead out of one stretch of a pool. If the cells beyond them are in no
// pool, it's a spout.
pub data Passage {
  device: Handle,
  from: Stretch,
  to: Stretch?,
  beyond: Span,
  lots: RowLots,

  // This is 1 if it leads out of the sluice's area, or else -1.
  sign: Int,

  // Which budget its faces are in, and how many lanes further on the cells beyond are.
  budget: Int,
  shift: Int,

  is_used: Bool = false,
}

pub type Passages {
  // These are in order of the row that they lead to.
  pub readonly all: List<Passage> = [],

  // The openings that aren't in their pool, in order of row. Only these can be shared.
  shores: List<Stretch> = [],

  // For each row of a sluice's area, what its faces may still pass, in either direction.
  budgets: List<Depths> = [],
}

// The survey has to have every pool that touches these sluices.
pub simd fn Passages.new(grid: Grid, survey: Survey, sluices: [Sluice]) -> Passages {
  var passages = Passages {}, fitted = copy survey.fitted
  fitted.sort_by_int(stretch => stretch.cells.row)
  passages.add_shores(grid, survey)
  for sluice in sluices {
    grid.layout.visit_faces(sluice.area, sluice.side, (inner, outer) => {
      passages.budgets.push(Depths.filled(inner.lanes, sluice.rate))
      passages.add_row(grid, fitted, sluice, inner, outer.row, sign: 1)
      if not sluice.is_one_way {
        passages.add_row(grid, fitted, sluice, outer, inner.row, sign: -1)
      }
    })
  }

  passages.all.sort_by_int(passage => passage.beyond.row)
  passages
}

inline fn Passages.add_shores(edit self, grid: Grid, survey: Survey) {
  for pool, found in survey.pools {
    for patch in survey.openings[found.first_opening..found.openings_end] {
      row = patch.row
      lanes = patch.lanes & grid.hollow_in(row) & ~grid.resting(row)
      if lanes != 0 {
        @shores.push(Stretch { cells: Span { row, lanes }, pool, zone: patch.zone })
      }
    }
  }

  @shores.sort_by_int(stretch => stretch.cells.row)
}

// Adds the passages out of the `near` cells, which draw on the newest budget.
inline fn Passages.add_row(
  edit self,
  grid: Grid,
  fitted: [Stretch],
  sluice: Sluice,
  near: Span,
  far_row: Int,
  sign: Int,
) {
  side = if sign > 0 { sluice.side } else { sluice.side.opposite() }
  exits = if side is :up { near.lanes & grid.water_in(near.row).full() } else { near.lanes }
  for from in in_row(fitted, near.row) {
    lanes = (from.cells.lanes & exits).rotate_left(side.dx) & grid.hollow_in(far_row)
    if lanes == 0 { continue }
    passage = Passage {
      device: sluice.device,
      from,
      to: none,
      beyond: Span { row: far_row, lanes },
      lots: RowLots(grid.gauges.step, grid.layout.first_cell(far_row)),
      sign,
      budget: @budgets.size - 1,
      shift: if sign > 0 { side.dx } else { 0 },
    }

    // It's never shorter to cross a face to something that the pool has already.
    for to in in_row(fitted, far_row) {
      if to.pool != from.pool { @add_part(Passage { ..passage, to }, to.cells.lanes) }
    }

    @add_part(passage, ~grid.resting(far_row) & ~@shore_of(from.pool, far_row))
  }
}

inline fn Passages.add_part(edit self, take passage: Passage, lanes: u64) {
  passage.beyond.lanes &= lanes
  if passage.beyond.lanes != 0 { @all.push(passage) }
}

// The cells beyond those of a passage's faces that aren't spent.
pub inline fn Passages.unspent(self, passage: Int) -> u64 {
  Passage { beyond, budget, shift, .. } = @all[passage]
  beyond.lanes & @budgets[budget].wet().rotate_left(shift)
}

// Spends one of the rate of the face that leads to this lane.
pub inline fn Passages.spend(edit self, passage: Int, lane: Lane) {
  require has_lane(@unspent(passage), lane)

  Passage { budget, shift, .. } = @all[passage]
  @budgets[budget] = @budgets[budget].minus(Depths.filled(lane_bit(lane).rotate_left(-shift), 1))
  @all[passage].is_used = true
}

// Calls `visit` with each spout that still leads to a cell.
pub inline fn Passages.visit_spouts(self, row: Int, lane: Lane, visit: fn(Int)) {
  var at = @all.partition_point(passage => passage.beyond.row < row)
  while @all.get(at) is some(passage) and passage.beyond.row == row {
    if passage.to is none and has_lane(@unspent(at), lane) { visit(at) }
    at += 1
  }
}

pub inline fn Passages.shores_in(self, row: Int) -> [Stretch] { in_row(@shores, row) }

// The lanes of a row that are openings of a pool, and aren't in it.
pub inline fn Passages.shore_of(self, pool: Int, row: Int) -> u64 {
  var lanes: u64 = 0
  for shore in @shores_in(row) {
    if shore.pool == pool { lanes |= shore.cells.lanes }
  }

  lanes
}

inline fn in_row(sorted: [Stretch], row: Int) -> [Stretch] {
  first = sorted.partition_point(stretch => stretch.cells.row < row)
  var end = first
  while sorted.get(end) is some(stretch) and stretch.cells.row == row { end += 1 }
  sorted[first..end]
}
