// Where water can cross the sluices in one step, and how much of its rate each face has left.
import ../cells/by_row
import ../cells/depths { Depth, Depths, Lane, lane_bit }
import ../cells/layout { Place, Span }
import ../cells/lots { RowLots }
import ../grid/grid { Grid }
import ../pools/pools { Pools }
import ../pools/survey { Stretch }
import ../slots { Handle }
import ./sluices { Sluice }

// Some faces of a sluice that lead out of one stretch of a pool. If the cells beyond them are in no
// pool, it's a spout.
pub data Passage {
  device: Handle,
  rate: Depth,
  from: Stretch,
  to: Stretch?,
  beyond: Span,
  lots: RowLots,

  // This is 1 if it leads out of the sluice's area, or else -1.
  sign: Int,

  // Which budget its faces are in, and how many lanes further on the cells beyond are.
  budget: Int,
  shift: Int,

  is_used: Bool = false,
}

pub type Passages {
  pub readonly all: List<Passage> = [],

  // Which of those are spouts, in order of the row that they lead to.
  pub readonly spouts: List<Int> = [],

  // The openings that aren't in their pool, in order of row. Only these can be shared.
  shores: List<Stretch> = [],

  // For each row of a sluice's area, what its faces may still pass, in either direction.
  budgets: List<Depths> = [],
}

// Every pool that touches these sluices has to have been found. `fitted` has the pools' own cells
// in rows that have fittings.
pub simd fn Passages.new(
  grid: Grid,
  pools: Pools,
  take fitted: List<Stretch>,
  sluices: [Sluice],
) -> Passages {
  var passages = Passages {}
  fitted.sort_by_int(stretch => stretch.cells.row)
  passages.add_shores(grid, pools)
  passages.all.reserve(fitted.size)
  for sluice in sluices {
    grid.layout.visit_faces(sluice.area, sluice.side, (inner, outer) => {
      (inside, outside) = (in_row(fitted, inner.row), in_row(fitted, outer.row))
      passages.budgets.push(Depths.filled(inner.lanes, sluice.rate))
      passages.add_row(grid, sluice, inside, outside, outer, sign: 1)
      if not sluice.is_one_way {
        passages.add_row(grid, sluice, outside, inside, inner, sign: -1)
      }
    })
  }

  passages.spouts.sort_by_int(at => passages.all[at].beyond.row)
  passages
}

inline fn Passages.add_shores(edit self, grid: Grid, pools: Pools) {
  for pool in 0..pools.count() {
    for patch in pools.at(pool).openings {
      row = patch.row
      lanes = patch.lanes & grid.hollow_in(row) & ~grid.resting(row)
      if lanes != 0 {
        @shores.push(Stretch { cells: Span { row, lanes }, pool, zone: patch.zone })
      }
    }
  }

  @shores.sort_by_int(stretch => stretch.cells.row)
}

// Adds the passages from one row's stretches into some cells of the next, on the newest budget.
inline fn Passages.add_row(
  edit self,
  grid: Grid,
  sluice: Sluice,
  near: [Stretch],
  far: [Stretch],
  into: Span,
  sign: Int,
) {
  side = if sign > 0 { sluice.side } else { sluice.side.opposite() }
  for from in near {
    var exits = from.cells.lanes
    if side is :up { exits &= grid.water_in(from.cells.row).full() }
    lanes = exits.rotate_left(side.dx) & into.lanes & grid.hollow_in(into.row)
    if lanes == 0 { continue }
    passage = Passage {
      device: sluice.device,
      rate: sluice.rate,
      from,
      to: none,
      beyond: Span { row: into.row, lanes },
      lots: grid.lots_in(into.row),
      sign,
      budget: @budgets.size - 1,
      shift: if sign > 0 { side.dx } else { 0 },
    }

    // It's never shorter to cross a face to something that the pool has already.
    for to in far {
      if to.pool != from.pool { @add_part(Passage { ..passage, to }, to.cells.lanes) }
    }

    // A full cell that's in no pool gives nothing, so it never has room.
    spout = lanes & ~grid.resting(into.row) & ~grid.water_in(into.row).full()
    if spout != 0 { @add_part(passage, spout & ~@shore_of(from.pool, into.row)) }
  }
}

inline fn Passages.add_part(edit self, take passage: Passage, lanes: u64) {
  passage.beyond.lanes &= lanes
  if passage.beyond.lanes == 0 { return }
  if passage.to is none { @spouts.push(@all.size) }
  @all.push(passage)
}

// The cells beyond those of a passage's faces that aren't spent.
pub inline fn Passages.unspent(self, passage: Int) -> u64 {
  Passage { beyond, budget, shift, .. } = @all[passage]
  beyond.lanes & @budgets[budget].wet().rotate_left(shift)
}

// The rate that's left in all of a passage's faces.
pub inline fn Passages.capacity(self, passage: Int) -> Int {
  Passage { beyond, budget, shift, .. } = @all[passage]
  @budgets[budget].only(beyond.lanes.rotate_left(-shift)).total()
}

// The rate that's left in the face that leads to this lane.
pub inline fn Passages.left(self, passage: Int, lane: Lane) -> Depth {
  @budgets[@all[passage].budget].at((lane - @all[passage].shift) & 63)
}

pub inline fn Passages.spend(edit self, passage: Int, lane: Lane, units: Depth) {
  require units <= @left(passage, lane)

  Passage { budget, shift, .. } = @all[passage]
  @budgets[budget] = @budgets[budget].minus(Depths.filled(lane_bit((lane - shift) & 63), units))
  @all[passage].is_used = true
}

pub fn Passages.spend_all(edit self, passage: Int) {
  Passage { beyond, budget, shift, .. } = @all[passage]
  @budgets[budget] = @budgets[budget].only(~beyond.lanes.rotate_left(-shift))
  @all[passage].is_used = true
}

// Calls `visit` with each pool that has an opening or a spout whose cell is another's too.
pub inline fn Passages.visit_sharers(self, visit: fn(Int)) {
  var targets = @shores + @spouts.map(at => Stretch { ..@all[at].from, cells: @all[at].beyond })
  if not @spouts.is_empty() { targets.sort_by_int(target => target.cells.row) }
  for row in targets.chunks_by(target => target.cells.row) {
    var once: u64 = 0, twice: u64 = 0
    for Stretch { cells, .. } in row {
      twice |= once & cells.lanes
      once |= cells.lanes
    }

    for target in row {
      if (target.cells.lanes & twice) != 0 { visit(target.pool) }
    }
  }
}

// The spouts that still lead to a cell.
pub inline fn Passages.spouts_to(self, cell: Place) -> List<Int> {
  var found = List<Int>()
  for at in @spouts[@spouts.partition_point(spout => @all[spout].beyond.row < cell.row)..] {
    if @all[at].beyond.row != cell.row { break }
    if cell.is_among(@unspent(at)) { found.push(at) }
  }

  found
}

pub inline fn Passages.shores_in(self, row: Int) -> [Stretch] { in_row(@shores, row) }

// The lanes of a row that are openings of a pool, and aren't in it.
pub inline fn Passages.shore_of(self, pool: Int, row: Int) -> u64 {
  var lanes: u64 = 0
  for shore in @shores_in(row) {
    if shore.pool == pool { lanes |= shore.cells.lanes }
  }

  lanes
}

inline fn in_row(sorted: [Stretch], row: Int) -> [Stretch] {
  by_row.items_in(sorted, row, stretch => stretch.cells.row)
}
