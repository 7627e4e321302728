// Keeps each pool's surfaces in order of height while sluices move water, and its openings too.
//
// Only one cell of each row stands in line, so a lake costs little more than its search did.
import ../cells/depths { Lane, has_lane, lane_bit, full_depth }
import ../cells/layout { Span }
import ../cells/lots { RowLots }
import ../grid/grid { Grid }
import ../pools/pools { Pools }
import ../pools/survey { Stretch }
import ../pools/trail { Patch }
import ./levels { Levels, least_drop }
import ./passages { Passages }
import ./queue { Queue, Ticket }

// What some cells are to a pool. A spout's cells are the ones beyond it.
pub type Role = surface | opening | spout

pub data Strip {
  role: Role,
  stretch: Stretch,
  lots: RowLots,

  // The lanes that were found to be both a surface and an opening.
  shallow: u64 = 0,

  // Only a spout has this.
  passage: Int? = none,
}

// The least order goes first, so it's the level of an opening, or minus that of a surface.
inline fn Strip.order_at(self, grid: Grid, lane: Lane) -> Int {
  level = @lots.y * full_depth + grid.water_in(@stretch.cells.row).at(lane)
  if @role is :surface { -level } else { level }
}

pub inline fn level_of_surface(surface: Ticket) -> Int { -surface.order }

// The lanes that can still give a unit, or get one.
inline fn Strip.able(self, grid: Grid, passages: Passages) -> u64 {
  Span { row, lanes } = @stretch.cells
  if @role is :surface { return lanes & grid.water_in(row).wet() }
  roomy = lanes & ~grid.water_in(row).full()
  if @passage is some(spout) { roomy & passages.unspent(spout) } else { roomy }
}

simd fn Strip.best(self, grid: Grid, passages: Passages, bounds: Levels, item: Int) -> Ticket? {
  able = @able(grid, passages)
  if able == 0 { return none }
  water = grid.water_in(@stretch.cells.row)
  tied = (if @role is :surface { water } else { water.room() }).deepest_of(able)
  order = @order_at(grid, tied.trailing_zeros())
  drop = if @role is :surface { -order - bounds.low } else { bounds.top - order }
  if drop < least_drop { none } else { Ticket.of(item, order, @lots, tied) }
}

// A line can be posted in one queue of lines. Only its latest ticket there counts.
data Line { cells: Queue = Queue(), posted: Ticket? = none }

data Lines { surfaces: Line = Line {}, openings: Line = Line {}, spouts: Line = Line {} }

inline fn Lines.of(self, role: Role) -> edit Line {
  match role {
    :surface => @surfaces
    :opening => @openings
    :spout => @spouts
  }
}

// A ticket's item is its strip.
pub type Lineups {
  pub readonly strips: List<Strip> = [],
  by_pool: List<Lines>,

  // No surface gets higher than these, and no opening lower. So some cells needn't stand in line.
  bounds: Levels,
}

// The pools that are to be lined up. Their strips are listed before any of their water moves, and
// their levels once all has that's moved in bulk.
pub data Entrants { strips: List<Strip> = [], levels: Map<Int, Levels> = Map() }

// Adds a pool that has moved no water in bulk.
pub fn Entrants.add(edit self, grid: Grid, pools: Pools, pool: Int, levels: Levels) {
  @add_strips(grid, pools, pool)
  @levels[pool] = levels
}

pub fn Entrants.add_all(edit self, take more: Entrants) {
  @strips.append(take more.strips)
  for pool, levels in more.levels { @levels[pool] = levels }
}

pub simd fn Entrants.add_strips(edit self, grid: Grid, pools: Pools, pool: Int) {
  found = pools.at(pool)
  @strips.reserve(found.surfaces.size + found.openings.size)
  for patch in found.surfaces { @strips.push(strip_of(grid, :surface, pool, patch)) }

  for patch in found.openings { @strips.push(strip_of(grid, :opening, pool, patch)) }
}

pub simd fn Lineups.new(
  grid: Grid,
  take entrants: Entrants,
  pools: Size,
  passages: Passages,
) -> Lineups {
  var bounds = Levels { top: 0, low: grid.layout.height * full_depth }
  for _, pool in entrants.levels {
    bounds = Levels { top: max(bounds.top, pool.top), low: min(bounds.low, pool.low) }
  }

  for at in passages.spouts {
    bounds.low = min(bounds.low, passages.all[at].lots.y * full_depth)
  }

  by_pool = List.filled_by(pools, _ => Lines {})
  var lineups = Lineups { strips: take entrants.strips, by_pool, bounds }
  for item in 0..lineups.strips.size { _ = lineups.line_up(grid, passages, item) }
  for at in passages.spouts {
    passage = passages.all[at]
    stretch = Stretch { ..passage.from, cells: passage.beyond }
    lineups.add(grid, passages, Strip { role: :spout, stretch, lots: passage.lots, passage: at })
  }

  lineups
}

inline fn strip_of(grid: Grid, role: Role, pool: Int, patch: Patch) -> Strip {
  (row, roomy) = (patch.row, ~grid.water_in(patch.row).full())
  var lanes = patch.lanes & grid.hollow_in(row)

  // A full cell doesn't become an opening by giving water.
  if role is :opening { lanes &= roomy }
  Strip {
    role,
    stretch: Stretch { cells: Span { row, lanes }, pool, zone: patch.zone },
    lots: grid.lots_in(row),
    shallow: lanes & roomy & grid.resting(row),
  }
}

pub inline fn Lineups.add(edit self, grid: Grid, passages: Passages, strip: Strip) {
  @strips.push(strip)
  if not @line_up(grid, passages, @strips.size - 1) { _ = @strips.pop() }
}

// Returns false if none of the strip's cells needs to stand in line.
inline fn Lineups.line_up(edit self, grid: Grid, passages: Passages, item: Int) -> Bool {
  strip = @strips[item]
  ticket = strip.best(grid, passages, @bounds, item) else return false
  @by_pool[strip.stretch.pool].of(strip.role).cells.add(ticket)
  true
}

// A pool's highest surface, or its lowest opening or spout.
pub simd fn Lineups.first(
  edit self,
  grid: Grid,
  passages: Passages,
  pool: Int,
  role: Role,
) -> Ticket? {
  @by_pool[pool].of(role).cells.first(ticket => {
    strip = @strips[ticket.item]
    is_true = has_lane(strip.able(grid, passages), ticket.lane)
      and strip.order_at(grid, ticket.lane) == ticket.order
    if is_true { ticket } else { strip.best(grid, passages, @bounds, ticket.item) }
  })
}

// Puts one of a pool's lines in a queue of lines, or moves it up there.
pub simd fn Lineups.post(
  edit self,
  grid: Grid,
  passages: Passages,
  pool: Int,
  role: Role,
  edit lines: Queue,
) {
  first = @first(grid, passages, pool, role) else return
  edit posted = @by_pool[pool].of(role).posted
  if posted is some(earlier) and earlier <= first { return }
  posted = first
  lines.add(first)
}

pub inline fn Lineups.withdraw(edit self, pool: Int, role: Role) {
  @by_pool[pool].of(role).posted = none
}

// The first cell of all the lines that are posted in a queue, by the pools that still belong there.
pub simd fn Lineups.first_in(
  edit self,
  grid: Grid,
  passages: Passages,
  edit lines: Queue,
  belongs: fn(Int) -> Bool,
) -> Ticket? {
  lines.first(ticket => {
    (pool, role) = (@strips[ticket.item].stretch.pool, @strips[ticket.item].role)
    if @by_pool[pool].of(role).posted != ticket or not belongs(pool) { return none }
    first = @first(grid, passages, pool, role)
    @by_pool[pool].of(role).posted = first
    first
  })
}

// Call this when a ticket's cell has given a unit, or got one. If it's in its pool's other line
// too, it moves up there.
pub inline fn Lineups.note_move(edit self, grid: Grid, passages: Passages, ticket: Ticket) {
  if not has_lane(@strips[ticket.item].shallow, ticket.lane) { return }
  var cell = copy @strips[ticket.item]
  cell.role = if cell.role is :surface { :opening } else { :surface }
  cell.stretch.cells.lanes = lane_bit(ticket.lane)
  @add(grid, passages, cell)
}

// Takes some lanes out of a strip, and returns a strip of them that can be added again.
pub fn Lineups.split_off(edit self, item: Int, lanes: u64) -> Strip {
  var part = copy @strips[item]
  part.stretch.cells.lanes &= lanes
  @strips[item].stretch.cells.lanes &= ~lanes
  part
}
