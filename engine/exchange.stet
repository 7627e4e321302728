// Chooses the units that sluices move in one step: each from the highest surface that can give one,
// to the lowest opening that it has a way to. It only reads the water, which its caller moves.
import ./depths { Lane, has_lane }
import ./grid { Grid }
import ./lineups { Lineups, Role, Strip }
import ./passages { Passages }
import ./pool { Survey }
import ./queue { Ticket }
import ./routes { Routes }
import ./slots { Handle }
import ./ways { Way, Ways }

// One cell of a row.
pub data Place { row: Int, lane: Lane }

pub type Move {
  pub readonly from: Place,
  pub readonly to: Place,
  surface: Ticket,
  opening: Ticket,
  way: Way,
}

pub type Exchange { lineups: Lineups, ways: Ways, pools: Size }

pub fn Exchange.new(grid: Grid, survey: Survey, take passages: Passages) -> Exchange {
  lineups = Lineups(grid, survey, passages)
  Exchange { lineups, ways: Ways(passages, survey.pools.size), pools: survey.pools.size }
}

// The next unit to move. Once it has been moved, call `finish`.
pub simd fn Exchange.next_move(edit self, grid: Grid) -> Move? {
  var surfaces = List<Ticket>()
  for pool in 0..@pools {
    if @lineups.first(grid, @ways.passages, pool, :surface) is some(top) { surfaces.push(top) }
  }

  for surface in surfaces.sorted() {
    if @move_from(grid, surface) is some(move) { return move }
  }

  none
}

inline fn Exchange.move_from(edit self, grid: Grid, surface: Ticket) -> Move? {
  giver = @lineups.strips[surface.item].stretch.pool
  var openings = List<Ticket>()
  for pool in @ways.reach_of(giver) {
    for role in [Role.opening, :spout] {
      if pool == giver and role is :opening { continue }
      if @lowest_for(grid, giver, pool, role) is some(lowest) { openings.push(lowest) }
    }
  }

  opening = try openings.min()
  if -surface.order - opening.order < 2 { return none }
  way = @way_to(giver, opening) else panic("the opening is in reach")
  Move { from: @place_of(surface), to: @place_of(opening), surface, opening, way }
}

// The first of a pool's openings or spouts that isn't an opening of the giver too.
inline fn Exchange.lowest_for(edit self, grid: Grid, giver: Int, pool: Int, role: Role) -> Ticket? {
  var shared = List<Strip>(), lowest: Ticket? = none
  while lowest is none and @lineups.first(grid, @ways.passages, pool, role) is some(opening) {
    own = @ways.passages.shore_of(giver, @place_of(opening).row)
    if has_lane(own, opening.lane) {
      shared.push(@lineups.split_off(opening.item, own))
    } else {
      lowest = opening
    }
  }

  for strip in shared { @lineups.add(grid, @ways.passages, strip) }
  lowest
}

inline fn Exchange.place_of(self, ticket: Ticket) -> Place {
  Place { row: @lineups.strips[ticket.item].stretch.cells.row, lane: ticket.lane }
}

inline fn Exchange.way_to(edit self, giver: Int, opening: Ticket) -> Way? {
  strip = @lineups.strips[opening.item]
  row = strip.stretch.cells.row
  owners = if has_lane(strip.shallow, opening.lane) {
    List.filled(1, strip.stretch)
  } else {
    @ways.passages.shores_in(row).filter(shore => has_lane(shore.cells.lanes, opening.lane))
  }

  @ways.find(giver, row, opening.lane, owners)
}

pub simd fn Exchange.finish(edit self, edit grid: Grid, edit routes: Routes, move: Move) {
  @ways.pass(
    edit grid.gauges,
    edit routes,
    @lineups.strips[move.surface.item].stretch.zone,
    move.way,
  )
  @lineups.note_move(grid, @ways.passages, move.surface)
  @lineups.note_move(grid, @ways.passages, move.opening)
}

// Calls `visit` with each sluice that a unit has crossed, perhaps more than once.
pub inline fn Exchange.visit_crossed(self, visit: fn(Handle)) {
  for passage in @ways.passages.all {
    if passage.is_used { visit(passage.device) }
  }
}
