// Chooses the units that sluices move in one step: each from the highest surface that can give one,
// to the lowest opening that it has a way to. It only reads the water, which its caller moves.
import ../cells/depths { has_lane }
import ../cells/layout { Place }
import ../grid/grid { Grid }
import ../readings/routes { Routes }
import ../slots { Handle }
import ./lineups { Entrants, Lineups, Strip }
import ./queue { Queue, Ticket }
import ./scopes { Scopes }
import ./ways { Way, Ways }

pub type Move {
  pub readonly from: Place,
  pub readonly to: Place,
  surface: Ticket,
  opening: Ticket,
  way: Way,
}

// Some pools that channels join.
data System {
  // The last of them to give. Its own openings are left out, and so are other pools' strips of
  // them.
  giver: Int? = none,
  shared: List<Strip> = [],

  // The exits whose bounds may be too high once those strips are back.
  raised: List<Int> = [],
}

pub type Exchange {
  lineups: Lineups,
  ways: Ways,

  // The surfaces of the pools that may be able to give.
  givers: Queue = Queue(),

  scopes: Scopes,
  systems: List<System>,
  system_of: List<Int>,
}

// Only the entrants take part.
pub simd fn Exchange.new(
  grid: Grid,
  take entrants: Entrants,
  pools: Size,
  take ways: Ways,
) -> Exchange {
  (taking_part, lineups) = (entrants.levels.keys(), Lineups(grid, entrants, pools, ways.passages))
  (systems, system_of) = (List.filled_by(pools, _ => System {}), ways.systems())
  scopes = Scopes(system_of, ways)
  var exchange = Exchange { lineups, ways, scopes, systems, system_of }
  for pool in taking_part {
    exchange.offer_surfaces(grid, pool)
    exchange.offer_targets(grid, pool)
  }

  exchange
}

// The next unit to move. Once it has been moved, call `finish`.
pub simd fn Exchange.next_move(edit self, grid: Grid) -> Move? {
  loop {
    surface = try @lineups.first_in(grid, @ways.passages, edit @givers, _ => true)
    if @move_from(grid, surface) is some(move) { return move }
    @lineups.withdraw(@pool_of(surface), :surface)
  }
}

inline fn Exchange.move_from(edit self, grid: Grid, surface: Ticket) -> Move? {
  giver = @pool_of(surface)

  // This comes first, since the last giver may have had this one's spouts left out.
  @start_giving(grid, giver)
  if not @ways.has_outlet(giver) and @lineups.first(grid, @ways.passages, giver, :spout) is none {
    return none
  }

  system = @system_of[giver]
  loop {
    lowest = @scopes.lowest(grid, edit @lineups, edit @ways, giver, level: -surface.order - 2)
    if not @systems[system].shared.is_empty() { @systems[system].raised.extend(@scopes.raised) }
    opening = try lowest
    (pool, to) = (@pool_of(opening), @place_of(opening))
    own = @ways.passages.shore_of(giver, to.row)
    if @lineups.strips[opening.item].role is :opening
        and (pool == giver or not @ways.has_inlet(pool)) {
      @lineups.withdraw(pool, :opening)
    } else if to.is_among(own) {
      @systems[system].shared.push(@lineups.split_off(opening.item, own))
    } else if @way_to(giver, opening) is some(way) {
      return Move { from: @place_of(surface), to, surface, opening, way }
    } else {
      @scopes.cut_off(grid, edit @lineups, edit @ways, giver, pool)
    }
  }
}

inline fn Exchange.pool_of(self, ticket: Ticket) -> Int {
  @lineups.strips[ticket.item].stretch.pool
}

inline fn Exchange.place_of(self, ticket: Ticket) -> Place {
  Place { row: @lineups.strips[ticket.item].stretch.cells.row, lane: ticket.lane }
}

inline fn Exchange.way_to(edit self, giver: Int, opening: Ticket) -> Way? {
  strip = @lineups.strips[opening.item]
  home = if has_lane(strip.shallow, opening.lane) { strip.stretch } else { none }
  @ways.find(giver, @place_of(opening), home)
}

// Puts back what was left out for the system's last giver, if that was another pool.
inline fn Exchange.start_giving(edit self, grid: Grid, giver: Int) {
  system = @system_of[giver]
  last = replace(edit @systems[system].giver, giver) else return
  if last == giver { return }
  @offer_targets(grid, last)
  while @systems[system].shared.pop() is some(strip) {
    @lineups.add(grid, @ways.passages, strip)
    @offer_targets(grid, strip.stretch.pool)
  }

  while @systems[system].raised.pop() is some(exit) { @scopes.add_exit(@ways, exit) }
}

inline fn Exchange.offer_targets(edit self, grid: Grid, pool: Int) {
  @scopes.offer(grid, edit @lineups, @ways, pool)
}

inline fn Exchange.offer_surfaces(edit self, grid: Grid, pool: Int) {
  @lineups.post(grid, @ways.passages, pool, :surface, edit @givers)
}

pub simd fn Exchange.finish(edit self, edit grid: Grid, edit routes: Routes, move: Move) {
  zone = @lineups.strips[move.surface.item].stretch.zone
  @ways.pass(edit grid.gauges, edit routes, zone, move.way)
  @lineups.note_move(grid, @ways.passages, move.surface)
  @lineups.note_move(grid, @ways.passages, move.opening)

  // Only a pool whose own opening got the unit can have gained the means to give. If any other has
  // a way to the cell that was lowered, it had one to that opening too.
  for at in 0..@ways.owners.size { @offer_surfaces(grid, @ways.owners[at].pool) }
}

// Calls `visit` with each sluice that a unit has crossed, perhaps more than once.
pub inline fn Exchange.visit_crossed(self, visit: fn(Handle)) {
  for passage in @ways.passages.all {
    if passage.is_used { visit(passage.device) }
  }
}
