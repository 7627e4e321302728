// Chooses the units that sluices move in one step: each from the highest surface that can give one,
// to the lowest opening that it has a way to. It only reads the water, which its caller moves.
//
// A pool's own openings don't count while it's the giver, though they do for other pools. So
// they're set aside as they come up, and put back when another pool is to give.
import ../cells/depths { has_lane }
import ../cells/layout { Place }
import ../grid/grid { Grid }
import ../readings/routes { Routes }
import ../slots { Handle }
import ./levels { least_drop }
import ./lineups { Entrants, Lineups, Strip, level_of_surface }
import ./queue { Queue, Ticket }
import ./scopes { Scopes }
import ./ways { Way, Ways }

pub type Move {
  pub readonly from: Place,
  pub readonly to: Place,
  surface: Ticket,
  opening: Ticket,
  way: Way,
}

// Something to do before another pool gives.
type Undo =
  // Another pool's openings or spouts, which were set aside since they're the giver's openings too.
  | put_back(Strip)
  // An exit's bound, which was raised while those were missing, and so may be too high.
  | forget_bound(Int)

// Some pools that channels join, and the last of them to give.
data System { giver: Int? = none, undos: List<Undo> = [] }

pub type Exchange {
  lineups: Lineups,
  ways: Ways,

  // The surfaces of the pools that may be able to give.
  givers: Queue = Queue(),

  scopes: Scopes,
  systems: List<System>,
  system_of: List<Int>,
}

// Only the entrants take part.
pub simd fn Exchange.new(
  grid: Grid,
  take entrants: Entrants,
  pools: Size,
  take ways: Ways,
) -> Exchange {
  (taking_part, lineups) = (entrants.levels.keys(), Lineups(grid, entrants, pools, ways.passages))
  (systems, system_of) = (List.filled_by(pools, _ => System {}), ways.systems())
  scopes = Scopes(system_of, ways)
  var exchange = Exchange { lineups, ways, scopes, systems, system_of }
  for pool in taking_part {
    exchange.offer_surfaces(grid, pool)
    exchange.offer_targets(grid, pool)
  }

  exchange
}

// The next unit to move. Once it has been moved, call `finish`.
pub simd fn Exchange.next_move(edit self, grid: Grid) -> Move? {
  loop {
    surface = try @lineups.first_in(grid, @ways.passages, edit @givers, _ => true)
    if @move_from(grid, surface) is some(move) { return move }
    @lineups.withdraw(@pool_of(surface), :surface)
  }
}

inline fn Exchange.move_from(edit self, grid: Grid, surface: Ticket) -> Move? {
  giver = @pool_of(surface)

  // This comes first, since the last giver may have had this one's spouts set aside.
  @start_giving(grid, giver)
  if not @ways.has_outlet(giver) and @lineups.first(grid, @ways.passages, giver, :spout) is none {
    return none
  }

  ceiling = level_of_surface(surface) - least_drop
  loop {
    opening = try @lowest_target(grid, giver, ceiling)
    if @set_aside(giver, opening) { continue }
    if @way_to(giver, opening) is some(way) {
      return Move { from: @place_of(surface), to: @place_of(opening), surface, opening, way }
    }

    @scopes.cut_off(grid, edit @lineups, edit @ways, giver, @pool_of(opening))
  }
}

// The lowest opening or spout that the giver may have a way to, unless that's above a level.
inline fn Exchange.lowest_target(edit self, grid: Grid, giver: Int, ceiling: Int) -> Ticket? {
  edit undos = @systems[@system_of[giver]].undos
  are_strips_missing = not undos.is_empty()
  @scopes.lowest(grid, edit @lineups, edit @ways, giver, ceiling, exit => {
    if are_strips_missing { undos.push(:forget_bound(exit)) }
  })
}

// Takes a target out of line if it's no use to the giver, and returns whether it did.
inline fn Exchange.set_aside(edit self, giver: Int, target: Ticket) -> Bool {
  // None of a pool's openings is any use to that pool, or to any other if no face still leads in.
  pool = @pool_of(target)
  if @lineups.strips[target.item].role is :opening
      and (pool == giver or not @ways.has_inlet(pool)) {
    @lineups.withdraw(pool, :opening)
    return true
  }

  cell = @place_of(target)
  own = @ways.passages.shore_of(giver, cell.row)
  if not cell.is_among(own) { return false }
  @systems[@system_of[giver]].undos.push(:put_back(@lineups.split_off(target.item, own)))
  true
}

inline fn Exchange.pool_of(self, ticket: Ticket) -> Int {
  @lineups.strips[ticket.item].stretch.pool
}

inline fn Exchange.place_of(self, ticket: Ticket) -> Place {
  Place { row: @lineups.strips[ticket.item].stretch.cells.row, lane: ticket.lane }
}

inline fn Exchange.way_to(edit self, giver: Int, opening: Ticket) -> Way? {
  strip = @lineups.strips[opening.item]
  home = if has_lane(strip.shallow, opening.lane) { strip.stretch } else { none }
  @ways.find(giver, @place_of(opening), home)
}

// Puts back what was set aside for the system's last giver, if that was another pool.
inline fn Exchange.start_giving(edit self, grid: Grid, giver: Int) {
  system = @system_of[giver]
  last = replace(edit @systems[system].giver, giver) else return
  if last == giver { return }
  @offer_targets(grid, last)
  while @systems[system].undos.pop() is some(undo) {
    match undo {
      :put_back(strip) => {
        @lineups.add(grid, @ways.passages, strip)
        @offer_targets(grid, strip.stretch.pool)
      }
      :forget_bound(exit) => @scopes.add_exit(@ways, exit)
    }
  }
}

inline fn Exchange.offer_targets(edit self, grid: Grid, pool: Int) {
  @scopes.offer(grid, edit @lineups, @ways, pool)
}

inline fn Exchange.offer_surfaces(edit self, grid: Grid, pool: Int) {
  @lineups.post(grid, @ways.passages, pool, :surface, edit @givers)
}

pub simd fn Exchange.finish(edit self, edit grid: Grid, edit routes: Routes, move: Move) {
  zone = @lineups.strips[move.surface.item].stretch.zone
  @ways.pass(edit grid.gauges, edit routes, zone, move.way)
  @lineups.note_move(grid, @ways.passages, move.surface)
  @lineups.note_move(grid, @ways.passages, move.opening)

  // Only a pool whose own opening got the unit can have gained the means to give. If any other has
  // a way to the cell that was lowered, it had one to that opening too.
  for at in 0..@ways.owners.size { @offer_surfaces(grid, @ways.owners[at].pool) }
}

// The sluices that water has crossed, in bulk or unit by unit.
pub fn Exchange.crossed(self) -> List<Handle> {
  var crossed = List<Handle>()
  for passage in @ways.passages.all {
    // A sluice's passages are listed together.
    if passage.is_used and crossed.last() != passage.device { crossed.push(passage.device) }
  }

  crossed
}
