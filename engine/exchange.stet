// Chooses the units that sluices move in one step: each from the highest surface that can give one,
// to the lowest opening that it has a way to. It only reads the water, which its caller moves.
import ./depths { Lane, has_lane }
import ./grid { Grid }
import ./levels { Levels }
import ./lineups { Lineups, Role, Strip }
import ./pool { Survey }
import ./queue { Queue, Ticket }
import ./routes { Routes }
import ./slots { Handle }
import ./ways { Way, Ways }

// One cell of a row.
pub data Place { row: Int, lane: Lane }

pub type Move {
  pub readonly from: Place,
  pub readonly to: Place,
  surface: Ticket,
  opening: Ticket,
  way: Way,
}

// The openings and spouts of all the pools that one had a way to. Ways only close during a step, so
// that covers all that any of those pools can reach, and they needn't each search for the lowest.
data Scope {
  pools: List<Int>,
  targets: Queue = Queue(),

  // The last pool to give. Its own openings are left out, and so are other pools' strips of them.
  giver: Int,
  shared: List<Strip> = [],
}

pub type Exchange {
  lineups: Lineups,
  ways: Ways,

  // The surfaces of the pools that may be able to give.
  givers: Queue = Queue(),

  // A pool is in one scope at most, so a scope is closed when a new one takes any of its pools.
  scopes: List<Scope> = [],
  scope_of: List<Int?>,
}

// Only the pools that `levels` has take part.
pub simd fn Exchange.new(
  grid: Grid,
  survey: Survey,
  levels: Map<Int, Levels>,
  take ways: Ways,
) -> Exchange {
  (pools, lineups) = (survey.pools.size, Lineups(grid, survey, levels, ways.passages))
  var exchange = Exchange { lineups, ways, scope_of: List.filled(pools, none) }

  for pool in 0..pools { exchange.offer_surfaces(grid, pool) }
  exchange
}

// The next unit to move. Once it has been moved, call `finish`.
pub simd fn Exchange.next_move(edit self, grid: Grid) -> Move? {
  loop {
    surface = try @lineups.first_in(grid, @ways.passages, edit @givers)
    if @move_from(grid, surface) is some(move) { return move }
    @lineups.withdraw(@pool_of(surface), :surface)
  }
}

inline fn Exchange.move_from(edit self, grid: Grid, surface: Ticket) -> Move? {
  giver = @pool_of(surface)

  // This comes first, since the last giver may have had this one's spouts left out.
  var scope = @scope_for(grid, giver)
  if not @ways.has_outlet(giver) and @lineups.first(grid, @ways.passages, giver, :spout) is none {
    return none
  }

  loop {
    opening = try @lineups.first_in(grid, @ways.passages, edit @scopes[scope].targets)
    if -surface.order - opening.order < 2 { return none }
    (pool, to) = (@pool_of(opening), @place_of(opening))
    own = @ways.passages.shore_of(giver, to.row)
    if @lineups.strips[opening.item].role is :opening
        and (pool == giver or not @ways.has_inlet(pool)) {
      @lineups.withdraw(pool, :opening)
    } else if has_lane(own, to.lane) {
      @scopes[scope].shared.push(@lineups.split_off(opening.item, own))
    } else if @way_to(giver, opening) is some(way) {
      return Move { from: @place_of(surface), to, surface, opening, way }
    } else {
      scope = @open_scope(grid, giver)
    }
  }
}

inline fn Exchange.pool_of(self, ticket: Ticket) -> Int {
  @lineups.strips[ticket.item].stretch.pool
}

inline fn Exchange.place_of(self, ticket: Ticket) -> Place {
  Place { row: @lineups.strips[ticket.item].stretch.cells.row, lane: ticket.lane }
}

inline fn Exchange.way_to(edit self, giver: Int, opening: Ticket) -> Way? {
  strip = @lineups.strips[opening.item]
  home = if has_lane(strip.shallow, opening.lane) { strip.stretch } else { none }
  @ways.find(giver, strip.stretch.cells.row, opening.lane, home)
}

// A scope that has all that this pool can give to.
inline fn Exchange.scope_for(edit self, grid: Grid, giver: Int) -> Int {
  scope = @scope_of[giver] else return @open_scope(grid, giver)
  last = replace(edit @scopes[scope].giver, giver)
  if last != giver {
    @offer_targets(grid, scope, last)
    @put_back_shared(grid, scope)
  }

  scope
}

simd fn Exchange.open_scope(edit self, grid: Grid, giver: Int) -> Int {
  (scope, pools) = (@scopes.size, @ways.reach_of(giver))
  for pool in pools {
    if @scope_of[pool] is some(earlier) { @close_scope(grid, earlier) }
  }

  @scopes.push(Scope { pools, giver })
  for pool in pools {
    @scope_of[pool] = scope
    @offer_targets(grid, scope, pool)
  }

  scope
}

simd fn Exchange.close_scope(edit self, grid: Grid, scope: Int) {
  @put_back_shared(grid, scope)
  @scopes[scope].targets = Queue()
  for pool in replace(edit @scopes[scope].pools, []) {
    @scope_of[pool] = none
    for role in [Role.opening, :spout] { @lineups.withdraw(pool, role) }
  }
}

inline fn Exchange.put_back_shared(edit self, grid: Grid, scope: Int) {
  while @scopes[scope].shared.pop() is some(strip) {
    @lineups.add(grid, @ways.passages, strip)
    @offer_targets(grid, scope, strip.stretch.pool)
  }
}

inline fn Exchange.offer_targets(edit self, grid: Grid, scope: Int, pool: Int) {
  for role in [Role.opening, :spout] {
    @lineups.post(grid, @ways.passages, pool, role, edit @scopes[scope].targets)
  }
}

inline fn Exchange.offer_surfaces(edit self, grid: Grid, pool: Int) {
  @lineups.post(grid, @ways.passages, pool, :surface, edit @givers)
}

pub simd fn Exchange.finish(edit self, edit grid: Grid, edit routes: Routes, move: Move) {
  zone = @lineups.strips[move.surface.item].stretch.zone
  @ways.pass(edit grid.gauges, edit routes, zone, move.way)
  @lineups.note_move(grid, @ways.passages, move.surface)
  @lineups.note_move(grid, @ways.passages, move.opening)

  // Only a pool whose own opening got the unit can have gained the means to give. If any other has
  // a way to the cell that was lowered, it had one to that opening too.
  for at in 0..@ways.owners.size { @offer_surfaces(grid, @ways.owners[at].pool) }
}

// Calls `visit` with each sluice that a unit has crossed, perhaps more than once.
pub inline fn Exchange.visit_crossed(self, visit: fn(Handle)) {
  for passage in @ways.passages.all {
    if passage.is_used { visit(passage.device) }
  }
}
