// Finds pools, along with the cells that each can give from and the cells that it can fill.
//
// A pool is a connected set of resting cells: wet ones that have a floor or a full cell below. So
// only full cells pass pressure up or down.
import blockwater { Side }
import /engine/cells/depths { lane_bit }
import ./fittings { Fitting }
import ./grid { Grid }
import ./layout { Faces, Span }
import ./routes { Link, Routes }

// Cells of one row that a search has reached. Those that aren't members lie beside the pool.
data Piece { row: u32, zone: u32, reached: u64, members: u64 }

// Cells of one row, at height y.
pub data Patch { row: u32, y: u32, zone: u32, lanes: u64 }

// An open gate or a meter that a search has come to, and the cell on its far side.
data Crossing { from: u32, to: Span, device: Int, sign: Int, place: Int }

// A pool's parts of its Survey's lists.
pub data Pool { first_surface: Int, surfaces_end: Int, first_opening: Int, openings_end: Int }

// The pools that have been found since the last `clear`. Its lists are reused from pass to pass.
pub type Survey {
  pub readonly pools: List<Pool> = [],

  // The top cell of each of a pool's columns, whether or not it's under a roof.
  pub readonly surfaces: List<Patch> = [],

  // The cells with room that are in a pool, beside it, or on top of its full cells.
  pub readonly openings: List<Patch> = [],

  // The cells of the pools in rows where a machine is asleep.
  pub readonly near_sleepers: List<Span> = [],

  // The cells of the pools in rows that have fittings, each with its pool's place in the list.
  pub readonly fitted: List<(Int, Patch)> = [],

  // The cells that a search for room has reached, by row. While there are any, a search for zones
  // keeps to them.
  near: Map<Int, u64> = Map(),

  pub routes: Routes = Routes(),

  // These are about the pool that's being found, and are empty between searches.
  unexplored: List<Piece> = [],
  beside: List<Span> = [],
  earlier_beside: Map<Int, List<(u32, u64)>> = Map(),
  crossings: List<Crossing> = [],
  at_fittings: List<Piece> = [],

  // For each row, the lanes that a search mustn't enter again, and the rows that may have any.
  seen: List<u64>,
  visited: List<u32> = [],
}

pub fn Survey.new(row_count: Size) -> Survey { Survey { seen: List.filled(row_count, u64(0)) } }

// Forgets every pool, and returns how many rows they took to search.
pub fn Survey.clear(edit self) -> Int {
  searched = @visited.size
  for row in @visited { @seen[row] = 0 }
  @visited.clear()
  @pools.clear()
  @surfaces.clear()
  @openings.clear()
  @near_sleepers.clear()
  @fitted.clear()
  searched
}

// Keeps these cells out of every pool, and its openings, until the next `clear`.
pub fn Survey.leave_out(edit self, span: Span) {
  @seen[span.row] |= span.lanes
  @visited.push(u32(span.row))
}

// Finds each pool that has a cell in this span, unless it has been found already.
pub inline fn Survey.add_pools_in(edit self, grid: Grid, span: Span) {
  loop {
    unseen = span.lanes & ~@seen[span.row]
    if unseen == 0 { return }
    resting = unseen & grid.resting(span.row)
    if resting == 0 { return }
    @add_pool(grid, Span { row: span.row, lanes: resting & ~(resting - 1) })
  }
}

// Finds the part of a cell's pool that's nearest to it and has room for this many units, or the
// whole pool if it hasn't that much. Returns the openings that are nearer than the farthest, and
// then all of them.
pub fn Survey.add_nearest_room(edit self, grid: Grid, cell: Span, units: Int) -> List<List<Patch>> {
  var ring: List<Span> = [cell], rooms = Map<Int, u64>(), nearer = Map<Int, u64>(), wanted = units
  while wanted > 0 and not ring.is_empty() {
    nearer = rooms
    for span in replace(edit ring, []) {
      (row, lanes) = (span.row, span.lanes & ~@seen[span.row])
      if lanes == 0 { continue }
      if @seen[row] == 0 { @visited.push(u32(row)) }
      @seen[row] |= lanes
      water = grid.rows[row].water
      wanted -= water.room().only(lanes).total()
      if (lanes & ~water.full()) != 0 { rooms[row] = (rooms.get(row) else 0) | lanes }
      open = grid.open_faces(row)
      exits = Faces { ..open, up: open.up & water.full() }.only(lanes & grid.resting(row))
      ring.push(Span { row, lanes: (exits.east <<% 1) | (exits.west >> 1) })
      grid.layout.visit_other_rows(row, exits, next => {
        if (next.lanes & ~@seen[next.row]) != 0 { ring.push(next) }
      })
    }
  }

  // That search paid no heed to meters and open gates, so a second one finds the zones.
  for row in @visited { @near[row] = replace(edit @seen[row], 0) }
  @add_pools_in(grid, cell)
  var counted = Set<(Int, Span)>()
  for at in 0..@routes.links.size {
    Link { device, place, .. } = @routes.links[at]
    before = counted.size
    @add_far_faces(
      grid,
      device,
      Span { row: place / 64, lanes: lane_bit(place % 64) },
      edit counted,
    )
    @routes.links[at].width += counted.size - before
  }

  @near.clear()
  zoned = @openings.sorted_by(patch => patch.row)
  [
    zoned.map(patch => Patch { ..patch, lanes: patch.lanes & (nearer.get(patch.row) else 0) }),
    zoned,
  ]
}

// Adds the wet faces of a device that run on from the one at a cell, and aren't wholly near.
fn Survey.add_far_faces(self, grid: Grid, device: Int, start: Span, edit faces: Set<(Int, Span)>) {
  var cells: List<Span> = [start]
  while cells.pop() is some(cell) {
    face = wet_face(grid, device, cell) else continue
    for side in Side.all {
      next = wet_face(grid, device, beside(grid, cell, side)) else continue
      is_joined = face.all(end => (grid.fittings.taken(end.row, side) & end.lanes) == 0)
      is_near = next.all(end => ((@near.get(end.row) else 0) & end.lanes) != 0)
      if is_joined and not is_near and faces.add((device, next[0])) { cells.push(next[0]) }
    }
  }
}

// A cell and the one beyond a device, if it's on that device and they both have resting water.
fn wet_face(grid: Grid, device: Int, cell: Span) -> [Span; 2]? {
  fitting = try grid.fittings.in_row(cell.row)
    .first_where(fitting => fitting.device == device and (fitting.lanes & cell.lanes) != 0)
  face = [cell, beside(grid, cell, fitting.side)]
  if face.all(end => (grid.resting(end.row) & end.lanes) != 0) { face } else { none }
}

fn beside(grid: Grid, cell: Span, side: Side) -> Span {
  grid.layout.neighbor(cell.row, cell.lanes.trailing_zeros(), side)
}

// The lanes of a row that the search may still enter.
inline fn Survey.unseen(self, row: Int) -> u64 {
  if @near.is_empty() { ~@seen[row] } else { (@near.get(row) else 0) & ~@seen[row] }
}

fn Survey.add_pool(edit self, grid: Grid, start: Span) {
  (first_surface, first_opening) = (@surfaces.size, @openings.size)
  @add_zone(grid, start)
  var next = 0
  while @crossings.get(next) is some(crossing) {
    next += 1
    unclaimed = @unseen(crossing.to.row) & ~@beside_earlier_zones(crossing.to.row)
    if (crossing.to.lanes & unclaimed) != 0 { @add_zone(grid, crossing.to) }
  }

  if not @crossings.is_empty() { @link_zones(grid) }
  @at_fittings.clear()
  @earlier_beside.clear()
  @pools.push(Pool {
    first_surface,
    surfaces_end: @surfaces.size,
    first_opening,
    openings_end: @openings.size,
  })
}

// Finds as much of a pool as can be reached from `start` without passing a gate or a meter.
fn Survey.add_zone(edit self, grid: Grid, start: Span) {
  zone = @routes.add_zone()
  @reach(grid, start, zone)
  while @unexplored.pop() is some(piece) { @explore(grid, piece) }

  // A cell that's beside this zone may be beside another too, or another pool.
  for span in replace(edit @beside, []) {
    @seen[span.row] &= ~span.lanes
    @earlier_beside.get_or_insert(span.row, []).push((zone, span.lanes))
  }
}

fn Survey.beside_earlier_zones(self, row: Int) -> u64 {
  var all: u64 = 0
  for (_, lanes) in @earlier_beside.get(row) else return 0 { all |= lanes }
  all
}

// Turns a pool's crossings into links, now that the zone of each cell is known.
fn Survey.link_zones(edit self, grid: Grid) {
  by_row = @at_fittings.group_by(piece => Int(piece.row))
  for crossing in @crossings {
    // The far cell has no zone if it was left out.
    pieces = by_row.get(crossing.to.row) else continue
    piece = pieces.first_where(piece => (piece.reached & crossing.to.lanes) != 0) else continue
    is_opening = (crossing.to.lanes & ~piece.members & ~grid.rows[piece.row].water.full()) != 0
    if is_opening or ((crossing.to.lanes & piece.members) != 0 and crossing.from < piece.zone) {
      @routes.add_link(Link {
        from: crossing.from,
        to: piece.zone,
        device: crossing.device,
        sign: crossing.sign,
        place: crossing.place,
      })
    }
  }

  @crossings.clear()
}

// Claims these cells, and as much of their row as the pool covers from there.
inline fn Survey.reach(edit self, grid: Grid, span: Span, zone: u32) {
  unseen = @unseen(span.row)
  entered = span.lanes & unseen
  if entered == 0 { return }
  resting = grid.resting(span.row) & unseen
  var open = grid.rows[span.row].open_east & ~(u64(1) << 63)
  if grid.rows[span.row].has_fittings { open &= ~grid.fittings.taken(span.row, :east) }
  members = fill_runs(entered & resting, open & resting & (resting >> 1))
  reached = (entered | ((members & open) << 1) | ((members >> 1) & open) | members) & unseen
  @seen[span.row] |= reached
  piece = Piece {
    row: u32(span.row),
    zone,
    reached: reached & ~@beside_earlier_zones(span.row),
    members,
  }

  if @earlier_beside.get(span.row) is some(shores) {
    openings = reached & ~grid.rows[span.row].water.full()
    for (earlier, lanes) in shores {
      if (lanes & openings) != 0 { @routes.join(earlier, zone) }
    }
  }

  @unexplored.push(piece)
  @visited.push(piece.row)
  if reached != members {
    @beside.push(Span { row: span.row, lanes: reached & ~members })
  }

  if grid.rows[span.row].has_fittings { @at_fittings.push(piece) }
}

// Records a piece's surfaces and openings, and goes on to the rows around it.
inline fn Survey.explore(edit self, grid: Grid, piece: Piece) {
  index = Int(piece.row)
  full = grid.rows[index].water.full()
  open = grid.open_faces(index)
  covered = full & open.up & grid.rows[index + grid.layout.y_stride].water.wet()
  add_patch(edit @surfaces, grid, piece, piece.members & ~covered)
  add_patch(edit @openings, grid, piece, piece.reached & ~full)
  if piece.members == 0 { return }
  if grid.rows[index].has_sleepers {
    @near_sleepers.push(Span { row: index, lanes: piece.members })
  }

  var exits = Faces { ..open, up: open.up & full }.only(piece.members)
  if grid.rows[index].has_fittings {
    exits = @stop_at_fittings(grid, piece, exits)
    y = u32(grid.layout.y_of(index))
    @fitted.push((@pools.size, Patch { row: piece.row, y, zone: piece.zone, lanes: piece.members }))
  }

  grid.layout.visit_other_rows(index, exits, span => @reach(grid, span, piece.zone))
}

// Sets aside the exits that have a device on them as crossings, and returns the rest.
fn Survey.stop_at_fittings(edit self, grid: Grid, piece: Piece, exits: Faces) -> Faces {
  var rest = copy exits
  for fitting in grid.fittings.in_row(piece.row) {
    var lanes = exits.on(fitting.side) & fitting.lanes
    rest.remove(fitting.side, lanes)
    while lanes != 0 {
      to = grid.layout.neighbor(piece.row, lanes.trailing_zeros(), fitting.side)
      own = Int(piece.row) * 64 + lanes.trailing_zeros()
      place = min(own, to.row * 64 + to.lanes.trailing_zeros())
      Fitting { device, sign, .. } = fitting
      @crossings.push(Crossing { from: piece.zone, to, device, sign, place })
      lanes &= lanes - 1
    }
  }

  rest
}

inline fn add_patch(edit patches: List<Patch>, grid: Grid, piece: Piece, lanes: u64) {
  if lanes != 0 {
    patches.push(Patch {
      row: piece.row,
      y: u32(grid.layout.y_of(piece.row)),
      zone: piece.zone,
      lanes,
    })
  }
}

// Adds to `seeds` every lane that's joined to one of them. Bit i of `links` joins lanes i and
// i + 1.
inline fn fill_runs(seeds: u64, links: u64) -> u64 {
  if ((seeds ^ (seeds >> 1)) & links) == 0 { return seeds }

  // In each round, bit i of `joined` says that lane i is joined to lane i + distance.
  var filled = seeds, joined = links
  for round in 0..6 {
    distance = 1 << round
    filled |= ((filled & joined) <<% distance) | ((filled >> distance) & joined)
    joined &= joined >> distance
  }

  filled
}
