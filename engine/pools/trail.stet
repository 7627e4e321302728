// The steps that a search for a pool's zones takes, in whichever order it goes.
//
// A pool is a connected set of resting cells: wet ones that have a floor or a full cell below. So
// only full cells pass pressure up or down. Gates and meters cut it into zones, and a search that
// keeps a trail finishes one zone before it starts the next. Zones that turn out to share an
// opening are joined, since that's a way round.
import ../cells/by_row
import ../cells/depths { Lane, all_lanes, full_depth, has_lane }
import ../cells/layout { Faces, Layout, Place, Span }
import ../claims/rules { floor_of }
import ../grid/grid { Grid }
import ../readings/routes { Link, Routes }
import ./seen { Seen }

// Cells of one row that a search has reached. Those that aren't members lie beside the pool.
pub data Piece { row: Int, reached: u64, members: u64 }

// Some entrances, and as much of their row as the pool covers from there. It keeps to the `unseen`
// lanes, and stops at the east faces of `walls`.
inline fn Piece.new(grid: Grid, row: Int, entered: u64, unseen: u64, walls: u64) -> Piece {
  grid.prefetch(row + grid.layout.y_stride)
  hollow = grid.hollow_in(row)
  resting = grid.resting(row) & unseen
  open = hollow & (hollow >> 1) & ~walls
  members = fill_runs(entered & resting, open & resting & (resting >> 1))
  reached = (entered | ((members & open) <<% 1) | ((members >> 1) & open) | members) & unseen
  Piece { row, reached, members }
}

// The faces that its pool may go on through, unless there's a block or a device in the way.
inline fn Piece.exits(self, grid: Grid) -> Faces {
  Faces { ..Faces.all(@members), up: @members & grid.water_in(@row).full() }
}

// Cells of one row, at height y. The lanes may include blocks.
pub data Patch { row: Int, y: u32, zone: u32, lanes: u64 }

// Whether each patch has its row's true height.
pub spec fn are_placed(layout: Layout, patches: [Patch]) -> Bool {
  every patch in patches { Int(patch.y) * full_depth == floor_of(layout, patch.row) }
}

pub spec fn covers(patches: [Patch], row: Int, lane: Lane) -> Bool {
  any patch in patches { patch.row == row and has_lane(patch.lanes, lane) }
}

// An open gate or a meter that a search has come to, and the cell on its far side.
data Crossing { from: u32, to: Place, device: Int, sign: Int, place: Place }

// Cells of one row that a zone's search has reached, and those of them that are in the pool.
data Landing { row: Int, zone: u32, lanes: u64, members: u64 = 0 }

// How far a search has got through the zones of one pool.
data Progress {
  crossings: List<Crossing> = [],
  next_crossing: Size = 0,

  // What it has reached in rows that have fittings.
  landings: List<Landing> = [],

  // What it has reached beside the pool, and how many of those are the earlier zones'.
  shores: List<Landing> = [],
  earlier_shores: Size = 0,

  // The openings that a zone has reached after an earlier one did.
  meetings: List<Landing> = [],
}

pub data Trail {
  seen: Seen,

  // The shores of the pool's earlier zones. They aren't in `seen`, so that a later one comes to
  // them.
  claimed: Seen,

  progress: Progress = Progress {},
  zone: u32 = 0,
}

pub fn Trail.new(tile_count: Size) -> Trail {
  Trail { seen: Seen(tile_count), claimed: Seen(tile_count) }
}

pub inline fn Trail.start_zone(edit self, edit routes: Routes) {
  @zone = routes.add_zone()
  for Landing { row, lanes, .. } in @progress.shores[@progress.earlier_shores..] {
    @seen.forget(Span { row, lanes })
    @claimed.add(Span { row, lanes }, hollow: all_lanes)
  }

  @progress.earlier_shores = @progress.shores.size
}

// The cell where the pool's next zone starts.
pub inline fn Trail.next_entrance(edit self) -> Place? {
  while @progress.crossings.get(@progress.next_crossing) is some(crossing) {
    to = crossing.to
    @progress.next_crossing += 1
    if not to.is_among(@seen.lanes(to.row) | @claimed.lanes(to.row)) { return to }
  }

  none
}

// The cells of a span that are hollow and unseen.
pub inline fn Trail.entrances(self, grid: Grid, span: Span) -> u64 {
  if span.lanes == 0 { return 0 }
  span.lanes & grid.hollow_in(span.row) & ~@seen.lanes(span.row)
}

// Claims some entrances, and as much of their row as their zone covers from there, `within` some
// lanes.
pub inline fn Trail.reach(
  edit self,
  grid: Grid,
  row: Int,
  entered: u64,
  within: u64 = all_lanes,
) -> Piece {
  piece = Piece(grid, row, entered, within & ~@seen.lanes(row), grid.fittings.taken(row).east)
  if grid.fittings.has_row(row) {
    @progress.landings.push(Landing {
      row,
      zone: @zone,
      lanes: piece.reached,
      members: piece.members,
    })
  }

  @seen.add(Span { row, lanes: piece.reached }, grid.hollow_in(row))
  piece
}

// A piece's cells that have room, apart from those that an earlier zone has. Call it once for each.
pub inline fn Trail.claim_openings(edit self, grid: Grid, piece: Piece) -> u64 {
  openings = piece.reached & ~grid.water_in(piece.row).full()
  if piece.reached == piece.members { return openings }
  shore = Landing { row: piece.row, zone: @zone, lanes: piece.reached & ~piece.members }
  @progress.shores.push(shore)
  shared = if @progress.earlier_shores == 0 { 0 } else { openings & @claimed.lanes(piece.row) }
  if shared != 0 { @progress.meetings.push(Landing { ..shore, lanes: shared }) }
  openings & ~shared
}

// The faces that a piece's zone may go on through, unless there's a block behind them. Those that
// have an open gate or a meter are set aside as crossings.
pub inline fn Trail.exits(edit self, grid: Grid, piece: Piece) -> Faces {
  exits = piece.exits(grid)
  if not grid.fittings.has_row(piece.row) { return exits }
  @add_crossings(grid, piece.row, exits)
  exits.without(grid.fittings.taken(piece.row))
}

fn Trail.add_crossings(edit self, grid: Grid, row: Int, exits: Faces) {
  for fitting in grid.fittings.in_row(row) {
    var lanes = if fitting.is_shut { u64(0) } else { exits.on(fitting.side) & fitting.lanes }
    while lanes != 0 {
      near = Place { row, lane: lanes.trailing_zeros() }
      to = grid.layout.neighbor(near, fitting.side)
      lanes &= lanes - 1

      // A cell that has been seen is in this zone, or in one that has crossed this face already.
      if @entrances(grid, to.span()) == 0 { continue }
      @progress.crossings.push(Crossing {
        from: @zone,
        to,
        device: fitting.device,
        sign: fitting.sign,
        place: min(near, to),
      })
    }
  }
}

// Calls `visit` with this pool's own cells in rows that have fittings, and their zone.
pub inline fn Trail.visit_fitted(self, visit: fn(Span, u32)) {
  for Landing { row, zone, members, .. } in @progress.landings {
    if members != 0 { visit(Span { row, lanes: members }, zone) }
  }
}

// Tells the routes how a pool's zones are connected, now that the zone of each cell is known.
pub fn Trail.finish_pool(edit self, grid: Grid, edit routes: Routes) {
  if not @progress.crossings.is_empty() { @link_zones(grid, edit routes) }
  if not @progress.meetings.is_empty() { @join_zones(edit routes) }

  // A cell that's beside this pool may be beside another too.
  for Landing { row, lanes, .. } in @progress.shores[@progress.earlier_shores..] {
    @seen.forget(Span { row, lanes })
  }

  if @progress.earlier_shores > 0 { @claimed.clear() }
  @progress.clear()
}

fn Trail.link_zones(edit self, grid: Grid, edit routes: Routes) {
  @progress.landings.sort_by_int(landing => landing.row)
  for Crossing { from, to, device, sign, place } in @progress.crossings {
    // The far cell has no zone if it was left out.
    landings = by_row.items_in(@progress.landings, to.row, landing => landing.row)
    far = landings.first_where(landing => to.is_among(landing.lanes)) else continue

    // A way only leads through the pool and its openings.
    if not to.is_among(far.members) and grid.is_full(to.span()) { continue }
    routes.add_link(Link { from, to: far.zone, device, sign, place })
  }
}

fn Trail.join_zones(edit self, edit routes: Routes) {
  @progress.meetings.sort_by_int(meeting => meeting.row)
  for shore in @progress.shores {
    for meeting in by_row.items_in(@progress.meetings, shore.row, other => other.row) {
      if (meeting.lanes & shore.lanes) != 0 { routes.join(shore.zone, meeting.zone) }
    }
  }
}

fn Progress.clear(edit self) {
  @crossings.clear()
  @next_crossing = 0
  @landings.clear()
  @shores.clear()
  @earlier_shores = 0
  @meetings.clear()
}

pub inline fn patch_of(grid: Grid, row: Int, zone: u32, lanes: u64) -> Patch {
  claim result.row == row, Int(result.y) * full_depth == floor_of(grid.layout, row)

  Patch { row, y: u32(grid.layout.y_of(row)), zone, lanes }
}

// Adds to `seeds` every lane that's joined to one of them. Bit i of `links` joins lanes i and
// i + 1.
inline fn fill_runs(seeds: u64, links: u64) -> u64 {
  if ((seeds ^ (seeds >> 1)) & links) == 0 { return seeds }

  // A seed's carry runs up through the links above it, and flips each lane that it comes to.
  var filled = seeds | (((seeds & links) + links) ^ links), joined = links

  // In each round, bit i of `joined` says that lane i is joined to lane i + distance.
  for round in 0..6 {
    distance = 1 << round
    filled |= (filled >> distance) & joined
    joined &= joined >> distance
  }

  filled
}
