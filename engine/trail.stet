// The steps that a search for a pool's zones takes, in whichever order it goes.
//
// A pool is a connected set of resting cells: wet ones that have a floor or a full cell below. So
// only full cells pass pressure up or down. Gates and meters cut it into zones, and a search that
// keeps a trail finishes one zone before it starts the next. Zones that turn out to share an
// opening are joined, since that's a way round.
import ./depths { Lane, all_lanes, full_depth, has_lane }
import ./grid { Grid }
import ./layout { Faces, Layout, Span }
import ./routes { Link, Routes }
import ./rules { floor_of }
import ./seen { Seen }

// Cells of one row that a search has reached. Those that aren't members lie beside the pool.
pub data Piece { row: Int, reached: u64, members: u64 }

// Some entrances, and as much of their row as the pool covers from there. It keeps to the `unseen`
// lanes, and stops at the east faces of `walls`.
inline fn Piece.new(grid: Grid, row: Int, entered: u64, unseen: u64, walls: u64) -> Piece {
  grid.prefetch(row + grid.layout.y_stride)
  hollow = grid.hollow_in(row)
  resting = grid.resting(row) & unseen
  open = hollow & (hollow >> 1) & ~walls
  members = fill_runs(entered & resting, open & resting & (resting >> 1))
  reached = (entered | ((members & open) <<% 1) | ((members >> 1) & open) | members) & unseen
  Piece { row, reached, members }
}

// The faces that its pool may go on through, unless there's a block or a device in the way.
inline fn Piece.exits(self, grid: Grid) -> Faces {
  Faces { ..Faces.all(@members), up: @members & grid.water_in(@row).full() }
}

// Cells of one row, at height y. The lanes may include blocks.
pub data Patch { row: Int, y: u32, zone: u32, lanes: u64 }

// Whether each patch has its row's true height.
pub spec fn are_placed(layout: Layout, patches: [Patch]) -> Bool {
  every patch in patches { Int(patch.y) * full_depth == floor_of(layout, patch.row) }
}

pub spec fn covers(patches: [Patch], row: Int, lane: Lane) -> Bool {
  any patch in patches { patch.row == row and has_lane(patch.lanes, lane) }
}

// An open gate or a meter that a search has come to, and the cell on its far side.
data Crossing { from: u32, to: Span, device: Int, sign: Int, place: Int }

// Cells of one row that a zone's search has reached.
data Landing { row: Int, zone: u32, lanes: u64 }

inline fn visit_zones_at(by_row: [Landing], cells: Span, visit: fn(u32)) {
  for landing in by_row[by_row.partition_point(landing => landing.row < cells.row)..] {
    if landing.row != cells.row { break }
    if (landing.lanes & cells.lanes) != 0 { visit(landing.zone) }
  }
}

// How far a search has got through the zones of one pool.
data Borders {
  crossings: List<Crossing> = [],
  next_crossing: Size = 0,

  // What it has reached in rows that have fittings.
  landings: List<Landing> = [],

  // What it has reached beside the pool, and how many of those are the earlier zones'.
  shores: List<Landing> = [],
  earlier_shores: Size = 0,

  // The openings that a zone has reached after an earlier one did.
  meetings: List<Landing> = [],
}

pub data Trail {
  seen: Seen,

  // The shores of the pool's earlier zones. They aren't in `seen`, so that a later one comes to
  // them.
  claimed: Seen,

  routes: Routes = Routes(),
  borders: Borders = Borders {},
  zone: u32 = 0,
}

pub fn Trail.new(tile_count: Size) -> Trail {
  Trail { seen: Seen(tile_count), claimed: Seen(tile_count) }
}

pub inline fn Trail.start_zone(edit self, grid: Grid) {
  @zone = @routes.add_zone()
  for Landing { row, lanes, .. } in @borders.shores[@borders.earlier_shores..] {
    @seen.forget(Span { row, lanes })
    @claimed.add(Span { row, lanes }, grid.hollow_in(row))
  }

  @borders.earlier_shores = @borders.shores.size
}

// The cell where the pool's next zone starts.
pub inline fn Trail.next_entrance(edit self) -> Span? {
  while @borders.crossings.get(@borders.next_crossing) is some(crossing) {
    to = crossing.to
    @borders.next_crossing += 1
    if (to.lanes & ~(@seen.lanes(to.row) | @claimed.lanes(to.row))) != 0 { return to }
  }

  none
}

// The cells of a span that are hollow and unseen.
pub inline fn Trail.entrances(self, grid: Grid, span: Span) -> u64 {
  span.lanes & grid.hollow_in(span.row) & ~@seen.lanes(span.row)
}

// Claims some entrances, and as much of their row as their zone covers from there, `within` some
// lanes. The piece leaves out any cells beside the pool that an earlier zone has.
pub inline fn Trail.reach(
  edit self,
  grid: Grid,
  row: Int,
  entered: u64,
  within: u64 = all_lanes,
) -> Piece {
  var piece = Piece(grid, row, entered, within & ~@seen.lanes(row), grid.fittings.taken(row).east)
  @seen.add(Span { row, lanes: piece.reached }, grid.hollow_in(row))
  if piece.reached != piece.members {
    shore = Landing { row, zone: @zone, lanes: piece.reached & ~piece.members }
    @borders.shores.push(shore)
    if @borders.earlier_shores > 0 { piece.reached &= ~@meet_earlier_zones(grid, shore) }
  }

  if grid.fittings.has_row(row) {
    @borders.landings.push(Landing { row, zone: @zone, lanes: piece.reached })
  }

  piece
}

// Returns the lanes of a shore that earlier zones have.
inline fn Trail.meet_earlier_zones(edit self, grid: Grid, shore: Landing) -> u64 {
  shared = shore.lanes & @claimed.lanes(shore.row)
  openings = shared & ~grid.water_in(shore.row).full()
  if openings != 0 { @borders.meetings.push(Landing { ..shore, lanes: openings }) }
  shared
}

// The faces that a piece's zone may go on through, unless there's a block behind them. Those that
// have an open gate or a meter are set aside as crossings.
pub inline fn Trail.exits(edit self, grid: Grid, piece: Piece) -> Faces {
  exits = piece.exits(grid)
  if not grid.fittings.has_row(piece.row) { return exits }
  @add_crossings(grid, piece.row, exits)
  exits.without(grid.fittings.taken(piece.row))
}

fn Trail.add_crossings(edit self, grid: Grid, row: Int, exits: Faces) {
  for fitting in grid.fittings.in_row(row) {
    var lanes = if fitting.is_shut { u64(0) } else { exits.on(fitting.side) & fitting.lanes }
    while lanes != 0 {
      lane = lanes.trailing_zeros()
      to = grid.layout.neighbor(row, lane, fitting.side)
      lanes &= lanes - 1
      if (grid.hollow_in(to.row) & to.lanes) == 0 { continue }
      @borders.crossings.push(Crossing {
        from: @zone,
        to,
        device: fitting.device,
        sign: fitting.sign,
        place: min(row * 64 + lane, to.row * 64 + to.lanes.trailing_zeros()),
      })
    }
  }
}

// Calls `visit` with the cells that this pool's search has reached in rows that have fittings, and
// their zone.
pub inline fn Trail.visit_landings(self, visit: fn(Span, u32)) {
  for landing in @borders.landings {
    visit(Span { row: landing.row, lanes: landing.lanes }, landing.zone)
  }
}

// Tells the routes how a pool's zones are connected, now that the zone of each cell is known.
pub fn Trail.finish_pool(edit self, grid: Grid) {
  if not @borders.crossings.is_empty() { @link_zones(grid) }
  if not @borders.meetings.is_empty() { @join_zones() }

  // A cell that's beside this pool may be beside another too.
  for Landing { row, lanes, .. } in @borders.shores[@borders.earlier_shores..] {
    @seen.forget(Span { row, lanes })
  }

  if @borders.earlier_shores > 0 { @claimed.clear() }
  @borders.clear()
}

fn Trail.link_zones(edit self, grid: Grid) {
  @borders.landings.sort_by(landing => landing.row)
  for Crossing { from, to, device, sign, place } in @borders.crossings {
    // A face between two of the pool's cells is crossed from both, and counts once. The far cell
    // has no zone if it was left out.
    is_member = (grid.resting(to.row) & to.lanes) != 0
    if not is_member and grid.is_full(to) { continue }
    visit_zones_at(@borders.landings, to, zone => {
      if zone > from or not is_member {
        @routes.add_link(Link { from, to: zone, device, sign, place })
      }
    })
  }
}

fn Trail.join_zones(edit self) {
  @borders.meetings.sort_by(meeting => meeting.row)
  for Landing { row, zone, lanes } in @borders.shores {
    visit_zones_at(@borders.meetings, Span { row, lanes }, other => @routes.join(zone, other))
  }
}

fn Borders.clear(edit self) {
  @crossings.clear()
  @next_crossing = 0
  @landings.clear()
  @shores.clear()
  @earlier_shores = 0
  @meetings.clear()
}

pub inline fn patch_of(grid: Grid, row: Int, zone: u32, lanes: u64) -> Patch {
  claim result.row == row, Int(result.y) * full_depth == floor_of(grid.layout, row)

  Patch { row, y: u32(grid.layout.y_of(row)), zone, lanes }
}

// Adds to `seeds` every lane that's joined to one of them. Bit i of `links` joins lanes i and
// i + 1.
inline fn fill_runs(seeds: u64, links: u64) -> u64 {
  if ((seeds ^ (seeds >> 1)) & links) == 0 { return seeds }

  // A seed's carry runs up through the links above it, and flips each lane that it comes to.
  var filled = seeds | (((seeds & links) + links) ^ links), joined = links

  // In each round, bit i of `joined` says that lane i is joined to lane i + distance.
  for round in 0..6 {
    distance = 1 << round
    filled |= (filled >> distance) & joined
    joined &= joined >> distance
  }

  filled
}
