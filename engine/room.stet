// Finds the openings that are nearest to a pump's outlet, by a search that goes breadth first.
//
// It goes through meters and open gates as if they weren't there, so that they can't steer the
// water. Which of them the water passes is worked out afterward.
import ./grid { Grid }
import ./layout { Layout, Span }
import ./seen { Seen }
import ./shortcut { Progress, Quirk, Shortcut, Visit }
import ./trail { Patch, Piece, Trail, patch_of }
import ./zones

// A shortcut isn't worth making unless it skips this many more pieces.
const least_saving = 6

// Water at the end of a pipe often goes round a few states, so a pump keeps several shortcuts.
const most_shortcuts = 4

data Kept { shortcut: Shortcut, used_at: Int }

// A pump's shortcuts, longest first. `lost` counts the pieces that a new one would have skipped.
data Memory { kept: List<Kept> = [], lost: Int = 0 }

pub type RoomSearch { by_pump: List<Memory> = [], searches: Int = 0, walk: Walk }

// The state of one search.
type Walk {
  // The openings that it needs, nearest first.
  openings: List<Patch> = [],

  // The pieces that it has reached. They're explored in the same order.
  queue: List<Visit> = [],
  seen: Seen,

  // How much more room it has to find, and the size of the queue once it has found all of it.
  wanted: Int = 0,
  needed_pieces: Int = 0,

  // Whether the way to any opening may pass a meter or an open gate, and how many rows it took to
  // find out which.
  is_metered: Bool = false,
  zoned_rows: Int = 0,

  // Where a new shortcut would end: just before the first quirk that's far enough along. The quirks
  // up to there are listed.
  cut: Progress = Progress {},
  has_cut: Bool = false,
  quirks: List<Quirk> = [],
}

pub fn RoomSearch.new(layout: Layout) -> RoomSearch {
  RoomSearch { walk: Walk { seen: Seen(layout.tile_count) } }
}

// What the last search found, nearest first.
pub inline fn RoomSearch.openings(self) -> [Patch] { @walk.openings }

pub fn RoomSearch.forget(edit self, pump: Int) {
  if edit @by_pump.get(pump) is some(memory) { memory = Memory {} }
}

// Finds the part of an outlet's pool that's nearest to it and has room for this many units, or the
// whole pool if it hasn't that much. The trail is left with the routes to its openings.
// Returns how many rows it searched.
pub simd fn RoomSearch.run(
  edit self,
  edit grid: Grid,
  edit trail: Trail,
  pump: Int,
  outlet: Span,
  units: Int,
) -> Int {
  @walk.start(units)
  if (grid.resting(outlet.row) & outlet.lanes) == 0 { return 0 }
  @searches += 1
  @by_pump.grow_to(pump + 1, Memory {})
  edit memory = @by_pump[pump]
  var longer: Shortcut? = none
  if memory.kept.find_where(kept => kept.shortcut.holds(grid, units)) is some(at) {
    memory.kept[at].used_at = @searches
    shortcut = memory.kept[at].shortcut
    shortcut.resume(grid, edit @walk.seen)
    for quirk in shortcut.quirks { @walk.add_quirk(grid, quirk) }
    longer = @walk.finish(edit grid, edit trail, outlet, shortcut, edit memory.lost)
  } else {
    @walk.reach(grid, outlet, is_metered: false)
    longer = @walk.finish(edit grid, edit trail, outlet, Shortcut(), edit memory.lost)
  }

  if take longer is some(shortcut) { memory.keep(Kept { shortcut, used_at: @searches }) }
  @walk.queue.size + @walk.zoned_rows
}

fn Memory.keep(edit self, take new: Kept) {
  if @kept.size == most_shortcuts and @kept.find_min_by(kept => kept.used_at) is some(oldest) {
    _ = @kept.remove(oldest)
  }

  @kept.insert(@kept.partition_point(kept => kept.shortcut.saving > new.shortcut.saving), new)
}

inline fn Walk.start(edit self, units: Int) {
  @openings.clear()
  @queue.clear()
  @quirks.clear()
  (@wanted, @needed_pieces) = (units, Int.max_value())
  (@is_metered, @zoned_rows) = (false, 0)
  (@cut, @has_cut) = (Progress {}, false)
}

// Searches on from a shortcut, and returns a longer one if that would pay for the copying.
inline fn Walk.finish(
  edit self,
  edit grid: Grid,
  edit trail: Trail,
  outlet: Span,
  from: Shortcut,
  edit lost: Int,
) -> Shortcut? {
  @explore_all(grid, from.unexplored)
  if @is_metered {
    @zoned_rows = zones.place(edit @openings, grid, edit trail, outlet, within: @seen)
  } else {
    trail.start_zone()
  }

  @seen.clear()
  if @cut.explored < least_saving { return none }
  lost += @cut.explored
  if lost < from.unexplored.size + @cut.reached - @cut.explored { return none }
  lost = 0
  from.extended(edit grid, edit @seen, @queue, @quirks, @cut)
}

// Explores `inherited`, and then the queue.
simd fn Walk.explore_all(edit self, grid: Grid, inherited: [Visit]) {
  var explored = 0

  // Once there's enough room, the rest of the search only decides which meters the water passes.
  while explored - inherited.size < @needed_pieces and (@wanted > 0 or @is_metered) {
    if not @has_cut and @wanted > 0 {
      @cut = Progress { explored, reached: @queue.size, quirks: @quirks.size }
    }

    queued = explored - inherited.size
    if queued == @queue.size { return }
    visit = if queued < 0 { inherited[explored] } else { @queue[queued] }
    explored += 1
    @explore(grid, visit)
  }
}

inline fn Walk.explore(edit self, grid: Grid, visit: Visit) {
  piece = visit.piece
  if piece.members == 0 { return }
  exits = piece.exits(grid).without(grid.fittings.shut(piece.row))
  grid.layout.visit_other_rows(piece.row, exits, span => @reach(grid, span, visit.is_metered))
}

// Claims the span's hollow cells that are unseen, and as much of their row as the pool covers.
inline fn Walk.reach(edit self, grid: Grid, span: Span, is_metered: Bool) {
  (hollow, unseen) = (grid.hollow_in(span.row), ~@seen.lanes(span.row))
  entered = span.lanes & hollow & unseen
  if entered == 0 { return }
  piece = Piece(grid, span.row, entered, unseen, grid.fittings.shut(span.row).east)
  @seen.add(Span { row: piece.row, lanes: piece.reached }, hollow)
  has_meter = (grid.fittings.metered(piece.row) & piece.reached) != 0
  visit = Visit { piece, is_metered: is_metered or has_meter }
  @queue.push(visit)
  water = grid.water_in(piece.row)
  if piece.is_submerged(water) { return }
  if @cut.explored >= least_saving { @has_cut = true }
  @add_quirk(grid, Quirk {
    piece,
    is_metered: visit.is_metered,
    full: water.full() & piece.reached,
  })
}

fn Walk.add_quirk(edit self, grid: Grid, quirk: Quirk) {
  if not @has_cut { @quirks.push(quirk) }
  room = grid.water_in(quirk.piece.row).room().only(quirk.piece.reached)
  if room.wet() == 0 or @wanted <= 0 { return }
  @openings.push(patch_of(grid, quirk.piece.row, 0, room.wet()))
  if quirk.is_metered { @is_metered = true }
  @wanted -= room.total()
  if @wanted <= 0 { @needed_pieces = @queue.size }
}
