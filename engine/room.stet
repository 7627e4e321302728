// Finds the openings that are nearest to a pump's outlet, by a search that goes breadth first.
import ./grid { Grid }
import ./layout { Span }
import ./shortcut { Progress, Quirk, Shortcut }
import ./trail { Patch, Piece, Trail, patch_of }

// A shortcut isn't worth making unless it skips this many more pieces.
const least_saving = 6

// Water at the end of a pipe often goes round a few states, so a pump keeps several shortcuts.
const most_shortcuts = 4

data Kept { shortcut: Shortcut, used_at: Int }

// A pump's shortcuts, longest first. `lost` counts the pieces that a new one would have skipped.
data Memory { kept: List<Kept> = [], lost: Int = 0 }

pub type RoomSearch { by_pump: List<Memory> = [], searches: Int = 0, walk: Walk = Walk {} }

// The state of one search.
type Walk {
  // The openings that it needs, nearest first.
  openings: List<Patch> = [],

  // The pieces that it has reached. They're explored in the same order.
  queue: List<Piece> = [],

  // How much more room it has to find, and the size of the queue once it has found all of it.
  wanted: Int = 0,
  needed_pieces: Int = 0,

  // Where a new shortcut would end: just before the first quirk that's far enough along. The quirks
  // up to there are listed.
  cut: Progress = Progress {},
  has_cut: Bool = false,
  quirks: List<Quirk> = [],
}

pub fn RoomSearch.new() -> RoomSearch { RoomSearch {} }

// What the last search found, nearest first.
pub inline fn RoomSearch.openings(self) -> [Patch] { @walk.openings }

pub fn RoomSearch.forget(edit self, pump: Int) {
  if edit @by_pump.get(pump) is some(memory) { memory = Memory {} }
}

// Finds the part of an outlet's pool that's nearest to it and has room for this many units, or the
// whole pool if it hasn't that much. Returns how many rows it searched.
pub simd fn RoomSearch.run(
  edit self,
  edit grid: Grid,
  edit trail: Trail,
  pump: Int,
  outlet: Span,
  units: Int,
) -> Int {
  @walk.start(units)
  if (grid.resting(outlet.row) & outlet.lanes) == 0 { return 0 }
  @searches += 1
  @by_pump.grow_to(pump + 1, Memory {})
  edit memory = @by_pump[pump]
  var longer: Shortcut? = none
  if memory.kept.find_where(kept => kept.shortcut.holds(grid, units)) is some(at) {
    memory.kept[at].used_at = @searches
    shortcut = memory.kept[at].shortcut
    shortcut.resume(grid, edit trail)
    for quirk in shortcut.quirks { @walk.add_quirk(grid, quirk) }
    longer = @walk.finish(edit grid, edit trail, shortcut, edit memory.lost)
  } else {
    trail.start_zone()
    @walk.reach(grid, edit trail, outlet)
    longer = @walk.finish(edit grid, edit trail, Shortcut(), edit memory.lost)
  }

  if take longer is some(shortcut) { memory.keep(Kept { shortcut, used_at: @searches }) }
  if trail.zone > 0 { trail.link_zones() } else { trail.borders.clear() }
  @walk.queue.size
}

fn Memory.keep(edit self, take new: Kept) {
  if @kept.size == most_shortcuts and @kept.find_min_by(kept => kept.used_at) is some(oldest) {
    _ = @kept.remove(oldest)
  }

  @kept.insert(@kept.partition_point(kept => kept.shortcut.saving > new.shortcut.saving), new)
}

inline fn Walk.start(edit self, units: Int) {
  @openings.clear()
  @queue.clear()
  @quirks.clear()
  (@wanted, @needed_pieces) = (units, Int.max_value())
  (@cut, @has_cut) = (Progress {}, false)
}

// Searches on from a shortcut, and returns a longer one if that would pay for the copying.
inline fn Walk.finish(
  edit self,
  edit grid: Grid,
  edit trail: Trail,
  from: Shortcut,
  edit lost: Int,
) -> Shortcut? {
  @explore_all(grid, edit trail, from.unexplored)
  trail.seen.clear()
  if @cut.explored < least_saving { return none }
  lost += @cut.explored
  if lost < from.unexplored.size + @cut.reached - @cut.explored { return none }
  lost = 0
  from.extended(edit grid, edit trail, @queue, @quirks, @cut)
}

// Explores `inherited`, and then the queue.
simd fn Walk.explore_all(edit self, grid: Grid, edit trail: Trail, inherited: [Piece]) {
  var explored = 0

  // Once there's enough room, the rest of the search only decides which meters the water passes.
  while explored - inherited.size < @needed_pieces and (@wanted > 0 or trail.zone > 0) {
    if not @has_cut and @wanted > 0 {
      @cut = Progress {
        explored,
        reached: @queue.size,
        quirks: @quirks.size,
        crossings: trail.borders.crossings.size,
        next_crossing: trail.borders.next_crossing,
        landings: trail.borders.landings.size,
        zone: trail.zone,
      }
    }

    queued = explored - inherited.size
    if queued < @queue.size {
      piece = if queued < 0 { inherited[explored] } else { @queue[queued] }
      explored += 1
      @explore(grid, edit trail, piece)
    } else {
      entrance = trail.next_entrance() else break
      trail.start_zone()
      @reach(grid, edit trail, entrance)
    }
  }
}

inline fn Walk.explore(edit self, grid: Grid, edit trail: Trail, piece: Piece) {
  if piece.members == 0 { return }
  exits = trail.exits(grid, piece)
  grid.layout.visit_other_rows(piece.row, exits, span => {
    entered = trail.entrances(grid, span)
    if entered != 0 {
      @reach(grid, edit trail, Span { row: span.row, lanes: entered })
    }
  })
}

// The span's cells have to be hollow and unseen.
inline fn Walk.reach(edit self, grid: Grid, edit trail: Trail, span: Span) {
  piece = trail.reach(grid, span.row, span.lanes)
  @queue.push(piece)
  water = grid.water_in(piece.row)
  if piece.is_submerged(water) { return }
  if @cut.explored >= least_saving { @has_cut = true }
  @add_quirk(grid, Quirk { piece, zone: trail.zone, full: water.full() & piece.reached })
}

fn Walk.add_quirk(edit self, grid: Grid, quirk: Quirk) {
  if not @has_cut { @quirks.push(quirk) }
  room = grid.water_in(quirk.piece.row).room().only(quirk.piece.reached)
  if room.wet() == 0 or @wanted <= 0 { return }
  @openings.push(patch_of(grid, quirk.piece.row, quirk.zone, room.wet()))
  @wanted -= room.total()
  if @wanted <= 0 { @needed_pieces = @queue.size }
}
