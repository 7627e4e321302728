// Finds the openings that are nearest to a pump's outlet. The search goes out a ring at a time,
// where a ring is all the cells that are the same number of faces from the outlet.
//
// It goes through meters and open gates as if they weren't there, so that they can't steer the
// water. Which of them the water passes is worked out afterward.
import ../cells/layout { Faces, Layout, Place, Span }
import ../grid/grid { Grid }
import ../pools/seen { Seen }
import ../pools/trail { Patch, Trail, patch_of }
import ../readings/pump_zones
import ../readings/routes { Routes }
import ./shortcut { Quirk, Shortcut, Visit }

// A shortcut isn't worth making unless it skips this many more visits.
const least_saving = 6

// Water at the end of a pipe often goes round a few states, so a pump keeps several shortcuts.
const most_shortcuts = 4

data Kept { shortcut: Shortcut, used_at: Int }

// A pump's shortcuts, longest first. `lost` counts the visits that a new one would have skipped.
data Memory { kept: List<Kept> = [], lost: Int = 0 }

pub type RoomSearch { by_pump: List<Memory> = [], searches: Int = 0, walk: Walk }

// The state of one search.
type Walk {
  // The openings that it has found, and those of them that are inside its ring.
  openings: List<Patch> = [],
  nearer: List<Patch> = [],

  ring: List<Visit> = [],
  next_ring: List<Visit> = [],
  distance: Int = 0,
  quirks: List<Quirk> = [],
  seen: Seen,

  // This is for going over the same cells again, to find their zones.
  trail: Trail,

  // How much more room it has to find.
  wanted: Int = 0,

  // Whether the way to any opening may pass a meter or an open gate.
  is_metered: Bool = false,

  searched: Int = 0,
}

pub fn RoomSearch.new(layout: Layout) -> RoomSearch {
  RoomSearch { walk: Walk { seen: Seen(layout.tile_count), trail: Trail(layout.tile_count) } }
}

// Every opening as far out as the last search had to go.
pub inline fn RoomSearch.openings(self) -> [Patch] { @walk.openings }

// Those that are nearer than that. They have less room than was wanted, so they all get filled.
pub inline fn RoomSearch.nearer_openings(self) -> [Patch] { @walk.nearer }

pub fn RoomSearch.forget(edit self, pump: Int) {
  if edit @by_pump.get(pump) is some(memory) { memory = Memory {} }
}

// Searches a full outlet's pool, up to the first ring that brings its room to this many units, or
// all of the pool if it hasn't that much. It adds those openings' zones to the routes.
// Returns how many rows it searched.
pub simd fn RoomSearch.run(
  edit self,
  edit grid: Grid,
  edit routes: Routes,
  pump: Int,
  outlet: Place,
  units: Int,
) -> Int {
  @walk.start(units)
  if not outlet.is_among(grid.resting(outlet.row)) { return 0 }
  @searches += 1
  @by_pump.grow_to(pump + 1, Memory {})
  edit memory = @by_pump[pump]
  if memory.kept.find_where(kept => kept.shortcut.holds(grid, units)) is some(at) {
    memory.kept[at].used_at = @searches
    @walk.follow(grid, memory.kept[at].shortcut)
  } else {
    @walk.seen.add(outlet.span(), grid.hollow_in(outlet.row))
    @walk.ring.push(Visit { cells: outlet.span(), is_metered: false })
  }

  if @walk.go_on(edit grid, edit memory.lost) is some(shortcut) {
    memory.keep(Kept { shortcut, used_at: @searches })
  }

  @walk.finish(grid, edit routes, outlet)
  @walk.searched
}

fn Memory.keep(edit self, take new: Kept) {
  if @kept.size == most_shortcuts and @kept.find_min_by(kept => kept.used_at) is some(oldest) {
    _ = @kept.remove(oldest)
  }

  @kept.insert(@kept.partition_point(kept => kept.shortcut.distance > new.shortcut.distance), new)
}

inline fn Walk.start(edit self, units: Int) {
  @openings.clear()
  @nearer.clear()
  @ring.clear()
  @quirks.clear()
  (@distance, @wanted, @is_metered, @searched) = (0, units, false, 0)
}

inline fn Walk.follow(edit self, grid: Grid, shortcut: Shortcut) {
  for quirk in shortcut.quirks { @add_openings(grid, quirk.visit) }
  @nearer.extend(@openings)
  for visit in shortcut.ring { @add_openings(grid, visit) }
  if @wanted <= 0 and not @is_metered { return }
  shortcut.resume(grid, edit @seen)
  @ring.extend(shortcut.ring)
  @quirks.extend(shortcut.quirks)
  @distance = shortcut.distance
}

// Goes out as far as it has to. It returns a shortcut to the first ring that has room and is far
// enough along, or to the pool's end, if that would pay for the copying.
simd fn Walk.go_on(edit self, edit grid: Grid, edit lost: Int) -> Shortcut? {
  var made: Shortcut? = none, may_cut = true
  while @wanted > 0 and not @ring.is_empty() {
    @nearer.extend(@openings[@nearer.size..])
    @widen(grid)
    for at in 0..@ring.size { @add_openings(grid, @ring[at]) }
    is_stop = @openings.size > @nearer.size or @ring.is_empty()
    if not (may_cut and is_stop and @searched >= least_saving) { continue }
    may_cut = false
    lost += @searched
    if lost < @ring.size { continue }
    lost = 0
    made = Shortcut(edit grid, edit @seen, @ring, @distance, @quirks)
  }

  made
}

// Moves on to the next ring.
inline fn Walk.widen(edit self, grid: Grid) {
  for at in 0..@ring.size { @explore(grid, @ring[at]) }
  @searched += @ring.size
  @distance += 1
  swap(edit @ring, edit @next_ring)
  @next_ring.clear()
}

inline fn Walk.explore(edit self, grid: Grid, visit: Visit) {
  Span { row, lanes } = visit.cells
  (full, resting) = (grid.water_in(row).full() & lanes, grid.resting(row) & lanes)
  if (full & resting) != lanes { @quirks.push(Quirk { visit, full, resting }) }
  exits = Faces { ..Faces.all(resting), up: resting & full }.without(grid.fittings.shut(row))
  is_metered = visit.is_metered or (grid.fittings.metered(row) & resting) != 0
  @reach(grid, Span { row, lanes: (exits.east <<% 1) | (exits.west >> 1) }, is_metered)
  grid.layout.visit_other_rows(row, exits, span => @reach(grid, span, is_metered))
}

// Puts the span's hollow cells in the next ring, unless they've been seen.
inline fn Walk.reach(edit self, grid: Grid, span: Span, is_metered: Bool) {
  hollow = grid.hollow_in(span.row)
  cells = Span { row: span.row, lanes: span.lanes & hollow & ~@seen.lanes(span.row) }
  if cells.lanes == 0 { return }
  @seen.add(cells, hollow)
  @next_ring.push(Visit { cells, is_metered })
}

inline fn Walk.add_openings(edit self, grid: Grid, visit: Visit) {
  if grid.is_full(visit.cells) { return }
  room = grid.water_in(visit.cells.row).room().only(visit.cells.lanes)
  @openings.push(patch_of(grid, visit.cells.row, 0, room.wet()))
  if visit.is_metered { @is_metered = true }
  @wanted -= room.total()
}

// Gives each opening its zone.
inline fn Walk.finish(edit self, grid: Grid, edit routes: Routes, outlet: Place) {
  if @is_metered {
    flood = pump_zones.find(grid, edit @trail, edit routes, outlet, within: @seen)
    @searched += flood.searched
    @nearer = @nearer.flat_map(patch => flood.split(patch))
    @openings = take flood.openings
  } else {
    _ = routes.add_zone()
  }

  @seen.clear()

  // Rows are stirred in this order, which has to be the reference's.
  @openings.sort_by(patch => patch.row)
  @nearer.sort_by(patch => patch.row)
}
