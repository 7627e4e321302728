// Works out which zone each of a pump's openings is in, so that the gates and meters on the way can
// count its water. It keeps to the cells that the search for those openings reached.
import ./grid { Grid }
import ./layout { Span }
import ./seen { Seen }
import ./trail { Patch, Piece, Trail, patch_of }

// The cells with room that have been found, each with its zone, and how many rows that took.
pub data Flood { openings: List<Patch> = [], searched: Int = 0, unexplored: List<Piece> = [] }

// Adds the zones around an outlet, and their links, to the trail's routes.
pub simd fn find(grid: Grid, edit trail: Trail, outlet: Span, within: Seen) -> Flood {
  var flood = Flood {}
  flood.add_zone(grid, edit trail, outlet, within)
  while trail.next_entrance() is some(entrance) {
    if (entrance.lanes & within.lanes(entrance.row)) != 0 {
      flood.add_zone(grid, edit trail, entrance, within)
    }
  }

  trail.link_zones()
  trail.seen.clear()
  flood
}

// The part of a patch that's in each zone.
pub fn Flood.split(self, patch: Patch) -> List<Patch> {
  @openings
    .filter(opening => opening.row == patch.row)
    .map(opening => Patch { ..opening, lanes: opening.lanes & patch.lanes })
}

simd fn Flood.add_zone(edit self, grid: Grid, edit trail: Trail, start: Span, within: Seen) {
  trail.start_zone()
  @reach(grid, edit trail, start, within)
  while @unexplored.pop() is some(piece) {
    exits = trail.exits(grid, piece)
    grid.layout.visit_other_rows(piece.row, exits, span => @reach(grid, edit trail, span, within))
  }
}

inline fn Flood.reach(edit self, grid: Grid, edit trail: Trail, span: Span, within: Seen) {
  entered = trail.entrances(grid, span) & within.lanes(span.row)
  if entered == 0 { return }
  piece = trail.reach(grid, span.row, entered, within.lanes(span.row))
  @unexplored.push(piece)
  @searched += 1
  room = piece.reached & ~grid.water_in(piece.row).full()
  if room != 0 { @openings.push(patch_of(grid, piece.row, trail.zone, room)) }
}
