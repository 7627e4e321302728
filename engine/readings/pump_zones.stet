// Works out which zone each of a pump's openings is in, so that the gates and meters on the way can
// count its water. It keeps to the cells that the search for those openings reached.
import ../cells/layout { Place, Side, Span }
import ../grid/grid { Grid }
import ../pools/seen { Seen }
import ../pools/trail { Patch, Piece, Trail, patch_of }
import ./routes { Link, Routes }

// The cells with room that have been found, each with its zone, and how many rows that took.
pub data Flood { openings: List<Patch> = [], searched: Int = 0, unexplored: List<Piece> = [] }

// Adds the zones around an outlet, and their links, to the routes.
pub simd fn find(
  grid: Grid,
  edit trail: Trail,
  edit routes: Routes,
  outlet: Place,
  within: Seen,
) -> Flood {
  var flood = Flood {}, is_cut_short = false
  trail.start_zone(edit routes)
  flood.cover_zone(grid, edit trail, outlet, within)
  while trail.next_entrance() is some(entrance) {
    if entrance.is_among(within.lanes(entrance.row)) {
      trail.start_zone(edit routes)
      flood.cover_zone(grid, edit trail, entrance, within)
    } else {
      is_cut_short = true
    }
  }

  trail.finish_pool(grid, edit routes)
  trail.seen.clear()
  if is_cut_short {
    var counted = Set<(Int, Place)>()
    routes.widen_links(link => count_far_faces(grid, within, link, edit counted))
  }

  flood
}

// Counts the wet faces of a link's device that run on from it, out of the search's reach. Without
// those, a meter that's farther along a tunnel would seem narrower than one of the same size.
fn count_far_faces(grid: Grid, within: Seen, link: Link, edit counted: Set<(Int, Place)>) -> Int {
  before = counted.size
  var cells: List<Place> = [link.place]
  facing = side_of(grid, cells[0], link.device) else panic("the link is on a face of its device")
  while cells.pop() is some(cell) {
    face = [cell, grid.layout.neighbor(cell, facing)]
    for side in Side.all {
      if face.any(end => end.is_among(grid.fittings.taken(end.row).on(side))) { continue }
      next = [grid.layout.neighbor(face[0], side), grid.layout.neighbor(face[1], side)]
      if next.any(end => not end.is_among(within.lanes(end.row)))
          and side_of(grid, next[0], link.device) == facing
          and [face, next].all(ends => ends.all(end => end.is_among(grid.resting(end.row))))
          and counted.add((link.device, next[0])) {
        cells.push(next[0])
      }
    }
  }

  counted.size - before
}

// The side of a cell that a device is on.
fn side_of(grid: Grid, cell: Place, device: Int) -> Side? {
  grid.fittings.in_row(cell.row)
    .first_where(fitting => fitting.device == device and cell.is_among(fitting.lanes))?.side
}

// The part of a patch that's in each zone.
pub fn Flood.split(self, patch: Patch) -> List<Patch> {
  @openings
    .filter(opening => opening.row == patch.row)
    .map(opening => Patch { ..opening, lanes: opening.lanes & patch.lanes })
}

simd fn Flood.cover_zone(edit self, grid: Grid, edit trail: Trail, start: Place, within: Seen) {
  @reach(grid, edit trail, start.span(), within)
  while @unexplored.pop() is some(piece) {
    exits = trail.exits(grid, piece)
    grid.layout.visit_other_rows(piece.row, exits, span => @reach(grid, edit trail, span, within))
  }
}

inline fn Flood.reach(edit self, grid: Grid, edit trail: Trail, span: Span, within: Seen) {
  entered = trail.entrances(grid, span) & within.lanes(span.row)
  if entered == 0 { return }
  piece = trail.reach(grid, span.row, entered, within.lanes(span.row))
  @unexplored.push(piece)
  @searched += 1
  room = trail.claim_openings(grid, piece)
  if room != 0 { @openings.push(patch_of(grid, piece.row, trail.zone, room)) }
}
