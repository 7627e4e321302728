// Works out which zone each of a pump's openings is in, so that the gates and meters on the way can
// count its water. It keeps to the cells that the search for those openings reached, which include
// all that's joined to them along x in the same row.
import ./depths { lane_bit, visit_bits }
import ./grid { Grid }
import ./layout { Span }
import ./seen { Seen }
import ./trail { Patch, Piece, Trail, patch_of }

// The pieces that are still to be explored, and the cells with room that have been found.
data Flood { pieces: List<Piece> = [], rooms: List<Patch> = [], searched: Int = 0 }

// Gives each opening its zone, keeping the order of their cells, and adds those zones and their
// links to the trail's routes. Returns how many rows it searched.
pub simd fn place(
  edit openings: List<Patch>,
  grid: Grid,
  edit trail: Trail,
  outlet: Span,
  within: Seen,
) -> Int {
  var flood = Flood {}
  flood.add_zone(grid, edit trail, outlet, within)
  while trail.next_entrance() is some(entrance) {
    if (entrance.lanes & within.lanes(entrance.row)) != 0 {
      flood.add_zone(grid, edit trail, entrance, within)
    }
  }

  trail.link_zones()
  trail.seen.clear()
  for patch in replace(edit openings, []) {
    visit_bits(patch.lanes, lane => {
      lanes = lane_bit(lane)
      room = flood.rooms.first_where(room => room.row == patch.row and (room.lanes & lanes) != 0)
        else panic("each cell that was reached is in a zone")
      openings.push(Patch { ..room, lanes })
    })
  }

  flood.searched
}

simd fn Flood.add_zone(edit self, grid: Grid, edit trail: Trail, start: Span, within: Seen) {
  trail.start_zone()
  @reach(grid, edit trail, start, within)
  while @pieces.pop() is some(piece) {
    exits = trail.exits(grid, piece)
    grid.layout.visit_other_rows(piece.row, exits, span => @reach(grid, edit trail, span, within))
  }
}

inline fn Flood.reach(edit self, grid: Grid, edit trail: Trail, span: Span, within: Seen) {
  entered = trail.entrances(grid, span) & within.lanes(span.row)
  if entered == 0 { return }
  piece = trail.reach(grid, span.row, entered)
  @pieces.push(piece)
  @searched += 1
  room = piece.reached & ~grid.water_in(piece.row).full()
  if room != 0 { @rooms.push(patch_of(grid, piece.row, trail.zone, room)) }
}
