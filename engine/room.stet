// Finds the openings that are nearest to a pump's outlet, by a search that goes breadth first.
import ./grid { Grid }
import ./layout { Span }
import ./trail { Patch, Piece, Trail, patch_of }

pub type RoomSearch {
  // What the last search found, nearest first.
  pub readonly openings: List<Patch> = [],

  // The pieces that have been reached. They're explored in the same order.
  queue: List<Piece> = [],

  // How much more room has to be found, and how many pieces it took to find all of it.
  wanted: Int = 0,
  needed_pieces: Int = 0,
}

pub fn RoomSearch.new() -> RoomSearch { RoomSearch {} }

// Finds the part of a cell's pool that's nearest to it and has room for this many units, or the
// whole pool if it hasn't that much. Returns how many rows it searched.
pub simd fn RoomSearch.run(
  edit self,
  grid: Grid,
  edit trail: Trail,
  cell: Span,
  units: Int,
) -> Int {
  @openings.clear()
  @queue.clear()
  (@wanted, @needed_pieces) = (units, Int.max_value())
  if (grid.resting(cell.row) & cell.lanes) == 0 { return 0 }
  trail.start_zone()
  @reach(grid, edit trail, cell)
  var next = 0

  // Once there's enough room, the rest of the search only decides which meters the water passes.
  while next < @needed_pieces and (@wanted > 0 or trail.zone > 0) {
    if @queue.get(next) is some(piece) {
      next += 1
      @explore(grid, edit trail, piece)
    } else {
      entrance = trail.next_entrance() else break
      trail.start_zone()
      @reach(grid, edit trail, entrance)
    }
  }

  if trail.zone > 0 { trail.link_zones() } else { trail.borders.clear() }
  @queue.size
}

inline fn RoomSearch.explore(edit self, grid: Grid, edit trail: Trail, piece: Piece) {
  if piece.members == 0 { return }
  exits = trail.exits(grid, piece)
  grid.layout.visit_other_rows(piece.row, exits, span => {
    if span.lanes != 0 { @reach(grid, edit trail, span) }
  })
}

inline fn RoomSearch.reach(edit self, grid: Grid, edit trail: Trail, span: Span) {
  zone = trail.zone
  trail.reach(grid, span, piece => {
    @queue.push(piece)
    room = grid.row(piece.row).water.room().only(piece.reached)
    if room.wet() != 0 and @wanted > 0 {
      @openings.push(patch_of(grid, piece.row, zone, room.wet()))
      @wanted -= room.total()
      if @wanted <= 0 { @needed_pieces = @queue.size }
    }
  })
}
