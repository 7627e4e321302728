// Finds whole pools, along with the cells that each can give from and the cells that it can fill.
//
// The search goes depth first. Its order decides which of two equally high cells gives or gets a
// unit of water, so it has to stay the order of tests/reference/pool.stet.
import ./grid { Grid }
import ./layout { Span }
import ./trail { Patch, Piece, Trail, patch_of }

// A pool's parts of its Survey's lists.
pub data Pool { first_surface: Int, surfaces_end: Int, first_opening: Int, openings_end: Int }

// The pools that have been found since the last `clear`. Its lists are reused from pass to pass.
pub type Survey {
  pub readonly pools: List<Pool> = [],

  // The top cell of each of a pool's columns, whether or not it's under a roof.
  pub readonly surfaces: List<Patch> = [],

  // The cells with room that are in a pool, beside it, or on top of its full cells.
  pub readonly openings: List<Patch> = [],

  // These are about the pool that's being found, and are empty between searches.
  unexplored: List<Piece> = [],
  beside: List<Span> = [],

  searched: Int = 0,
}

pub fn Survey.new() -> Survey { Survey {} }

// Forgets every pool, and returns how many rows they took to search.
pub fn Survey.clear(edit self) -> Int {
  @pools.clear()
  @surfaces.clear()
  @openings.clear()
  replace(edit @searched, 0)
}

// Finds each pool that has a cell in this span, unless it has been found already.
pub inline fn Survey.add_pools_in(edit self, grid: Grid, edit trail: Trail, span: Span) {
  loop {
    unseen = span.lanes & ~trail.seen.lanes(span.row)
    if unseen == 0 { return }
    resting = unseen & grid.resting(span.row)
    if resting == 0 { return }
    @add_pool(grid, edit trail, Span { row: span.row, lanes: resting & ~(resting - 1) })
  }
}

fn Survey.add_pool(edit self, grid: Grid, edit trail: Trail, start: Span) {
  (first_surface, first_opening) = (@surfaces.size, @openings.size)
  @add_zone(grid, edit trail, start)
  while trail.next_entrance() is some(entrance) { @add_zone(grid, edit trail, entrance) }
  trail.link_zones()

  // A cell that's beside this pool may be beside another too.
  for span in @beside { trail.seen.forget(span) }
  @beside.clear()
  @pools.push(Pool {
    first_surface,
    surfaces_end: @surfaces.size,
    first_opening,
    openings_end: @openings.size,
  })
}

// Finds as much of a pool as can be reached from `start` without passing a gate or a meter.
simd fn Survey.add_zone(edit self, grid: Grid, edit trail: Trail, start: Span) {
  trail.start_zone()
  @reach(grid, edit trail, start)
  while @unexplored.pop() is some(piece) { @explore(grid, edit trail, piece) }
}

inline fn Survey.reach(edit self, grid: Grid, edit trail: Trail, span: Span) {
  trail.reach(grid, span, piece => @unexplored.push(piece))
}

// Records a piece's surfaces and openings, and goes on to the rows around it.
inline fn Survey.explore(edit self, grid: Grid, edit trail: Trail, piece: Piece) {
  @searched += 1
  @add_patches(grid, piece, trail.zone)
  if piece.reached != piece.members {
    @beside.push(Span { row: piece.row, lanes: piece.reached & ~piece.members })
  }

  if piece.members == 0 { return }
  exits = trail.exits(grid, piece)
  grid.layout.visit_other_rows(piece.row, exits, span => {
    if span.lanes != 0 { @reach(grid, edit trail, span) }
  })
}

inline fn Survey.add_patches(edit self, grid: Grid, piece: Piece, zone: u32) {
  surface = piece.members & ~grid.covered(piece.row)
  opening = piece.reached & ~grid.row(piece.row).water.full()
  if surface != 0 { @surfaces.push(patch_of(grid, piece.row, zone, surface)) }
  if opening != 0 { @openings.push(patch_of(grid, piece.row, zone, opening)) }
}
