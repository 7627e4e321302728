// The pools that a survey has found, with the cells that each can give from and those it can fill.
import ../cells/layout { Cell, Layout }
import ../cells/lots { Rank }
import ../grid/grid { Grid }
import ./trail { Patch, are_placed }

pub data Pool {
  // The top cell of each of its columns, whether or not it's under a roof.
  surfaces: [Patch],

  // The cells with room that are in it, beside it, or on top of its full cells. Some of its own
  // full cells may be listed too.
  openings: [Patch],

  // These are layers.
  highest_surface: Int,
  lowest_opening: Int,
}

pub spec fn Pool.is_placed(self, layout: Layout) -> Bool {
  are_placed(layout, @surfaces) and are_placed(layout, @openings)
}

// Where a pool's patches are in the lists of them all.
data Extent {
  rank: Rank,
  first_surface: Int,
  surfaces_end: Int,
  first_opening: Int,
  openings_end: Int,
  highest_surface: Int,
  lowest_opening: Int,
}

// A pool is known by its position here. The lists are reused from one survey to the next.
pub type Pools {
  extents: List<Extent> = [],
  surfaces: List<Patch> = [],
  openings: List<Patch> = [],

  // Where the patches start of the pool that's still being found.
  first_surface: Size = 0,
  first_opening: Size = 0,
}

pub fn Pools.new() -> Pools { Pools {} }

pub spec fn Pools.is_clear(self) -> Bool { @surfaces.is_empty() and @openings.is_empty() }

pub spec fn Pools.is_placed(self, layout: Layout) -> Bool {
  are_placed(layout, @surfaces) and are_placed(layout, @openings)
}

pub inline fn Pools.count(self) -> Size { @extents.size }

pub inline fn Pools.at(self, pool: Int) -> Pool {
  extent = @extents[pool]
  Pool {
    surfaces: @surfaces[extent.first_surface..extent.surfaces_end],
    openings: @openings[extent.first_opening..extent.openings_end],
    highest_surface: extent.highest_surface,
    lowest_opening: extent.lowest_opening,
  }
}

pub inline fn Pools.all_openings(self) -> [Patch] { @openings }

pub inline fn Pools.add_surface(edit self, patch: Patch) { @surfaces.push(patch) }

pub inline fn Pools.add_opening(edit self, patch: Patch) { @openings.push(patch) }

// Makes a pool of the patches that have been added since the last one.
pub inline fn Pools.finish_pool(edit self, grid: Grid) {
  first_surface = replace(edit @first_surface, @surfaces.size)
  first_opening = replace(edit @first_opening, @openings.size)

  // A pool that's all under falling water has no surface, and so nothing to give.
  first = first_cell_of(grid, @surfaces[first_surface..]) else return
  var highest_surface: u32 = 0, lowest_opening = u32.max_value()
  for patch in @surfaces[first_surface..] { highest_surface = max(highest_surface, patch.y) }
  for patch in @openings[first_opening..] { lowest_opening = min(lowest_opening, patch.y) }
  @extents.push(Extent {
    rank: grid.rank_of(first),
    first_surface,
    surfaces_end: @surfaces.size,
    first_opening,
    openings_end: @openings.size,
    highest_surface,
    lowest_opening,
  })
}

// The cell that has the least y, then z, then x.
fn first_cell_of(grid: Grid, patches: [Patch]) -> Cell? {
  var first: Cell? = none
  for patch in patches {
    if first is some(best) and patch.y > best.y { continue }
    if first is some(best) and patch.y == best.y and grid.layout.z_of(patch.row) > best.z {
      continue
    }

    start = grid.layout.first_cell(patch.row)
    x = start.x + (patch.lanes & grid.hollow_in(patch.row)).trailing_zeros()
    if first is some(best) and (start.y, start.z, x) > (best.y, best.z, best.x) { continue }
    first = Cell { ..start, x }
  }

  first
}

pub fn Pools.sort_by_rank(edit self) { @extents.sort_by(extent => extent.rank) }

// Leaves a pool's full cells out of its openings, so that they don't become any by giving water.
pub simd fn Pools.drop_full_openings(edit self, grid: Grid, pool: Int) {
  claim if (old self).is_placed(grid.layout) { @is_placed(grid.layout) }

  for at in @extents[pool].first_opening..@extents[pool].openings_end {
    @openings[at].lanes &= ~grid.water_in(@openings[at].row).full()
  }
}

pub fn Pools.clear(edit self) {
  @extents.clear()
  @surfaces.clear()
  @openings.clear()
  (@first_surface, @first_opening) = (0, 0)
}
