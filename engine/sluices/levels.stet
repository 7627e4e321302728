// How high a pool's water stands, in units from the bottom of the world.
import ../cells/depths { Depths, all_lanes, full_depth }
import ../grid/grid { Grid }
import ../pools/pools { Pool }

// A unit only goes to an opening that's at least this much lower than its surface.
pub const least_drop = 2

// The levels of the highest surface and the lowest opening. Without an opening, `low` is the top of
// the world.
pub data Levels { top: Int, low: Int }

pub simd fn Levels.new(grid: Grid, pool: Pool) -> Levels {
  var levels = Levels { top: 0, low: grid.layout.height * full_depth }
  for patch in pool.surfaces {
    depth = most_in(grid.water_in(patch.row), patch.lanes)
    if depth > 0 {
      levels.top = max(levels.top, Int(patch.y) * full_depth + depth)
    }
  }

  for patch in pool.openings {
    room = most_in(grid.water_in(patch.row).room(), patch.lanes & grid.hollow_in(patch.row))
    if room > 0 {
      levels.low = min(levels.low, (Int(patch.y) + 1) * full_depth - room)
    }
  }

  levels
}

// How many units a pool's surfaces hold above a level.
pub simd fn units_above(grid: Grid, pool: Pool, level: Int) -> Int {
  var units = 0
  for patch in pool.surfaces {
    below = Depths.filled(all_lanes, (level - Int(patch.y) * full_depth).clamp(0, full_depth))
    units += grid.water_in(patch.row).excess_over(below).only(patch.lanes).total()
  }

  units
}

inline fn most_in(amounts: Depths, lanes: u64) -> Int {
  if lanes == 0 { 0 } else { amounts.at(amounts.deepest_of(lanes).trailing_zeros()) }
}
