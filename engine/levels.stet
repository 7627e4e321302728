// How high a pool's water stands, in units from the bottom of the world.
import ./depths { Depths, full_depth }
import ./grid { Grid }
import ./pool { Pool, Survey }

// The levels of the highest surface and the lowest opening. Without an opening, `low` is the top of
// the world.
pub data Levels { top: Int, low: Int }

pub simd fn Levels.new(grid: Grid, survey: Survey, pool: Pool) -> Levels {
  var levels = Levels { top: 0, low: grid.layout.height * full_depth }
  for patch in survey.surfaces[pool.first_surface..pool.surfaces_end] {
    depth = most_in(grid.water_in(patch.row), patch.lanes)
    levels.top = max(levels.top, Int(patch.y) * full_depth + depth)
  }

  for patch in survey.openings[pool.first_opening..pool.openings_end] {
    room = most_in(grid.water_in(patch.row).room(), patch.lanes & grid.hollow_in(patch.row))
    if room > 0 {
      levels.low = min(levels.low, (Int(patch.y) + 1) * full_depth - room)
    }
  }

  levels
}

inline fn most_in(amounts: Depths, lanes: u64) -> Int {
  if lanes == 0 { 0 } else { amounts.at(amounts.deepest_of(lanes).trailing_zeros()) }
}
