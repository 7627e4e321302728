// Most sluices join just two pools, and only the higher one can give. The units needn't then be
// chosen one at a time, since pressure would choose the same ones for a pool that had the surfaces
// of one and the openings of the other.
import ./depths { full_depth }
import ./grid { Grid }
import ./levels { Levels }
import ./passages { Passages }
import ./pool { Pool }
import ./pressure { Pressure }
import ./ways { Ways }

// The pools that one has to do with.
type Partner = nobody | only(Int) | several

fn Partner.add(edit self, pool: Int) {
  self = if self is :nobody or self == :only(pool) { :only(pool) } else { :several }
}

pub data Pair { upper: Int, lower: Int }

// The pairs that have no spouts, and share no openings.
pub fn find_pairs(passages: Passages, levels: [Levels]) -> List<Pair> {
  var partners = List.filled(levels.size, Partner.nobody), pairs = List<Pair>()
  for passage in passages.all {
    if passage.to is some(to) {
      partners[passage.from.pool].add(to.pool)
      partners[to.pool].add(passage.from.pool)
    } else {
      partners[passage.from.pool] = :several
    }
  }

  passages.visit_sharers(pool => { partners[pool] = :several })
  for upper, partner in partners {
    :only(lower) = partner else continue
    if partners[lower] == :only(upper)
        and (levels[upper].top, upper) > (levels[lower].top, lower)
        and only_upper_gives(levels[upper], levels[lower]) {
      pairs.push(Pair { upper, lower })
    }
  }

  pairs
}

// Giving never takes one level pool below another. Nor does it move any level by more than a block.
fn only_upper_gives(upper: Levels, lower: Levels) -> Bool {
  (upper.top <= upper.low + 1 and lower.top <= lower.low + 1)
    or lower.top + 2 * full_depth <= upper.low
}

// Moves all that the upper pool can give in this step.
pub simd fn Pair.level(self, edit grid: Grid, edit pressure: Pressure, edit ways: Ways) {
  Pool { first_opening, openings_end, lowest_opening, .. } = pressure.survey.pools[@lower]
  both = Pool { ..pressure.survey.pools[@upper], first_opening, openings_end, lowest_opening }
  units = pressure.level(edit grid, both, most: ways.capacity(@upper, @lower))
  ways.pass_straight(edit grid.gauges, edit pressure.trail.routes, @upper, @lower, units)
}
