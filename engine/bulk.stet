// Moves a step's water in one go, for the two commonest builds. That gives just what choosing each
// unit would, and a wide sluice then costs little more than a narrow one.
import ./depths { full_depth }
import ./grid { Grid }
import ./levels { Levels }
import ./passages { Passages }
import ./pool { Pool }
import ./pressure { Pressure, Spill, has_dropped }
import ./ways { Ways }

// All that a pool has to do with: one other pool, or spouts of its own, or something more.
type Ties = nothing | pool(Int) | air | tangled

fn Ties.add(edit self, tie: Ties) {
  self = if self is :nothing or self == tie { tie } else { :tangled }
}

fn ties_of(passages: Passages, pools: Size) -> List<Ties> {
  var ties = List.filled(pools, Ties.nothing)
  for passage in passages.all {
    if passage.to is some(to) {
      ties[passage.from.pool].add(:pool(to.pool))
      ties[to.pool].add(:pool(passage.from.pool))
    } else {
      ties[passage.from.pool].add(:air)
    }
  }

  passages.visit_sharers(pool => { ties[pool] = :tangled })
  ties
}

// Returns the levels of the survey's other pools, whose water is still to be moved.
pub simd fn run(edit grid: Grid, edit pressure: Pressure, edit ways: Ways) -> Map<Int, Levels> {
  proved require pressure.survey.is_placed(grid.layout)

  claim has_dropped(old grid, grid)

  levels = pressure.survey.pools.map(pool => Levels(grid, pressure.survey, pool))
  ties = ties_of(ways.passages, levels.size)
  spouts = ways.passages.spouts.group_by(at => ways.passages.all[at].from.pool)
  var others = Map<Int, Levels>()
  for pool, tie in ties {
    is_done = match tie {
      :nothing => true
      :pool(other) if ties[other] == :pool(pool) => {
        gives = only_gives(levels[pool], levels[other])
        if gives { level_pair(edit grid, edit pressure, edit ways, pool, other) }
        gives or only_gives(levels[other], levels[pool])
      }
      :air => spill(edit grid, edit pressure, edit ways, pool, spouts[pool])
      :pool(_) | :tangled => false
    }

    if not is_done { others[pool] = levels[pool] }
  }

  others
}

// Whether it's sure that nothing will run back in this step. Giving never takes one level pool
// below another, and never moves any level by more than a block.
fn only_gives(upper: Levels, lower: Levels) -> Bool {
  are_level = upper.top <= upper.low + 1 and lower.top <= lower.low + 1
  upper.top >= lower.top and (are_level or lower.top + 2 * full_depth <= upper.low)
}

// Pressure chooses the same units, for a pool that has the surfaces of one and the openings of the
// other.
simd fn level_pair(
  edit grid: Grid,
  edit pressure: Pressure,
  edit ways: Ways,
  upper: Int,
  lower: Int,
) {
  proved require pressure.survey.is_placed(grid.layout)

  claim has_dropped(old grid, grid)

  Pool { first_opening, openings_end, lowest_opening, .. } = pressure.survey.pools[lower]
  both = Pool { ..pressure.survey.pools[upper], first_opening, openings_end, lowest_opening }
  units = pressure.level(edit grid, both, most: ways.capacity(upper, lower))
  ways.pass_straight(edit grid.gauges, edit pressure.trail.routes, upper, lower, units)
}

// Sends all that fits through a pool's spouts. Returns false, and does nothing, unless its surfaces
// have that much in the layers above them.
simd fn spill(
  edit grid: Grid,
  edit pressure: Pressure,
  edit ways: Ways,
  pool: Int,
  spouts: [Int],
) -> Bool {
  claim has_dropped(old grid, grid)

  spills = spouts.map(at => Spill(grid, ways.passages.all[at].beyond, ways.passages.all[at].rate))
  if not pressure.spill(edit grid, pressure.survey.pools[pool], spills) { return false }
  for at, spout in spouts {
    ways.pass_all(edit grid.gauges, edit pressure.trail.routes, spout, spills[at].units)
  }

  true
}
