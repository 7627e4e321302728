// Moves a step's water in bulk, for the two commonest builds. That gives just what choosing each
// unit would, and a wide sluice then costs little more than a narrow one.
import ../cells/depths { full_depth }
import ../grid/grid { Grid }
import ../pools/pools { Pool }
import ../pools/survey { Survey }
import ../pools/transfer { Transfer }
import ./levels { Levels, least_drop, units_above }
import ./lineups { Entrants }
import ./passages { Passages }
import ./sluices { has_dropped }
import ./spills { Spill }
import ./ways { Ways }

// All that a pool has to do with: one other pool, or spouts of its own, or something more.
type Connection = nothing | pool(Int) | air | tangled

fn Connection.add(edit self, connection: Connection) {
  self = if self is :nothing or self == connection { connection } else { :tangled }
}

fn connections_of(passages: Passages, pools: Size) -> List<Connection> {
  var connections = List.filled(pools, Connection.nothing)
  for passage in passages.all {
    if passage.to is some(to) {
      connections[passage.from.pool].add(:pool(to.pool))
      connections[to.pool].add(:pool(passage.from.pool))
    } else {
      connections[passage.from.pool].add(:air)
    }
  }

  passages.visit_sharers(pool => { connections[pool] = :tangled })
  connections
}

// How a pool's water is moved in this step.
type Plan = nothing | give_to(Int) | take_turns_with(Int) | spill | unit_by_unit

fn plan_for(pool: Int, connections: [Connection], levels: [Levels]) -> Plan {
  match connections[pool] {
    :nothing => :nothing
    :air => :spill
    :pool(other) if connections[other] == :pool(pool) => {
      if only_gives(levels[pool], levels[other]) { return :give_to(other) }

      // The other pool's plan covers them both if it only gives, or if it comes first.
      is_covered = other < pool or only_gives(levels[other], levels[pool])
      if is_covered { :nothing } else { :take_turns_with(other) }
    }
    :pool(_) | :tangled => :unit_by_unit
  }
}

// Moves what it can, and returns the pools whose water is left to be moved unit by unit.
pub simd fn run(
  edit grid: Grid,
  edit survey: Survey,
  edit transfer: Transfer,
  edit ways: Ways,
) -> Entrants {
  proved require survey.pools.is_placed(grid.layout)

  claim has_dropped(old grid, grid)

  levels = List.filled_by(survey.pools.count(), pool => Levels(grid, survey.pools.at(pool)))
  connections = connections_of(ways.passages, levels.size)
  spouts = ways.passages.spouts.group_by(at => ways.passages.all[at].from.pool)
  var left = Entrants {}
  for pool in 0..levels.size {
    match plan_for(pool, connections, levels) {
      :nothing => {}
      :give_to(other) => {
        most = ways.capacity(pool, other)
        _ = give(edit grid, edit survey, edit transfer, edit ways, pool, other, most)
      }
      :take_turns_with(other) => {
        unfinished = take_turns(edit grid, edit survey, edit transfer, edit ways, [pool, other])
        if take unfinished is some(pair) { left.add_all(pair) }
      }
      :spill => {
        has_spilled = spill(edit grid, edit survey, edit transfer, edit ways, pool, spouts[pool])
        if not has_spilled { left.add(grid, survey.pools, pool, levels[pool]) }
      }
      :unit_by_unit => left.add(grid, survey.pools, pool, levels[pool])
    }
  }

  left
}

// Whether it's sure that nothing will run back in this step. Giving never takes one level pool
// below another, and never moves any level by more than a block.
fn only_gives(upper: Levels, lower: Levels) -> Bool {
  are_level = upper.top <= upper.low + 1 and lower.top <= lower.low + 1
  upper.top >= lower.top and (are_level or lower.top + 2 * full_depth <= upper.low)
}

// Lets two pools give in turn, each for as long as it stands higher than the other. If they're then
// equally high and one can still give, lots may have to decide, so it returns them unfinished.
simd fn take_turns(
  edit grid: Grid,
  edit survey: Survey,
  edit transfer: Transfer,
  edit ways: Ways,
  pair: [Int; 2],
) -> Entrants? {
  proved require survey.pools.is_placed(grid.layout)

  claim has_dropped(old grid, grid)

  // Which cells are openings is settled before any water moves. So the pair's strips are listed
  // now, in case it's left unfinished.
  var unfinished = Entrants {}
  for pool in pair {
    survey.pools.drop_full_openings(grid, pool)
    unfinished.add_strips(grid, survey.pools, pool)
  }

  loop {
    capacities = [ways.capacity(pair[0], pair[1]), ways.capacity(pair[1], pair[0])]
    if capacities == [0, 0] { return none }
    levels = [Levels(grid, survey.pools.at(pair[0])), Levels(grid, survey.pools.at(pair[1]))]
    giver = try [0, 1]
      .filter(at => capacities[at] > 0 and levels[at].top >= levels[1 - at].low + least_drop)
      .max_by(at => levels[at].top)
    (upper, lower) = (pair[giver], pair[1 - giver])
    var most = capacities[giver]
    if capacities[1 - giver] > 0 {
      most = min(most, units_above(grid, survey.pools.at(upper), levels[1 - giver].top))
    }

    if give(edit grid, edit survey, edit transfer, edit ways, upper, lower, most) == 0 {
      for at, pool in pair { unfinished.levels[pool] = levels[at] }
      return unfinished
    }
  }
}

// Moves up to `most` units from one pool to another, and returns how many. Pressure chooses the
// same units, for a pool that has the surfaces of one and the openings of the other.
simd fn give(
  edit grid: Grid,
  edit survey: Survey,
  edit transfer: Transfer,
  edit ways: Ways,
  upper: Int,
  lower: Int,
  most: Int,
) -> Int {
  proved require survey.pools.is_placed(grid.layout)

  claim has_dropped(old grid, grid)

  Pool { openings, lowest_opening, .. } = survey.pools.at(lower)
  both = Pool { ..survey.pools.at(upper), openings, lowest_opening }
  units = transfer.level(edit grid, edit survey.routes, both, most)
  ways.pass_straight(edit grid.gauges, edit survey.routes, upper, lower, units)
  units
}

// Sends all that fits through a pool's spouts. Returns false, and does nothing, unless its surfaces
// have that much in the layers above them.
simd fn spill(
  edit grid: Grid,
  edit survey: Survey,
  edit transfer: Transfer,
  edit ways: Ways,
  pool: Int,
  spouts: [Int],
) -> Bool {
  claim has_dropped(old grid, grid)

  wanted = spouts.map(at => Spill(grid, ways.passages.all[at].beyond, ways.passages.all[at].rate))
  surfaces = survey.pools.at(pool).surfaces
  if not spills.pour(edit grid, edit transfer, edit survey.routes, surfaces, wanted) {
    return false
  }

  for at, spout in spouts {
    ways.pass_all(edit grid.gauges, edit survey.routes, spout, wanted[at].units)
  }

  true
}
