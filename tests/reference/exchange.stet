// Moves water through the sluices, with every surface and opening of their pools in a sorted set.
import sorted { SortedSet }

import blockwater { Cell }
import /engine/cells/depths { visit_bits }
import /tests/plain { faces_of }
import ./grid { Grid }
import ./pool { Patch, Survey }
import ./pressure { Rank, cell_of, rank_of }
import ./routes { Routes }
import ./sluices { Sluice }

// A pool's surfaces or its openings, with their zones. Those that have water or room are in
// `order`, by their level times `sign`, and then their rank and x.
data Cells {
  sign: Int,
  zones: Map<Cell, u32> = Map(),
  order: SortedSet<(Int, Rank, Int)> = SortedSet.new(),
}

fn Cells.new(grid: Grid, patches: [Patch], sign: Int) -> Cells {
  var cells = Cells { sign }
  for patch in patches {
    visit_bits(patch.lanes, lane => {
      cell = cell_of(grid, patch, lane)
      cells.zones[cell] = patch.zone
      cells.set_listed(grid, cell, true)
    })
  }

  cells
}

fn Cells.set_listed(edit self, grid: Grid, cell: Cell, is_listed: Bool) {
  if not @zones.has(cell) or grid.depth_at(cell) == (if @sign < 0 { 0 } else { 7 }) { return }
  key = (@sign * level_of(grid, cell), rank_of(grid, cell), cell.x)
  _ = if is_listed { @order.add(key) } else { @order.remove(key) }
}

fn Cells.first(self, is_allowed: fn(Cell) -> Bool) -> Cell? {
  for (_, (_, y, z), x) in @order.iter() {
    if is_allowed(Cell(x, y, z)) { return Cell(x, y, z) }
  }

  none
}

fn level_of(grid: Grid, cell: Cell) -> Int { cell.y * 7 + grid.depth_at(cell) }

data Home { pool: Int, zone: u32 }

// One direction of one face.
data Crossing { device: Int, sign: Int, face: Int, from: Home, to: Home?, beyond: Cell }

data Goal { cell: Cell, way: List<Crossing> }

pub type Exchange {
  surfaces: List<Cells> = [],
  openings: List<Cells> = [],

  // These are in the order that settles ties.
  crossings: List<Crossing> = [],

  // The rate that each face has left.
  left: List<Int> = [],
}

pub fn Exchange.new(grid: Grid, survey: Survey, sluices: [(Int, Sluice)]) -> Exchange {
  var exchange = Exchange {}, homes = Map<Cell, Home>()
  for pool in survey.pools {
    exchange.surfaces.push(Cells(grid, survey.surfaces[pool.first_surface..pool.surfaces_end], -1))
    exchange.openings.push(Cells(grid, survey.openings[pool.first_opening..pool.openings_end], 1))
  }

  for (pool, patch) in survey.fitted {
    visit_bits(patch.lanes, lane => {
      homes[cell_of(grid, patch, lane)] = Home { pool, zone: patch.zone }
    })
  }

  for (device, sluice) in sluices {
    for (inner, outer) in faces_of(sluice.area, sluice.side) {
      face = exchange.left.size
      exchange.left.push(sluice.rate)
      for (cell, beyond, sign) in [(inner, outer, 1), (outer, inner, -1)] {
        from = homes.get(cell) else continue
        span = grid.layout.span_of(beyond)
        if (sluice.is_one_way and sign < 0) or (grid.hollow[span.row] & span.lanes) == 0 {
          continue
        }

        if beyond.y > cell.y and grid.depth_at(cell) < 7 { continue }
        exchange.crossings.push(Crossing {
          device,
          sign,
          face,
          from,
          to: homes.get(beyond),
          beyond,
        })
      }
    }
  }

  exchange.crossings.sort_by(crossing => (crossing.device, rank_of(grid, crossing.beyond)))
  exchange
}

// Returns false if none can move.
pub fn Exchange.move_a_unit(edit self, edit grid: Grid, edit routes: Routes) -> Bool {
  var tops = List<(Int, Cell)>()
  for pool, cells in @surfaces {
    if cells.first(_ => true) is some(top) { tops.push((pool, top)) }
  }

  for (pool, top) in tops.sorted_by(((_, cell)) => (-level_of(grid, cell), rank_of(grid, cell))) {
    goal = @lowest_goal(grid, pool) else continue
    if level_of(grid, top) - level_of(grid, goal.cell) < 2 { continue }
    @change(edit grid, top, is_gain: false)
    @change(edit grid, goal.cell, is_gain: true)
    routes.add_gain(@surfaces[pool].zones[top], -1)
    for crossing in goal.way {
      @left[crossing.face] -= 1
      grid.gauges.record(crossing.device, crossing.sign)
      grid.sleepers.sluices.add(crossing.device)
      routes.add_gain(crossing.from.zone, 1)
      if crossing.to is some(to) { routes.add_gain(to.zone, -1) }
    }

    if goal.way.last()?.to is some(end) { routes.add_gain(@openings[end.pool].zones[goal.cell], 1) }
    return true
  }

  false
}

// The search is breadth first, so the first way that it finds to a cell is the best.
fn Exchange.lowest_goal(self, grid: Grid, giver: Int) -> Goal? {
  own = @openings[giver].zones
  var goals = List<Goal>(), reached: List<(Int, List<Crossing>)> = [(giver, [])], next = 0
  while next < reached.size {
    (pool, way) = copy reached[next]
    next += 1
    for crossing in @crossings {
      if crossing.from.pool != pool or @left[crossing.face] == 0 { continue }
      var cell = crossing.beyond
      if crossing.to is some(to) {
        if reached.any(((known, _)) => known == to.pool) { continue }
        reached.push((to.pool, way + [crossing]))
        cell = @openings[to.pool].first(opening => not own.has(opening)) else continue
      }

      if grid.depth_at(cell) < 7 and not own.has(cell) {
        goals.push(Goal { cell, way: way + [crossing] })
      }
    }
  }

  goals.min_by(goal => (level_of(grid, goal.cell), rank_of(grid, goal.cell)))
}

fn Exchange.change(edit self, edit grid: Grid, cell: Cell, is_gain: Bool) {
  @set_listed(grid, cell, false)
  span = grid.layout.span_of(cell)
  _ = if is_gain { grid.pour(span, 1) } else { grid.scoop(span, 1) }
  @set_listed(grid, cell, true)
}

fn Exchange.set_listed(edit self, grid: Grid, cell: Cell, is_listed: Bool) {
  for edit cells in @surfaces { cells.set_listed(grid, cell, is_listed) }
  for edit cells in @openings { cells.set_listed(grid, cell, is_listed) }
}
