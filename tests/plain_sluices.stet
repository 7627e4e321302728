// The plain version's sluices. For each unit, it works out every pool's best way to every opening.
part of plain

// Each face is the cell inside its area and the cell outside. An older sluice has a lower number.
pub data PlainSluice { number: Int, faces: List<(Cell, Cell)>, rate: Int, is_one_way: Bool }

// A face that a way could cross in one direction, and the pools on its two sides.
data Crossing { sluice: Int, face: (Cell, Cell), beyond: Cell, from: Int, to: Int? }

// What's found at the start of the sluices' turn, and the rate that each face has left.
data Turn {
  pools: List<PlainPool>,
  crossings: List<Crossing> = [],
  left: Map<(Cell, Cell), Int> = Map(),
}

data Choice { from: Cell, to: Cell, way: List<Crossing> }

// Moves all the water that these sluices can. Returns the readings of those that passed any.
pub fn Model.run_sluices(edit self, sluices: [PlainSluice]) -> Map<Int, Int> {
  var readings = Map<Int, Int>()
  if sluices.is_empty() { return readings }
  var turn = @start_turn(sluices)
  while @choose(turn) is some(choice) {
    @add(choice.from, -1)
    @add(choice.to, 1)
    for Crossing { sluice, face, beyond, .. } in choice.way {
      turn.left[face] -= 1
      readings.get_or_insert(sluice, 0) += if beyond == face.1 { 1 } else { -1 }
    }
  }

  readings
}

fn Model.start_turn(self, sluices: [PlainSluice]) -> Turn {
  var turn = Turn { pools: @pools() }
  for sluice in sluices {
    for face in sluice.faces {
      turn.left[face] = sluice.rate
      for (cell, beyond) in [face, (face.1, face.0)] {
        if sluice.is_one_way and cell != face.0 { continue }
        if @is_solid(beyond) or (beyond.y > cell.y and @depth(cell) < 7) { continue }
        from = turn.pools.find_where(pool => pool.members.has(cell)) else continue
        to = turn.pools.find_where(pool => pool.members.has(beyond))
        turn.crossings.push(Crossing { sluice: sluice.number, face, beyond, from, to })
      }
    }
  }

  turn
}

fn Model.choose(self, turn: Turn) -> Choice? {
  var choices = List<Choice>()
  for at, pool in turn.pools {
    ways = @ways_from(turn, at)
    to = @lowest(ways.keys().filter(cell => @depth(cell) < 7 and not pool.openings.has(cell)))
      else continue
    from = @highest(pool.surfaces.filter(cell => @depth(cell) > 0)) else continue
    if @level(from) - @level(to) >= 2 { choices.push(Choice { from, to, way: ways[to] }) }
  }

  choices.min_by(choice => (-@level(choice.from), @rank(choice.from)))
}

// The best way from a pool to each cell that it reaches. They're improved until none can be.
fn Model.ways_from(self, turn: Turn, start: Int) -> Map<Cell, List<Crossing>> {
  var to_pools = Map.of_pairs([(start, List<Crossing>())]), to_cells = Map<Cell, List<Crossing>>()
  var has_improved = true
  while replace(edit has_improved, false) {
    for crossing in turn.crossings {
      if turn.left[crossing.face] == 0 or not to_pools.has(crossing.from) { continue }
      way = to_pools[crossing.from] + [crossing]
      var reached: List<Cell> = [crossing.beyond]
      if crossing.to is some(pool) {
        if to_pools.has(pool) and not @is_better(way, to_pools[pool]) { continue }
        to_pools[pool] = way
        reached = turn.pools[pool].openings
        has_improved = true
      }

      for cell in reached {
        if not to_cells.has(cell) or @is_better(way, to_cells[cell]) { to_cells[cell] = way }
      }
    }
  }

  to_cells
}

fn Model.is_better(self, way: [Crossing], other: [Crossing]) -> Bool {
  if way.size != other.size { return way.size < other.size }
  way.map(face => (face.sluice, @rank(face.beyond)))
    < other.map(face => (face.sluice, @rank(face.beyond)))
}

// Divides some sluices into groups that have no pool in common.
pub fn Model.joined(self, sluices: [PlainSluice]) -> List<List<PlainSluice>> {
  var groups = sluices.map(sluice => List.filled(1, sluice))
  if groups.size < 2 { return groups }
  for pool in @pools() {
    joined = groups.filter(group => touches(group, pool)).flat_map(group => group)
    groups.retain(group => not touches(group, pool))
    if not joined.is_empty() { groups.push(joined) }
  }

  groups
}

fn touches(sluices: [PlainSluice], pool: PlainPool) -> Bool {
  sluices.any(sluice => sluice.faces.any(((a, b)) => pool.members.has(a) or pool.members.has(b)))
}
