// A plain version of the water, which looks at every cell at every step and never sleeps. It shares
// no code with the package, apart from the types of its positions.
part plain_sluices

import blockwater { Area, Cell, Side }

pub fn cells_of(area: Area) -> List<Cell> {
  var cells = List<Cell>()
  for y in area.low.y..=area.high.y {
    for z in area.low.z..=area.high.z {
      for x in area.low.x..=area.high.x { cells.push(Cell(x, y, z)) }
    }
  }

  cells
}

pub fn offset(cell: Cell, x: Int, y: Int, z: Int) -> Cell {
  Cell(cell.x + x, cell.y + y, cell.z + z)
}

pub fn is_in(area: Area, cell: Cell) -> Bool {
  area.low.x <= cell.x <= area.high.x
    and area.low.y <= cell.y <= area.high.y
    and area.low.z <= cell.z <= area.high.z
}

// The faces on one side of an area, each as the cell inside and the cell outside.
pub fn faces_of(area: Area, side: Side) -> List<(Cell, Cell)> {
  cells_of(area)
    .map(cell => (cell, offset(cell, side.dx, side.dy, side.dz)))
    .filter(((_, outer)) => not is_in(area, outer))
}

// Everything outside the area is solid.
pub data Model {
  area: Area,
  depths: List<Int>,
  blocks: List<Bool>,
  steps: Int = 0,

  // The faces that devices have shut, from both of their cells.
  shut: Set<(Cell, Cell)> = Set(),

  // How much went from one cell to another in this step, by falling, spreading and wide drains.
  moved: Map<(Cell, Cell), Int> = Map(),
}

pub fn Model.new(area: Area) -> Model {
  count = cells_of(area).size
  Model { area, depths: List.filled(count, 0), blocks: List.filled(count, false) }
}

pub fn Model.index(self, cell: Cell) -> Int {
  (low, high) = (@area.low, @area.high)
  line = (cell.y - low.y) * (high.z - low.z + 1) + cell.z - low.z
  line * (high.x - low.x + 1) + cell.x - low.x
}

pub fn Model.depth(self, cell: Cell) -> Int {
  if is_in(@area, cell) { @depths[@index(cell)] } else { 0 }
}

pub fn Model.is_solid(self, cell: Cell) -> Bool { not is_in(@area, cell) or @blocks[@index(cell)] }

pub fn Model.add(edit self, cell: Cell, units: Int) { @depths[@index(cell)] += units }

pub fn Model.room(self, cell: Cell) -> Int {
  if @is_solid(cell) { 0 } else { 7 - @depth(cell) }
}

pub fn Model.is_open(self, a: Cell, b: Cell) -> Bool {
  not @is_solid(a) and not @is_solid(b) and not @shut.has((a, b))
}

pub fn Model.is_resting(self, cell: Cell) -> Bool {
  below = offset(cell, 0, -1, 0)
  @depth(cell) > 0 and (not @is_open(cell, below) or @depth(below) == 7)
}

// One step of falling and spreading.
pub fn Model.flow(edit self) {
  (low, high) = (@area.low, @area.high)
  for y in low.y..=high.y {
    layer = cells_of(Area(Cell(low.x, y, low.z), Cell(high.x, y, high.z)))
    for cell in layer {
      below = offset(cell, 0, -1, 0)
      @move(cell, below, min(@depth(cell), 7 - @depth(below)))
    }

    for parity in 0..2 {
      for cell in layer {
        if cell.x % 2 == parity { @share(cell, offset(cell, 1, 0, 0)) }
      }
    }

    for parity in 0..2 {
      for cell in layer {
        if cell.z % 2 == parity { @share(cell, offset(cell, 0, 0, 1)) }
      }
    }
  }
}

fn Model.share(edit self, a: Cell, b: Cell) {
  (deep, shallow) = if @depth(a) > @depth(b) { (a, b) } else { (b, a) }
  if @is_resting(deep) { @move(deep, shallow, (@depth(deep) - @depth(shallow)) / 2) }
}

fn Model.move(edit self, from: Cell, to: Cell, units: Int) {
  if units == 0 or not @is_open(from, to) { return }
  @add(from, -units)
  @add(to, units)
  @moved.get_or_insert((from, to), 0) += units
  @moved.get_or_insert((to, from), 0) -= units
}

// The height of a cell's surface, in units from the bottom of the world.
pub fn Model.level(self, cell: Cell) -> Int { cell.y * 7 + @depth(cell) }

fn Model.is_in_free_fall(self, cell: Cell) -> Bool {
  @moved.get((cell, offset(cell, 0, -1, 0))) == 7
}

pub data PlainPool {
  members: List<Cell>,
  surfaces: List<Cell>,
  openings: List<Cell>,

  // The fewest faces crossed to each of those cells, from the one that the pool was found at.
  distances: Map<Cell, Int>,
}

pub fn Model.pools(self) -> List<PlainPool> {
  var pools = List<PlainPool>(), taken = Set<Cell>()
  for cell in cells_of(@area) {
    if not @is_resting(cell) or @is_in_free_fall(cell) or taken.has(cell) { continue }
    pool = @pool_at(cell)
    taken.extend(pool.members)
    pools.push(pool)
  }

  pools
}

pub fn Model.pool_at(self, start: Cell) -> PlainPool {
  var found: List<Cell> = [start], distances = Map.of_pairs([(start, 0)]), next = 0
  while found.get(next) is some(cell) {
    next += 1
    if not @is_resting(cell) { continue }
    for (x, y, z) in [(1, 0, 0), (-1, 0, 0), (0, 0, 1), (0, 0, -1), (0, -1, 0), (0, 1, 0)] {
      other = offset(cell, x, y, z)
      if @is_in_free_fall(other) { continue }
      if @is_open(cell, other) and (y < 1 or @depth(cell) == 7) and not distances.has(other) {
        distances[other] = distances[cell] + 1
        found.push(other)
      }
    }
  }

  members = found.filter(cell => @is_resting(cell))
  PlainPool {
    members,
    surfaces: members.filter(cell => not @is_under_water(cell)),
    openings: found.filter(cell => @depth(cell) < 7),
    distances,
  }
}

// Numbers the cells of a pool and its openings, out to some distance. Two have the same number if
// there's a way between them that passes none of these faces.
pub fn Model.parts_of(
  self,
  pool: PlainPool,
  reach: Int,
  faces: Set<(Cell, Cell)>,
) -> Map<Cell, Int> {
  cells = Set.of((pool.members + pool.openings).filter(cell => pool.distances[cell] <= reach))
  var part_of = Map<Cell, Int>()
  for start in cells {
    var unexplored: List<Cell> = if part_of.has(start) { [] } else { [start] }
    number = part_of.size
    while unexplored.pop() is some(cell) {
      part_of[cell] = number
      for side in Side.all {
        other = offset(cell, side.dx, side.dy, side.dz)
        if cells.has(other)
            and not (part_of.has(other) or faces.has((cell, other)) or faces.has((other, cell)))
            and (@leads_to(cell, other) or @leads_to(other, cell)) {
          unexplored.push(other)
        }
      }
    }
  }

  part_of
}

fn Model.leads_to(self, cell: Cell, other: Cell) -> Bool {
  @is_resting(cell) and @is_open(cell, other) and (other.y <= cell.y or @depth(cell) == 7)
}

fn Model.is_under_water(self, cell: Cell) -> Bool {
  above = offset(cell, 0, 1, 0)
  @depth(cell) == 7 and @is_open(cell, above) and @depth(above) > 0
}

// Puts one unit at a time in the lowest of the nearest openings of a full outlet's pool, and
// returns how many fitted.
pub fn Model.push(edit self, outlet: Cell, units: Int) -> Int {
  pool = @pool_at(outlet)
  for pushed in 0..units {
    to = pool.openings
        .filter(cell => @depth(cell) < 7)
        .min_by(cell => (pool.distances[cell], @level(cell), @rank(cell)))
      else return pushed
    @add(to, 1)
  }

  units
}

// The cell that a wide drain would take its next unit from.
pub fn Model.next_to_drain(self, drain: Cell) -> Cell? {
  if @depth(drain) > 0 { return drain }
  beside = [(1, 0), (-1, 0), (0, 1), (0, -1)].map(((x, z)) => offset(drain, x, 0, z))
  @highest(beside.filter(cell => @is_open(drain, cell) and @depth(cell) > 0))
}

// Gives a wide drain its turn, and returns how much it took.
pub fn Model.drain_widely(edit self, drain: Cell, rate: Int) -> Int {
  for taken in 0..rate {
    from = @next_to_drain(drain) else return taken
    if from != drain { @move(from, drain, 1) }
    @add(drain, -1)
  }

  rate
}

// One pressure pass, over the pools that were found before it.
pub fn Model.press(edit self, pools: [PlainPool]) {
  giving = pools.filter(pool => not pool.surfaces.is_empty())
  for pool in giving.sorted_by(pool => @rank(first_of(pool.surfaces))) { @level_out(pool) }
}

fn first_of(cells: [Cell]) -> Cell {
  cells.min_by(cell => (cell.y, cell.z, cell.x)) else panic("there's a cell")
}

// Moves one unit at a time from a pool's highest surface to its lowest opening.
fn Model.level_out(edit self, pool: PlainPool) {
  loop {
    from = @highest(pool.surfaces.filter(cell => @depth(cell) > 0)) else return
    to = @lowest(pool.openings.filter(cell => @depth(cell) < 7)) else return
    if @level(from) - @level(to) < 2 { return }
    @add(from, -1)
    @add(to, 1)
  }
}

fn Model.highest(self, cells: [Cell]) -> Cell? {
  cells.min_by(cell => (-@level(cell), @rank(cell)))
}

fn Model.lowest(self, cells: [Cell]) -> Cell? { cells.min_by(cell => (@level(cell), @rank(cell))) }

// The least of these wins a tie, as NOTES.md says.
fn Model.rank(self, cell: Cell) -> (u32, Int, Int) {
  var lot: u32 = 0
  for number in [@steps, cell.y, cell.z, cell.x] {
    lot = lot +% u32.wrap(number)
    lot = (lot ^ (lot >> 16)) *% 0x85eb_ca6b
    lot = (lot ^ (lot >> 13)) *% 0xc2b2_ae35
    lot ^= lot >> 16
  }

  (lot, cell.y, cell.z)
}

// Divides the cells into groups that have no open face between them.
pub fn Model.spaces(self) -> List<List<Cell>> {
  var spaces = List<List<Cell>>(), known = Set<Cell>()
  for start in cells_of(@area) {
    if known.has(start) { continue }
    known.add(start)
    var space: List<Cell> = [start], next = 0
    while space.get(next) is some(cell) {
      next += 1
      for side in Side.all {
        other = offset(cell, side.dx, side.dy, side.dz)
        if @is_open(cell, other) and not known.has(other) {
          known.add(other)
          space.push(other)
        }
      }
    }

    spaces.push(space)
  }

  spaces
}
