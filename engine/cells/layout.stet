// Positions in the world, and where each one is stored.
import ./depths { Lane, all_lanes, has_lane, lane_bit }

pub table Side | dx: Int | dy: Int | dz: Int {
  east         | 1       | 0       | 0
  west         | -1      | 0       | 0
  up           | 0       | 1       | 0
  down         | 0       | -1      | 0
  south        | 0       | 0       | 1
  north        | 0       | 0       | -1
}

pub fn Side.opposite(self) -> Side {
  match self {
    :east => :west
    :west => :east
    :up => :down
    :down => :up
    :south => :north
    :north => :south
  }
}

// x runs east, y runs up and z runs south.
pub data Cell { x: Int, y: Int, z: Int }

pub fn Cell.new(x: Int, y: Int, z: Int) -> Cell { Cell { x, y, z } }

pub fn Cell.toward(self, side: Side) -> Cell { Cell(@x + side.dx, @y + side.dy, @z + side.dz) }

// The area that has just this cell.
pub fn Cell.area(self) -> Area { Area(self, self) }

// A box of cells, which includes both corners.
pub type Area { pub readonly low: Cell, pub readonly high: Cell }
  where low.x <= high.x and low.y <= high.y and low.z <= high.z

// The box between any two opposite corners.
pub fn Area.new(a: Cell, b: Cell) -> Area {
  Area {
    low: Cell(min(a.x, b.x), min(a.y, b.y), min(a.z, b.z)),
    high: Cell(max(a.x, b.x), max(a.y, b.y), max(a.z, b.z)),
  }
}

// The area's outermost cells on one side.
pub fn Area.edge(self, side: Side) -> Area {
  match side {
    :east => Area(Cell { ..@low, x: @high.x }, @high)
    :west => Area(@low, Cell { ..@high, x: @low.x })
    :up => Area(Cell { ..@low, y: @high.y }, @high)
    :down => Area(@low, Cell { ..@high, y: @low.y })
    :south => Area(Cell { ..@low, z: @high.z }, @high)
    :north => Area(@low, Cell { ..@high, z: @low.z })
  }
}

// The cells just outside the area on one side.
pub fn Area.beyond(self, side: Side) -> Area {
  edge = @edge(side)
  Area(edge.low.toward(side), edge.high.toward(side))
}

// Some of the cells in one row.
pub data Span { row: Int, lanes: u64 }

// Where one cell is stored.
pub data Place { row: Int, lane: Lane }

pub Place is Ordered

// The span that has just this cell, for a call that takes any cells of a row.
pub inline fn Place.span(self) -> Span { Span { row: @row, lanes: lane_bit(@lane) } }

// Whether it's among some lanes of its row.
pub inline fn Place.is_among(self, lanes: u64) -> Bool { has_lane(lanes, @lane) }

// Some faces of the cells in one row, as a set of lanes for each side.
pub data Faces {
  east: u64 = 0,
  west: u64 = 0,
  up: u64 = 0,
  down: u64 = 0,
  south: u64 = 0,
  north: u64 = 0,
}

pub inline fn Faces.all(lanes: u64) -> Faces {
  Faces { east: lanes, west: lanes, up: lanes, down: lanes, south: lanes, north: lanes }
}

pub fn Faces.on(self, side: Side) -> edit u64 {
  match side {
    :east => @east
    :west => @west
    :up => @up
    :down => @down
    :south => @south
    :north => @north
  }
}

pub fn Faces.add(edit self, side: Side, lanes: u64) {
  edit faces = @on(side)
  faces |= lanes
}

// The lanes that have any of their faces.
pub inline fn Faces.any(self) -> u64 { @east | @west | @up | @down | @south | @north }

pub inline fn Faces.without(self, others: Faces) -> Faces {
  Faces {
    east: @east & ~others.east,
    west: @west & ~others.west,
    up: @up & ~others.up,
    down: @down & ~others.down,
    south: @south & ~others.south,
    north: @north & ~others.north,
  }
}

pub inline fn Faces.differs_from(self, other: Faces) -> Faces {
  Faces {
    east: @east ^ other.east,
    west: @west ^ other.west,
    up: @up ^ other.up,
    down: @down ^ other.down,
    south: @south ^ other.south,
    north: @north ^ other.north,
  }
}

pub inline fn Faces.only(self, lanes: u64) -> Faces {
  Faces {
    east: @east & lanes,
    west: @west & lanes,
    up: @up & lanes,
    down: @down & lanes,
    south: @south & lanes,
    north: @north & lanes,
  }
}

// A number of rows. A world has fewer than 2^32, and padding adds at most a few times as many.
pub type Rows = Int where 0 <= it < 1 << 36

// A row is 64 cells along x. Rows are numbered along z first, then x, then y, so each layer's rows
// are together, and lower layers come first. A tile is 64 rows that are numbered together, so that
// a u64 can hold a bit for each.
//
// Solid cells pad the world: a layer below it, a layer above it, at least one row after each run
// along z, and at least one cell after each run along x. So every cell has a neighbor on each side.
pub type Layout {
  pub readonly width: Size,
  pub readonly height: Size,
  pub readonly length: Size,
  pub readonly x_stride: Rows,
  pub readonly y_stride: Rows,
  pub readonly tile_count: Rows,
}
  claim @length < @x_stride, @x_stride % 2 == 0
  claim @y_stride == @x_stride * (@width / 64 + 1), @x_stride <= @y_stride
  claim @y_stride * (@height + 2) <= @tile_count * 64

// Returns none if a size isn't positive, or the rows can't be numbered in 32 bits.
pub fn Layout.of(width: Int, height: Int, length: Int) -> Layout? {
  if [width, height, length].any(size => size < 1 or u32.of(size) is none) { return none }

  // This is even, so that a row's number is odd exactly when its z is.
  run = (length + 1).round_up(2)
  if i128(run) * width.ceil_div(64) * (height + 2) > u32.max_value() { return none }

  // Whole tiles would be mostly padding in a short world.
  x_stride = if length < 32 { run } else { run.round_up(64) }
  y_stride = x_stride * (width / 64 + 1)
  tile_count = (y_stride * (height + 2)).ceil_div(64)
  Layout { width, height, length, x_stride, y_stride, tile_count }
}

pub fn Layout.whole(self) -> Area {
  Area(Cell(0, 0, 0), Cell(@width - 1, @height - 1, @length - 1))
}

// Whether each tile is one stretch along z, with a tile on each side of it.
pub fn Layout.is_tiled(self) -> Bool { @x_stride % 64 == 0 }

// Empties a list of rows. Its memory is kept for next time, unless it had a large part of the
// world, as it does after a sea has been poured.
pub fn Layout.recycle<Item: Owned>(self, edit rows: List<Item>) {
  if rows.size > max(@tile_count * 8, 1 << 16) { rows = [] } else { rows.clear() }
}

pub fn Layout.has(self, cell: Cell) -> Bool {
  0 <= cell.x < @width and 0 <= cell.y < @height and 0 <= cell.z < @length
}

// Whether a lane of a row is a cell of the world, and not padding.
pub spec fn Layout.is_cell(self, row: Int, lane: Int) -> Bool {
  opaque
  1 <= row / @y_stride <= @height
    and row % @y_stride % @x_stride < @length
    and row % @y_stride / @x_stride * 64 + lane < @width
}

// Where in the world a lane of a row is.
pub spec fn Layout.cell_at(self, row: Int, lane: Int) -> Cell {
  in_layer = row % @y_stride
  Cell(in_layer / @x_stride * 64 + lane, row / @y_stride - 1, in_layer % @x_stride)
}

pub spec fn Layout.stores(self, row: Int, lanes: u64) -> Bool {
  every lane in 0..64 { not has_lane(lanes, lane) or @is_cell(row, lane) }
}

// Whether two rows are the same, or are next to each other.
pub spec fn Layout.touches(self, row: Int, other: Int) -> Bool {
  gap = max(row - other, other - row)
  gap <= 1 or gap == @x_stride or gap == @y_stride
}

pub fn Layout.row_of(self, cell: Cell) -> Int {
  (cell.y + 1) * @y_stride + (cell.x >> 6) * @x_stride + cell.z
}

pub proof fn Layout.finds(self, cell: Cell) {
  require @has(cell)
  claim @cell_at(@row_of(cell), lane_of(cell)) == cell

  in_layer = (cell.x >> 6) * @x_stride + cell.z
  divides(@row_of(cell), @y_stride, cell.y + 1, in_layer)
}

pub fn lane_of(cell: Cell) -> Lane { cell.x & 63 }

pub fn Layout.place_of(self, cell: Cell) -> Place {
  Place { row: @row_of(cell), lane: lane_of(cell) }
}

pub fn Layout.span_of(self, cell: Cell) -> Span { @place_of(cell).span() }

pub inline fn Layout.y_of(self, row: Int) -> Int { row / @y_stride - 1 }

pub inline fn Layout.z_of(self, row: Int) -> Int { row % @x_stride }

// The cell in a row's first lane.
pub inline fn Layout.first_cell(self, row: Int) -> Cell {
  y = @y_of(row)
  in_layer = row - (y + 1) * @y_stride
  block = in_layer / @x_stride
  Cell(block * 64, y, in_layer - block * @x_stride)
}

// The cell that's next to this one on a side.
pub fn Layout.neighbor(self, place: Place, side: Side) -> Place {
  x = place.lane + side.dx
  Place { row: place.row + (x >> 6) * @x_stride + side.dy * @y_stride + side.dz, lane: x & 63 }
}

// Calls `visit` with the cells of each other row that lie across these faces. A span may be empty.
// The rows along z come last, so that a depth-first search goes that way first.
pub inline fn Layout.visit_other_rows(self, row: Int, faces: Faces, visit: fn(Span)) {
  if (faces.east >> 63) != 0 { visit(Span { row: row + @x_stride, lanes: 1 }) }
  if (faces.west & 1) != 0 { visit(Span { row: row - @x_stride, lanes: lane_bit(63) }) }
  visit(Span { row: row + @y_stride, lanes: faces.up })
  visit(Span { row: row - @y_stride, lanes: faces.down })
  visit(Span { row: row + 1, lanes: faces.south })
  visit(Span { row: row - 1, lanes: faces.north })
}

// Calls `visit` with an area's cells, a row at a time.
pub inline fn Layout.visit_spans(self, area: Area, visit: fn(Span)) {
  require @has(area.low), @has(area.high)

  (low, high) = (area.low, area.high)
  (first, last) = (low.x >> 6, high.x >> 6)
  (first_lanes, last_lanes) = (all_lanes <<% lane_of(low), all_lanes >> (63 - lane_of(high)))
  if first == last and low.z == high.z {
    for y in low.y..=high.y { visit(@span_at(y, first, low.z, first_lanes & last_lanes)) }
    return
  }

  for y in low.y..=high.y {
    for block in first..=last {
      var lanes = all_lanes
      if block == first { lanes &= first_lanes }
      if block == last { lanes &= last_lanes }
      for z in low.z..=high.z { visit(@span_at(y, block, z, lanes)) }
    }
  }
}

// Calls `visit` with the cells on one side of an area and those just beyond, a row at a time.
pub inline fn Layout.visit_faces(self, area: Area, side: Side, visit: fn(Span, Span)) {
  @visit_spans(area.edge(side), inner => {
    row = @neighbor(Place { row: inner.row, lane: inner.lanes.trailing_zeros() }, side).row
    visit(inner, Span { row, lanes: inner.lanes.rotate_left(side.dx) })
  })
}

// Some cells of the row that starts at an x of 64 * `block`.
inline fn Layout.span_at(self, y: Int, block: Int, z: Int, lanes: u64) -> Span {
  spec is_row = 0 <= y < @height and 0 <= block <= @width / 64 and 0 <= z < @length

  claim if is_row and every lane in 0..64 {
    if has_lane(lanes, lane) { block * 64 + lane < @width }
  } {
    @stores(result.row, result.lanes)
  }

  row = (y + 1) * @y_stride + block * @x_stride + z
  Span { row, lanes }
}

pub proof fn divides(number: Int, divisor: Int, quotient: Int, rest: Int) {
  require number == quotient * divisor + rest, quotient >= 0, 0 <= rest < divisor
  claim number / divisor == quotient, number % divisor == rest
}
