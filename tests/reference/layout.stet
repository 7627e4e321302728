// Where each position in the world is stored.
import blockwater { Area, Cell, Side }
import /engine/cells/depths { Lane, all_lanes, lane_bit }

// Some of the cells in one row.
pub data Span { row: Int, lanes: u64 }

// Some faces of the cells in one row, as a set of lanes for each side.
pub data Faces { east: u64, west: u64, up: u64, down: u64, south: u64, north: u64 }

pub fn Faces.all() -> Faces {
  Faces {
    east: all_lanes,
    west: all_lanes,
    up: all_lanes,
    down: all_lanes,
    south: all_lanes,
    north: all_lanes,
  }
}

pub fn Faces.on(self, side: Side) -> edit u64 {
  match side {
    :east => @east
    :west => @west
    :up => @up
    :down => @down
    :south => @south
    :north => @north
  }
}

pub fn Faces.remove(edit self, side: Side, lanes: u64) {
  edit faces = @on(side)
  faces &= ~lanes
}

pub inline fn Faces.only(self, lanes: u64) -> Faces {
  Faces {
    east: @east & lanes,
    west: @west & lanes,
    up: @up & lanes,
    down: @down & lanes,
    south: @south & lanes,
    north: @north & lanes,
  }
}

// A row is 64 cells along x. Rows are numbered along z first, then x, then y, so each layer's rows
// are together, and lower layers come first.
//
// Unused rows pad the world: a layer below it, a layer above it, and at least one row after each
// run along z. So every row of the world has a neighbor on each side.
pub type Layout {
  pub readonly width: Size,
  pub readonly height: Size,
  pub readonly length: Size,
  pub readonly x_stride: u32,
  pub readonly y_stride: u32,
  pub readonly row_count: u32,
}

// Returns none if a size isn't positive, or the rows can't be numbered in 32 bits.
pub fn Layout.of(width: Int, height: Int, length: Int) -> Layout? {
  if [width, height, length].any(size => size < 1 or u32.of(size) is none) { return none }

  // This is even, so that a row's number is odd exactly when its z is.
  x_stride = try u32.of((length + 1).round_up(2))
  y_stride = try x_stride.checked_mul(u32(width.ceil_div(64)))
  row_count = try y_stride.checked_mul(try u32.of(height + 2))
  Layout { width, height, length, x_stride, y_stride, row_count }
}

pub fn Layout.whole(self) -> Area {
  Area(Cell(0, 0, 0), Cell(@width - 1, @height - 1, @length - 1))
}

pub fn Layout.has(self, cell: Cell) -> Bool {
  0 <= cell.x < @width and 0 <= cell.y < @height and 0 <= cell.z < @length
}

pub fn Layout.row_of(self, cell: Cell) -> Int {
  (cell.y + 1) * @y_stride + (cell.x >> 6) * @x_stride + cell.z
}

pub fn lane_of(cell: Cell) -> Lane { cell.x & 63 }

pub fn Layout.span_of(self, cell: Cell) -> Span {
  Span { row: @row_of(cell), lanes: lane_bit(lane_of(cell)) }
}

pub fn Layout.y_of(self, row: Int) -> Int { Int(u32(row) / @y_stride) - 1 }

pub fn Layout.is_at_east_edge(self, row: Int) -> Bool {
  u32(row) % @y_stride >= @y_stride - @x_stride
}

// The cell in a row's first lane.
pub fn Layout.first_cell(self, row: Int) -> Cell {
  in_layer = u32(row) % @y_stride
  Cell(Int(in_layer / @x_stride) * 64, @y_of(row), in_layer % @x_stride)
}

// The cell that's next to this one on a side.
pub fn Layout.neighbor(self, row: Int, lane: Lane, side: Side) -> Span {
  x = lane + side.dx
  Span { row: row + (x >> 6) * @x_stride + side.dy * @y_stride + side.dz, lanes: lane_bit(x & 63) }
}

// Calls `visit` with the cells of each other row that lie across these faces. A span may be empty.
// The rows along z come last, so that a depth-first search goes that way first.
pub inline fn Layout.visit_other_rows(self, row: Int, faces: Faces, visit: fn(Span)) {
  visit(Span { row: row + @x_stride, lanes: faces.east >> 63 })
  visit(Span { row: row - @x_stride, lanes: faces.west <<% 63 })
  visit(Span { row: row + @y_stride, lanes: faces.up })
  visit(Span { row: row - @y_stride, lanes: faces.down })
  visit(Span { row: row + 1, lanes: faces.south })
  visit(Span { row: row - 1, lanes: faces.north })
}

// An area's cells, a row at a time.
pub fn Layout.spans(self, area: Area) -> Spans {
  require @has(area.low), @has(area.high)

  Spans { layout: self, area, at: area.low }
}

pub type Spans { layout: Layout, area: Area, at: Cell }

pub Spans is Iterator {
  fn next(edit self) -> Span? {
    if @at.y > @area.high.y { return none }
    last_x = min(@at.x | 63, @area.high.x)
    lanes = (all_lanes <<% lane_of(@at)) & (all_lanes >> (63 - (last_x & 63)))
    span = Span { row: @layout.row_of(@at), lanes }

    @at = if @at.z < @area.high.z {
      Cell(@at.x, @at.y, @at.z + 1)
    } else if last_x < @area.high.x {
      Cell(last_x + 1, @at.y, @area.low.z)
    } else {
      Cell(@area.low.x, @at.y + 1, @area.low.z)
    }

    span
  }
}
