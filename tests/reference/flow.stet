// The pass that runs at every step: water falls and spreads, a row of 64 cells at a time.
//
// Layers are done from the bottom up. In each, water first falls, and then what's left shares with
// its neighbors in four rounds: pairs along x that start at an even x, then at an odd x, and then
// the same along z. A cell is in one pair in each round, so it can't overfill or give twice.
//
// Only rows that are awake are visited, and the result is the same as if all of them had been.
import /engine/cells/depths { fall, ripple, share }
import ./grid { Grid }
import ./layout { Span }

const even_lanes: u64 = 0x5555_5555_5555_5555

// Lane 63 is left out, since its partner is in another row.
const odd_lanes: u64 = 0x2aaa_aaaa_aaaa_aaaa

// Returns how many rows it visited.
pub fn run(edit grid: Grid) -> Int {
  grid.start_step()
  var visited = 0, end = 0
  while grid.awake.first_in(end, grid.layout.row_count) is some(first) {
    start = first - first % grid.layout.y_stride
    end = start + grid.layout.y_stride
    visited += flow_within_rows(edit grid, first, end)
    if grid.layout.width > 64 { share_across_seams(edit grid, start, end) }
    share_along_z(edit grid, start, end, 0)
    share_along_z(edit grid, start, end, 1)
  }

  visited
}

fn flow_within_rows(edit grid: Grid, start: Int, end: Int) -> Int {
  var from = start, visited = 0
  while grid.awake.first_in(from, end) is some(index) {
    from = index + 1
    visited += 1
    drop_row(edit grid, index)
    share_along_x(edit grid, index)
  }

  visited
}

inline fn drop_row(edit grid: Grid, index: Int) {
  below = index - grid.layout.y_stride
  result = fall(grid.rows[index].water, grid.rows[below].water, grid.rows[below].open_up)
  if result.fallen.wet() == 0 { return }
  grid.set_water(index, result.upper)
  grid.set_water(below, result.lower)
  grid.record(index, :down, result.fallen)
  whole = result.fallen.full()
  if whole != 0 { grid.free_falling.push(Span { row: index, lanes: whole }) }
}

inline fn share_along_x(edit grid: Grid, index: Int) {
  water = grid.rows[index].water
  open = grid.rows[index].open_east

  // Most rows are dry or level, and have no open face with a different depth on each side.
  if (water.differs_from(water.shifted_down(1)) & open) == 0 { return }
  gives = grid.supported(index)
  even = ripple(water, open & even_lanes, gives)
  odd = ripple(even.row, open & odd_lanes, gives)
  grid.set_water(index, odd.row)
  if grid.rows[index].has_fittings {
    grid.record(index, :east, even.forward.plus(odd.forward))
    grid.record(index, :west, even.backward.plus(odd.backward))
  }
}

// Shares between the last cell of a row and the first of the next, which ends the odd round on x.
fn share_across_seams(edit grid: Grid, start: Int, end: Int) {
  var from = start
  while grid.awake.first_in(from, end) is some(index) {
    from = index + 1
    east = index + grid.layout.x_stride
    share_across_seam(edit grid, index - grid.layout.x_stride, index)
    if not grid.awake.has(east) { share_across_seam(edit grid, index, east) }
  }
}

inline fn share_across_seam(edit grid: Grid, west: Int, east: Int) {
  open = grid.rows[west].open_east >> 63
  last = grid.rows[west].water.shifted_down(63)
  first = grid.rows[east].water
  if (last.differs_from(first) & open) == 0 { return }
  result = share(last, first, open & (grid.supported(west) >> 63), open & grid.supported(east))
  if (result.forward.wet() | result.backward.wet()) == 0 { return }
  others = grid.rows[west].water.minus(last.shifted_up(63))
  grid.set_water(west, others.plus(result.first.shifted_up(63)))
  grid.set_water(east, result.second)
  grid.record(west, :east, result.forward.shifted_up(63))
  grid.record(east, :west, result.backward)
}

// Shares between each row whose z has this parity and the row to its south.
fn share_along_z(edit grid: Grid, start: Int, end: Int, parity: Int) {
  var from = start
  while grid.awake.first_in(from, end) is some(index) {
    north = index - ((index ^ parity) & 1)
    south = north + 1
    from = south + 1
    open = grid.rows[north].open_south
    first = grid.rows[north].water
    second = grid.rows[south].water
    if (first.differs_from(second) & open) == 0 { continue }
    result = share(first, second, open & grid.supported(north), open & grid.supported(south))
    grid.set_water(north, result.first)
    grid.set_water(south, result.second)
    grid.record(north, :south, result.forward)
    grid.record(south, :north, result.backward)
  }
}
