// The pass that runs at every step: water falls and spreads, a row of 64 cells at a time.
//
// Layers are done from the bottom up. In each, water first falls, and then what's left shares with
// its neighbors in four rounds: pairs along x that start at an even x, then at an odd x, and then
// the same along z. A cell is in one pair in each round, so it can't overfill or give twice.
//
// Only rows that are awake are visited, and the result is the same as if all of them had been.
// The order in which rows first change decides where the next pressure pass starts its search.
part proofs/moves

import ./depths {
  Depths, Fall, Ripple, Share, all_lanes, even_lanes, fall, has_lane, lane_bit, share, share_ends,
  spread, visit_bits,
}
import ./grid { Grid }
import ./layout { Faces, Span }
import ./rules

// The rows of one layer. In a short world, its first and last tiles have other rows too.
data Layer { first_tile: Int, tiles_end: Int, first_rows: u64, last_rows: u64 }

fn Layer.new(start: Int, end: Int) -> Layer {
  Layer {
    first_tile: start >> 6,
    tiles_end: ((end - 1) >> 6) + 1,
    first_rows: all_lanes <<% (start & 63),
    last_rows: all_lanes >> (63 - ((end - 1) & 63)),
  }
}

inline fn Layer.rows_in(self, tile: Int) -> u64 {
  (if tile == @first_tile { @first_rows } else { all_lanes })
    & (if tile == @tiles_end - 1 { @last_rows } else { all_lanes })
}

spec fn is_lawful(grid: Grid, after: [Depths]) -> Bool {
  grid.terrain().is_watertight(grid.water, after)
    and (not grid.is_walled() or rules.is_no_higher(grid.layout, grid.water, after))
}

// What every part of this pass keeps to.
spec fn has_flowed(before: Grid, after: Grid) -> Bool { is_lawful(before, after.water) }

// Returns how many rows it visited.
pub simd fn run(edit grid: Grid) -> Int {
  // No water falls or spreads through a block or a closed gate.
  claim grid.terrain().is_watertight(old grid.water, grid.water)
  claim if grid.is_walled() { rules.is_no_higher(grid.layout, old grid.water, grid.water) }
  claim grid.total() == (old grid).total() by {
    rules.watertight_keeps_total(grid.terrain(), old grid.water, grid.water)
  }

  grid.start_step()
  var visited = 0, end = 0
  while grid.awake.first_tile_in(end >> 6, grid.layout.tile_count) is some(tile) {
    invariant has_flowed(old grid, grid)

    rows = grid.awake.rows_in(tile) & (all_lanes <<% max(end - tile * 64, 0))
    if rows == 0 {
      end = tile * 64 + 64
      continue
    }

    first = tile * 64 + rows.trailing_zeros()
    start = first - first % grid.layout.y_stride
    end = start + grid.layout.y_stride
    layer = Layer(start, end)
    if grid.layout.is_tiled() { prefetch_layer(grid, Layer(end, end + grid.layout.y_stride)) }
    visited += flow_within_rows(edit grid, layer)
    if grid.layout.width > 64 { share_across_seams(edit grid, layer) }
    if grid.layout.length > 1 {
      share_along_z(edit grid, layer, 0)
      share_along_z(edit grid, layer, 1)
    }
  }

  visited
}

// Awake rows are scattered, so each would be a wait for memory. So would the row above it.
inline fn prefetch_layer(grid: Grid, layer: Layer) {
  var from = layer.first_tile
  while grid.awake.first_tile_in(from, layer.tiles_end) is some(tile) {
    from = tile + 1
    visit_bits(grid.awake.rows_in(tile), bit => {
      grid.prefetch(tile * 64 + bit)
      grid.prefetch(tile * 64 + bit + grid.layout.y_stride)
    })
  }
}

simd fn flow_within_rows(edit grid: Grid, layer: Layer) -> Int {
  claim has_flowed(old grid, grid)

  var from = layer.first_tile, visited = 0
  is_tiled = grid.layout.is_tiled()
  while grid.awake.first_tile_in(from, layer.tiles_end) is some(tile) {
    invariant has_flowed(old grid, grid)

    from = tile + 1
    rows = grid.awake.rows_in(tile) & layer.rows_in(tile)
    visited += rows.count_ones()

    // Nothing moves in a full row that's on a full row.
    var still: u64 = 0
    if is_tiled {
      still = grid.brimming_rows(tile) & grid.brimming_rows(tile - (grid.layout.y_stride >> 6))
    }

    visit_bits(rows & ~still, bit => {
      invariant has_flowed(old grid, grid)

      flow_within_row(edit grid, tile * 64 + bit)
    })
  }

  visited
}

// Lets a row's water fall, and then shares what's left along x.
inline fn flow_within_row(edit grid: Grid, index: Int) {
  claim has_flowed(old grid, grid)

  (upper, hollow) = (grid.water_in(index), grid.hollow_in(index))
  if upper.wet() == 0 { return }
  below = index - grid.layout.y_stride
  has_fittings = grid.fittings.has_row(index)
  shut = if has_fittings { grid.fittings.shut(index) } else { Faces {} }
  open_down = grid.hollow_in(below) & ~shut.down
  open_east = hollow & (hollow >> 1) & ~shut.east
  dropped = fall(upper, grid.water_in(below), open_down)
  shared = spread(dropped.upper, open_east, gives: ~open_down | dropped.lower.full())
  proof row_flows(grid, index, open_down, open_east, dropped, shared.row)
  fell = dropped.fallen.wet()
  changed = fell | shared.row.differs_from(dropped.upper)
  if changed == 0 { return }
  grid.change_water(index, shared.row, changed)
  if fell != 0 {
    grid.catch_water(below, dropped.lower, fell)
    whole = dropped.fallen.full()
    if whole != 0 { grid.free_falling.push(Span { row: index, lanes: whole }) }
  }

  if has_fittings { record_row(edit grid, index, dropped.fallen, shared) }
}

fn record_row(edit grid: Grid, index: Int, fallen: Depths, shared: Ripple) {
  grid.record(index, :down, fallen)
  grid.record(index, :east, shared.forward)
  grid.record(index, :west, shared.backward)
}

// Shares between the last cell of a row and the first of the next, which ends the odd round on x.
// Nothing can move there unless one of the two has woken its row.
simd fn share_across_seams(edit grid: Grid, layer: Layer) {
  claim has_flowed(old grid, grid)

  var from = layer.first_tile
  while grid.awake.first_tile_in(from, layer.tiles_end) is some(tile) {
    invariant has_flowed(old grid, grid)

    from = tile + 1
    var ahead = layer.rows_in(tile)
    if grid.layout.is_tiled() {
      across = grid.layout.x_stride >> 6
      ahead &= ~(grid.brimming_rows(tile - across)
        & grid.brimming_rows(tile)
        & grid.brimming_rows(tile + across))
    }

    loop {
      invariant has_flowed(old grid, grid)

      rows = grid.awake.edge_rows_in(tile) & ahead
      if rows == 0 { break }
      ahead &= ~(rows ^ (rows - 1))
      index = tile * 64 + rows.trailing_zeros()
      east = index + grid.layout.x_stride
      share_across_seam(edit grid, index - grid.layout.x_stride, index)
      if grid.awake.has(east) {
        grid.awake.add_edge(east)
      } else {
        share_across_seam(edit grid, index, east)
      }
    }
  }
}

inline fn share_across_seam(edit grid: Grid, west: Int, east: Int) {
  proved require east == west + grid.layout.x_stride
  claim has_flowed(old grid, grid)

  if grid.is_brimming(west) and grid.is_brimming(east) { return }
  (first, second) = (grid.water_in(west), grid.water_in(east))
  open = (grid.hollow_in(west) >> 63) & grid.hollow_in(east)
  proof has_both_ends(grid.hollow[west], grid.hollow[east], first.shifted_down(63).far_from(second))
  if (first.shifted_down(63).far_from(second) & open) == 0 { return }
  if has_lane(grid.fittings.shut(east).west, 0) { return }
  result =
    share_ends(first, second, has_lane(grid.supported(west), 63), has_lane(grid.supported(east), 0))
  if (result.forward.wet() | result.backward.wet()) == 0 { return }
  proof seam_flows(grid, west, east, result)
  grid.change_water(west, result.first, u64(1) << 63)
  grid.change_water(east, result.second, 1)
  grid.record(west, :east, result.forward)
  grid.record(east, :west, result.backward)
}

// Shares between each row whose z has this parity and the row to its south.
simd fn share_along_z(edit grid: Grid, layer: Layer, parity: Int) {
  claim has_flowed(old grid, grid)

  north_rows = if parity == 0 { even_lanes } else { ~even_lanes }
  var from = layer.first_tile
  while grid.awake.first_tile_in(from, layer.tiles_end) is some(tile) {
    invariant has_flowed(old grid, grid)

    from = tile + 1
    rows = grid.awake.rows_in(tile) & layer.rows_in(tile)
    brimming = grid.brimming_rows(tile)
    full_pairs = brimming & (brimming >> 1) & north_rows

    // A pair that spans two tiles may come up twice, but then it has nothing left to share.
    visit_bits(rows & ~full_pairs & ~(((rows & north_rows) | full_pairs) <<% 1), bit => {
      invariant has_flowed(old grid, grid)

      share_with_south(edit grid, tile * 64 + bit - ((bit ^ parity) & 1))
    })
  }
}

inline fn share_with_south(edit grid: Grid, north: Int) {
  claim has_flowed(old grid, grid)

  south = north + 1
  (first, second) = (grid.water_in(north), grid.water_in(south))
  var open = grid.hollow_in(north) & grid.hollow_in(south)
  if (first.far_from(second) & open) == 0 { return }
  open &= ~grid.fittings.shut(north).south
  result = share(first, second, open & grid.supported(north), open & grid.supported(south))
  changed = result.forward.wet() | result.backward.wet()
  if changed == 0 { return }
  proof pair_flows(grid, north, open, result)
  grid.change_water(north, result.first, changed)
  grid.change_water(south, result.second, changed)
  grid.record(north, :south, result.forward)
  grid.record(south, :north, result.backward)
}
