// The pass that runs at every step: water falls and spreads, a row of 64 cells at a time.
//
// Layers are done from the bottom up. In each, water first falls, and then what's left shares with
// its neighbors in four rounds: pairs along x that start at an even x, then at an odd x, and then
// the same along z. A cell is in one pair in each round, so it can't overfill or give twice.
//
// Only rows that are awake are visited, and the result is the same as if all of them had been.
// The order in which rows first change decides where the next pressure pass starts its search.
part proofs/moves

import ./cells/depths {
  Depths, Fall, Lane, Ripple, Share, all_lanes, even_lanes, fall, has_lane, lane_bit, share,
  share_ends, spread, take_lowest, visit_bits,
}
import ./cells/layout { Faces, Span }
import ./claims/rules { Spot }
import ./claims/watch { Round, Watch }
import ./grid/grid { Grid }

// The rows of one layer. In a short world, its first and last tiles have other rows too.
data Layer { start: Int, end: Int }

inline fn Layer.first_tile(self) -> Int { @start >> 6 }

inline fn Layer.tiles_end(self) -> Int { ((@end - 1) >> 6) + 1 }

inline fn Layer.rows_in(self, tile: Int) -> u64 {
  claim if @first_tile() <= tile < @tiles_end() {
    every bit in 0..64 { has_lane(result, bit) == (@start <= tile * 64 + bit < @end) }
  }

  (if tile == @first_tile() { all_lanes <<% (@start & 63) } else { all_lanes })
    & (if tile == @tiles_end() - 1 { all_lanes >> (63 - ((@end - 1) & 63)) } else { all_lanes })
}

spec fn is_lawful(grid: Grid, after: [Depths]) -> Bool {
  grid.terrain().is_watertight(grid.water, after)
    and (not grid.is_walled() or rules.is_no_higher(grid.layout, grid.water, after))
}

// What every part of this pass keeps to.
spec fn has_flowed(before: Grid, after: Grid) -> Bool {
  is_lawful(before, after.water) and after.watch().keeps_up(before.watch())
}

// Water that hangs doesn't share, but it has been woken if its row has had its turn to fall.
spec fn have_fallen(grid: Grid, row: Int, other: Int) -> Bool {
  grid.watch().is_done(row, :within) and grid.watch().is_done(other, :within)
}

// Returns how many rows it visited.
pub simd fn run(edit grid: Grid) -> Int {
  // No water falls or spreads through a block or a closed gate.
  claim grid.terrain().is_watertight(old grid.water, grid.water)
  claim if grid.is_walled() { rules.is_no_higher(grid.layout, old grid.water, grid.water) }
  claim grid.total() == (old grid).total() by {
    rules.watertight_keeps_total(grid.terrain(), old grid.water, grid.water)
  }

  // Whatever could still move is awake for the next step.
  claim if grid.is_walled() and (old grid).watch().tends_all() { grid.watch().tends_all() }

  grid.start_flow()
  spec started = grid
  var visited = 0, end = 0
  while grid.awake.first_row_from(end) is some(first) {
    invariant has_flowed(started, grid), end >= 0
    invariant if is_ready(started) { grid.watch().is_done_before(end) }

    start = first - first % grid.layout.y_stride
    proof quiet_rows_are_done(grid, end, start)
    end = start + grid.layout.y_stride
    if grid.layout.is_tiled() {
      prefetch_layer(grid, Layer { start: end, end: end + grid.layout.y_stride })
    }

    visited += flow_layer(edit grid, Layer { start, end })
  }

  proof quiet_end_is_done(grid, end)
  proof watch.done_is_tended(grid.watch())
  visited
}

spec fn is_ready(grid: Grid) -> Bool { grid.is_walled() and grid.watch().is_on_course() }

spec fn is_layer(grid: Grid, layer: Layer) -> Bool {
  layer.start >= 0
    and layer.start % grid.layout.y_stride == 0
    and layer.end == layer.start + grid.layout.y_stride
}

spec fn is_ready_to_share(grid: Grid, layer: Layer) -> Bool {
  is_ready(grid)
    and is_layer(grid, layer)
    and grid.watch().are_done(layer.start, layer.end, :within)
}

inline fn flow_layer(edit grid: Grid, layer: Layer) -> Int {
  proved require is_layer(grid, layer)

  claim has_flowed(old grid, grid)
  claim if is_ready(old grid) and (old grid).watch().is_done_before(layer.start) {
    grid.watch().is_done_before(layer.end)
  }

  visited = flow_within_rows(edit grid, layer)
  if grid.layout.width > 64 { share_across_seams(edit grid, layer) }
  if grid.layout.length > 1 {
    share_along_z(edit grid, layer, 0)
    share_along_z(edit grid, layer, 1)
  }

  proof layer_is_closed(grid, layer)
  visited
}

// Awake rows are scattered, so each would be a wait for memory. So would the row above it.
inline fn prefetch_layer(grid: Grid, layer: Layer) {
  var from = layer.first_tile()
  while grid.awake.first_tile_in(from, layer.tiles_end()) is some(tile) {
    from = tile + 1
    visit_bits(grid.awake.rows_in(tile), bit => {
      grid.prefetch(tile * 64 + bit)
      grid.prefetch(tile * 64 + bit + grid.layout.y_stride)
    })
  }
}

simd fn flow_within_rows(edit grid: Grid, layer: Layer) -> Int {
  claim has_flowed(old grid, grid)
  claim if is_ready(old grid) { grid.watch().are_done(layer.start, layer.end, :within) }

  var from = layer.first_tile(), visited = 0
  while grid.awake.first_tile_in(from, layer.tiles_end()) is some(tile) {
    invariant has_flowed(old grid, grid), from >= layer.first_tile()
    invariant if is_ready(old grid) {
      grid.watch().are_done(layer.start, min(from * 64, layer.end), :within)
    }

    proof all_are_due(grid, layer)
    from = tile + 1
    rows = grid.awake.rows_in(tile) & layer.rows_in(tile)
    visited += rows.count_ones()
    flow_within_tile(edit grid, tile, rows)
  }

  visited
}

inline fn flow_within_tile(edit grid: Grid, tile: Int, rows: u64) {
  claim has_flowed(old grid, grid), are_done(grid, tile, rows, :within)

  var rest = rows & ~still_rows(grid, tile)
  while take_lowest(edit rest) is some(bit) {
    invariant has_flowed(old grid, grid), are_done(grid, tile, rows & ~rest, :within)

    flow_within_row(edit grid, tile * 64 + bit)
  }
}

// Nothing moves in a full row that's on a full row.
inline fn still_rows(grid: Grid, tile: Int) -> u64 {
  claim are_done(grid, tile, result, :within)

  if not grid.layout.is_tiled() { return 0 }
  grid.brimming_rows(tile) & grid.brimming_rows(tile - (grid.layout.y_stride >> 6))
}

spec fn are_done(grid: Grid, tile: Int, rows: u64, round: Round) -> Bool {
  every row in tile * 64..tile * 64 + 64 {
    not has_lane(rows, row & 63) or grid.watch().is_done(row, round)
  }
}

// Lets a row's water fall, and then shares what's left along x.
inline fn flow_within_row(edit grid: Grid, index: Int) {
  claim has_flowed(old grid, grid), grid.watch().is_done(index, :within)

  (upper, hollow) = (grid.water_in(index), grid.hollow_in(index))
  if upper.wet() == 0 { return }
  below = index - grid.layout.y_stride
  has_fittings = grid.fittings.has_row(index)
  shut = if has_fittings { grid.fittings.shut(index) } else { Faces {} }
  open_down = grid.hollow_in(below) & ~shut.down
  open_east = hollow & (hollow >> 1) & ~shut.east
  dropped = fall(upper, grid.water_in(below), open_down)
  shared = spread(dropped.upper, open_east, gives: ~open_down | dropped.lower.full())
  proof row_flows(grid, index, open_down, open_east, dropped, shared.row)
  fell = dropped.fallen.wet()
  changed = fell | shared.row.differs_from(dropped.upper)
  proof if changed == 0 {
    still_row_is_done(grid, index, open_down, open_east, dropped, shared.row)
  }

  if changed == 0 { return }
  grid.change_water(index, shared.row, changed)
  proof moved_row_is_done(old grid, grid, index, fell, changed)
  if fell != 0 {
    grid.catch_water(below, dropped.lower, fell)
    whole = dropped.fallen.full()
    if whole != 0 { grid.free_falling.push(Span { row: index, lanes: whole }) }
  }

  if has_fittings { record_row(edit grid, index, dropped.fallen, shared) }
}

fn record_row(edit grid: Grid, index: Int, fallen: Depths, shared: Ripple) {
  grid.record(index, :down, fallen)
  grid.record(index, :east, shared.forward)
  grid.record(index, :west, shared.backward)
}

// Shares between the last cell of a row and the first of the next, which ends the odd round on x.
// Nothing can move there unless one of the two has woken its row.
simd fn share_across_seams(edit grid: Grid, layer: Layer) {
  claim has_flowed(old grid, grid)
  claim if is_ready_to_share(old grid, layer) {
    grid.watch().are_done(layer.start, layer.end, :seam)
  }

  proof all_are_due(grid, layer)
  proof layer_is_closed(grid, layer)
  var from = layer.first_tile()
  while grid.awake.first_tile_in(from, layer.tiles_end()) is some(tile) {
    invariant has_flowed(old grid, grid), from >= layer.first_tile()
    invariant if is_ready_to_share(old grid, layer) { seams_are_ahead(grid, layer, from - 1, 0) }

    from = tile + 1
    var ahead = layer.rows_in(tile) & ~still_seams(grid, tile)
    loop {
      invariant has_flowed(old grid, grid)
      invariant if is_ready_to_share(old grid, layer) { seams_are_ahead(grid, layer, tile, ahead) }

      bit = skip_past_first(edit ahead, grid.awake.edge_rows_in(tile)) else break
      share_at_ends(edit grid, tile * 64 + bit)
    }
  }
}

// Clears the bits of `ahead` as far as the first that's wanted, and returns that one.
inline fn skip_past_first(edit ahead: u64, wanted: u64) -> Lane? {
  claim every bit in 0..64 {
    if has_lane(old ahead, bit) and has_lane(wanted, bit) { result is some(first) and first <= bit }
  }

  claim if result is some(first) {
    every bit in 0..64 {
      has_lane(ahead, bit) == (bit > first and has_lane(old ahead, bit))
    }
  }

  bits = wanted & ahead
  if bits == 0 { return none }
  ahead &= ~(bits ^ (bits - 1))
  bits.trailing_zeros()
}

// Whether each seam is done, or has a row that's awake and is still to come.
spec fn seams_are_ahead(grid: Grid, layer: Layer, tile: Int, ahead: u64) -> Bool {
  every west in layer.start..layer.end {
    east = west + grid.layout.x_stride
    grid.watch().is_done(west, :seam)
      or (east < layer.end
        and is_ahead(east, tile, ahead)
        and (grid.awake.visits_ends(east)
          or (is_ahead(west, tile, ahead) and grid.awake.visits_ends(west))))
  }
}

spec fn is_ahead(row: Int, tile: Int, ahead: u64) -> Bool {
  (row >> 6) > tile or ((row >> 6) == tile and has_lane(ahead, row & 63))
}

// Nothing moves at the ends of a full row that's between full rows.
inline fn still_seams(grid: Grid, tile: Int) -> u64 {
  claim are_done(grid, tile, result, :seam)
  claim every row in tile * 64..tile * 64 + 64 {
    not has_lane(result, row & 63) or grid.watch().is_done(row - grid.layout.x_stride, :seam)
  }

  if not grid.layout.is_tiled() { return 0 }
  across = grid.layout.x_stride >> 6
  grid.brimming_rows(tile - across) & grid.brimming_rows(tile) & grid.brimming_rows(tile + across)
}

// If the row to the east is awake, their seam is left until its turn.
inline fn share_at_ends(edit grid: Grid, index: Int) {
  spec before = index - old grid.layout.x_stride
  spec after = index + old grid.layout.x_stride

  claim has_flowed(old grid, grid)
  claim if have_fallen(old grid, before, index) { grid.watch().is_done(before, :seam) }
  claim if have_fallen(old grid, index, after) {
    grid.watch().is_done(index, :seam) or grid.awake.visits_ends(after)
  }

  east = index + grid.layout.x_stride
  share_across_seam(edit grid, index - grid.layout.x_stride, index)
  if grid.awake.has(east) {
    spec unmarked = grid.watch()
    grid.awake.add_edge(east)
    proof watch.waking_keeps_up(unmarked, grid.awake)
  } else {
    share_across_seam(edit grid, index, east)
  }
}

inline fn share_across_seam(edit grid: Grid, west: Int, east: Int) {
  proved require east == west + grid.layout.x_stride

  claim has_flowed(old grid, grid)
  claim if have_fallen(old grid, west, east) { grid.watch().is_done(west, :seam) }

  if grid.is_brimming(west) and grid.is_brimming(east) { return }
  (first, second) = (grid.water_in(west), grid.water_in(east))
  open = (grid.hollow_in(west) >> 63) & grid.hollow_in(east)
  proof has_both_ends(grid.hollow[west], grid.hollow[east], first.shifted_down(63).far_from(second))
  if (first.shifted_down(63).far_from(second) & open) == 0 { return }
  if has_lane(grid.fittings.shut(east).west, 0) { return }
  result =
    share_ends(first, second, has_lane(grid.supported(west), 63), has_lane(grid.supported(east), 0))
  proof still_seam_is_done(grid, west, east)
  if (result.forward.wet() | result.backward.wet()) == 0 { return }
  proof seam_flows(grid, west, east, result)
  grid.change_water(west, result.first, u64(1) << 63)
  grid.change_water(east, result.second, 1)
  grid.record(west, :east, result.forward)
  grid.record(east, :west, result.backward)
}

// Shares between each row whose z has this parity and the row to its south.
simd fn share_along_z(edit grid: Grid, layer: Layer, parity: Parity) {
  claim has_flowed(old grid, grid)
  claim if is_ready_to_share(old grid, layer) {
    pairs_are_done(grid, layer.start, layer.end, parity)
  }

  proof all_are_due(grid, layer)
  proof layer_is_closed(grid, layer)
  var from = layer.first_tile()
  while grid.awake.first_tile_in(from, layer.tiles_end()) is some(tile) {
    invariant has_flowed(old grid, grid), from >= layer.first_tile()
    invariant every row in layer.start..min(from * 64, layer.end) {
      not (old grid).awake.visits(row) or has_shared(old grid, grid, north_of_pair(row, parity))
    }

    from = tile + 1
    share_tile_along_z(edit grid, tile, grid.awake.rows_in(tile) & layer.rows_in(tile), parity)
  }

  prove every row in layer.start..layer.end {
    (row & 1) != parity
      or (north_of_pair(row, parity) == row and north_of_pair(row + 1, parity) == row)
  }
}

type Parity = Int where 0 <= it <= 1

spec fn north_of_pair(row: Int, parity: Parity) -> Int {
  if (row & 1) == parity { row } else { row - 1 }
}

spec fn pairs_are_done(grid: Grid, start: Int, end: Int, parity: Parity) -> Bool {
  every row in start..end { (row & 1) != parity or grid.watch().is_done(row, :south) }
}

spec fn has_shared(before: Grid, after: Grid, north: Int) -> Bool {
  not have_fallen(before, north, north + 1) or after.watch().is_done(north, :south)
}

// A pair that spans two tiles may come up twice, but then it has nothing left to share.
inline fn share_tile_along_z(edit grid: Grid, tile: Int, rows: u64, parity: Parity) {
  claim has_flowed(old grid, grid)
  claim every row in tile * 64..tile * 64 + 64 {
    not has_lane(rows, row & 63) or has_shared(old grid, grid, north_of_pair(row, parity))
  }

  brimming = grid.brimming_rows(tile)
  chosen = one_of_each_pair(rows, brimming, parity)
  var rest = chosen
  while take_lowest(edit rest) is some(bit) {
    invariant has_flowed(old grid, grid)
    invariant every at in 0..64 {
      not has_lane(chosen, at)
        or has_lane(rest, at)
        or has_shared(old grid, grid, tile * 64 + north_of_pair(at, parity))
    }

    prove bit - ((bit ^ parity) & 1) == north_of_pair(bit, parity)
    share_with_south(edit grid, tile * 64 + bit - ((bit ^ parity) & 1))
  }
}

// Keeps one of these rows from each pair, unless both of the pair are brimming.
inline fn one_of_each_pair(rows: u64, brimming: u64, parity: Parity) -> u64 {
  claim every bit in 0..64 {
    north = north_of_pair(bit, parity)
    not has_lane(rows, bit)
      or has_lane(result, bit)
      or (0 <= north < 63
        and (has_lane(result, north)
          or (has_lane(brimming, north) and has_lane(brimming, north + 1))))
  }

  north_rows = if parity == 0 { even_lanes } else { ~even_lanes }
  full_pairs = brimming & (brimming >> 1) & north_rows
  rows & ~full_pairs & ~(((rows & north_rows) | full_pairs) <<% 1)
}

inline fn share_with_south(edit grid: Grid, north: Int) {
  claim has_flowed(old grid, grid)
  claim if have_fallen(old grid, north, north + 1) { grid.watch().is_done(north, :south) }

  south = north + 1
  (first, second) = (grid.water_in(north), grid.water_in(south))
  var open = grid.hollow_in(north) & grid.hollow_in(south)
  proof if (first.far_from(second) & open) == 0 { pair_is_done(grid, grid, north, 0) }
  if (first.far_from(second) & open) == 0 { return }
  open &= ~grid.fittings.shut(north).south
  result = share(first, second, open & grid.supported(north), open & grid.supported(south))
  changed = result.forward.wet() | result.backward.wet()
  prove every lane in 0..64 {
    has_lane(changed, lane) or cant_share(grid.watch(), Spot { row: north, lane }, :south)
  }

  proof if changed == 0 { pair_is_done(grid, grid, north, 0) }
  if changed == 0 { return }
  proof pair_flows(grid, north, open, result)
  grid.change_water(north, result.first, changed)
  grid.change_water(south, result.second, changed)
  proof pair_is_done(old grid, grid, north, changed)
  grid.record(north, :south, result.forward)
  grid.record(south, :north, result.backward)
}
