// Lemmas that apply the rules to each of the pass's three moves, and to the rows that it skips.
part of flow

proof fn row_flows(
  grid: Grid,
  index: Int,
  open_down: u64,
  open_east: u64,
  dropped: Fall,
  row: Depths,
) {
  spec below = index - grid.layout.y_stride

  require 0 <= below, index < grid.water.size, grid.water[index].wet() != 0

  spec shut = grid.fittings.shut_faces(index)
  spec hollow = grid.hollow[index]

  require open_down == (grid.hollow[below] & ~shut.down)
  require open_east == (hollow & (hollow >> 1) & ~shut.east)
  require dropped == fall(grid.water[index], grid.water[below], open_down)
  require row == spread(dropped.upper, open_east, ~open_down | dropped.lower.full()).row

  spec after = grid.water.with_item_at(index, row)
  claim below < index, grid.can_hold(index, row), grid.can_hold(below, dropped.lower)
  claim grid.differs_only_in(index, row, dropped.fallen.wet() | row.differs_from(dropped.upper))
  claim grid.differs_only_in(below, dropped.lower, dropped.fallen.wet())
  claim is_lawful(grid, after.with_item_at(below, dropped.lower))
  claim if dropped.fallen.wet() == 0 { is_lawful(grid, after) }

  stays_within(grid.water[index], dropped.upper, hollow)
  stays_within(dropped.upper, row, hollow)
  fallen = grid.water.with_item_at(index, dropped.upper).with_item_at(below, dropped.lower)
  rules.rows_trade(grid.terrain(), grid.water, index, :down, below, dropped.upper, dropped.lower)
  rules.row_falls(grid.layout, grid.water, index, dropped.upper, dropped.lower)
  rules.row_spreads(grid.terrain(), fallen, index, row, open_east)
  rules.row_sinks(grid.layout, fallen, index, row)
  prove after.with_item_at(below, dropped.lower) == fallen.with_item_at(index, row)
  prove dropped.fallen.wet() != 0 or after == fallen.with_item_at(index, row)
}

proof fn seam_flows(grid: Grid, west: Int, east: Int, shared: Share) {
  require 0 <= west, east == west + grid.layout.x_stride, east < grid.water.size
  require grid.terrain().is_open(Spot { row: east, lane: 0 }, :west)

  spec first = grid.water[west]
  spec second = grid.water[east]

  require shared.first.differs_from(first) == lane_bit(63),
    shared.second.differs_from(second) == lane_bit(0)
  require shared.first.at(63) + shared.second.at(0) == first.at(63) + second.at(0)
  require max(shared.first.deepest(), shared.second.deepest())
    <= max(first.deepest(), second.deepest())

  claim grid.can_hold(west, shared.first), grid.can_hold(east, shared.second)
  claim is_lawful(
    grid,
    grid.water.with_item_at(west, shared.first).with_item_at(east, shared.second),
  )

  stays_within(first, shared.first, grid.hollow[west])
  stays_within(second, shared.second, grid.hollow[east])
  rules.ends_trade(grid.terrain(), grid.water, west, east, shared.first, shared.second)
  rules.neighbors_are_level(grid.terrain(), west)
}

proof fn pair_flows(grid: Grid, north: Int, open: u64, shared: Share) {
  spec south = north + 1

  require 0 <= north, south < grid.water.size

  spec first = grid.water[north]
  spec second = grid.water[south]

  require open == (grid.hollow[north] & grid.hollow[south] & ~grid.fittings.shut_faces(north).south)
  require ((shared.first.differs_from(first) | shared.second.differs_from(second)) & ~open) == 0
  require every lane in 0..64 {
    shared.first.at(lane) + shared.second.at(lane) == first.at(lane) + second.at(lane)
  }

  require max(shared.first.deepest(), shared.second.deepest())
    <= max(first.deepest(), second.deepest())

  claim grid.can_hold(north, shared.first), grid.can_hold(south, shared.second)
  claim is_lawful(
    grid,
    grid.water.with_item_at(north, shared.first).with_item_at(south, shared.second),
  )

  stays_within(first, shared.first, grid.hollow[north])
  stays_within(second, shared.second, grid.hollow[south])
  rules.rows_trade(grid.terrain(), grid.water, north, :south, south, shared.first, shared.second)
  rules.neighbors_are_level(grid.terrain(), north)
}

proof fn has_both_ends(west: u64, east: u64, lanes: u64) {
  claim ((lanes & ((west >> 63) & east)) != 0)
    == (has_lane(west, 63) and has_lane(east, 0) and has_lane(lanes, 0))
}

proof fn stays_within(before: Depths, after: Depths, hollow: u64) {
  require (before.wet() & ~hollow) == 0, (after.differs_from(before) & ~hollow) == 0
  claim (after.wet() & ~hollow) == 0
}

proof fn still_row_is_done(
  grid: Grid,
  index: Int,
  open_down: u64,
  open_east: u64,
  dropped: Fall,
  spread_row: Depths,
) {
  spec below = index - grid.layout.y_stride

  require 0 <= below, index < grid.water.size

  spec row = grid.water[index]
  spec shut = grid.fittings.shut_faces(index)

  require open_down == (grid.hollow[below] & ~shut.down)
  require open_east == (grid.hollow[index] & (grid.hollow[index] >> 1) & ~shut.east)

  spec gives = ~open_down | dropped.lower.full()

  require dropped == fall(row, grid.water[below], open_down)
  require spread_row == spread(dropped.upper, open_east, gives).row
  require (dropped.fallen.wet() | spread_row.differs_from(dropped.upper)) == 0

  claim grid.watch().is_done(index, :within)

  prove dropped.fallen.wet() == 0, spread_row == dropped.upper, dropped.upper == row
  depths.still_row_is_even(dropped.upper, open_east, gives)
  prove every lane in 0..64 { not grid.watch().hangs(Spot { row: index, lane }) }
  prove every lane in 0..63 { not grid.watch().is_uneven(Spot { row: index, lane }, :east) }
}

proof fn moved_row_is_done(before: Grid, after: Grid, index: Int, fell: u64, changed: u64) {
  spec below = index - before.layout.y_stride

  require 0 <= below, index < before.water.size, identical(after.terrain(), before.terrain())
  require after.water[below] == before.water[below],
    before.differs_only_in(index, after.water[index], changed)

  spec open = before.hollow[below] & ~before.fittings.shut_faces(index).down

  require fell == (before.water[index].wet() & open & ~before.water[below].full())
  require changed != 0, (fell & ~changed) == 0, after.awake.watches_all(index, changed)

  claim after.watch().is_done(index, :within)

  prove every lane in 1..63 { after.awake.watches(index, lane) }
  prove every lane in 0..64 {
    has_lane(changed, lane) or not after.watch().hangs(Spot { row: index, lane })
  }
}

spec fn cant_share(watch: Watch, spot: Spot, side: layout.Side) -> Bool {
  not watch.is_uneven(spot, side)
    or watch.hangs(spot)
    or watch.hangs(watch.terrain.beside(spot, side))
}

proof fn pair_is_done(before: Grid, after: Grid, north: Int, changed: u64) {
  require after.watch().keeps_up(before.watch()), after.awake.watches_all(north, changed)
  require every lane in 0..64 {
    has_lane(changed, lane) or cant_share(before.watch(), Spot { row: north, lane }, :south)
  }

  require 0 <= north < before.water.size
  claim if have_fallen(before, north, north + 1) { after.watch().is_done(north, :south) }

  if not have_fallen(before, north, north + 1) { return }
  prove every lane in 0..64 { after.watch().tends(Spot { row: north, lane }, :south) } by {
    prove before.watch().tends(Spot { row: north, lane }, :down),
      before.watch().tends(Spot { row: north + 1, lane }, :down)
  }
}

proof fn still_seam_is_done(grid: Grid, west: Int, east: Int) {
  require east == west + grid.layout.x_stride
  claim if cant_share(grid.watch(), Spot { row: west, lane: 63 }, :east)
      and have_fallen(grid, west, east) {
    grid.watch().is_done(west, :seam)
  }

  if not have_fallen(grid, west, east) { return }
  prove grid.watch().tends(Spot { row: west, lane: 63 }, :down)
  prove grid.watch().tends(Spot { row: east, lane: 0 }, :down)
}

proof fn all_are_due(grid: Grid, layer: Layer) {
  claim if is_ready(grid) {
    every row in layer.start..layer.end { grid.watch().is_due(row) }
  }

  if not is_ready(grid) { return }
  prove every row in layer.start..layer.end { grid.watch().is_due(row) } by {
    watch.outside_is_done(grid.watch(), row, :within)
  }
}

spec fn is_closed_at(grid: Grid, row: Int, end: Int) -> Bool {
  (grid.watch().is_done(row, :seam)
      or (grid.layout.width > 64 and row + grid.layout.x_stride < end))
    and (grid.watch().is_done(row, :south) or (grid.layout.length > 1 and row + 1 < end))
}

proof fn layer_is_closed(grid: Grid, layer: Layer) {
  claim if grid.is_walled() and is_layer(grid, layer) {
    every row in layer.start..layer.end { is_closed_at(grid, row, layer.end) }
  }

  if not (grid.is_walled() and is_layer(grid, layer)) { return }
  prove every row in layer.start..layer.end { is_closed_at(grid, row, layer.end) } by {
    watch.faces_stay_in_layer(grid.watch(), layer.start, row)
  }
}

// No row is awake from `from` to the layer that starts at `end`.
proof fn quiet_rows_are_done(grid: Grid, from: Int, end: Int) {
  spec stride = grid.layout.y_stride

  require 0 <= from,
    0 <= end,
    end % stride == 0,
    every row in from..end { not grid.awake.visits(row) }

  claim if is_ready(grid) and grid.watch().is_done_before(from) { grid.watch().is_done_before(end) }

  if not is_ready(grid) { return }
  all_are_due(grid, Layer { start: from, end })
  prove every row in from..end { is_closed_at(grid, row, end) } by {
    start = row / stride * stride
    watch.faces_stay_in_layer(grid.watch(), start, row)
  }
}

proof fn quiet_end_is_done(grid: Grid, from: Int) {
  require every row in from..Int.max_value() { not grid.awake.visits(row) }
  claim if is_ready(grid) and grid.watch().is_done_before(from) {
    grid.watch().is_done_before(grid.hollow.size)
  }
}
