// Lemmas that apply the rules to each of the pass's three moves.
part of flow

proof fn row_flows(
  grid: Grid,
  index: Int,
  open_down: u64,
  open_east: u64,
  dropped: Fall,
  row: Depths,
) {
  spec below = index - grid.layout.y_stride

  require 0 <= below, index < grid.water.size, grid.water[index].wet() != 0

  spec shut = grid.fittings.shut_faces(index)
  spec hollow = grid.hollow[index]

  require open_down == (grid.hollow[below] & ~shut.down)
  require open_east == (hollow & (hollow >> 1) & ~shut.east)
  require dropped == fall(grid.water[index], grid.water[below], open_down)
  require row == spread(dropped.upper, open_east, ~open_down | dropped.lower.full()).row

  spec after = grid.water.with_item_at(index, row)
  claim below < index, grid.can_hold(index, row), grid.can_hold(below, dropped.lower)
  claim grid.differs_only_in(index, row, dropped.fallen.wet() | row.differs_from(dropped.upper))
  claim grid.differs_only_in(below, dropped.lower, dropped.fallen.wet())
  claim is_lawful(grid, after.with_item_at(below, dropped.lower))
  claim if dropped.fallen.wet() == 0 { is_lawful(grid, after) }

  stays_within(grid.water[index], dropped.upper, hollow)
  stays_within(dropped.upper, row, hollow)
  fallen = grid.water.with_item_at(index, dropped.upper).with_item_at(below, dropped.lower)
  rules.rows_trade(grid.terrain(), grid.water, index, :down, below, dropped.upper, dropped.lower)
  rules.row_falls(grid.layout, grid.water, index, dropped.upper, dropped.lower)
  rules.row_spreads(grid.terrain(), fallen, index, row, open_east)
  rules.row_sinks(grid.layout, fallen, index, row)
  prove after.with_item_at(below, dropped.lower) == fallen.with_item_at(index, row)
  prove dropped.fallen.wet() != 0 or after == fallen.with_item_at(index, row)
}

proof fn seam_flows(grid: Grid, west: Int, east: Int, shared: Share) {
  require 0 <= west, east == west + grid.layout.x_stride, east < grid.water.size
  require grid.terrain().is_open(rules.Spot { row: east, lane: 0 }, :west)

  spec first = grid.water[west]
  spec second = grid.water[east]

  require shared.first.differs_from(first) == lane_bit(63),
    shared.second.differs_from(second) == lane_bit(0)
  require shared.first.at(63) + shared.second.at(0) == first.at(63) + second.at(0)
  require max(shared.first.deepest(), shared.second.deepest())
    <= max(first.deepest(), second.deepest())

  claim grid.can_hold(west, shared.first), grid.can_hold(east, shared.second)
  claim is_lawful(
    grid,
    grid.water.with_item_at(west, shared.first).with_item_at(east, shared.second),
  )

  stays_within(first, shared.first, grid.hollow[west])
  stays_within(second, shared.second, grid.hollow[east])
  rules.ends_trade(grid.terrain(), grid.water, west, east, shared.first, shared.second)
  rules.neighbors_are_level(grid.terrain(), west)
  rules.rows_level(grid.layout, grid.water, west, east, shared.first, shared.second)
}

proof fn pair_flows(grid: Grid, north: Int, open: u64, shared: Share) {
  spec south = north + 1

  require 0 <= north, south < grid.water.size

  spec first = grid.water[north]
  spec second = grid.water[south]

  require open == (grid.hollow[north] & grid.hollow[south] & ~grid.fittings.shut_faces(north).south)
  require ((shared.first.differs_from(first) | shared.second.differs_from(second)) & ~open) == 0
  require every lane in 0..64 {
    shared.first.at(lane) + shared.second.at(lane) == first.at(lane) + second.at(lane)
  }

  require max(shared.first.deepest(), shared.second.deepest())
    <= max(first.deepest(), second.deepest())

  claim grid.can_hold(north, shared.first), grid.can_hold(south, shared.second)
  claim is_lawful(
    grid,
    grid.water.with_item_at(north, shared.first).with_item_at(south, shared.second),
  )

  stays_within(first, shared.first, grid.hollow[north])
  stays_within(second, shared.second, grid.hollow[south])
  rules.rows_trade(grid.terrain(), grid.water, north, :south, south, shared.first, shared.second)
  rules.neighbors_are_level(grid.terrain(), north)
  rules.rows_level(grid.layout, grid.water, north, south, shared.first, shared.second)
}

proof fn has_both_ends(west: u64, east: u64, lanes: u64) {
  claim ((lanes & ((west >> 63) & east)) != 0)
    == (has_lane(west, 63) and has_lane(east, 0) and has_lane(lanes, 0))
}

proof fn stays_within(before: Depths, after: Depths, hollow: u64) {
  require (before.wet() & ~hollow) == 0, (after.differs_from(before) & ~hollow) == 0
  claim (after.wet() & ~hollow) == 0
}
