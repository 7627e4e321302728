// Lemmas for showing that each move keeps the water of every sealed region.
part of rules

proof fn amount_with_row(water: [Depths], region: [u64], row: Int, new: Depths) {
  require 0 <= row < water.size

  spec lanes = lanes_of(region, row)
  claim amount_in(water.with_item_at(row, new), region)
    == amount_in(water, region) - water[row].amount_in(lanes) + new.amount_in(lanes)
}

pub proof fn stillness_is_watertight(terrain: Terrain, water: [Depths]) {
  about terrain.is_watertight(water, water)
  claim terrain.is_watertight(water, water)
}

pub proof fn watertight_moves_chain(
  terrain: Terrain,
  first: [Depths],
  second: [Depths],
  third: [Depths],
) {
  about terrain.is_watertight(first, second), terrain.is_watertight(second, third)
  claim if terrain.is_watertight(first, second) and terrain.is_watertight(second, third) {
    terrain.is_watertight(first, third)
  }
}

proof fn open_face_is_inside(terrain: Terrain, region: [u64], spot: Spot, side: Side) {
  require terrain.seals(region)
  claim if terrain.is_open(spot, side) {
    spot.is_in(region) == terrain.beside(spot, side).is_in(region)
  }
}

// A row trades water with the one below it or to its south, through open faces.
pub proof fn rows_trade(
  terrain: Terrain,
  water: [Depths],
  a: Int,
  side: Side,
  b: Int,
  new_a: Depths,
  new_b: Depths,
) {
  require 0 <= a < water.size, 0 <= b < water.size
  require (side is :down and b == a - terrain.layout.y_stride) or (side is :south and b == a + 1)
  require every lane in 0..64 {
    new_a.at(lane) + new_b.at(lane) == water[a].at(lane) + water[b].at(lane)
  }

  require every lane in 0..64 {
    new_a.at(lane) == water[a].at(lane) or terrain.is_open(Spot { row: a, lane }, side)
  }

  spec after = water.with_item_at(a, new_a).with_item_at(b, new_b)
  claim terrain.is_watertight(water, after)

  prove every region: List<u64> {
    if terrain.seals(region) { amount_in(after, region) == amount_in(water, region) }
  } by {
    (in_a, in_b) = (lanes_of(region, a), lanes_of(region, b))
    prove every lane in 0..64 {
      new_a.at(lane) == water[a].at(lane) or has_lane(in_a, lane) == has_lane(in_b, lane)
    } by {
      open_face_is_inside(terrain, region, Spot { row: a, lane }, side)
    }

    depths.trade_keeps_amount(water[a], water[b], new_a, new_b, in_a, in_b)
    amount_with_row(water, region, a, new_a)
    amount_with_row(water.with_item_at(a, new_a), region, b, new_b)
  }
}

// Water moves along a row, through open faces.
pub proof fn row_spreads(terrain: Terrain, water: [Depths], row: Int, spread: Depths, open: u64) {
  require 0 <= row < water.size, not has_lane(open, 63)
  require every lane in 0..63 {
    not has_lane(open, lane) or terrain.is_open(Spot { row, lane }, :east)
  }

  require every counted: u64 {
    ((counted ^ (counted >> 1)) & open) != 0
      or spread.amount_in(counted) == water[row].amount_in(counted)
  }

  spec after = water.with_item_at(row, spread)
  claim terrain.is_watertight(water, after)

  prove every region: List<u64> {
    if terrain.seals(region) { amount_in(after, region) == amount_in(water, region) }
  } by {
    counted = lanes_of(region, row)
    prove every lane in 0..63 {
      not has_lane(open, lane) or has_lane(counted, lane) == has_lane(counted, lane + 1)
    } by {
      open_face_is_inside(terrain, region, Spot { row, lane }, :east)
    }

    prove ((counted ^ (counted >> 1)) & open) == 0
  }
}

// The first cell of a row trades water with the cell to its west, through an open face.
pub proof fn ends_trade(
  terrain: Terrain,
  water: [Depths],
  west: Int,
  east: Int,
  new_west: Depths,
  new_east: Depths,
) {
  require 0 <= west < east < water.size, east == west + terrain.layout.x_stride
  require terrain.is_open(Spot { row: east, lane: 0 }, :west)
  require new_west.differs_from(water[west]) == lane_bit(63),
    new_east.differs_from(water[east]) == lane_bit(0)
  require new_west.at(63) + new_east.at(0) == water[west].at(63) + water[east].at(0)

  spec after = water.with_item_at(west, new_west).with_item_at(east, new_east)
  claim terrain.is_watertight(water, after)

  prove every region: List<u64> {
    if terrain.seals(region) { amount_in(after, region) == amount_in(water, region) }
  } by {
    open_face_is_inside(terrain, region, Spot { row: east, lane: 0 }, :west)
    depths.one_lane_changes(water[west], new_west, 63, lanes_of(region, west))
    depths.one_lane_changes(water[east], new_east, 0, lanes_of(region, east))
    amount_with_row(water, region, west, new_west)
    amount_with_row(water.with_item_at(west, new_west), region, east, new_east)
  }
}

// The whole world is a sealed region.
pub proof fn watertight_keeps_total(terrain: Terrain, before: [Depths], after: [Depths]) {
  require terrain.is_watertight(before, after)
  require before.size == terrain.hollow.size, after.size == before.size, before.size < 1 << 48
  claim total_of(after) == total_of(before)

  everywhere = List.filled(before.size, all_lanes)

  // No face leads out of the world, since nothing beyond its rows is hollow.
  prove terrain.seals(everywhere)
  total_is_amount_everywhere(before, everywhere)
  total_is_amount_everywhere(after, everywhere)
}

proof fn total_is_amount_everywhere(water: [Depths], everywhere: [u64]) {
  require every row in 0..water.size { lanes_of(everywhere, row) == all_lanes }
  claim total_of(water) == amount_in(water, everywhere)

  prove every row in 0..water.size {
    water[row].total() == water[row].amount_in(lanes_of(everywhere, row))
  } by {
    depths.total_is_amount(water[row])
  }
}
