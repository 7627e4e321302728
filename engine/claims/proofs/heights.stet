// Lemmas for showing that each move leaves the highest water no higher.
part of rules

pub proof fn stillness_is_no_higher(layout: Layout, water: [Depths]) {
  about is_no_higher(layout, water, water)
  claim is_no_higher(layout, water, water)
}

pub proof fn lower_moves_chain(layout: Layout, first: [Depths], second: [Depths], third: [Depths]) {
  about is_no_higher(layout, first, second), is_no_higher(layout, second, third)
  claim if is_no_higher(layout, first, second) and is_no_higher(layout, second, third) {
    is_no_higher(layout, first, third)
  }
}

pub proof fn row_sinks(layout: Layout, water: [Depths], row: Int, new: Depths) {
  require 0 <= row < water.size, new.deepest() <= water[row].deepest()
  claim is_no_higher(layout, water, water.with_item_at(row, new))
}

pub proof fn row_fills(layout: Layout, water: [Depths], row: Int, new: Depths, higher: Int) {
  require 0 <= row < water.size, 0 <= higher < water.size, water[higher].deepest() > 0
  require every lane in 0..64 {
    new.at(lane) <= water[row].at(lane)
      or floor_of(layout, row) + new.at(lane) <= floor_of(layout, higher) + water[higher].deepest()
  }

  claim is_no_higher(layout, water, water.with_item_at(row, new))
}

pub proof fn row_falls(layout: Layout, water: [Depths], row: Int, upper: Depths, lower: Depths) {
  spec below = row - layout.y_stride

  require 0 <= below, row < water.size, upper.deepest() <= water[row].deepest()
  require water[row].deepest() > 0

  claim is_no_higher(layout, water, water.with_item_at(row, upper).with_item_at(below, lower))

  divides(row, layout.y_stride, below / layout.y_stride + 1, below % layout.y_stride)
}

// The padding keeps a cell's neighbors to the south and the east in its own layer.
pub proof fn neighbors_are_level(terrain: Terrain, row: Int) {
  spec layout = terrain.layout
  spec hollow = lanes_of(terrain.hollow, row)
  claim if terrain.is_walled() and hollow != 0 {
    floor_of(layout, row + 1) == floor_of(layout, row)
  }

  claim if terrain.is_walled() and has_lane(hollow, 63) {
    floor_of(layout, row + layout.x_stride) == floor_of(layout, row)
  }

  claim if terrain.is_walled() and hollow != 0 and lanes_of(terrain.hollow, row + 1) != 0 {
    layout.length > 1
  }

  claim if terrain.is_walled()
      and has_lane(hollow, 63)
      and has_lane(lanes_of(terrain.hollow, row + layout.x_stride), 0) {
    layout.width > 64
  }

  if not terrain.is_walled() or hollow == 0 { return }
  (y, in_layer) = (row / layout.y_stride, row % layout.y_stride)
  block = in_layer / layout.x_stride
  prove layout.is_cell(row, hollow.trailing_zeros())
  prove block <= layout.width / 64, in_layer % layout.x_stride < layout.length
  prove block * layout.x_stride <= (layout.width / 64) * layout.x_stride
  south = lanes_of(terrain.hollow, row + 1)
  prove south == 0 or layout.is_cell(row + 1, south.trailing_zeros())
  if not has_lane(hollow, 63) { return }
  prove layout.is_cell(row, 63)
  prove not has_lane(lanes_of(terrain.hollow, row + layout.x_stride), 0)
    or layout.is_cell(row + layout.x_stride, 0)
}

pub proof fn level_rows_share_layer(layout: Layout, start: Int, row: Int, other: Int) {
  require 0 <= start <= row < start + layout.y_stride, start % layout.y_stride == 0
  require row <= other <= row + layout.y_stride
  claim if floor_of(layout, other) == floor_of(layout, row) { other < start + layout.y_stride }
}
