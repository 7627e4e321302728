// The words that the claims about the whole world are written in. None of this is built.
//
// A world's water is a list with the depths of each row.
part proofs/heights, proofs/regions

import ../cells/depths { Depths, Lane, all_lanes, has_lane, lane_bit }
import ../cells/layout { Faces, Layout, Side, divides }
import ../grid/fittings { Fittings }

// Where a cell is stored.
pub spec data Spot { row: Int, lane: Lane }

// Everything about a world that a step leaves alone.
pub spec data Terrain { layout: Layout, hollow: List<u64>, fittings: Fittings }

// Whether everything around the world is solid, so that all the water is in its cells.
pub spec fn Terrain.is_walled(self) -> Bool { is_walled(@layout, @hollow) }

pub spec fn is_walled(layout: Layout, hollow: [u64]) -> Bool {
  opaque
  every row in 0..hollow.size { layout.stores(row, hollow[row]) }
}

// A set of cells is a list with the lanes that it has in each row.
pub spec fn lanes_of(cells: [u64], row: Int) -> u64 { cells.get(row) else 0 }

pub spec fn Spot.is_in(self, cells: [u64]) -> Bool { has_lane(lanes_of(cells, @row), @lane) }

pub spec fn Terrain.beside(self, spot: Spot, side: Side) -> Spot {
  if side is :east and spot.lane == 63 { return Spot { row: spot.row + @layout.x_stride, lane: 0 } }
  if side is :west and spot.lane == 0 { return Spot { row: spot.row - @layout.x_stride, lane: 63 } }
  Spot { row: spot.row + side.dy * @layout.y_stride + side.dz, lane: spot.lane + side.dx }
}

// Whether a cell's face has no block on either side, and no closed gate, sluice or pump on it.
pub spec fn Terrain.is_open(self, spot: Spot, side: Side) -> Bool {
  spot.is_in(@hollow)
    and @beside(spot, side).is_in(@hollow)
    and not has_lane(@fittings.shut_faces(spot.row).on(side), spot.lane)
}

// Whether these are just the open faces of a row.
pub spec fn Terrain.has_open(self, row: Int, faces: Faces) -> Bool {
  opaque
  every side: Side {
    every lane in 0..64 {
      has_lane(faces.on(side), lane) == @is_open(Spot { row, lane }, side)
    }
  }
}

pub spec fn Terrain.differs_only_at(self, other: Terrain, row: Int) -> Bool {
  identical(@layout, other.layout)
    and @hollow.size == other.hollow.size
    and every at in 0..@hollow.size {
      at == row
        or (@hollow[at] == other.hollow[at]
          and @fittings.shut_faces(at) == other.fittings.shut_faces(at))
    }
}

// Whether no open face leads into a set of cells, or out of it.
pub spec fn Terrain.seals(self, region: [u64]) -> Bool {
  opaque
  every spot: Spot {
    every side: Side {
      not @is_open(spot, side) or spot.is_in(region) == @beside(spot, side).is_in(region)
    }
  }
}

pub spec fn amount_in(water: [Depths], region: [u64]) -> Int {
  opaque
  range_list(0, water.size).sum(row => water[row].amount_in(lanes_of(region, row)))
}

// Whether every region that blocks and closed gates seal off has as much water as it had.
pub spec fn Terrain.is_watertight(self, before: [Depths], after: [Depths]) -> Bool {
  opaque
  every region: List<u64> {
    not @seals(region) or amount_in(after, region) == amount_in(before, region)
  }
}

pub spec fn total_of(water: [Depths]) -> Int {
  opaque
  water.sum(row => row.total())
}

// The height of a row's floor, in units from the bottom of the world.
pub spec fn floor_of(layout: Layout, row: Int) -> Int {
  opaque
  (row / max(layout.y_stride, 1) - 1) * 7
}

// Whether no water is above a height.
pub spec fn is_under(layout: Layout, water: [Depths], height: Int) -> Bool {
  every row in 0..water.size { water[row].is_under(height - floor_of(layout, row)) }
}

// Whether the highest water is no higher than it was.
pub spec fn is_no_higher(layout: Layout, before: [Depths], after: [Depths]) -> Bool {
  opaque
  every height: Int {
    not is_under(layout, before, height) or is_under(layout, after, height)
  }
}

// Whether each cell that has gained water has its surface below a height.
pub spec fn gains_are_below(
  layout: Layout,
  before: [Depths],
  after: [Depths],
  height: Int,
) -> Bool {
  every row in 0..min(before.size, after.size) {
    every lane in 0..64 {
      after[row].at(lane) <= before[row].at(lane)
        or floor_of(layout, row) + after[row].at(lane) < height
    }
  }
}
