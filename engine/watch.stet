// The words that the claims about waking are written in. None of this is built.
//
// A face is restless if water could move through it, and it's tended if it isn't, or if the next
// step will look at it. Between steps, every face is tended.
part proofs/waking

import ./awake { Awake }
import ./depths { Depths, Lane, has_lane }
import ./layout { Faces, Side }
import ./rules { Spot, Terrain, lanes_of }

pub spec data Watch { terrain: Terrain, water: List<Depths>, awake: Awake }

pub spec fn Watch.depth(self, spot: Spot) -> Int {
  (@water.get(spot.row) else Depths {}).at(spot.lane)
}

// Whether a cell has water that could fall.
pub spec fn Watch.hangs(self, spot: Spot) -> Bool {
  @terrain.is_open(spot, :down) and @depth(spot) > 0 and @depth(@terrain.beside(spot, :down)) < 7
}

// Whether a cell and its neighbor have an open face between them, and are over a unit apart.
pub spec fn Watch.is_uneven(self, spot: Spot, side: Side) -> Bool {
  other = @terrain.beside(spot, side)
  @terrain.is_open(spot, side)
    and @terrain.is_open(other, side.opposite())
    and not (-1 <= @depth(spot) - @depth(other) <= 1)
}

// Whether no water anywhere could fall or spread.
pub spec fn Watch.is_calm(self) -> Bool {
  every spot: Spot {
    not @hangs(spot) and not @is_uneven(spot, :east) and not @is_uneven(spot, :south)
  }
}

pub spec fn Watch.sees(self, spot: Spot) -> Bool { @awake.watches(spot.row, spot.lane) }

// Each face is named from the cell that's above it, or to its west or north.
pub spec fn Watch.tends(self, spot: Spot, side: Side) -> Bool {
  opaque
  match side {
    :down => not @hangs(spot) or @sees(spot)
    :east | :south =>
      not @is_uneven(spot, side) or @sees(spot) or @sees(@terrain.beside(spot, side))
    else => true
  }
}

pub spec fn Watch.tends_all(self) -> Bool {
  opaque
  every spot: Spot {
    every side: Side { @tends(spot, side) }
  }
}

// Whether each face that was tended still is, and nothing has gone to sleep.
pub spec fn Watch.keeps_up(self, before: Watch) -> Bool {
  opaque
  @awake.includes(before.awake) and every spot: Spot {
    every side: Side { @tends(spot, side) or not before.tends(spot, side) }
  }
}

// Whether the next step will look at each of these cells that's wet.
pub spec fn Watch.sees_wet(self, row: Int, lanes: u64) -> Bool {
  every lane in 0..64 {
    spot = Spot { row, lane }
    not has_lane(lanes, lane) or @depth(spot) == 0 or @sees(spot)
  }
}

// The same, for the cells that could fall into these.
pub spec fn Watch.sees_above(self, row: Int, lanes: u64) -> Bool {
  above = row + @terrain.layout.y_stride
  @sees_wet(above, lanes & ~@terrain.fittings.shut_faces(above).down)
}

// The same, for the two cells of a face.
pub spec fn Watch.sees_face(self, spot: Spot, side: Side) -> Bool {
  other = @terrain.beside(spot, side)
  (@depth(spot) == 0 or @sees(spot)) and (@depth(other) == 0 or @sees(other))
}

pub spec fn Watch.sees_faces(self, row: Int, side: Side, lanes: u64) -> Bool {
  every lane in 0..64 {
    not has_lane(lanes, lane) or @sees_face(Spot { row, lane }, side)
  }
}

pub spec fn Watch.sees_behind(self, row: Int, faces: Faces) -> Bool {
  @sees_wet(row, faces.down)
    and @sees_faces(row, :west, faces.west)
    and @sees_faces(row, :north, faces.north)
}
