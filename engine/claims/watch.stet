// The words that the claims about waking are written in. None of this is built.
//
// A face is restless if water could move through it, and it's tended if it isn't, or if the next
// step will look at it. Between steps, every face is tended.
part proofs/rounds, proofs/waking

import ../cells/depths { Depths, Lane, has_lane }
import ../cells/layout { Faces, Side }
import ../grid/awake { Awake }
import ./rules { Spot, Terrain, lanes_of }

pub spec data Watch { terrain: Terrain, water: List<Depths>, awake: Awake }

pub spec fn Watch.depth(self, spot: Spot) -> Int {
  (@water.get(spot.row) else Depths {}).at(spot.lane)
}

pub spec fn Watch.has_no_room(self, row: Int) -> Bool {
  opaque
  (@water.get(row) else Depths {}).full() == lanes_of(@terrain.hollow, row)
}

// Whether a cell has water that could fall.
pub spec fn Watch.hangs(self, spot: Spot) -> Bool {
  @terrain.is_open(spot, :down) and @depth(spot) > 0 and @depth(@terrain.beside(spot, :down)) < 7
}

// Whether a cell and its neighbor have an open face between them, and are over a unit apart.
pub spec fn Watch.is_uneven(self, spot: Spot, side: Side) -> Bool {
  other = @terrain.beside(spot, side)
  @terrain.is_open(spot, side)
    and @terrain.is_open(other, side.opposite())
    and not (-1 <= @depth(spot) - @depth(other) <= 1)
}

// Whether no water anywhere could fall or spread.
pub spec fn Watch.is_calm(self) -> Bool {
  every spot: Spot {
    not @hangs(spot) and not @is_uneven(spot, :east) and not @is_uneven(spot, :south)
  }
}

pub spec fn Watch.sees(self, spot: Spot) -> Bool { @awake.watches(spot.row, spot.lane) }

// Each face is named from the cell that's above it, or to its west or north.
pub spec fn Watch.tends(self, spot: Spot, side: Side) -> Bool {
  opaque
  match side {
    :down => not @hangs(spot) or @sees(spot)
    :east | :south =>
      not @is_uneven(spot, side) or @sees(spot) or @sees(@terrain.beside(spot, side))
    else => true
  }
}

// The faces of a row that one round of a step deals with: those within it and below it, the one at
// its east end, or those to its south.
pub spec type Round = within | seam | south

pub spec fn Watch.is_done(self, row: Int, round: Round) -> Bool {
  opaque
  match round {
    :within => every lane in 0..64 {
      @tends(Spot { row, lane }, :down) and (lane == 63 or @tends(Spot { row, lane }, :east))
    }
    :seam => @tends(Spot { row, lane: 63 }, :east)
    :south => every lane in 0..64 { @tends(Spot { row, lane }, :south) }
  }
}

pub spec fn Watch.are_done(self, start: Int, end: Int, round: Round) -> Bool {
  every row in start..end { @is_done(row, round) }
}

pub spec fn Watch.is_done_before(self, end: Int) -> Bool {
  @are_done(0, end, :within) and @are_done(0, end, :seam) and @are_done(0, end, :south)
}

// Whether this step visits each of a row's faces that isn't tended yet.
pub spec fn Watch.is_due(self, row: Int) -> Bool {
  east = row + @terrain.layout.x_stride
  (@is_done(row, :within) or @awake.visits(row))
    and (@is_done(row, :seam) or @awake.visits_ends(row) or @awake.visits_ends(east))
    and (@is_done(row, :south) or @awake.visits(row) or @awake.visits(row + 1))
}

pub spec fn Watch.is_on_course(self) -> Bool {
  opaque
  every row in 0..@terrain.hollow.size { @is_due(row) }
}

pub spec fn Watch.tends_all(self) -> Bool {
  opaque
  every spot: Spot {
    every side: Side { @tends(spot, side) }
  }
}

// Whether each face that was tended still is, and nothing has gone to sleep.
pub spec fn Watch.keeps_up(self, before: Watch) -> Bool {
  opaque
  @awake.includes(before.awake) and every spot: Spot {
    every side: Side { @tends(spot, side) or not before.tends(spot, side) }
  }
}

// Whether the next step will look at each of these cells that's wet.
pub spec fn Watch.sees_wet(self, row: Int, lanes: u64) -> Bool {
  every lane in 0..64 {
    spot = Spot { row, lane }
    not has_lane(lanes, lane) or @depth(spot) == 0 or @sees(spot)
  }
}

// The same, for the cells that could fall into these.
pub spec fn Watch.sees_above(self, row: Int, lanes: u64) -> Bool {
  above = row + @terrain.layout.y_stride
  @sees_wet(above, lanes & ~@terrain.fittings.shut_faces(above).down)
}

// The same, for the two cells of a face.
pub spec fn Watch.sees_face(self, spot: Spot, side: Side) -> Bool {
  other = @terrain.beside(spot, side)
  (@depth(spot) == 0 or @sees(spot)) and (@depth(other) == 0 or @sees(other))
}

pub spec fn Watch.sees_faces(self, row: Int, side: Side, lanes: u64) -> Bool {
  every lane in 0..64 {
    not has_lane(lanes, lane) or @sees_face(Spot { row, lane }, side)
  }
}

pub spec fn Watch.sees_behind(self, row: Int, faces: Faces) -> Bool {
  @sees_wet(row, faces.down)
    and @sees_faces(row, :west, faces.west)
    and @sees_faces(row, :north, faces.north)
}
