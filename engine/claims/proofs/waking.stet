// Lemmas for showing that each change wakes all that it could set moving.
part of watch

pub proof fn stillness_keeps_up(watch: Watch) {
  about watch.keeps_up(watch)
  claim watch.keeps_up(watch)
}

pub proof fn keeping_up_chains(first: Watch, second: Watch, third: Watch) {
  about second.keeps_up(first), third.keeps_up(second)
  claim if second.keeps_up(first) and third.keeps_up(second) { third.keeps_up(first) }
}

pub proof fn keeping_up_tends_all(before: Watch, after: Watch) {
  about after.keeps_up(before)
  claim if after.keeps_up(before) and before.tends_all() { after.tends_all() }
}

pub proof fn waking_keeps_up(before: Watch, awake: Awake) {
  require awake.includes(before.awake)
  claim Watch { ..before, awake }.keeps_up(before)
}

pub proof fn new_water_is_tended(before: Watch, after: Watch, row: Int, changed: u64) {
  require identical(after.terrain, before.terrain), after.awake.includes(before.awake)
  require 0 <= row < before.water.size, after.water.size == before.water.size
  require after.water == before.water.with_item_at(row, after.water[row])
  require (after.water[row].differs_from(before.water[row]) & ~changed) == 0
  require after.awake.watches_all(row, changed), after.sees_above(row, changed)
  claim after.keeps_up(before)

  prove every spot: Spot {
    after.depth(spot) == before.depth(spot) or (spot.row == row and has_lane(changed, spot.lane))
  }

  prove every spot: Spot { after.sees(spot) or not before.sees(spot) }
}

// Blocks or fittings have changed in one row.
pub proof fn new_faces_are_tended(before: Watch, after: Watch, row: Int, was: Faces, now: Faces) {
  require after.terrain.differs_only_at(before.terrain, row), after.water == before.water
  require after.awake.includes(before.awake)
  require before.terrain.has_open(row, was), after.terrain.has_open(row, now)

  spec changed = was.differs_from(now)

  require after.sees_faces(row, :east, changed.east), after.sees_faces(row, :west, changed.west)
  require after.sees_faces(row, :south, changed.south), after.sees_faces(row, :north, changed.north)
  require after.sees_wet(row, changed.down)
  require after.sees_above(
    row,
    lanes_of(after.terrain.hollow, row) & ~lanes_of(before.terrain.hollow, row),
  )

  claim after.keeps_up(before)

  prove every spot: Spot { after.sees(spot) or not before.sees(spot) }
  prove every spot: Spot { after.tends(spot, :down) or not before.tends(spot, :down) } by {
    face_has_changed(before.terrain, after.terrain, row, was, now, spot.lane, :down)
    cases spot.row == row
  }

  prove every spot: Spot { after.tends(spot, :east) or not before.tends(spot, :east) } by {
    other = after.terrain.beside(spot, :east)
    face_has_changed(before.terrain, after.terrain, row, was, now, spot.lane, :east)
    face_has_changed(before.terrain, after.terrain, row, was, now, other.lane, :west)
    prove after.terrain.beside(other, :west) == spot
  }

  prove every spot: Spot { after.tends(spot, :south) or not before.tends(spot, :south) } by {
    face_has_changed(before.terrain, after.terrain, row, was, now, spot.lane, :south)
    face_has_changed(before.terrain, after.terrain, row, was, now, spot.lane, :north)
    other = Spot { ..spot, row: spot.row + 1 }
    prove after.terrain.beside(spot, :south) == other, after.terrain.beside(other, :north) == spot
    is_new = after.is_uneven(spot, :south) and not before.is_uneven(spot, :south)
    prove not is_new or spot.row == row or other.row == row
    prove not is_new or spot.row != row or after.sees_face(Spot { row, lane: spot.lane }, :south)
    prove not is_new or other.row != row or after.sees_face(Spot { row, lane: spot.lane }, :north)
    prove not is_new or after.sees(spot) or after.sees(other)
  }
}

proof fn face_has_changed(
  before: Terrain,
  after: Terrain,
  row: Int,
  was: Faces,
  now: Faces,
  lane: Lane,
  side: Side,
) {
  require before.has_open(row, was), after.has_open(row, now)

  spec spot = Spot { row, lane }
  claim has_lane(was.differs_from(now).on(side), lane)
    == (before.is_open(spot, side) != after.is_open(spot, side))
}

pub proof fn dry_faces_are_tended(before: Watch, after: Watch, row: Int) {
  require after.terrain.differs_only_at(before.terrain, row), after.water == before.water
  require identical(after.awake, before.awake)
  require every at in 0..before.water.size {
    before.water[at].wet() == 0 or not before.terrain.layout.touches(at, row)
  }

  claim after.keeps_up(before)

  prove every spot: Spot {
    before.depth(spot) == 0 or not before.terrain.layout.touches(spot.row, row)
  }

  prove every spot: Spot { after.tends(spot, :down) or not before.tends(spot, :down) }
  prove every spot: Spot { after.tends(spot, :east) or not before.tends(spot, :east) }
  prove every spot: Spot { after.tends(spot, :south) or not before.tends(spot, :south) }
}
