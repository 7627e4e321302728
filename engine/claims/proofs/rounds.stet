// Lemmas for showing that a step's rounds leave every face tended.
part of watch

pub proof fn outside_is_done(watch: Watch, row: Int, round: Round) {
  claim watch.is_done(row, round) or 0 <= row < watch.terrain.hollow.size
}

pub proof fn done_stays_done(before: Watch, after: Watch, row: Int, round: Round) {
  about after.keeps_up(before), after.is_done(row, round)
  claim if after.keeps_up(before)
      and before.is_done(row, round)
      and after.terrain.hollow.size < 1 << 48 {
    after.is_done(row, round)
  }
}

pub proof fn course_is_kept(before: Watch, after: Watch) {
  about after.keeps_up(before)
  claim if after.keeps_up(before)
      and before.is_on_course()
      and identical(after.terrain, before.terrain)
      and after.terrain.hollow.size < 1 << 48 {
    after.is_on_course()
  }
}

pub proof fn step_starts_on_course(before: Watch, after: Watch) {
  require identical(after.terrain, before.terrain),
    after.water == before.water,
    after.terrain.hollow.size < 1 << 48
  require after.awake.follows(before.awake)
  claim if before.tends_all() { after.is_on_course() }

  if not before.tends_all() { return }
  prove every row in 0..after.terrain.hollow.size { after.is_due(row) } by {
    prove after.is_done(row, :within) or after.awake.visits(row)
    prove after.is_done(row, :south) or after.awake.visits(row) or after.awake.visits(row + 1)
    prove before.tends(Spot { row, lane: 63 }, :east)
  }
}

pub proof fn done_is_tended(watch: Watch) {
  claim if watch.is_done_before(watch.terrain.hollow.size) { watch.tends_all() }

  if not watch.is_done_before(watch.terrain.hollow.size) { return }
  prove every spot: Spot {
    every side: Side { watch.tends(spot, side) }
  } by {
    outside_is_done(watch, spot.row, :within)
    prove watch.is_done(spot.row, :within),
      watch.is_done(spot.row, :seam),
      watch.is_done(spot.row, :south)
  }
}

pub proof fn unwatched_is_calm(watch: Watch) {
  require watch.tends_all()
  claim watch.awake.has_later or watch.is_calm()

  if watch.awake.has_later { return }
  prove every spot: Spot {
    not watch.hangs(spot) and not watch.is_uneven(spot, :east) and not watch.is_uneven(spot, :south)
  } by {
    prove watch.tends(spot, :down), watch.tends(spot, :east), watch.tends(spot, :south)
    prove not watch.sees(spot),
      not watch.sees(watch.terrain.beside(spot, :east)),
      not watch.sees(watch.terrain.beside(spot, :south))
  }
}

// The padding keeps both rows of a restless face in one layer, and a small world has no such face.
pub proof fn faces_stay_in_layer(watch: Watch, start: Int, row: Int) {
  spec layout = watch.terrain.layout

  require watch.terrain.is_walled(),
    0 <= start <= row < start + layout.y_stride,
    start % layout.y_stride == 0

  claim watch.is_done(row, :seam)
    or (layout.width > 64 and row + layout.x_stride < start + layout.y_stride)
  claim watch.is_done(row, :south) or (layout.length > 1 and row + 1 < start + layout.y_stride)

  hollow = watch.terrain.hollow
  rules.neighbors_are_level(watch.terrain, row)
  rules.level_rows_share_layer(layout, start, row, row + 1)
  rules.level_rows_share_layer(layout, start, row, row + layout.x_stride)
  prove watch.is_done(row, :south)
    or (lanes_of(hollow, row) != 0 and lanes_of(hollow, row + 1) != 0)
}

// Nothing moves between full rows.
pub proof fn full_rows_are_done(watch: Watch, row: Int) {
  about watch.has_no_room(row)
  claim if watch.has_no_room(row) and watch.has_no_room(row - watch.terrain.layout.y_stride) {
    watch.is_done(row, :within)
  }

  claim if watch.has_no_room(row) and watch.has_no_room(row + watch.terrain.layout.x_stride) {
    watch.is_done(row, :seam)
  }

  claim if watch.has_no_room(row) and watch.has_no_room(row + 1) { watch.is_done(row, :south) }
}
