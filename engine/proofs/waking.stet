// Lemmas for showing that each change wakes all that it could set moving.
part of watch

pub proof fn stillness_keeps_up(watch: Watch) {
  about watch.keeps_up(watch)
  claim watch.keeps_up(watch)
}

pub proof fn keeping_up_chains(first: Watch, second: Watch, third: Watch) {
  about second.keeps_up(first), third.keeps_up(second)
  claim if second.keeps_up(first) and third.keeps_up(second) { third.keeps_up(first) }
}

pub proof fn keeping_up_tends_all(before: Watch, after: Watch) {
  about after.keeps_up(before)
  claim if after.keeps_up(before) and before.tends_all() { after.tends_all() }
}

pub proof fn waking_keeps_up(before: Watch, awake: Awake) {
  require awake.includes(before.awake)
  claim Watch { ..before, awake }.keeps_up(before)
}

pub proof fn new_water_is_tended(before: Watch, after: Watch, row: Int, changed: u64) {
  require identical(after.terrain, before.terrain), after.awake.includes(before.awake)
  require 0 <= row < before.water.size, after.water.size == before.water.size
  require after.water == before.water.with_item_at(row, after.water[row])
  require (after.water[row].differs_from(before.water[row]) & ~changed) == 0
  require after.awake.watches_all(row, changed), after.sees_above(row, changed)
  claim after.keeps_up(before)

  prove every spot: Spot {
    after.depth(spot) == before.depth(spot) or (spot.row == row and has_lane(changed, spot.lane))
  }

  prove every spot: Spot { after.sees(spot) or not before.sees(spot) }
  prove every spot: Spot { after.tends(spot, :down) or not before.tends(spot, :down) }
  prove every spot: Spot { after.tends(spot, :east) or not before.tends(spot, :east) }
  prove every spot: Spot { after.tends(spot, :south) or not before.tends(spot, :south) }
}
