import ../cells/depths { has_lane, lane_bit }

fn fill_runs_plainly(seeds: u64, links: u64) -> u64 {
  var filled = seeds
  for lane in 0..63 {
    if has_lane(filled & links, lane) { filled |= lane_bit(lane + 1) }
  }

  for lane in reverse 0..63 {
    if has_lane((filled >> 1) & links, lane) { filled |= lane_bit(lane) }
  }

  filled
}

test "runs are filled as a walk along the row fills them" (seeds: u64, links: u64) {
  inner_links = links >> 1
  expect fill_runs(seeds, inner_links) == fill_runs_plainly(seeds, inner_links)
}

test "a long run is filled from any lane, up to a break at any lane" {
  for seed in 0..64 {
    for gap in 0..64 {
      links = ~(lane_bit(gap) | lane_bit(63))
      expect fill_runs(lane_bit(seed), links) == fill_runs_plainly(lane_bit(seed), links)
    }
  }
}
