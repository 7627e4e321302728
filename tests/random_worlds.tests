test "water moves as the plain version says" (seed: Int) {
  expect check_motion(seed, short_caves) succeeds
}

test "the listed changes keep a caller's copy of the world exact" (seed: Int) {
  expect check_changes(seed, short_caves) succeeds
}

test "the readings around a box add up to what it gained or lost" (seed: Int) {
  expect check_box_readings(seed, short_caves) succeeds
}

test "pumps move just what they read, pass no closed gate, and sleep only when stuck" (seed: Int) {
  expect check_pumps(seed, short_caves) succeeds
}

test "water that's searched by tiles moves as the plain version says" (seed: Int) {
  expect check_motion(seed, small_lakes) succeeds
}

test "sluices move water as the plain version says, and wait only when they may" (seed: Int) {
  expect check_sluices(seed, short_caves, edits: 20) succeeds
}

test "the readings around a space add up when sluices feed it" (seed: Int) {
  expect check_sluice_readings(seed, short_caves) succeeds
}

test "wide drains take what the plain version says, at every turn" (seed: Int) {
  expect check_wide_drains(seed, short_caves) succeeds
}

test "the readings around a space add up when wide drains take from it" (seed: Int) {
  expect check_wide_drain_readings(seed, short_caves) succeeds
}

test "a sluice may pass a unit each way, so that only a meter shows that it didn't wait" {
  expect check_wide_drains(4557, small_lakes) succeeds
}
