test "the package gives the reference's answers" (seed: Int) {
  expect play(seed, limit: 70, steps: 40) succeeds
}

test "the package gives the reference's answers in worlds with sluices" (seed: Int) {
  expect play(seed, limit: 31, steps: 20, has_sluices: true) succeeds
}

test "the package gives the reference's answers in worlds with wide drains" (seed: Int) {
  expect play(seed, limit: 31, steps: 20, has_wide_drains: true) succeeds
}

test "the package gives the reference's answers where sluices join many small pools" (seed: Int) {
  expect play_plots(seed, steps: 6) succeeds
}
