test "the package gives the reference's answers" (seed: Int) {
  expect play(seed, limit: 70, steps: 40) succeeds
}
