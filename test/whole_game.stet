// Plays the benchmark's game at full size. The fingerprints are of every change and reading that
// the package gave before it was tuned, as tests/reference still would.
import /bench/ticks
import /bench/valley { Valley }

fn main() -> u8 {
  var valley = Valley(1024, 1)
  _ = valley.world.take_changes()
  found = [ticks.play(edit valley).fingerprint, ticks.settle(edit valley).fingerprint]
  if found == [0x0321_28d8_f301_a82e, 0x5101_61e3_0fd3_cc49] { return 0 }
  Log.line("the water isn't what it was")
  1
}
