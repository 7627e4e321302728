// Plays the benchmark's game at full size. The fingerprints are of every change and reading that
// tests/reference gives, which is too slow to play it here.
import /bench/ticks
import /bench/valley { Valley }

fn main() -> u8 {
  var valley = Valley(1024, 1)
  _ = valley.world.take_changes()
  found = [ticks.play(edit valley).fingerprint, ticks.settle(edit valley).fingerprint]
  if found == [0x4a5e_2771_7a28_20a6, 0xd66b_0e96_022c_8d1a] { return 0 }
  Log.line("the water isn't what it was")
  1
}
