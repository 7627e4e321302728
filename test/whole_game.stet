// Plays the benchmark's game at full size. The fingerprints are of every change and reading that
// tests/reference gives, which is too slow to play it here.
import /bench/ticks
import /bench/valley { Valley }

fn main() -> u8 {
  var valley = Valley(1024, 1)
  _ = valley.world.take_changes()
  found = [ticks.play(edit valley).fingerprint, ticks.settle(edit valley).fingerprint]
  if found == [0x8b3d_1a04_e10b_be43, 0xb336_1077_261a_f5fd] { return 0 }
  Log.line("the water isn't what it was")
  1
}
