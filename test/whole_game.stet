// Plays the benchmark's game at full size. The fingerprints are of every change and reading that
// tests/reference gives, which is too slow to play it here.
import /bench/ticks
import /bench/valley { Valley }

fn main() -> u8 {
  var valley = Valley(1024, 1)
  _ = valley.world.take_changes()
  found = [ticks.play(edit valley).fingerprint, ticks.settle(edit valley).fingerprint]
  if found == [0xfa87_d7de_4967_469e, 0x0bbb_068d_1238_434c] { return 0 }
  Log.line("the water isn't what it was")
  1
}
