// A game's loop, which times each of its ticks.
import blockwater { Change }
import ./valley { Valley }

// A tick is the players' edits, a step, taking the changes and reading every device.
pub type Ticks {
  times: List<Duration> = [],
  stepping: Duration = 0s,
  listing: Duration = 0s,
  changes: Int = 0,

  // A hash of every change and reading so far.
  pub readonly fingerprint: u64 = 0,
}

// Plays the game for 3,000 steps.
pub fn play(edit valley: Valley) -> Ticks {
  var ticks = Ticks {}
  for _ in 0..3000 { ticks.run(edit valley, is_played: true) }
  ticks
}

// Switches the machines off, and steps until the water has settled.
pub fn settle(edit valley: Valley) -> Ticks {
  var ticks = Ticks {}
  valley.switch_off()
  while not valley.world.is_settled() { ticks.run(edit valley, is_played: false) }
  ticks
}

fn mix(hash: u64, n: Int) -> u64 {
  ((hash ^ u64.wrap(n)) *% 0x9e37_79b9_7f4a_7c15).rotate_left(29)
}

// Changes come in no special order, so their hashes are added up.
fn fingerprint_of(changes: [Change]) -> Int {
  var sum: u64 = 0
  for change in changes {
    place = (change.cell.x * 4096 + change.cell.z) * 4096 + change.cell.y
    sum = sum +% mix(mix(0, place), change.before * 8 + change.after)
  }

  Int(sum >> 1)
}

fn Ticks.run(edit self, edit valley: Valley, is_played: Bool) {
  start = Clock.monotonic()
  if is_played { valley.play(@times.size) }
  edited = Clock.monotonic()
  valley.world.step()
  stepped = Clock.monotonic()
  changes = valley.world.take_changes()
  listed = Clock.monotonic()
  for device in valley.devices {
    flow = valley.world.flow(device)
    @fingerprint = mix(@fingerprint, flow.last_step + flow.total * 1024)
  }

  @times.push(Clock.monotonic() - start)
  @stepping += stepped - edited
  @listing += listed - stepped
  @changes += changes.size
  @fingerprint = mix(@fingerprint, fingerprint_of(changes))
}

pub fn Ticks.report(self, title: Str) {
  count = @times.size
  Console.print("{title}: {count} steps, {@changes} changes, fingerprint {@fingerprint.hex(16)}")
  if count == 0 { return }
  times = @times.sorted()
  var total = 0s
  for time in times { total += time }
  Console.print(
    "  mean {(total / count).micros()} us (step {(@stepping / count).micros()}, changes {(@listing / count).micros()}), 99% {times[count * 99 / 100].micros()} us, slowest {times[count - 1].micros()} us"
  )
}
