// Times the package as a game would use it, in the world of valley.stet. The arguments are the
// world's width and length, 1024 by default, and a seed.
//
// Apart from the times, what's printed depends only on the water, so two builds can be compared.
import blockwater { Change }
import ./valley { Valley }

const played_steps = 3000

data BadArguments {}

BadArguments is Shown {
  fn text(self) -> LogLine { "give a size of at least 512, and then a seed" }
}

// A tick is the players' edits, a step, taking the changes and reading every device.
type Ticks {
  times: List<Duration> = [],
  stepping: Duration = 0s,
  listing: Duration = 0s,
  changes: Int = 0,
  fingerprint: u64 = 0,
}

fn mix(hash: u64, n: Int) -> u64 {
  ((hash ^ u64.wrap(n)) *% 0x9e37_79b9_7f4a_7c15).rotate_left(29)
}

// Changes come in no special order, so their hashes are added up.
fn fingerprint_of(changes: [Change]) -> Int {
  var sum: u64 = 0
  for change in changes {
    place = (change.cell.x * 4096 + change.cell.z) * 4096 + change.cell.y
    sum = sum +% mix(mix(0, place), change.before * 8 + change.after)
  }

  Int(sum >> 1)
}

fn Ticks.run(edit self, edit valley: Valley, is_played: Bool) {
  start = Clock.monotonic()
  if is_played { valley.play(@times.size) }
  edited = Clock.monotonic()
  valley.world.step()
  stepped = Clock.monotonic()
  changes = valley.world.take_changes()
  listed = Clock.monotonic()
  for device in valley.devices {
    flow = valley.world.flow(device)
    @fingerprint = mix(@fingerprint, flow.last_step + flow.total * 1024)
  }

  @times.push(Clock.monotonic() - start)
  @stepping += stepped - edited
  @listing += listed - stepped
  @changes += changes.size
  @fingerprint = mix(@fingerprint, fingerprint_of(changes))
}

fn Ticks.report(self, title: Str) {
  count = @times.size
  Console.print("{title}: {count} steps, {@changes} changes, fingerprint {@fingerprint.hex(16)}")
  if count == 0 { return }
  times = @times.sorted()
  var total = 0s
  for time in times { total += time }
  Console.print(
    "  mean {(total / count).micros()} us (step {(@stepping / count).micros()}, changes {(@listing / count).micros()}), 99% {times[count * 99 / 100].micros()} us, slowest {times[count - 1].micros()} us"
  )
}

fn main() {
  numbers = Env.args().map(text => text.to_int() else fail BadArguments {})
  (size, seed) = (numbers.get(0) else 1024, numbers.get(1) else 1)
  if size < 512 { fail BadArguments {} }

  start = Clock.monotonic()
  var valley = Valley(size, seed)
  built = Clock.monotonic()
  wet_cells = valley.world.take_changes().size
  Console.print("built: {wet_cells} wet cells, {valley.devices.size} devices")
  Console.print(
    "  in {(built - start).ms()} ms, and listed in {(Clock.monotonic() - built).ms()} ms"
  )

  var played = Ticks {}, settling = Ticks {}
  for _ in 0..played_steps { played.run(edit valley, is_played: true) }
  played.report("played")

  valley.switch_off()
  while not valley.world.is_settled() { settling.run(edit valley, is_played: false) }
  settling.report("settled")
  Console.print("added {valley.world.added}, removed {valley.world.removed}")
}
