// Compares the times of two worlds, on a machine that may be busy.
import blockwater { World }

pub data TooSlow { title: Text, time: Duration, usual: Duration }

pub TooSlow is Shown {
  fn text(self) -> Text { "{@title} took {@time}, against {@usual}" }
}

// Fails unless some steps of a world take at most `factor` times as long as the usual one's, in one
// of three tries. The two take turns, and each step includes taking its changes.
pub fn compare(title: Str, world: World, usual: World, steps: Int, factor: Int) {
  for attempt in 1..=3 {
    var worlds = [copy world, copy usual], times = [0s, 0s]
    for edit each_world in worlds { _ = each_world.take_changes() }
    for turn in 0..2 * steps {
      start = Clock.monotonic()
      worlds[turn % 2].step()
      _ = worlds[turn % 2].take_changes()
      times[turn % 2] += Clock.monotonic() - start
    }

    Console.print("{title}: {times[0].ms()} ms, against {times[1].ms()} ms")
    if times[0] <= times[1] * factor { return }
    if attempt == 3 { fail TooSlow { title, time: times[0], usual: times[1] } }
  }
}
