// Compares the times of two worlds, on a machine that may be busy.
import blockwater { World }

pub data TooSlow { title: Text, time: Duration, usual: Duration }

pub TooSlow is Shown {
  fn text(self) -> Text { "{@title} took {@time}, against {@usual}" }
}

const most_tries = 5

// Fails unless some steps of a world take at most `factor` times as long as the usual one's. The
// two take turns, and each step counts at its best of a few tries, with its changes taken.
pub fn compare(title: Str, world: World, usual: World, steps: Size, factor: Int) {
  var best = List.filled(2 * steps, 1h)
  for tries in 1..=most_tries {
    var worlds = [copy world, copy usual], times = [0s, 0s]
    for edit each_world in worlds { _ = each_world.take_changes() }
    for turn in 0..2 * steps {
      start = Clock.monotonic()
      worlds[turn % 2].step()
      _ = worlds[turn % 2].take_changes()
      best[turn] = min(best[turn], Clock.monotonic() - start)
      times[turn % 2] += best[turn]
    }

    Console.print("{title}: {times[0].ms()} ms, against {times[1].ms()} ms")
    if times[0] <= times[1] * factor { return }
    if tries == most_tries { fail TooSlow { title, time: times[0], usual: times[1] } }
  }
}
