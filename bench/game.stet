// Times the package as a game would use it, in the world of valley.stet. The arguments are the
// world's width and length, 1024 by default, and a seed.
//
// Apart from the times, what's printed depends only on the water, so two builds can be compared.
import ./ticks
import ./valley { Valley }

data BadArguments {}

BadArguments is Shown {
  fn text(self) -> LogLine { "give a size of at least 512, and then a seed" }
}

fn main() {
  numbers = Env.args().map(text => text.to_int() else fail BadArguments {})
  (size, seed) = (numbers.get(0) else 1024, numbers.get(1) else 1)
  if size < 512 { fail BadArguments {} }

  start = Clock.monotonic()
  var valley = Valley(size, seed)
  built = Clock.monotonic()
  wet_cells = valley.world.take_changes().size
  Console.print("built: {wet_cells} wet cells, {valley.devices.size} devices")
  Console.print(
    "  in {(built - start).ms()} ms, and listed in {(Clock.monotonic() - built).ms()} ms"
  )

  ticks.play(edit valley).report("played")
  ticks.settle(edit valley).report("settled")
  Console.print("added {valley.world.added}, removed {valley.world.removed}")
}
