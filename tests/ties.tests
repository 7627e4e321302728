// Which of equally high cells gives a unit, and which of equally low ones gets it.
import blockwater { Area, Cell, Device, World }
import ./scenes { picture, world_of }

// A slow spring between two like spouts, and the drain in each of those.
fn spring_between_spouts() -> (World, List<Device>) {
  var world = world_of([".####.####.", ".####.####.", ".####.####.", "77777777777"], 1)
  _ = world.add_source(Cell(5, 1, 0), 1)
  drains = [0, 10].map(x => world.add_drain(Cell(x, 1, 0), 7))
  (world, drains)
}

test "a meter doesn't change which spout gets a trickle" {
  (added_after, removed_after) = each((0, 200), (50, 120))
  (start, drains) = spring_between_spouts()
  var bare = copy start, metered = copy start, meter: Device? = none
  for step in 0..200 {
    if step == added_after { meter = metered.add_meter(Cell(2, 0, 0).area(), :east) }
    if step == removed_after and meter is some(device) { metered.remove(device) }
    bare.step()
    metered.step()
    expect picture(metered) == picture(bare)
    for drain in drains { expect metered.flow(drain) == bare.flow(drain) }
  }
}
