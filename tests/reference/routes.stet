// Works out which gates and meters the water passed, when pressure moved it across a pool at once.
//
// Gates and meters cut a pool into zones, which are numbered as they're found. Each zone after a
// pool's first has links from earlier ones, and whatever it gained came in through those.
import ./gauges { Gauges }

// One face that has a device on it, between a zone and a later one. `sign` is 1 if the device
// points at the later one, or else -1.
pub data Link { from: Int, to: Int, device: Int, sign: Int }

pub type Routes { gains: List<Int> = [], links: List<Link> = [] }

pub fn Routes.new() -> Routes { Routes {} }

pub fn Routes.add_zone(edit self) -> u32 {
  @gains.push(0)
  u32(@gains.size - 1)
}

pub fn Routes.add_link(edit self, link: Link) {
  require link.from < link.to

  @links.push(link)
}

pub inline fn Routes.add_gain(edit self, zone: u32, units: Int) { @gains[zone] += units }

// Tells the gauges what has passed them, and forgets every zone.
pub fn Routes.report(edit self, edit gauges: Gauges) {
  // Going backward, a zone's gain includes all that passed through it to later zones.
  @links.sort_by_int(link => -link.to)
  for inlets in @links.chunks_by(link => link.to) {
    var left = @gains[inlets[0].to]
    for at, link in inlets {
      units = left / (inlets.size - at)  // The faces share the flow evenly.
      if units == 0 { continue }
      left -= units
      @gains[link.from] += units
      gauges.record(link.device, link.sign * units)
    }
  }

  @gains.clear()
  @links.clear()
}
