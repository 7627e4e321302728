// Works out which gates and meters the water passed, when pressure moved it across a pool at once.
//
// Gates and meters cut a pool into zones, which are numbered as they're found. Each zone after a
// pool's first has links from earlier ones, and whatever it gained came in through those.
import ./gauges { Gauges }

// One face that has a device on it, between a zone and a later one. `sign` is 1 if the device
// points at the later one, or else -1.
pub data Link { from: Int, to: Int, device: Int, sign: Int }

pub type Routes { gains: List<Int> = [], links: List<Link> = [] }

pub fn Routes.new() -> Routes { Routes {} }

pub fn Routes.add_zone(edit self) -> u32 {
  @gains.push(0)
  u32(@gains.size - 1)
}

pub fn Routes.add_link(edit self, link: Link) {
  require link.from < link.to

  @links.push(link)
}

pub inline fn Routes.add_gain(edit self, zone: u32, units: Int) { @gains[zone] += units }

// Tells the gauges what has passed them, and forgets every zone.
pub fn Routes.report(edit self, edit gauges: Gauges) {
  // Going backward, a zone's gain includes all that passed through it to later zones.
  @links.sort_by_int(link => -link.to)
  for inlets in @links.chunks_by(link => link.to) {
    // The faces share the flow evenly, by rounding their running total.
    (gain, bias) = (@gains[inlets[0].to], rounding_bias(gauges.step, inlets.size))
    var shared = 0
    for at, link in inlets {
      units = (gain * (at + 1) + bias).floor_div(inlets.size) - shared
      if units == 0 { continue }
      shared += units
      @gains[link.from] += units
      gauges.record(link.device, link.sign * units)
    }
  }

  @clear()
}

pub fn Routes.clear(edit self) {
  @gains.clear()
  @links.clear()
}

// A number below `faces`, which decides the faces that get the units left over. It goes round by
// the golden ratio, so it favors none of them, even if water only passes at every so many steps.
fn rounding_bias(step: Int, faces: Int) -> Int {
  fraction = (u64.wrap(step) *% 0x9e37_79b9_7f4a_7c15) >> 32
  (Int(fraction) * faces) >> 32
}
