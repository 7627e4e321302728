// Works out which gates and meters the water passed, when pressure moved it across a pool at once.
//
// Gates and meters cut a pool into zones, which are numbered as they're found. Whatever a zone
// gained came in through its links.
import ./gauges { Gauges }

// One face that has a device on it, between two zones. `sign` is 1 if the device
// points at `to`, or else -1. `place` is 64 times the row of the first of its two cells,
// plus the lane. Its `width` is 1, plus any wet faces beside it that a pump's search stopped short
// of.
pub data Link { from: Int, to: Int, device: Int, sign: Int, place: Int, width: Int = 1 }

// What passed a link, and how many times that has been rounded.
data Passed { units: Int = 0, roundings: Int = 0 }

// `joined` has an earlier zone for each that has a way to one without passing a device.
pub type Routes { gains: List<Int> = [], pub links: List<Link> = [], joined: Map<Int, Int> = Map() }

pub fn Routes.new() -> Routes { Routes {} }

pub fn Routes.add_zone(edit self) -> u32 {
  @gains.push(0)
  u32(@gains.size - 1)
}

pub fn Routes.add_link(edit self, link: Link) { @links.push(link) }

pub fn Routes.join(edit self, zone: u32, other: u32) {
  (a, b) = (@first_joined(zone), @first_joined(other))
  if a != b { @joined[max(a, b)] = min(a, b) }
}

fn Routes.first_joined(self, zone: Int) -> Int {
  var first = zone
  while @joined.get(first) is some(earlier) { first = earlier }
  first
}

pub inline fn Routes.add_gain(edit self, zone: u32, units: Int) {
  @gains[@first_joined(zone)] += units
}

// A link as it leads from an earlier zone to a later one, unless it has a way round.
fn Routes.onward(self, link: Link) -> Link? {
  (a, b) = (@first_joined(link.from), @first_joined(link.to))
  if a == b { return none }
  Link { ..link, from: min(a, b), to: max(a, b), sign: link.sign * (b - a).sign() }
}

// Tells the gauges what has passed them, and forgets every zone.
pub fn Routes.report(edit self, edit gauges: Gauges) {
  // Going backward, a zone's gain includes all that passed through it to later zones.
  @links = @links.filter_map(link => @onward(link))
  @links.sort_by_int(link => -link.to)
  var in_loops = List<Link>()
  for inlets in @links.chunks_by(link => link.to) {
    Link { from, to, .. } = inlets[0]
    if inlets.any(link => link.from != from) or in_loops.any(link => link.from == to) {
      in_loops.extend(inlets)
      continue
    }

    @gains[from] += @gains[to]
    for at, units in shares_of(@gains[to], inlets.size, gauges.step, 0) {
      gauges.record(inlets[at].device, inlets[at].sign * units)
    }
  }

  in_loops.sort_by(link => (link.device, link.place))
  for at, passed in share_in_loops(in_loops, @gains, gauges.step) {
    gauges.record(in_loops[at].device, in_loops[at].sign * passed.units)
  }

  @gains.clear()
  @links.clear()
  @joined.clear()
}

// A zone's links to one neighbor, by their places in a list that has the oldest first.
data Border { zone: Int, neighbor: Int, links: List<Int> }

// What passes each link. It merges one zone with a neighbor, shares the flow among the links that
// are left, and then works out what that zone still lacks.
// allow(may-not-terminate): each call has one zone fewer.
fn share_in_loops(links: [Link], gains: [Int], step: Int) -> List<Passed> {
  Border { zone, neighbor, links: across } =
    border_to_merge(links, gains) else return List.filled(links.size, Passed {})
  var merged_gains = copy gains, merged = copy links
  merged_gains[neighbor] += gains[zone]
  for edit link in merged {
    if link.from == zone { link.from = neighbor }
    if link.to == zone { link.to = neighbor }
  }

  var passed = share_in_loops(merged, merged_gains, step), lacking = gains[zone], earlier = 0
  inward = links.map(link => Int(link.to == zone) - Int(link.from == zone))
  for at, other in passed {
    lacking -= inward[at] * other.units
    if inward[at] != 0 { earlier = max(earlier, other.roundings) }
  }

  facing = inward[across[0]] * links[across[0]].sign
  for face, units in shares_of(lacking * facing, across.size, step, earlier) {
    at = across[face]
    passed[at] = Passed { units: units * facing * inward[at], roundings: earlier + 1 }
  }

  passed
}

// It's the zone with the fewest neighbors and then the least change, across its widest border.
// Newer borders go first.
fn border_to_merge(links: [Link], gains: [Int]) -> Border? {
  var by_zone = Map<Int, Map<Int, List<Int>>>()
  for at, Link { from, to, .. } in links {
    if from == to { continue }
    for (zone, neighbor) in [(from, to), (to, from)] {
      by_zone.get_or_insert(zone, Map()).get_or_insert(neighbor, []).push(at)
    }
  }

  by_zone
    .filter_map((zone, borders) => {
      borders
        .map((neighbor, faces) => Border { zone, neighbor, links: faces })
        .max_by(border => (border.links.sum(at => links[at].width), border.links[0]))
    })
    .min_by(border => {
      (by_zone[border.zone].size, gains[border.zone].abs(), -border.links[0], border.zone)
    })
}

// The faces share a flow evenly, by rounding their running total.
fn shares_of(units: Int, faces: Size, step: Int, earlier: Int) -> List<Int> {
  bias = rounding_bias(step, faces, earlier)
  totals = List.filled_by(faces + 1, at => (units * at + bias).floor_div(faces))
  List.filled_by(faces, at => totals[at + 1] - totals[at])
}

// A number below `faces`, which decides the faces that get the units left over. It goes round by
// the golden ratio, or after earlier roundings, by the square root of 2, 6, 10 and so on.
fn rounding_bias(step: Int, faces: Int, earlier: Int) -> Int {
  var stride: u64 = 0x9e37_79b9_7f4a_7c15
  if earlier > 0 {
    root = F64(4 * earlier - 2).sqrt() * F64(1 << 32)
    stride = u64(root.to_int() else panic("a root is finite")) <<% 32
  }

  (Int((u64.wrap(step) *% stride) >> 32) * faces) >> 32
}
