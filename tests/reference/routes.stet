// Works out which gates and meters the water passed, when pressure moved it across a pool at once.
//
// Gates and meters cut a pool into zones, which are numbered as they're found. Whatever a zone
// gained came in through its links.
import ./gauges { Gauges }

// One face that has a device on it, between a zone and a later one. `sign` is 1 if the device
// points at the later one, or else -1. `place` puts the faces of one device in order.
pub data Link { from: Int, to: Int, device: Int, sign: Int, place: Int }

// What passed a link, and how many times that has been rounded.
data Passed { units: Int = 0, roundings: Int = 0 }

pub type Routes { gains: List<Int> = [], links: List<Link> = [] }

pub fn Routes.new() -> Routes { Routes {} }

pub fn Routes.add_zone(edit self) -> u32 {
  @gains.push(0)
  u32(@gains.size - 1)
}

pub fn Routes.add_link(edit self, link: Link) {
  require link.from < link.to

  @links.push(link)
}

pub inline fn Routes.add_gain(edit self, zone: u32, units: Int) { @gains[zone] += units }

// Tells the gauges what has passed them, and forgets every zone.
pub fn Routes.report(edit self, edit gauges: Gauges) {
  @links.sort_by_int(link => -link.to)
  for at, passed in share(@links, @gains, gauges.step) {
    gauges.record(@links[at].device, @links[at].sign * passed.units)
  }

  @gains.clear()
  @links.clear()
}

// A zone's links to one neighbor, by their places in a list.
data Border { zone: Int, neighbor: Int, links: List<Int> }

// What passes each link. It merges some zones with their neighbors, shares the flow among the links
// that are left, and then works out what those zones still lack.
fn share(links: [Link], gains: [Int], step: Int) -> List<Passed> {
  var passed = List.filled(links.size, Passed {})
  if links.all(link => link.from == link.to) { return passed }
  merging = borders_to_merge(links, gains)
  hosts = Map.of(merging, border => (border.zone, border.neighbor))
  var merged_gains = copy gains
  for zone, host in hosts { merged_gains[host] += gains[zone] }
  merged = links.map(link => {
    Link { ..link, from: hosts.get(link.from) else link.from, to: hosts.get(link.to) else link.to }
  })

  passed = share(merged, merged_gains, step)
  by_zone = borders_by_zone(links)
  for Border { zone, neighbor, links: across } in merging {
    others = by_zone[zone].filter(border => border.neighbor != neighbor).flat_map(b => b.links)
    lacking = gains[zone] - others.sum(at => inward(links[at], zone) * passed[at].units)
    earlier = others.map(at => passed[at].roundings).max() else 0

    // The faces share it evenly, by rounding their running total.
    (facing, bias) = (inward(links[across[0]], zone), rounding_bias(step, across.size, earlier))
    var shared = 0
    for face, at in across {
      units = (lacking * facing * (face + 1) + bias).floor_div(across.size) - shared
      shared += units
      passed[at] = Passed {
        units: units * facing * inward(links[at], zone),
        roundings: earlier + 1,
      }
    }
  }

  passed
}

fn inward(link: Link, zone: Int) -> Int {
  if link.to == zone { 1 } else { -1 }
}

fn borders_by_zone(links: [Link]) -> Map<Int, List<Border>> {
  var between = Map<(Int, Int), List<Int>>(), by_zone = Map<Int, List<Border>>()
  for at, Link { from, to, .. } in links {
    if from == to { continue }
    for ends in [(from, to), (to, from)] { between.get_or_insert(ends, []).push(at) }
  }

  for (zone, neighbor), faces in between {
    by_zone.get_or_insert(zone, []).push(Border { zone, neighbor, links: faces })
  }

  by_zone
}

// The zones that have one neighbor all merge at once. Failing that, it's the zone with the fewest
// neighbors and then the least change, across its widest border, and newer devices go first.
fn borders_to_merge(links: [Link], gains: [Int]) -> List<Border> {
  by_zone = borders_by_zone(links)
  widest = by_zone.map((_, borders) => {
    borders.max_by(border => (border.links.size, oldest(links, border)))
      else panic("it has a border")
  })

  ends = widest.filter(border => {
    by_zone[border.zone].size == 1
      and (by_zone[border.neighbor].size > 1 or border.neighbor < border.zone)
  })

  if not ends.is_empty() { return ends }
  first = widest.max_by(border => {
    (-by_zone[border.zone].size, -gains[border.zone].abs(), oldest(links, border), -border.zone)
  })

  [first else panic("there's a link")]
}

fn oldest(links: [Link], border: Border) -> (Int, Int) {
  border.links.map(at => (links[at].device, links[at].place)).min() else panic("it has a link")
}

// A number below `faces`, which decides the faces that get the units left over. It goes round by
// the golden ratio, or after earlier roundings, by the square root of 2, 6, 10 and so on.
fn rounding_bias(step: Int, faces: Int, earlier: Int) -> Int {
  var stride: u64 = 0x9e37_79b9_7f4a_7c15
  if earlier > 0 {
    root = F64(4 * earlier - 2).sqrt() * F64(1 << 32)
    stride = u64(root.to_int() else panic("a root is finite")) <<% 32
  }

  (Int((u64.wrap(step) *% stride) >> 32) * faces) >> 32
}
