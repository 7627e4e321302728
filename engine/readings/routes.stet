// Works out which gates and meters the water passed, when pressure moved it across a pool at once.
//
// Gates and meters cut a pool into zones, which are numbered as they're found. Whatever a zone
// gained came in through its links.
import graph { UnionFind }

import ../cells/layout { Place }
import ./gauges { Gauges }
import ./loops

// One face that has a device on it, between two zones. `sign` is 1 if the device points at `to`, or
// else -1. `place` is the first of its two cells. Its `width` is 1, plus any wet faces beside it
// that a pump's search stopped short of.
pub data Link { from: Int, to: Int, device: Int, sign: Int, place: Place, width: Int = 1 }

pub type Routes { gains: List<Int> = [], links: List<Link> = [], joins: List<(u32, u32)> = [] }

pub fn Routes.new() -> Routes { Routes {} }

pub fn Routes.add_zone(edit self) -> u32 {
  @gains.push(0)
  u32(@gains.size - 1)
}

// Links are kept leading from the earlier zone to the later one. One within a zone has a way round.
pub fn Routes.add_link(edit self, link: Link) {
  if link.from < link.to { @links.push(link) }
  if link.from > link.to {
    @links.push(Link { ..link, from: link.to, to: link.from, sign: -link.sign })
  }
}

// Says that two zones have a way between them that passes no device.
pub fn Routes.join(edit self, zone: u32, other: u32) { @joins.push((zone, other)) }

// Gives the gains and links of joined zones to the earliest of them.
fn Routes.apply_joins(edit self) {
  var joined = UnionFind()
  for (zone, other) in @joins { _ = joined.union(zone, other) }
  for zone in 0..@gains.size {
    gain = replace(edit @gains[zone], 0)
    @gains[joined.find(zone)] += gain
  }

  for link in replace(edit @links, []) {
    @add_link(Link { ..link, from: joined.find(link.from), to: joined.find(link.to) })
  }
}

pub inline fn Routes.widen_links(edit self, extra_width: fn(Link) -> Int) {
  for edit link in @links { link.width += extra_width(link) }
}

pub inline fn Routes.add_gain(edit self, zone: u32, units: Int) { @gains[zone] += units }

// Tells the gauges what has passed them, and forgets every zone. The gains of each pool's zones
// have to add up to 0.
pub fn Routes.report(edit self, edit gauges: Gauges) {
  if not @joins.is_empty() { @apply_joins() }

  // Going backward, a zone that has just one neighbor left got all its gain from there.
  @links.sort_by_int(link => -link.to)
  var in_loops = List<Link>(), leads_to_loop = Set<Int>()
  for inlets in @links.chunks_by(link => link.to) {
    Link { from, to, .. } = inlets[0]
    if leads_to_loop.has(to) or inlets.any(link => link.from != from) {
      in_loops.extend(inlets)
      for link in inlets { leads_to_loop.add(link.from) }
    } else if @gains[to] != 0 {
      rounding = Rounding(gauges.step, inlets.size, earlier: 0)
      for at, link in inlets {
        gauges.record(link.device, link.sign * rounding.share(@gains[to], at))
      }

      @gains[from] += @gains[to]
    }
  }

  if not in_loops.is_empty() { loops.share(in_loops, @gains, edit gauges) }
  @clear()
}

pub fn Routes.clear(edit self) {
  @gains.clear()
  @links.clear()
  @joins.clear()
}

// Shares units evenly among some faces. `bias` is below their number, and decides which of them get
// the units left over.
pub type Rounding { faces: Int, bias: Int }

pub fn Rounding.new(step: Int, faces: Int, earlier: Int) -> Rounding {
  fraction = (u64.wrap(step) *% stride_after(earlier)) >> 32
  Rounding { faces, bias: (Int(fraction) * faces) >> 32 }
}

// The bias goes round by an irrational fraction, so it favors no face, even if water only passes at
// every so many steps. That's the golden ratio. Units that come from earlier roundings get a square
// root that those didn't use, or else each unit that was left over would go to the same faces.
fn stride_after(roundings: Int) -> u64 {
  if roundings == 0 { return 0x9e37_79b9_7f4a_7c15 }
  root = (F64(4 * roundings - 2).sqrt() * F64(1 << 32)).to_int() else panic("a root is finite")
  u64(root) <<% 32
}

// It's the faces' running total that's rounded, so their shares add up.
pub inline fn Rounding.share(self, units: Int, face: Int) -> Int {
  (units * (face + 1) + @bias).floor_div(@faces) - (units * face + @bias).floor_div(@faces)
}
