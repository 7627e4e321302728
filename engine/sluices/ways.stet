// Finds the way that a unit takes through the sluices, and counts it as it passes.
//
// Where pools branch like a tree, there's only one way, which is traced from both ends. That never
// looks at a lake's other branches. Only the pools that are in loops, or between them, are
// searched. That search goes breadth first, and takes each pool's faces in the order that settles
// ties. So the first way that it finds is the one that the rule asks for.
import graph { UnionFind }

import ../cells/depths { has_lane }
import ../cells/layout { Place }
import ../pools/survey { Stretch }
import ../readings/gauges { Gauges }
import ../readings/routes { Routes }
import ./passages { Passage, Passages }
import ./queue { Queue, Ticket }

// The faces that lead from one pool to another. A face's ticket has its passage as the item, and
// the lane of the cell beyond.
pub type Channel { pub readonly from: Int, pub readonly to: Int, faces: Queue = Queue() }

inline fn Channel.best_face(edit self, passages: Passages) -> Ticket? {
  @faces.first(face => {
    if has_lane(passages.unspent(face.item), face.lane) {
      face
    } else {
      face_of(passages, face.item)
    }
  })
}

inline fn face_of(passages: Passages, at: Int) -> Ticket? {
  Ticket.of(at, passages.all[at].device.number, passages.all[at].lots, passages.unspent(at))
}

// A pool that only joins the rest through its stem, and its channels to that pool and from it.
// Twigs are numbered from the tips inward.
data Twig { number: Int, stem: Int, inward: Int?, outward: Int? }

// A pool's channels, the last search that reached it, and the face that it came in by.
data Junction {
  outlets: List<Int> = [],
  inlets: List<Int> = [],
  twig: Twig? = none,

  // Its outlets that a search takes, which are those between two pools that aren't twigs.
  trunk_outlets: List<Int> = [],

  search: Int = 0,
  entered_by: Ticket? = none,
}

// A way, which only holds until the next search. Unless its last face is a spout's, it has the zone
// of its opening.
pub data Way { zone: u32? }

pub type Ways {
  pub readonly passages: Passages,
  junctions: List<Junction>,
  pub readonly channels: List<Channel> = [],
  channel_between: Map<(Int, Int), Int> = Map(),

  // The pools that the last search has reached, in order.
  reached: List<Int> = [],
  searches: Int = 0,

  // The faces of the way that was last found, and of the one that was last traced. `tail` has the
  // end of that one, backward, while it's being traced.
  found: List<Ticket> = [],
  traced: List<Ticket> = [],
  tail: List<Ticket> = [],

  // A stretch of each pool that has the opening that was last searched for.
  pub readonly owners: List<Stretch> = [],
}

pub simd fn Ways.new(take passages: Passages, pools: Size) -> Ways {
  var ways = Ways { passages, junctions: List.filled_by(pools, _ => Junction {}) }
  for at, passage in ways.passages.all {
    (from, to) = (passage.from.pool, passage.to?.pool else continue)
    channel = copy ways.channel_between.get_or_insert((from, to), ways.channels.size)
    if channel == ways.channels.size {
      ways.channels.push(Channel { from, to })
      ways.junctions[from].outlets.push(channel)
      ways.junctions[to].inlets.push(channel)
    }

    face = face_of(ways.passages, at) else continue
    ways.channels[channel].faces.add(face)
  }

  ways.find_twigs()
  for at, Channel { from, to, .. } in ways.channels {
    if ways.junctions[from].twig is none and ways.junctions[to].twig is none {
      ways.junctions[from].trunk_outlets.push(at)
    }
  }

  ways
}

// Cuts off each pool that has just one neighbor, for as long as there are any.
fn Ways.find_twigs(edit self) {
  // Once a pool has one neighbor left, the sum of their numbers says which that is.
  var counts = List.filled(@junctions.size, 0), sums = List.filled(@junctions.size, 0)
  for Channel { from, to, .. } in @channels {
    if from > to and @channel_between.has((to, from)) { continue }
    for (pool, neighbor) in [(from, to), (to, from)] {
      counts[pool] += 1
      sums[pool] += neighbor
    }
  }

  var number = 0
  for tip in 0..@junctions.size {
    var pool = tip
    while counts[pool] == 1 {
      stem = sums[pool]
      (inward, outward) = (@channel_between.get((pool, stem)), @channel_between.get((stem, pool)))
      @junctions[pool].twig = Twig { number, stem, inward, outward }
      number += 1
      counts[pool] = 0
      counts[stem] -= 1
      sums[stem] -= pool
      pool = stem
    }
  }
}

// Whether any face still leads from a pool to another.
pub inline fn Ways.has_outlet(edit self, pool: Int) -> Bool {
  any_is_open(edit @junctions[pool].outlets, edit @channels, @passages)
}

pub inline fn Ways.has_inlet(edit self, pool: Int) -> Bool {
  any_is_open(edit @junctions[pool].inlets, edit @channels, @passages)
}

// It drops the spent ones that it comes to.
simd fn any_is_open(edit listed: List<Int>, edit channels: [Channel], passages: Passages) -> Bool {
  while listed.last() is some(last) and channels[last].best_face(passages) is none {
    _ = listed.pop()
  }

  not listed.is_empty()
}

pub inline fn Ways.is_open(edit self, channel: Int) -> Bool { @face_in(channel) is not none }

// A pool's channels. Some that are spent may be left out.
pub inline fn Ways.outlets(self, pool: Int) -> [Int] { @junctions[pool].outlets }

pub inline fn Ways.inlets(self, pool: Int) -> [Int] { @junctions[pool].inlets }

pub inline fn Ways.channel_count(self, pool: Int) -> Int {
  @outlets(pool).size + @inlets(pool).size
}

// For each pool, the first of those that channels join it to, in either direction.
pub fn Ways.systems(self) -> List<Int> {
  var joined = UnionFind()
  for channel in @channels { _ = joined.union(channel.from, channel.to) }
  List.filled_by(@junctions.size, pool => joined.find(pool))
}

// The way from a pool to an opening. If the opening is in a pool, `home` is its stretch.
pub simd fn Ways.find(edit self, giver: Int, opening: Place, home: Stretch?) -> Way? {
  @owners.clear()
  if home is some(stretch) {
    @owners.push(stretch)
  } else {
    @owners.extend(@passages.shores_in(opening.row))
  }

  @owners.retain(owner => opening.is_among(owner.cells.lanes))

  var best: Way? = none
  @found.clear()
  for at in 0..@owners.size {
    if @trace(giver, @owners[at].pool) and @keep_traced() { best = Way { zone: @owners[at].zone } }
  }

  lane = opening.lane
  for at in @passages.spouts_to(opening) {
    Passage { device, lots, from, .. } = @passages.all[at]
    if not @trace(giver, from.pool) { continue }
    @traced.push(Ticket { order: device.number, rank: lots.rank(lane), item: at, lane })
    if @keep_traced() { best = Way { zone: none } }
  }

  best
}

// Returns false if the way that was found before is better.
inline fn Ways.keep_traced(edit self) -> Bool {
  is_better = @found.is_empty()
    or (if @traced.size == @found.size { @traced < @found } else { @traced.size < @found.size })
  if is_better { swap(edit @found, edit @traced) }
  is_better
}

// Lists the faces of the best way from one pool to another, or returns false if there's none.
pub simd fn Ways.trace(edit self, from: Int, to: Int) -> Bool {
  @traced.clear()
  @tail.clear()
  var near = from, far = to
  while near != far {
    (leaving, entering) = (@junctions[near].twig, @junctions[far].twig)
    if leaving is some(twig) and not (entering is some(other) and other.number < twig.number) {
      @traced.push(@face_in(twig.inward) else return false)
      near = twig.stem
    } else if entering is some(twig) {
      @tail.push(@face_in(twig.outward) else return false)
      far = twig.stem
    } else {
      if not @search(near, far) { return false }
      break
    }
  }

  while @tail.pop() is some(face) { @traced.push(face) }
  true
}

inline fn Ways.face_in(edit self, channel: Int?) -> Ticket? {
  @channels[try channel].best_face(@passages)
}

// Adds the way between two pools that aren't twigs to the tail.
inline fn Ways.search(edit self, from: Int, to: Int) -> Bool {
  @start(from)
  var next = 0
  while @reached.get(next) is some(pool) {
    var face = @face_in(@channel_between.get((pool, to)))
    if face is none {
      @go_on_from(pool)
      next += 1
      continue
    }

    while face is some(crossed) {
      @tail.push(crossed)
      face = @junctions[@passages.all[crossed.item].from.pool].entered_by
    }

    return true
  }

  false
}

inline fn Ways.start(edit self, giver: Int) {
  @searches += 1
  @reached.clear()
  @reach(giver, none)
}

inline fn Ways.reach(edit self, pool: Int, face: Ticket?) {
  @junctions[pool].search = @searches
  @junctions[pool].entered_by = face
  @reached.push(pool)
}

inline fn Ways.go_on_from(edit self, pool: Int) {
  first = @reached.size
  for at in 0..@junctions[pool].trunk_outlets.size {
    channel = @junctions[pool].trunk_outlets[at]
    to = @channels[channel].to
    if @junctions[to].search == @searches { continue }
    if @channels[channel].best_face(@passages) is some(face) { @reach(to, face) }
  }

  @reached[first..].sort_by(to => @junctions[to].entered_by else panic("it has been entered"))
}

// Sends a unit along the way that has just been found, from a surface in this zone.
pub inline fn Ways.pass(edit self, edit gauges: Gauges, edit routes: Routes, zone: u32, way: Way) {
  routes.add_gain(zone, -1)
  if way.zone is some(end) { routes.add_gain(end, 1) }
  for face in @found {
    @passages.spend(face.item, face.lane, 1)
    record(edit gauges, edit routes, @passages.all[face.item], 1)
  }
}

// How much the faces from one pool into another can still pass in this step.
pub simd fn Ways.capacity(self, from: Int, to: Int) -> Int {
  channel = @channel_between.get((from, to)) else return 0
  @channels[channel].faces.unordered().sum(face => @passages.capacity(face.item))
}

// Sends units through those faces. The caller tells the routes where they started and ended.
pub simd fn Ways.pass_straight(
  edit self,
  edit gauges: Gauges,
  edit routes: Routes,
  from: Int,
  to: Int,
  units: Int,
) {
  if units == 0 { return }
  channel = @channel_between[(from, to)]

  // The order of the faces doesn't matter if they're all going to be spent.
  if units == @capacity(from, to) {
    for face in @channels[channel].faces.take_all() {
      @pass_all(edit gauges, edit routes, face.item, @passages.capacity(face.item))
    }

    return
  }

  var waiting = units
  while waiting > 0 {
    face = @channels[channel].best_face(@passages) else panic("the faces have enough rate")
    share = min(waiting, @passages.left(face.item, face.lane))
    @passages.spend(face.item, face.lane, share)
    record(edit gauges, edit routes, @passages.all[face.item], share)
    waiting -= share
  }
}

// The same, for all that one passage will pass in this step.
pub fn Ways.pass_all(
  edit self,
  edit gauges: Gauges,
  edit routes: Routes,
  passage: Int,
  units: Int,
) {
  if units == 0 { return }
  @passages.spend_all(passage)
  record(edit gauges, edit routes, @passages.all[passage], units)
}

inline fn record(edit gauges: Gauges, edit routes: Routes, passage: Passage, units: Int) {
  gauges.record(passage.device.slot, passage.sign * units)

  // To the gates and meters of each pool, the water ends or starts at the face.
  routes.add_gain(passage.from.zone, units)
  if passage.to is some(to) { routes.add_gain(to.zone, -units) }
}
