// The depths of a row of 64 cells, kept as three bit planes, and the arithmetic that moves water in
// all 64 at once. A cell's place in its row is its lane, and a set of lanes is a u64.
part proofs/amounts

// How much water a cell holds, in sevenths of a block.
pub type Depth = Int where 0 <= it <= full_depth
pub type Lane = Int where 0 <= it < 64

pub const full_depth = 7
pub const all_lanes: u64 = 0xffff_ffff_ffff_ffff
pub const even_lanes: u64 = 0x5555_5555_5555_5555

// Lane 63 is left out, since its partner is in another row.
const odd_lanes: u64 = 0x2aaa_aaaa_aaaa_aaaa

pub data Depths { ones: u64 = 0, twos: u64 = 0, fours: u64 = 0 }

pub inline fn lane_bit(lane: Lane) -> u64 { u64(1) << lane }

pub inline fn has_lane(lanes: u64, lane: Lane) -> Bool { ((lanes >> lane) & 1) == 1 }

pub inline fn set_bit(edit bits: u64, at: Lane, is_set: Bool) {
  claim every lane in 0..64 {
    has_lane(bits, lane) == if lane == at { is_set } else { has_lane(old bits, lane) }
  }

  bits = (bits & ~lane_bit(at)) | (u64(is_set) << at)
}

// Clears the lowest bit that's set, and returns its position.
pub inline fn take_lowest(edit bits: u64) -> Lane? {
  claim (result is none) == (old bits == 0), (bits & ~old bits) == 0
  claim if result is some(lane) { has_lane(old bits, lane) }
  claim every lane in 0..64 {
    has_lane(bits, lane) == (has_lane(old bits, lane) and result != lane)
  }

  if bits == 0 { return none }
  lowest = bits.trailing_zeros()
  bits &= bits - 1
  lowest
}

// Calls `visit` with the position of each bit that's set, from the lowest up.
pub inline fn visit_bits(bits: u64, visit: fn(Lane)) {
  var rest = bits
  while rest != 0 {
    visit(rest.trailing_zeros())
    rest &= rest - 1
  }
}

// The same depth in each of these lanes, and none in the others.
pub inline fn Depths.filled(lanes: u64, depth: Depth) -> Depths {
  claim every lane in 0..64 {
    result.at(lane) == if has_lane(lanes, lane) { depth } else { 0 }
  }

  Depths {
    ones: if (depth & 1) != 0 { lanes } else { 0 },
    twos: if (depth & 2) != 0 { lanes } else { 0 },
    fours: if (depth & 4) != 0 { lanes } else { 0 },
  }
}

pub inline fn Depths.at(self, lane: Lane) -> Depth {
  Int((@ones >> lane) & 1) + 2 * Int((@twos >> lane) & 1) + 4 * Int((@fours >> lane) & 1)
}

pub inline fn Depths.total(self) -> Int {
  @ones.count_ones() + 2 * @twos.count_ones() + 4 * @fours.count_ones()
}

// All the water in these lanes.
pub spec fn Depths.amount_in(self, lanes: u64) -> Int {
  opaque
  range_list(0, 64).sum(lane => @part_at(lanes, lane))
}

pub spec fn Depths.part_at(self, lanes: u64, lane: Int) -> Int {
  if 0 <= lane < 64 and has_lane(lanes, lane) { @at(lane) } else { 0 }
}

pub spec fn Depths.deepest(self) -> Int {
  opaque

  claim 0 <= result <= 7
  claim every lane in 0..64 { @at(lane) <= result }
  claim any lane in 0..64 { @at(lane) == result }

  @deepest_before(64)
}

spec fn Depths.deepest_before(self, end: Int) -> Int {
  require 1 <= end <= 64
  claim every lane in 0..end { @at(lane) <= result }
  claim any lane in 0..end { @at(lane) == result }

  if end == 1 { @at(0) } else { max(@deepest_before(end - 1), @at(end - 1)) }
}

// Whether none of the row's water is more than this far above its floor.
pub spec fn Depths.is_under(self, height: Int) -> Bool { @deepest() <= max(height, 0) }

pub inline fn Depths.wet(self) -> u64 {
  claim every lane in 0..64 { has_lane(result, lane) == (@at(lane) > 0) }

  @ones | @twos | @fours
}

pub inline fn Depths.full(self) -> u64 {
  claim every lane in 0..64 { has_lane(result, lane) == (@at(lane) == 7) }

  @ones & @twos & @fours
}

// How much more each cell could hold.
pub inline fn Depths.room(self) -> Depths { Depths { ones: ~@ones, twos: ~@twos, fours: ~@fours } }

pub inline fn Depths.only(self, lanes: u64) -> Depths {
  Depths { ones: @ones & lanes, twos: @twos & lanes, fours: @fours & lanes }
}

pub inline fn Depths.differs_from(self, other: Depths) -> u64 {
  (@ones ^ other.ones) | (@twos ^ other.twos) | (@fours ^ other.fours)
}

pub inline fn Depths.less_than(self, other: Depths) -> u64 {
  claim every lane in 0..64 { has_lane(result, lane) == (@at(lane) < other.at(lane)) }

  borrow = majority(~@twos, other.twos, ~@ones & other.ones)
  majority(~@fours, other.fours, borrow)
}

// The lanes where the two differ by more than one unit, so that they could share.
pub inline fn Depths.far_from(self, other: Depths) -> u64 {
  claim every lane in 0..64 {
    has_lane(result, lane) == ((@at(lane) - other.at(lane)).abs() > 1)
  }

  // Neighbors differ in their lowest bit, in their lowest two, or in all three. The highest of
  // those is then set in one of them, and the rest in the other.
  (ones, twos, fours) = (@ones ^ other.ones, @twos ^ other.twos, @fours ^ other.fours)
  crosses_two = ones & twos & (@ones ^ @twos)
  crosses_four = ones & twos & (@ones ^ @fours) & (@twos ^ @fours)
  (fours & ~crosses_four) | (twos & ~fours & ~crosses_two)
}

pub inline fn Depths.at_most(self, limit: Depths) -> Depths {
  claim every lane in 0..64 { result.at(lane) == min(@at(lane), limit.at(lane)) }

  is_less = @less_than(limit)
  @only(is_less).merged(limit.only(~is_less))
}

pub inline fn Depths.deeper_than(self, depth: Depth) -> u64 {
  claim every lane in 0..64 { has_lane(result, lane) == (@at(lane) > depth) }

  Depths.filled(all_lanes, depth).less_than(self)
}

// Those of some lanes that are the deepest.
pub inline fn Depths.deepest_of(self, lanes: u64) -> u64 {
  var deepest = lanes
  for plane in [@fours, @twos, @ones] {
    if (deepest & plane) != 0 { deepest &= plane }
  }

  deepest
}

pub inline fn Depths.excess_over(self, limit: Depths) -> Depths {
  claim every lane in 0..64 { result.at(lane) == max(@at(lane) - limit.at(lane), 0) }

  @minus(limit).only(limit.less_than(self))
}

// Adds lane by lane, modulo 8.
pub inline fn Depths.plus(self, other: Depths) -> Depths {
  carry = @ones & other.ones
  Depths {
    ones: @ones ^ other.ones,
    twos: @twos ^ other.twos ^ carry,
    fours: @fours ^ other.fours ^ majority(@twos, other.twos, carry),
  }
}

// Subtracts lane by lane, modulo 8.
pub inline fn Depths.minus(self, other: Depths) -> Depths {
  borrow = ~@ones & other.ones
  Depths {
    ones: @ones ^ other.ones,
    twos: @twos ^ other.twos ^ borrow,
    fours: @fours ^ other.fours ^ majority(~@twos, other.twos, borrow),
  }
}

// Moves each depth to a lower lane.
pub inline fn Depths.shifted_down(self, by: Lane) -> Depths {
  Depths { ones: @ones >> by, twos: @twos >> by, fours: @fours >> by }
}

// Moves each depth to a higher lane, and drops those that pass the end.
pub inline fn Depths.shifted_up(self, by: Lane) -> Depths {
  Depths { ones: @ones <<% by, twos: @twos <<% by, fours: @fours <<% by }
}

// Joins two rows that have no wet lane in common.
inline fn Depths.merged(self, other: Depths) -> Depths {
  Depths { ones: @ones | other.ones, twos: @twos | other.twos, fours: @fours | other.fours }
}

inline fn majority(a: u64, b: u64, c: u64) -> u64 { (a & b) | (c & (a | b)) }

// Two rows after a fall, and how much fell in each lane.
pub data Fall { upper: Depths, lower: Depths, fallen: Depths }

// Drops as much as fits from the upper row into the lower, in the lanes that are open.
pub inline fn fall(upper: Depths, lower: Depths, open: u64) -> Fall {
  claim every lane in 0..64 {
    result.upper.at(lane) == upper.at(lane) - result.fallen.at(lane)
      and result.lower.at(lane) == lower.at(lane) + result.fallen.at(lane)
  }

  claim every lane in 0..64 {
    if has_lane(open, lane) {
      result.upper.at(lane) == 0 or result.lower.at(lane) == 7
    } else {
      result.fallen.at(lane) == 0
    }
  }

  claim result.fallen.wet() == (upper.wet() & open & ~lower.full())
  claim result.lower.wet() == (lower.wet() | result.fallen.wet())
  claim (result.upper.wet() & ~upper.wet()) == 0, result.upper.deepest() <= upper.deepest()
  claim result.upper.differs_from(upper) == result.fallen.wet()
  claim result.lower.differs_from(lower) == result.fallen.wet()
  claim if result.fallen.wet() == 0 { result.upper == upper and result.lower == lower }

  fallen = upper.at_most(lower.room()).only(open)
  Fall { upper: upper.minus(fallen), lower: lower.plus(fallen), fallen }
}

// Two rows after sharing. Water went `forward` from the first to the second, or `backward`.
pub data Share { first: Depths, second: Depths, forward: Depths, backward: Depths }

// In each lane, the deeper cell gives the other half of their difference, if it's one that may
// give.
pub inline fn share(first: Depths, second: Depths, first_gives: u64, second_gives: u64) -> Share {
  claim every lane in 0..64 {
    result.forward.at(lane) == gift(first.at(lane), second.at(lane), has_lane(first_gives, lane))
      and result.backward.at(lane)
        == gift(second.at(lane), first.at(lane), has_lane(second_gives, lane))
  }

  claim every lane in 0..64 {
    result.second.at(lane) - second.at(lane) == result.forward.at(lane) - result.backward.at(lane)
  }

  // No water is made or lost, and neither cell ends up deeper than the deeper one was.
  claim every lane in 0..64 {
    result.first.at(lane) + result.second.at(lane) == first.at(lane) + second.at(lane)
      and max(result.first.at(lane), result.second.at(lane)) <= max(first.at(lane), second.at(lane))
  }

  claim ((result.forward.wet() | result.backward.wet()) & ~(first_gives | second_gives)) == 0
  claim result.first.differs_from(first) == (result.forward.wet() | result.backward.wet())
  claim result.second.differs_from(second) == (result.forward.wet() | result.backward.wet())
  claim max(result.first.deepest(), result.second.deepest())
    <= max(first.deepest(), second.deepest())

  is_less = first.less_than(second)
  gap = first.minus(second)

  // The top two bits of the gap's absolute value. To negate, flip each bit above the lowest 1.
  half = Depths {
    ones: gap.twos ^ (is_less & gap.ones),
    twos: gap.fours ^ (is_less & (gap.ones | gap.twos)),
  }

  forward = half.only(first_gives & ~is_less)
  backward = half.only(second_gives & is_less)
  Share {
    first: first.minus(forward).plus(backward),
    second: second.plus(forward).minus(backward),
    forward,
    backward,
  }
}

spec fn gift(giver: Int, taker: Int, may_give: Bool) -> Int {
  if may_give and giver > taker { (giver - taker) / 2 } else { 0 }
}

// The same, between the last lane of one row and the first lane of the next. Each amount is in the
// lane that it left.
pub inline fn share_ends(west: Depths, east: Depths, west_gives: Bool, east_gives: Bool) -> Share {
  spec flow = gift(west.at(63), east.at(0), west_gives) - gift(east.at(0), west.at(63), east_gives)

  claim result.first.at(63) == west.at(63) - flow and result.second.at(0) == east.at(0) + flow
  claim result.first.differs_from(west) == if flow == 0 { u64(0) } else { lane_bit(63) }
  claim result.second.differs_from(east) == if flow == 0 { u64(0) } else { lane_bit(0) }
  claim ((result.forward.wet() | result.backward.wet()) == 0) == (flow == 0)
  claim max(result.first.deepest(), result.second.deepest()) <= max(west.deepest(), east.deepest())

  shared = share(west.shifted_down(63), east, u64(west_gives), u64(east_gives))
  Share {
    ..shared,
    first: west.only(all_lanes >> 1).merged(shared.first.shifted_up(63)),
    forward: shared.forward.shifted_up(63),
  }
}

// A row after sharing within itself. Each amount is in the lane that it left: `forward` went to the
// next lane, and `backward` to the one before.
pub data Ripple { row: Depths, forward: Depths, backward: Depths }

// Each lane of `pairs` shares with the lane after it. Only the lanes of `gives` may give.
pub inline fn ripple(row: Depths, pairs: u64, gives: u64) -> Ripple {
  require (pairs & (pairs >> 1)) == 0, (pairs >> 63) == 0

  claim every lane in 0..63 {
    if has_lane(pairs, lane) {
      result.forward.at(lane) == gift(row.at(lane), row.at(lane + 1), has_lane(gives, lane))
        and result.backward.at(lane + 1)
          == gift(row.at(lane + 1), row.at(lane), has_lane(gives, lane + 1))
        and result.row.at(lane)
          == row.at(lane) - result.forward.at(lane) + result.backward.at(lane + 1)
        and result.row.at(lane) + result.row.at(lane + 1) == row.at(lane) + row.at(lane + 1)
    }
  }

  claim every lane in 0..64 {
    if not has_lane(pairs | (pairs <<% 1), lane) { result.row.at(lane) == row.at(lane) }
  }

  claim (result.row.differs_from(row) & ~(pairs | (pairs <<% 1))) == 0
  claim result.row.deepest() <= row.deepest()

  claim every counted: u64 {
    if ((counted ^ (counted >> 1)) & pairs) == 0 {
      result.row.amount_in(counted) == row.amount_in(counted)
    }
  } by {
    pairs_keep_amount(row, result.row, pairs, counted, 64)
  }

  shared = share(row, row.shifted_down(1), pairs & gives, pairs & (gives >> 1))
  Ripple {
    row: row.only(~(pairs | (pairs <<% 1)))
      .merged(shared.first.only(pairs))
      .merged(shared.second.only(pairs).shifted_up(1)),
    forward: shared.forward,
    backward: shared.backward.shifted_up(1),
  }
}

// Each lane of `open` shares with the lane after it: first the even ones, and then the odd ones.
pub inline fn spread(row: Depths, open: u64, gives: u64) -> Ripple {
  claim (result.row.differs_from(row) & ~(open | (open <<% 1))) == 0
  claim result.row.deepest() <= row.deepest()

  // A set of lanes keeps its water, unless an open face leads out of it.
  claim every counted: u64 {
    if ((counted ^ (counted >> 1)) & open) == 0 {
      result.row.amount_in(counted) == row.amount_in(counted)
    }
  }

  if (row.far_from(row.shifted_down(1)) & open) == 0 {
    return Ripple { row, forward: Depths {}, backward: Depths {} }
  }

  even = ripple(row, open & even_lanes, gives)
  odd = ripple(even.row, open & odd_lanes, gives)
  Ripple {
    row: odd.row,
    forward: even.forward.plus(odd.forward),
    backward: even.backward.plus(odd.backward),
  }
}
