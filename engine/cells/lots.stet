// Settles ties between cells by drawing lots, as NOTES.md says.
//
// A lot depends only on where a cell is and on the step's number, so the order in which a search
// found the cells makes no difference.
import masks { bitmask_x64 }
import sorted

import ./depths { Lane, lane_bit, visit_bits }
import ./layout { Cell }

// With fewer cells than this in a row, it's quicker to draw their lots one at a time.
const fewest_for_vectors = 6

// Of two cells, the one with the lesser rank wins.
pub data Rank { lot: u32, y: Int, z: Int }

pub Rank is Ordered

pub inline fn Rank.new(step: Int, cell: Cell) -> Rank {
  Rank { lot: scramble(seed_of(step, cell)), y: cell.y, z: cell.z }
}

// A cell's lot before its last scramble. It goes up by one for each cell to the east.
inline fn seed_of(step: Int, cell: Cell) -> u32 {
  layer = scramble(scramble(u32.wrap(step)) +% u32.wrap(cell.y))
  scramble(layer +% u32.wrap(cell.z)) +% u32.wrap(cell.x)
}

inline fn scramble(seed: u32) -> u32 {
  once = (seed ^ (seed >> 16)) *% 0x85eb_ca6b
  twice = (once ^ (once >> 13)) *% 0xc2b2_ae35
  twice ^ (twice >> 16)
}

// The lots of one row's cells in one step. `seed` is that of its first lane.
pub data RowLots { y: Int, z: Int, seed: u32 }

pub inline fn RowLots.new(step: Int, first: Cell) -> RowLots {
  RowLots { y: first.y, z: first.z, seed: seed_of(step, first) }
}

inline fn RowLots.lot(self, lane: Lane) -> u32 { scramble(@seed +% u32(lane)) }

pub inline fn RowLots.rank(self, lane: Lane) -> Rank { Rank { lot: @lot(lane), y: @y, z: @z } }

// The one of these lanes that has the least rank.
pub inline fn RowLots.winner(self, lanes: u64) -> Lane {
  require lanes != 0

  if lanes.count_ones() >= fewest_for_vectors {
    var lots = [u32(0); 64], least = u32.max_value()
    for lane in 0..64 { lots[lane] = @lot(lane) }
    for half in 0..2 {
      bits = u32.wrap(lanes >> (32 * half))
      for bit in 0..32 {
        least = min(least, lots[32 * half + bit] | (((bits >> bit) & 1) -% 1))
      }
    }

    return (lanes & bitmask_x64(lane => lots[lane] == least)).trailing_zeros()
  }

  var best = u64.max_value()
  visit_bits(lanes, lane => { best = min(best, (u64(@lot(lane)) << 6) | u64(lane)) })
  Int(best & 63)
}

// The tied cells of one row, and the caller's number for that row.
data TiedRow { number: Int, lots: RowLots, lanes: u64 }

// The cells whose lots are under `low`, and those whose lots are at most `high`.
inline fn TiedRow.sift(self, low: u32, high: u32) -> (u64, u64) {
  if @lanes.count_ones() >= fewest_for_vectors {
    var lots = [u32(0); 64]
    for lane in 0..64 { lots[lane] = @lots.lot(lane) }
    return (
      @lanes & bitmask_x64(lane => lots[lane] < low),
      @lanes & bitmask_x64(lane => lots[lane] <= high),
    )
  }

  var under: u64 = 0, within: u64 = 0
  visit_bits(@lanes, lane => {
    under |= u64(@lots.lot(lane) < low) << lane
    within |= u64(@lots.lot(lane) <= high) << lane
  })

  (under, within)
}

// A cell whose lot is close to the last one that wins.
data Contender { rank: Rank, number: Int, lanes: u64 }

// One draw among tied cells. Its lists are reused from one to the next.
pub type Draw {
  entries: List<TiedRow> = [],
  contenders: List<Contender> = [],

  // The lanes that have won, for each row by the caller's number.
  pub readonly winners: List<u64> = [],
}

pub fn Draw.new() -> Draw { Draw {} }

// Starts a draw, for rows that the caller numbers from 0 to `rows`.
pub inline fn Draw.start(edit self, rows: Size) {
  @entries.clear()
  @winners.clear()
  @winners.grow_to(rows, 0)
}

// Enters some lanes of one row.
pub inline fn Draw.enter(edit self, number: Int, lots: RowLots, lanes: u64) {
  @entries.push(TiedRow { number, lots, lanes })
}

// Picks the `count` cells that have the least ranks.
pub simd fn Draw.pick(edit self, count: Int) {
  tied = @entries.sum(entry => entry.lanes.count_ones())
  if count >= tied {
    for entry in @entries { @winners[entry.number] = entry.lanes }
    return
  }

  // Lots are spread evenly, so it's known roughly where the last winner's is. Only the lots near
  // there are put in order. If it wasn't among them after all, the margin grows.
  var margin = 2 * min(count, tied - count).isqrt() + 2
  loop {
    sure = @sift(likely_lot(count - margin, tied), likely_lot(count + margin, tied))
    if sure <= count < sure + @contenders.size {
      sorted.select_nth(edit @contenders, count - sure, (a, b) => a.rank < b.rank)
      for winner in @contenders[..count - sure] { @winners[winner.number] |= winner.lanes }
      return
    }

    margin *= 2
  }
}

// The lot that's expected at a place in the order of `tied` cells. Beyond either end of that order,
// it's the least or the greatest that there can be.
fn likely_lot(place: Int, tied: Int) -> u32 {
  u32(i128(place.clamp(0, tied)) * u32.max_value() / tied)
}

// Makes winners of the cells whose lots are under `low`, and returns how many there are. The others
// up to `high` become contenders.
inline fn Draw.sift(edit self, low: u32, high: u32) -> Int {
  var sure = 0
  @contenders.clear()
  for entry in @entries {
    (under, within) = entry.sift(low, high)
    @winners[entry.number] = under
    sure += under.count_ones()
    visit_bits(within & ~under, lane => @contenders.push(Contender {
      rank: entry.lots.rank(lane),
      number: entry.number,
      lanes: lane_bit(lane),
    }))
  }

  sure
}
