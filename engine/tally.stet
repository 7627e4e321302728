// Counts a pool's water and room by height, to find how much of it can drop.
//
// Heights here are slots. A cell at height y has the seven slots from 7 * y up, and its water fills
// the lowest of them.
import ./depths { Depths, full_depth }
import ./grid { Grid }
import ./trail { Patch }

// How many cells of one layer there are, and how many have each combination of depth bits set.
// Those take fewer operations to count than the depths do, and the depths follow from them.
data Census {
  cells: Int = 0,
  ones: Int = 0,
  twos: Int = 0,
  ones_twos: Int = 0,
  fours: Int = 0,
  ones_fours: Int = 0,
  twos_fours: Int = 0,
  all_three: Int = 0,
}

inline fn Census.add(edit self, row: Depths, lanes: u64) {
  water = row.only(lanes)
  @cells += lanes.count_ones()
  @ones += water.ones.count_ones()
  @twos += water.twos.count_ones()
  @ones_twos += (water.ones & water.twos).count_ones()
  @fours += water.fours.count_ones()
  @ones_fours += (water.ones & water.fours).count_ones()
  @twos_fours += (water.twos & water.fours).count_ones()
  @all_three += water.full().count_ones()
}

// How many of the cells fill each slot.
inline fn Census.filling(self) -> [Int; 7] {
  [
    @ones + @twos + @fours + @all_three - @ones_twos - @ones_fours - @twos_fours,
    @twos + @fours - @twos_fours,
    @fours + @ones_twos - @all_three,
    @fours,
    @ones_fours + @twos_fours - @all_three,
    @twos_fours,
    @all_three,
  ]
}

// A count for each slot. All those outside `low..end` are 0, and so is each layer's census, except
// while it's being taken.
pub type Tally { counts: List<Int>, layers: List<Census>, low: Int = 0, end: Int = 0 }

// Where a transfer stops. It covers `count` of the units in this slot, and all those before it.
pub data Limit { slot: Int, count: Int }

pub fn Tally.new(height: Size) -> Tally {
  Tally { counts: List.filled(height * full_depth, 0), layers: List.filled(height, Census {}) }
}

// Counts the cells that fill each slot, from the layer `bottom` up.
pub inline fn Tally.count_filled(edit self, grid: Grid, patches: [Patch], bottom: Int) {
  @count(grid, patches, y => y >= bottom, (_, filling) => filling)
}

// Counts the cells that don't fill each slot, up to the layer `top`.
pub inline fn Tally.count_vacant(edit self, grid: Grid, patches: [Patch], top: Int) {
  @count(grid, patches, y => y <= top, (cells, filling) => cells - filling)
}

inline fn Tally.count(
  edit self,
  grid: Grid,
  patches: [Patch],
  has_layer: fn(Int) -> Bool,
  count_of: fn(Int, Int) -> Int,
) {
  if @low < @end { @counts[@low..@end].fill(0) }
  var bottom = @layers.size, top = -1
  for at, patch in patches {
    if patches.get(at + 8) is some(later) and has_layer(later.y) { grid.prefetch(later.row) }
    if not has_layer(patch.y) { continue }
    (bottom, top) = (min(bottom, Int(patch.y)), max(top, Int(patch.y)))
    @layers[patch.y].add(grid.water_in(patch.row), patch.lanes & grid.hollow_in(patch.row))
  }

  (@low, @end) = (bottom * full_depth, (top + 1) * full_depth)
  for y in bottom..=top {
    if @layers[y].cells == 0 { continue }
    census = replace(edit @layers[y], Census {})
    for slot, filling in census.filling() {
      @counts[y * full_depth + slot] = count_of(census.cells, filling)
    }
  }
}

pub fn Tally.total(self) -> Int {
  if @low < @end { @counts[@low..@end].sum() } else { 0 }
}

pub fn Tally.highest(self, units: Int) -> Limit {
  var limit = Limit { slot: @end - 1, count: units }
  while limit.count > @counts[limit.slot] {
    limit = Limit { slot: limit.slot - 1, count: limit.count - @counts[limit.slot] }
  }

  limit
}

pub fn Tally.lowest(self, units: Int) -> Limit {
  var limit = Limit { slot: @low, count: units }
  while limit.count > @counts[limit.slot] {
    limit = Limit { slot: limit.slot + 1, count: limit.count - @counts[limit.slot] }
  }

  limit
}

// Pairs the highest unit with the lowest vacancy, and so on for as long as the unit is higher.
pub fn units_that_can_drop(filled: Tally, vacant: Tally) -> Int {
  var above = 0
  for slot in vacant.low..filled.end { above += filled.counts[slot] }

  // Any units can drop that are above some slot, into vacancies that are at or below it.
  var below = 0, most = 0
  for slot in vacant.low..filled.end {
    above -= filled.counts[slot]
    below += vacant.counts[slot]
    most = max(most, min(above, below))
  }

  most
}
