// Counts a pool's water and room by height, to find how much of it can drop.
//
// Heights here are notches. A cell at height y has the seven notches from 7 * y up, and its water
// fills the lowest of them.
import ../cells/depths { Depths, full_depth }
import ../grid/grid { Grid }
import ./trail { Patch }

// How many cells of one layer there are, and how many have each combination of depth bits set.
// Those take fewer operations to count than the depths do, and the depths follow from them.
data Census {
  cells: Int = 0,
  ones: Int = 0,
  twos: Int = 0,
  ones_twos: Int = 0,
  fours: Int = 0,
  ones_fours: Int = 0,
  twos_fours: Int = 0,
  all_three: Int = 0,
}

// Whether no cell that it has counted is deeper than this.
spec fn Census.is_under(self, height: Int) -> Bool {
  (height >= 7 or @all_three == 0)
    and (height >= 6 or @twos_fours == 0)
    and (height >= 5 or @ones_fours == 0)
    and (height >= 4 or @fours == 0)
    and (height >= 3 or @ones_twos == 0)
    and (height >= 2 or @twos == 0)
    and (height >= 1 or @ones == 0)
}

inline fn Census.add(edit self, row: Depths, lanes: u64) {
  claim @cells > old @cells or self == old self
  claim every height: Int {
    if (old self).is_under(height) and row.only(lanes).is_under(height) { @is_under(height) }
  }

  water = row.only(lanes)
  proof shallow_planes_are_empty(water)
  @cells += lanes.count_ones()
  @ones += water.ones.count_ones()
  @twos += water.twos.count_ones()
  @ones_twos += (water.ones & water.twos).count_ones()
  @fours += water.fours.count_ones()
  @ones_fours += (water.ones & water.fours).count_ones()
  @twos_fours += (water.twos & water.fours).count_ones()
  @all_three += water.full().count_ones()
}

proof fn shallow_planes_are_empty(water: Depths) {
  claim water.deepest() >= 7 or water.full() == 0
  claim water.deepest() >= 6 or (water.twos & water.fours) == 0
  claim water.deepest() >= 5 or (water.ones & water.fours) == 0
  claim water.deepest() >= 4 or water.fours == 0
  claim water.deepest() >= 3 or (water.ones & water.twos) == 0
  claim water.deepest() >= 2 or water.twos == 0
  claim water.deepest() >= 1 or water.ones == 0
}

// How many of the cells fill each notch.
inline fn Census.filling(self) -> [Int; 7] {
  claim every height: Int {
    every notch in 0..7 {
      if @is_under(height) and notch >= height { result[notch] == 0 }
    }
  }

  [
    @ones + @twos + @fours + @all_three - @ones_twos - @ones_fours - @twos_fours,
    @twos + @fours - @twos_fours,
    @fours + @ones_twos - @all_three,
    @fours,
    @ones_fours + @twos_fours - @all_three,
    @twos_fours,
    @all_three,
  ]
}

// A count for each notch. All those outside `low..end` are 0, and so is each layer's census, except
// while it's being taken.
pub type Tally { counts: List<Int>, layers: List<Census>, low: Int = 0, end: Int = 0 }
  claim every notch in 0..@counts.size { @low <= notch < @end or @counts[notch] == 0 }
  claim every y in 0..@layers.size { @layers[y] == Census {} }

// Whether it counts nothing from this notch up.
pub spec fn Tally.is_under(self, height: Int) -> Bool {
  every notch in 0..@counts.size { notch < height or @counts[notch] == 0 }
}

// Whether it counts at least this many units below a notch.
pub spec fn Tally.has_below(self, units: Int, height: Int) -> Bool {
  0 <= @low
    and any end in @low + 1..=min(height, @counts.size) { @counts[@low..end].sum() >= units }
}

// Where a transfer stops. It covers `count` of the units in this notch, and all those before it.
pub data Limit { notch: Int, count: Int }

pub fn Tally.new(height: Size) -> Tally {
  Tally { counts: List.filled(height * full_depth, 0), layers: List.filled(height, Census {}) }
}

// Whether none of these cells has water above a height.
pub spec fn are_under(grid: Grid, patches: [Patch], height: Int) -> Bool {
  every patch in patches {
    not (0 <= patch.row < grid.water.size)
      or grid.water[patch.row].only(patch.lanes & grid.hollow[patch.row])
        .is_under(height - Int(patch.y) * full_depth)
  }
}

// Counts the cells that fill each notch, from the layer `bottom` up.
pub inline fn Tally.count_filled(edit self, grid: Grid, patches: [Patch], bottom: Int) {
  claim every height: Int {
    if are_under(grid, patches, height) { @is_under(height) }
  }

  @count(grid, patches, y => y >= bottom, counts_water: true)
}

// Counts the cells that don't fill each notch, up to the layer `top`.
pub inline fn Tally.count_vacant(edit self, grid: Grid, patches: [Patch], top: Int) {
  @count(grid, patches, y => y <= top, counts_water: false)
}

inline fn Tally.count(
  edit self,
  grid: Grid,
  patches: [Patch],
  has_layer: fn(Int) -> Bool,
  counts_water: Bool,
) {
  claim every height: Int {
    if counts_water and are_under(grid, patches, height) { @is_under(height) }
  }

  if @low < @end { @counts[@low..@end].fill(0) }
  var bottom = @layers.size, top = -1
  for at, patch in patches {
    if patches.get(at + 8) is some(later) and has_layer(later.y) { grid.prefetch(later.row) }
    if not has_layer(patch.y) { continue }
    (bottom, top) = (min(bottom, Int(patch.y)), max(top, Int(patch.y)))
    @layers[patch.y].add(grid.water_in(patch.row), patch.lanes & grid.hollow_in(patch.row))
  }

  (@low, @end) = (bottom * full_depth, (top + 1) * full_depth)
  for y in bottom..top + 1 {
    invariant every other in 0..@layers.size {
      (y <= other <= top and @layers[other].cells > 0) or @layers[other] == Census {}
    }

    invariant every height: Int {
      if counts_water and are_under(grid, patches, height) {
        every other in 0..@layers.size { @layers[other].is_under(height - other * full_depth) }
          and every notch in 0..@counts.size { notch < height or @counts[notch] == 0 }
      }
    }

    if @layers[y].cells == 0 { continue }
    replace(edit @layers[y], Census {}).write(edit @counts, y * full_depth, counts_water)
  }
}

// Sets the counts of a layer's notches, which start at `floor`.
inline fn Census.write(self, edit counts: List<Int>, floor: Int, counts_water: Bool) {
  claim every notch in 0..counts.size {
    floor <= notch < floor + 7 or counts[notch] == (old counts)[notch]
  }

  claim every height: Int {
    every notch in floor..floor + 7 {
      if counts_water and @is_under(height - floor) and notch >= height { counts[notch] == 0 }
    }
  }

  for notch, filling in @filling() {
    counts[floor + notch] = if counts_water { filling } else { @cells - filling }
  }
}

pub fn Tally.total(self) -> Int {
  if @low < @end { @counts[@low..@end].sum() } else { 0 }
}

pub fn Tally.highest(self, units: Int) -> Limit {
  var limit = Limit { notch: @end - 1, count: units }
  while limit.count > @counts[limit.notch] {
    limit = Limit { notch: limit.notch - 1, count: limit.count - @counts[limit.notch] }
  }

  limit
}

pub fn Tally.lowest(self, units: Int) -> Limit {
  claim every height: Int {
    if @has_below(units, height) { 0 <= result.notch < height }
  }

  var limit = Limit { notch: @low, count: units }
  while limit.count > @counts[limit.notch] {
    invariant if 0 <= @low and limit.notch <= @counts.size {
      limit.count == units - @counts[@low..limit.notch].sum()
        and every end in @low + 1..=limit.notch { @counts[@low..end].sum() < units }
    }

    limit = Limit { notch: limit.notch + 1, count: limit.count - @counts[limit.notch] }
  }

  limit
}

// Pairs the highest unit with the lowest vacancy, and so on for as long as the unit is higher.
pub fn units_that_can_drop(filled: Tally, vacant: Tally) -> Int {
  // There's room for all of them below the highest notch that's filled.
  claim every height: Int {
    if filled.is_under(height) and result != 0 { vacant.has_below(result, height - 1) }
  }

  if vacant.low >= filled.end { return 0 }
  var above = filled.counts[vacant.low..filled.end].sum()

  // Any units can drop that are above some notch, into vacancies that are at or below it.
  var below = 0, most = 0
  for notch in vacant.low..filled.end {
    invariant above == filled.counts[notch..filled.end].sum()
    invariant below
      == if vacant.low < notch <= vacant.counts.size {
        vacant.counts[vacant.low..notch].sum()
      } else {
        0
      }

    invariant most >= 0

    // `most` only grows at a notch that has water above it.
    invariant every height: Int {
      if filled.is_under(height) and most != 0 { vacant.has_below(most, height - 1) }
    }

    above -= filled.counts[notch]
    below += vacant.counts[notch]
    most = max(most, min(above, below))
  }

  most
}
