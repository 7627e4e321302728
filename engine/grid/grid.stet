// The world's blocks and water. Every change goes through this module, which logs it for the caller
// and wakes the rows that it could set moving.
part disturbances

import ../cells/depths { Depth, Depths, all_lanes, has_lane, lane_bit, set_bit }
import ../cells/layout { Area, Cell, Faces, Layout, Side, Span, lane_of }
import ../cells/lots { Rank, RowLots }
import ../claims/rules { Spot, Terrain, total_of }
import ../claims/watch { Watch }
import ../readings/gauges { Gauges }
import ./awake { Awake }
import ./changes { Change, ChangeLog }
import ./fittings { Fitting, Fittings }
import ./shapes { Shapes }
import ./sleepers { Sleepers }

// `stirred` has the lanes that have been disturbed, and is left over unless the row is listed.
data Row { water: Depths = Depths {}, stirred: u64 = 0 }

// Whether a tile has ever held water, or has a neighbor that has. Blocks are cheap to change in one
// that's dry, since there's nothing there to disturb.
type Wetness = dry | near_water | wet

pub type Grid {
  pub readonly layout: Layout,
  rows: List<Row>,

  // The number of the step that's being taken, which decides the lots.
  step: Int = 0,

  // The water of each row, which is all that claims need to know of it.
  pub readonly water: ProofOnly<List<Depths>>,

  // For each row, the lanes that aren't blocks. The padding around the world has none.
  pub readonly hollow: List<u64>,

  // These are for each tile. `brimming` has a bit for each row whose hollow cells are all full,
  // though it may leave out one that has none.
  wetness: List<Wetness>,
  brimming: List<u64>,

  // It isn't told about the blocks of dry tiles.
  pub shapes: Shapes,

  pub readonly fittings: Fittings,
  pub gauges: Gauges = Gauges(),
  pub sleepers: Sleepers,

  pub awake: Awake,

  // The cells that dropped a whole block of water in this step.
  pub free_falling: List<Span> = [],

  // The rows that have been disturbed since the last pressure pass, in order and as bits by tile.
  pub readonly stirred: List<Int> = [],
  stirred_bits: List<u64>,
  pub readonly stirred_tiles: List<Int> = [],

  // By row, the faces that devices have opened or shut since the last step, and not put back.
  refitted: Map<Int, Faces> = Map(),

  log: ChangeLog,
}
  claim @rows.size == @layout.tile_count * 64, @water.size == @rows.size, @hollow.size == @rows.size
  claim @wetness.size == @layout.tile_count
  claim every index in 0..@rows.size { @water[index] == @rows[index].water }
  // No block holds water.
  claim every index in 0..@water.size { (@water[index].wet() & ~@hollow[index]) == 0 }
  // A dry tile has no water in it or next to it.
  claim every index in 0..@water.size {
    if @water[index].wet() != 0 or @log.lists(index) { @wetness[index >> 6] is :wet }
  }
  claim is_ringed(@layout, @wetness)
  // A row that's marked as brimming is full.
  claim @brimming.size == @layout.tile_count
  claim every index in 0..@water.size {
    if has_lane(@brimming[index >> 6], index & 63) {
      @water[index].full() == @hollow[index] and @wetness[index >> 6] is not :dry
    }
  }

// Whether no row of a wet tile is next to a row of a dry one.
spec fn is_ringed(layout: Layout, wetness: [Wetness]) -> Bool {
  opaque
  every row in 0..wetness.size * 64 {
    every other in 0..wetness.size * 64 {
      wetness[row >> 6] is not :wet
        or wetness[other >> 6] is not :dry
        or not layout.touches(row, other)
    }
  }
}

pub spec fn Grid.terrain(self) -> Terrain {
  Terrain { layout: @layout, hollow: @hollow, fittings: @fittings }
}

pub spec fn Grid.watch(self) -> Watch {
  Watch { terrain: @terrain(), water: @water, awake: @awake }
}

pub spec fn Grid.total(self) -> Int { total_of(@water) }

pub spec fn Grid.is_walled(self) -> Bool { @terrain().is_walled() }

// A grid that has only air.
pub fn Grid.new(layout: Layout) -> Grid {
  claim result.is_walled(), result.total() == 0

  row_count = layout.tile_count * 64
  var grid = Grid {
    layout,
    rows: List.filled(row_count, Row {}),
    water: proof_only(List.filled(row_count, Depths {})),
    hollow: List.filled(row_count, u64(0)),
    wetness: List.filled(layout.tile_count, Wetness.dry),
    brimming: List.filled(layout.tile_count, u64(0)),
    shapes: Shapes(layout.tile_count),
    stirred_bits: List.filled(layout.tile_count, u64(0)),
    log: ChangeLog(layout.tile_count),
    fittings: Fittings(layout.tile_count),
    sleepers: Sleepers(layout.tile_count),
    awake: Awake(layout.tile_count),
  }

  layout.visit_spans(layout.whole(), span => {
    invariant every row in 0..grid.hollow.size { layout.stores(row, grid.hollow[row]) }

    grid.hollow[span.row] = span.lanes
  })

  grid
}

pub fn Grid.is_settled(self) -> Bool {
  not @awake.has_later and @stirred.is_empty() and @sleepers.are_all_asleep()
}

pub fn Grid.start_step(edit self, step: Int) {
  claim @watch().keeps_up((old self).watch())

  @step = step
  @gauges.start_step(step)
  @disturb_refitted()
}

// Where a cell's lot ranks it in this step.
pub inline fn Grid.rank_of(self, cell: Cell) -> Rank { Rank(@step, cell) }

// The lots of a row's cells in this step.
pub inline fn Grid.lots_in(self, index: Int) -> RowLots {
  RowLots(@step, @layout.first_cell(index))
}

pub fn Grid.start_flow(edit self) {
  claim if (old self).watch().tends_all() { @watch().is_on_course() } by {
    watch.step_starts_on_course((old self).watch(), @watch())
  }

  @awake.start_step()
  @free_falling.clear()
}

pub inline fn Grid.water_in(self, index: Int) -> Depths { @rows[index].water }

pub inline fn Grid.hollow_in(self, index: Int) -> u64 { @hollow[index] }

// The hollow lanes of 64 rows.
pub inline fn Grid.hollow_from(self, first: Int) -> [u64] { @hollow[first..first + 64] }

pub inline fn Grid.has_been_wet(self, tile: Int) -> Bool { @wetness[tile] is :wet }

pub inline fn Grid.prefetch(self, index: Int) {
  @rows.prefetch(index)
  @hollow.prefetch(index)
}

// The lanes of a row that water can't fall from, since there's a floor or a full cell below.
pub inline fn Grid.supported(self, index: Int) -> u64 {
  claim every lane in 0..64 {
    has_lane(result, lane)
      or @watch().depth(Spot { row: index, lane }) == 0
      or @watch().hangs(Spot { row: index, lane })
  }

  below = index - @layout.y_stride
  open = @hollow[below] & @hollow[index]
  if open == 0 { return all_lanes }
  ~open | @rows[below].water.full() | @fittings.shut(index).down
}

pub inline fn Grid.resting(self, index: Int) -> u64 { @water_in(index).wet() & @supported(index) }

// The full cells of a row that have water on top of them.
pub inline fn Grid.covered(self, index: Int) -> u64 {
  above = index + @layout.y_stride
  open = @rows[index].water.full() & @hollow[above]
  if open == 0 { 0 } else { open & @rows[above].water.wet() & ~@fittings.shut(index).up }
}

// The faces of a row that let water through.
pub inline fn Grid.open_faces(self, index: Int) -> Faces {
  claim @terrain().has_open(index, result)

  hollow = @hollow_in(index)
  beyond = Faces {
    east: (hollow >> 1) | (@hollow_in(index + @layout.x_stride) <<% 63),
    west: (hollow <<% 1) | (@hollow_in(index - @layout.x_stride) >> 63),
    up: @hollow_in(index + @layout.y_stride),
    down: @hollow_in(index - @layout.y_stride),
    south: @hollow_in(index + 1),
    north: @hollow_in(index - 1),
  }

  beyond.only(hollow).without(@fittings.shut(index))
}

// Makes the next pressure pass look at the cells that were in free fall, since they may stop there.
pub fn Grid.stir_free_falling(edit self) {
  claim @watch().keeps_up((old self).watch())

  for at in 0..@free_falling.size { @disturb(@free_falling[at].row, @free_falling[at].lanes) }
}

pub inline fn Grid.stirred_rows(self, tile: Int) -> u64 { @stirred_bits[tile] }

// The disturbed lanes of a row that's listed as stirred.
pub inline fn Grid.stirred_lanes(self, index: Int) -> u64 { @rows[index].stirred }

pub fn Grid.sort_stirred_from(edit self, first: Size) { @stirred[first..].sort() }

pub fn Grid.forget_stirred(edit self) {
  for tile in @stirred_tiles { @stirred_bits[tile] = 0 }
  @stirred_tiles.clear()
  @layout.recycle(edit @stirred)
}

pub fn Grid.dig(edit self, area: Area) {
  claim if (old self).is_walled() { @is_walled() }
  claim @watch().keeps_up((old self).watch())

  layout = @layout
  layout.visit_spans(area, span => {
    invariant if (old self).is_walled() { @is_walled() }

    @sleepers.wake(span)
    @set_hollow(span.row, @hollow_in(span.row) | span.lanes)
  })
}

// The area mustn't have any water.
pub fn Grid.build(edit self, area: Area) {
  claim if (old self).is_walled() { @is_walled() }
  claim @watch().keeps_up((old self).watch())

  layout = @layout
  layout.visit_spans(area, span => {
    invariant if (old self).is_walled() { @is_walled() }
    invariant @watch().keeps_up((old self).watch())

    @set_hollow(span.row, @hollow_in(span.row) & ~span.lanes)
  })
}

inline fn Grid.set_hollow(edit self, index: Int, hollow: u64) {
  claim 0 <= index < @hollow.size and @hollow == (old @hollow).with_item_at(index, hollow)
  claim @watch().keeps_up((old self).watch())
  claim if (old self).is_walled() and @layout.stores(index, hollow & ~(old @hollow)[index]) {
    @is_walled()
  }

  if @wetness[index >> 6] is not :dry {
    @set_hollow_near_water(index, hollow)
  } else {
    @hollow[index] = hollow
    proof watch.dry_faces_are_tended((old self).watch(), @watch(), index)
  }
}

// The order of these disturbances decides where the next pressure pass starts its search.
fn Grid.set_hollow_near_water(edit self, index: Int, hollow: u64) {
  require (@water_in(index).wet() & ~hollow) == 0
  proved require @wetness.get(index >> 6) != :dry

  claim 0 <= index < @hollow.size and @hollow == (old @hollow).with_item_at(index, hollow)
  claim @watch().keeps_up((old self).watch())

  if hollow == @hollow_in(index) { return }
  (before, dug) = (@open_faces(index), hollow & ~@hollow_in(index))
  @hollow[index] = hollow
  set_bit(edit @brimming[index >> 6], index & 63, @rows[index].water.full() == hollow)
  @shapes.note_change(index)
  after = @open_faces(index)
  changed = before.differs_from(after)
  @disturb_east_up_south(index, changed)
  spec first_woken = @awake
  @disturb_west_down_north(index, changed)
  @wake_above(index, dug)
  @wake_west_down_north(index, changed)
  prove @awake.includes(first_woken)
  proof watch.new_faces_are_tended((old self).watch(), @watch(), index, before, after)
}

// Puts a device on the faces of one side of an area, or changes whether it's shut.
pub fn Grid.fit(edit self, device: Int, area: Area, side: Side, is_shut: Bool) {
  claim @watch().keeps_up((old self).watch())

  layout = @layout
  for (cells, facing, sign) in [
    (area.edge(side), side, 1),
    (area.beyond(side), side.opposite(), -1),
  ] {
    layout.visit_spans(cells, span => {
      @refit(span.row, device, Fitting { device, side: facing, lanes: span.lanes, sign, is_shut })
    })
  }
}

pub fn Grid.unfit(edit self, device: Int, area: Area, side: Side) {
  claim @watch().keeps_up((old self).watch())

  layout = @layout
  for cells in [area.edge(side), area.beyond(side)] {
    layout.visit_spans(cells, span => @refit(span.row, device, none))
  }
}

// Gives a device a new fitting in one row, or with none, takes it out of that row.
fn Grid.refit(edit self, index: Int, device: Int, fitting: Fitting?) {
  claim @watch().keeps_up((old self).watch())

  (before, was_shut) = (@open_faces(index), @fittings.shut(index))
  if fitting is some(new) { @fittings.put(index, new) } else { @fittings.remove(index, device) }

  unshut = was_shut.without(@fittings.shut(index))
  @sleepers.note_unshut(Span { row: index, lanes: unshut.any() })

  @shapes.note_change(index)
  after = @open_faces(index)
  changed = before.differs_from(after)
  @refitted[index] = changed.differs_from(@refitted.get(index) else Faces {})
  @wake_east_up_south(index, changed)
  @wake_west_down_north(index, changed)
  proof watch.new_faces_are_tended((old self).watch(), @watch(), index, before, after)
}

// Disturbs the water at the faces that devices have changed. That can restart a stalled pump, so it
// waits for the step, in case a gate is put back first. A new gate that's opened at once would
// otherwise change the water.
fn Grid.disturb_refitted(edit self) {
  claim @watch().keeps_up((old self).watch())

  for index, faces in replace(edit @refitted, Map()) { @disturb_east_up_south(index, faces) }
}

// Tells the gauges that this water has left a row's cells through one side.
pub inline fn Grid.record(edit self, index: Int, side: Side, moved: Depths) {
  if @fittings.has_row(index) and moved.wet() != 0 { @record_at_fittings(index, side, moved) }
}

fn Grid.record_at_fittings(edit self, index: Int, side: Side, moved: Depths) {
  for fitting in @fittings.in_row(index) {
    if fitting.side == side {
      @gauges.record(fitting.device, fitting.sign * moved.only(fitting.lanes).total())
    }
  }
}

pub inline fn Grid.brimming_rows(self, tile: Int) -> u64 {
  claim every bit in 0..64 {
    not has_lane(result, bit) or @watch().has_no_room(tile * 64 + bit)
  }

  @brimming[tile]
}

pub inline fn Grid.is_brimming(self, index: Int) -> Bool {
  has_lane(@brimming[index >> 6], index & 63)
}

pub inline fn Grid.is_full(self, span: Span) -> Bool {
  @is_brimming(span.row) or (span.lanes & ~@water_in(span.row).full()) == 0
}

pub fn Grid.depth_at(self, cell: Cell) -> Depth {
  @water_in(@layout.row_of(cell)).at(lane_of(cell))
}

pub fn Grid.has_water(self, area: Area) -> Bool {
  var wet: u64 = 0
  @layout.visit_spans(area, span => {
    if @wetness[span.row >> 6] is :wet { wet |= @water_in(span.row).wet() & span.lanes }
  })

  wet != 0
}

// Adds up to `units` to each cell that isn't a block, and returns how much that was in all.
pub fn Grid.pour(edit self, span: Span, units: Depth) -> Int {
  claim @total() == (old self).total() + result
  claim @watch().keeps_up((old self).watch())

  wanted = Depths.filled(span.lanes & @hollow_in(span.row), units)
  @add_water(span.row, wanted.at_most(@water_in(span.row).room()))
}

// Takes up to `units` from each cell, and returns how much that was in all.
pub fn Grid.scoop(edit self, span: Span, units: Depth) -> Int {
  claim @total() == (old self).total() - result
  claim @watch().keeps_up((old self).watch())
  claim rules.is_no_higher(@layout, old @water, @water)
  claim if span.lanes.count_ones() == 1 { 0 <= result <= units }
  claim every spot: Spot {
    (spot.row == span.row and has_lane(span.lanes, spot.lane))
      or @watch().depth(spot) == (old self).watch().depth(spot)
  }

  before = @water_in(span.row)
  scooped = Depths.filled(span.lanes, units).at_most(before)
  proof rules.row_sinks(@layout, @water, span.row, before.minus(scooped))
  proof depths.one_lane_is_at_most(scooped, span.lanes, units)
  @take_water(span.row, scooped)
}

// Adds water that a row has room for, and returns how much that was.
pub inline fn Grid.add_water(edit self, index: Int, added: Depths) -> Int {
  proved require @can_hold(index, added), @water[index].room().less_than(added) == 0

  claim @water == (old @water).with_item_at(index, (old @water)[index].plus(added))
  claim @total() == (old self).total() + result
  claim @watch().keeps_up((old self).watch())

  before = @water_in(index)
  proof depths.totals_add_up(before, added, before.plus(added))
  @set_water(index, before.plus(added))
  added.total()
}

// Takes water that a row has, and returns how much that was.
pub inline fn Grid.take_water(edit self, index: Int, taken: Depths) -> Int {
  proved require 0 <= index < @water.size, @water[index].less_than(taken) == 0

  claim @water == (old @water).with_item_at(index, (old @water)[index].minus(taken))
  claim @total() == (old self).total() - result
  claim @watch().keeps_up((old self).watch())

  before = @water_in(index)
  proof depths.totals_add_up(before.minus(taken), taken, before)
  @set_water(index, before.minus(taken))
  taken.total()
}

// Whether this water would be clear of a row's blocks.
pub spec fn Grid.can_hold(self, index: Int, water: Depths) -> Bool {
  0 <= index < @hollow.size and (water.wet() & ~@hollow[index]) == 0
}

pub spec fn Grid.differs_only_in(self, index: Int, water: Depths, lanes: u64) -> Bool {
  0 <= index < @water.size and (water.differs_from(@water[index]) & ~lanes) == 0
}

inline fn Grid.set_water(edit self, index: Int, water: Depths) {
  proved require @can_hold(index, water)

  claim @water == (old @water).with_item_at(index, water)
  claim @watch().keeps_up((old self).watch())

  changed = @water_in(index).differs_from(water)
  if changed != 0 { @change_water(index, water, changed) }
}

// Sets a row's water, given the lanes that have changed. There has to be at least one.
pub inline fn Grid.change_water(edit self, index: Int, water: Depths, changed: u64) {
  proved require @can_hold(index, water), @differs_only_in(index, water, changed)

  claim @water == (old @water).with_item_at(index, water), @awake.watches_all(index, changed)
  claim @watch().keeps_up((old self).watch())

  @store_water(index, water, changed)
  @wake_above(index, changed)
  proof watch.new_water_is_tended((old self).watch(), @watch(), index, changed)
}

// The same, for water that has fallen from the row above, which has woken that row already.
pub inline fn Grid.catch_water(edit self, index: Int, water: Depths, changed: u64) {
  proved require @can_hold(index, water), @differs_only_in(index, water, changed)
  proved require @awake.watches_all(index + @layout.y_stride, changed)

  claim @water == (old @water).with_item_at(index, water)
  claim @watch().keeps_up((old self).watch())

  @store_water(index, water, changed)
  proof watch.new_water_is_tended((old self).watch(), @watch(), index, changed)
}

inline fn Grid.store_water(edit self, index: Int, water: Depths, changed: u64) {
  proved require @can_hold(index, water)

  claim @water == (old @water).with_item_at(index, water)
  claim @awake.includes(old @awake), @awake.watches_all(index, changed)

  if not @log.has(index) {
    if @wetness[index >> 6] is not :wet { @mark_wet(index >> 6) }
    @log.add(index, @water_in(index))
  }

  @rows[index].water = water
  @water = proof_only(@water.with_item_at(index, water))
  set_bit(edit @brimming[index >> 6], index & 63, water.full() == @hollow[index])
  @stir(index, changed)
}

fn Grid.mark_wet(edit self, tile: Int) {
  claim @wetness.get(tile) == :wet

  mark_near_water(edit @wetness, tile, 1)
  mark_near_water(edit @wetness, tile, @layout.x_stride)
  mark_near_water(edit @wetness, tile, @layout.y_stride)
  @wetness[tile] = :wet
}

// Marks the dry tiles that have a row this far from one of a tile's rows.
fn mark_near_water(edit wetness: [Wetness], tile: Int, stride: Int) {
  claim every at in 0..wetness.size {
    wetness[at] == (old wetness)[at] or ((old wetness)[at] is :dry and wetness[at] is :near_water)
  }

  claim every row in 0..wetness.size * 64 {
    wetness[row >> 6] is not :dry
      or (((row - stride) >> 6) != tile and ((row + stride) >> 6) != tile)
  }

  (first, last) = (tile * 64, tile * 64 + 63)
  for row in [first - stride, first + stride, last - stride, last + stride] {
    if wetness.get(row >> 6) == :dry { wetness[row >> 6] = :near_water }
  }
}

// Returns the cells whose depth isn't what it was at the last call.
pub simd fn Grid.take_changes(edit self) -> List<Change> {
  rows = @rows[..]
  @log.take_changes(@layout, index => rows[index].water)
}
