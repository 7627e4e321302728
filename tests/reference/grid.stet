// The world's blocks and water. Every change goes through this module, which logs it for the caller
// and wakes the rows that it could set moving.
import blockwater { Area, Cell, Change, Side }
import /engine/cells/depths { Depth, Depths, has_lane }
import ./fittings { Fitting, Fittings }
import ./gauges { Gauges }
import ./layout { Faces, Layout, Span, lane_of }
import ./row_set { RowSet }
import ./sleepers { Kind, Sleepers }

pub data Row {
  water: Depths = Depths {},

  // The lanes whose face on that side lets water through. The other three faces of a cell belong to
  // its neighbors.
  open_east: u64 = 0,
  open_up: u64 = 0,
  open_south: u64 = 0,

  // The lanes that have been disturbed since the last pressure pass.
  stirred: u64 = 0,

  has_fittings: Bool = false,
  has_sleepers: Bool = false,
  is_logged: Bool = false,
}

// Some of a row's own faces.
data OwnFaces { east: u64 = 0, up: u64 = 0, south: u64 = 0 }

data LogEntry { row: Int, before: Depths }

pub type Grid {
  pub readonly layout: Layout,
  pub readonly rows: List<Row>,

  // For each row, the lanes that aren't blocks. The padding around the world has none.
  pub readonly hollow: List<u64>,

  pub readonly fittings: Fittings = Fittings(),
  pub gauges: Gauges = Gauges(),
  pub sleepers: Sleepers = Sleepers(),

  // The rows that this step visits, and those that the next one will.
  pub readonly awake: RowSet,
  awake_next: RowSet,

  // The cells that dropped a whole block of water in this step.
  pub free_falling: List<Span> = [],

  // The rows that have a stirred lane.
  pub readonly stirred: List<u32> = [],

  // By row, the faces that devices have opened or shut since the last step, and not put back.
  refitted: Map<Int, OwnFaces> = Map(),

  // What each changed row held when the caller last looked. A row is here at most once.
  log: List<LogEntry> = [],
}

// A grid that has only air.
pub fn Grid.new(layout: Layout) -> Grid {
  var grid = Grid {
    layout,
    rows: List.filled(layout.row_count, Row {}),
    hollow: List.filled(layout.row_count, u64(0)),
    awake: RowSet(layout.row_count),
    awake_next: RowSet(layout.row_count),
  }

  for span in layout.spans(layout.whole()) { grid.dig(span) }
  grid
}

pub fn Grid.is_settled(self) -> Bool {
  @awake_next.size == 0 and @stirred.is_empty() and @sleepers.are_all_asleep()
}

pub fn Grid.start_step(edit self) {
  swap(edit @awake, edit @awake_next)
  @awake_next.clear()
  @free_falling.clear()
}

// The lanes of a row that water can't fall from, since there's a floor or a full cell below.
pub inline fn Grid.supported(self, index: Int) -> u64 {
  below = @rows[index - @layout.y_stride]
  ~below.open_up | below.water.full()
}

pub inline fn Grid.resting(self, index: Int) -> u64 { @rows[index].water.wet() & @supported(index) }

pub inline fn Grid.open_faces(self, index: Int) -> Faces {
  row = @rows[index]
  Faces {
    east: row.open_east,
    west: (row.open_east <<% 1) | (@rows[index - @layout.x_stride].open_east >> 63),
    up: row.open_up,
    down: @rows[index - @layout.y_stride].open_up,
    south: row.open_south,
    north: @rows[index - 1].open_south,
  }
}

// Makes the next pressure pass look at the cells that were in free fall, since they may stop there.
pub fn Grid.stir_free_falling(edit self) {
  for at in 0..@free_falling.size { @disturb(@free_falling[at].row, @free_falling[at].lanes) }
}

pub fn Grid.sort_stirred_from(edit self, first: Size) { @stirred[first..].sort() }

// Replaces what's in `spans` with the cells that have been disturbed since the last call.
pub fn Grid.take_stirred(edit self, edit spans: List<Span>) {
  spans.clear()
  for index in @stirred {
    spans.push(Span { row: index, lanes: replace(edit @rows[index].stirred, 0) })
  }

  @stirred.clear()
}

pub fn Grid.dig(edit self, span: Span) {
  @hollow[span.row] |= span.lanes
  @wake_machines(span)
  @update_faces_around(span.row)
}

pub fn Grid.build(edit self, span: Span) {
  require not @has_water(span)

  @hollow[span.row] &= ~span.lanes
  @update_faces_around(span.row)
}

// Puts a device on the faces of one side of an area, or changes whether it's shut.
pub fn Grid.fit(edit self, device: Int, area: Area, side: Side, is_shut: Bool) {
  for (cells, facing, sign) in [
    (area.edge(side), side, 1),
    (area.beyond(side), side.opposite(), -1),
  ] {
    for span in @layout.spans(cells) {
      if not is_shut { @wake_drains_at(span.row, device) }
      @fittings.put(span.row, Fitting { device, side: facing, lanes: span.lanes, sign, is_shut })
      @rows[span.row].has_fittings = true
      @refit(span.row)
    }
  }
}

pub fn Grid.unfit(edit self, device: Int, area: Area, side: Side) {
  for cells in [area.edge(side), area.beyond(side)] {
    for span in @layout.spans(cells) {
      @wake_drains_at(span.row, device)
      @fittings.remove(span.row, device)
      @rows[span.row].has_fittings = not @fittings.in_row(span.row).is_empty()
      @refit(span.row)
    }
  }
}

// Wakes a row's wide drains that have a face shut by this device.
fn Grid.wake_drains_at(edit self, row: Int, device: Int) {
  for fitting in @fittings.in_row(row) {
    if fitting.device == device and fitting.is_shut {
      @sleepers.wake_wide_drains(Span { row, lanes: fitting.lanes })
    }
  }
}

// Tells the gauges that this water has left a row's cells through one side.
pub inline fn Grid.record(edit self, index: Int, side: Side, moved: Depths) {
  if @rows[index].has_fittings and moved.wet() != 0 { @record_at_fittings(index, side, moved) }
}

fn Grid.record_at_fittings(edit self, index: Int, side: Side, moved: Depths) {
  for fitting in @fittings.in_row(index) {
    if fitting.side == side {
      @gauges.record(fitting.device, fitting.sign * moved.only(fitting.lanes).total())
    }
  }
}

fn Grid.update_faces_around(edit self, index: Int) {
  for owner in [index, index - 1, index - @layout.x_stride, index - @layout.y_stride] {
    @disturb_across(owner, @update_faces(owner))
  }
}

// Catches up with a row's fittings. The water there is woken now, and disturbed at the next step.
fn Grid.refit(edit self, index: Int) {
  changed = @update_faces(index)
  edit net = @refitted.get_or_insert(index, OwnFaces {})
  net.east ^= changed.east
  net.up ^= changed.up
  net.south ^= changed.south
  for span in @wet_beside(index, changed) { @wake(span.row) }
}

pub fn Grid.disturb_refitted(edit self) {
  for index, faces in replace(edit @refitted, Map()) { @disturb_across(index, faces) }
}

// Works out which of a row's own faces are open, and returns those that changed.
fn Grid.update_faces(edit self, index: Int) -> OwnFaces {
  hollow = @hollow[index]
  (east, above, south) = (index + @layout.x_stride, index + @layout.y_stride, index + 1)
  beyond_seam = if @layout.is_at_east_edge(index) { u64(0) } else { @hollow[east] <<% 63 }
  unshut = if @rows[index].has_fittings { @fittings.unshut(index) } else { Faces.all() }
  open_east = hollow & ((hollow >> 1) | beyond_seam) & unshut.east
  open_up = hollow & @hollow[above] & unshut.up
  open_south = hollow & @hollow[south] & unshut.south

  edit row = @rows[index]
  OwnFaces {
    east: open_east ^ replace(edit row.open_east, open_east),
    up: open_up ^ replace(edit row.open_up, open_up),
    south: open_south ^ replace(edit row.open_south, open_south),
  }
}

fn Grid.disturb_across(edit self, index: Int, faces: OwnFaces) {
  for span in @wet_beside(index, faces) { @disturb(span.row, span.lanes) }
}

// The wet cells on both sides of some faces.
fn Grid.wet_beside(self, index: Int, faces: OwnFaces) -> List<Span> {
  [
    (index, faces.east | (faces.east <<% 1) | faces.up | faces.south),
    (index + @layout.x_stride, faces.east >> 63),
    (index + @layout.y_stride, faces.up),
    (index + 1, faces.south),
  ].filter_map(((row, lanes)) => {
    wet = if lanes == 0 { lanes } else { lanes & @rows[row].water.wet() }
    if wet == 0 { none } else { Span { row, lanes: wet } }
  })
}

// Wakes a row in which these lanes have changed, and the water that was resting on them.
inline fn Grid.disturb(edit self, index: Int, lanes: u64) {
  if @rows[index].stirred == 0 { @stirred.push(u32(index)) }
  @rows[index].stirred |= lanes
  @wake_machines(Span { row: index, lanes })
  @wake(index)
  above = index + @layout.y_stride
  if (lanes & @rows[index].open_up & @rows[above].water.wet()) != 0 { @wake(above) }
}

// Rests a machine until this cell is disturbed.
pub fn Grid.put_to_sleep(edit self, device: Int, cell: Span, kind: Kind = :machine) {
  @sleepers.add_asleep(device, cell, kind)
  @rows[cell.row].has_sleepers = true
}

pub inline fn Grid.wake_machines(edit self, cells: Span) {
  if not @rows[cells.row].has_sleepers { return }
  @sleepers.wake(cells)
  @rows[cells.row].has_sleepers = @sleepers.has_row(cells.row)
}

// The row is visited for the rest of this step, and all of the next.
inline fn Grid.wake(edit self, index: Int) {
  if @awake_next.add(index) { _ = @awake.add(index) }
}

pub fn Grid.depth_at(self, cell: Cell) -> Depth {
  @rows[@layout.row_of(cell)].water.at(lane_of(cell))
}

pub fn Grid.has_water(self, span: Span) -> Bool { (@rows[span.row].water.wet() & span.lanes) != 0 }

// Adds up to `units` to each cell that isn't a block, and returns how much that was in all.
pub fn Grid.pour(edit self, span: Span, units: Depth) -> Int {
  water = @rows[span.row].water
  poured = Depths.filled(span.lanes & @hollow[span.row], units).at_most(water.room())
  @set_water(span.row, water.plus(poured))
  poured.total()
}

// Takes up to `units` from each cell, and returns how much that was in all.
pub fn Grid.scoop(edit self, span: Span, units: Depth) -> Int {
  water = @rows[span.row].water
  scooped = Depths.filled(span.lanes, units).at_most(water)
  @set_water(span.row, water.minus(scooped))
  scooped.total()
}

pub inline fn Grid.set_water(edit self, index: Int, water: Depths) {
  edit row = @rows[index]
  changed = row.water.differs_from(water)
  if changed == 0 { return }
  if not row.is_logged {
    row.is_logged = true
    @log.push(LogEntry { row: index, before: row.water })
  }

  row.water = water
  @disturb(index, changed)
}

// Returns the cells whose depth isn't what it was at the last call.
pub fn Grid.take_changes(edit self) -> List<Change> {
  var changes = List<Change>()
  changes.reserve(@log.sum(entry => entry.before.differs_from(@rows[entry.row].water).count_ones()))
  for entry in @log {
    edit row = @rows[entry.row]
    row.is_logged = false
    first = @layout.first_cell(entry.row)
    var lanes = entry.before.differs_from(row.water)
    while lanes != 0 {
      lane = lanes.trailing_zeros()
      lanes &= lanes - 1
      changes.push(Change {
        cell: Cell(first.x + lane, first.y, first.z),
        before: entry.before.at(lane),
        after: row.water.at(lane),
      })
    }
  }

  @log.clear()
  changes
}
