// The world's blocks and water. Every change goes through this module, which logs it for the
// caller.
import ./depths { Depth, Depths, has_lane }
import ./layout { Cell, Layout, Span }

pub data Row { water: Depths = Depths {}, is_logged: Bool = false }

// A cell whose depth has changed.
pub data Change { cell: Cell, before: Depth, after: Depth }

data LogEntry { row: Int, before: Depths }

pub type Grid {
  pub readonly layout: Layout,
  pub readonly rows: List<Row>,

  // For each row, the lanes that aren't blocks. The padding around the world has none.
  pub readonly hollow: List<u64>,

  // What each changed row held when the caller last looked. A row is here at most once.
  log: List<LogEntry> = [],
}

// A grid that has only air.
pub fn Grid.new(layout: Layout) -> Grid {
  var grid = Grid {
    layout,
    rows: List.filled(layout.row_count, Row {}),
    hollow: List.filled(layout.row_count, u64(0)),
  }

  for span in layout.spans(layout.whole()) { grid.dig(span) }
  grid
}

pub fn Grid.dig(edit self, span: Span) { @hollow[span.row] |= span.lanes }

pub fn Grid.build(edit self, span: Span) {
  require not @has_water(span)

  @hollow[span.row] &= ~span.lanes
}

pub fn Grid.has_water(self, span: Span) -> Bool { (@rows[span.row].water.wet() & span.lanes) != 0 }

// Adds up to `units` to each cell that isn't a block, and returns how much that was in all.
pub fn Grid.pour(edit self, span: Span, units: Depth) -> Int {
  water = @rows[span.row].water
  poured = Depths.filled(span.lanes & @hollow[span.row], units).at_most(water.room())
  @set_water(span.row, water.plus(poured))
  poured.total()
}

// Takes up to `units` from each cell, and returns how much that was in all.
pub fn Grid.scoop(edit self, span: Span, units: Depth) -> Int {
  water = @rows[span.row].water
  scooped = Depths.filled(span.lanes, units).at_most(water)
  @set_water(span.row, water.minus(scooped))
  scooped.total()
}

pub inline fn Grid.set_water(edit self, index: Int, water: Depths) {
  edit row = @rows[index]
  changed = row.water.differs_from(water)
  if changed == 0 { return }
  if not row.is_logged {
    row.is_logged = true
    @log.push(LogEntry { row: index, before: row.water })
  }

  row.water = water
}

// Returns the cells whose depth isn't what it was at the last call.
pub fn Grid.take_changes(edit self) -> List<Change> {
  var changes = List<Change>()
  for entry in @log {
    edit row = @rows[entry.row]
    row.is_logged = false
    first = @layout.first_cell(entry.row)
    var lanes = entry.before.differs_from(row.water)
    while lanes != 0 {
      lane = lanes.trailing_zeros()
      lanes &= lanes - 1
      changes.push(Change {
        cell: Cell(first.x + lane, first.y, first.z),
        before: entry.before.at(lane),
        after: row.water.at(lane),
      })
    }
  }

  @log.clear()
  changes
}
