// Remembers what each changed row held when the caller last looked.
import ../cells/depths { Depth, Depths, has_lane, lane_bit, visit_bits }
import ../cells/layout { Cell, Layout }

// A cell whose depth has changed.
pub data Change { cell: Cell, before: Depth, after: Depth }

data Entry { row: Int, before: Depths }

// For each tile, `logged` has a bit for each row that has an entry.
pub type ChangeLog { entries: List<Entry> = [], logged: List<u64> }

pub fn ChangeLog.new(tile_count: Size) -> ChangeLog {
  claim every row: Int { not result.lists(row) }

  ChangeLog { logged: List.filled(tile_count, u64(0)) }
}

pub spec fn ChangeLog.lists(self, row: Int) -> Bool {
  0 <= row < @logged.size * 64 and has_lane(@logged[row >> 6], row & 63)
}

pub inline fn ChangeLog.has(self, row: Int) -> Bool { has_lane(@logged[row >> 6], row & 63) }

pub inline fn ChangeLog.add(edit self, row: Int, before: Depths) {
  claim every other: Int { @lists(other) == (other == row or (old self).lists(other)) }

  @logged[row >> 6] |= lane_bit(row & 63)
  @entries.push(Entry { row, before })
}

// Lists the cells that differ from the log, and empties it.
pub inline fn ChangeLog.take_changes(
  edit self,
  layout: Layout,
  water_in: fn(Int) -> Depths,
) -> List<Change> {
  claim every row: Int {
    if @lists(row) { (old self).lists(row) }
  }

  // Many rows end up as they began, such as those that water only fell through.
  var kept = 0, count = 0
  for at in 0..@entries.size {
    entry = @entries[at]
    @logged[entry.row >> 6] = 0
    lanes = entry.before.differs_from(water_in(entry.row))
    @entries[kept] = entry
    kept += Int(lanes != 0)
    count += lanes.count_ones()
  }

  var changes = List<Change>()
  changes.reserve_exact(count)
  for entry in @entries[..kept] {
    (first, after) = (layout.first_cell(entry.row), water_in(entry.row))
    visit_bits(entry.before.differs_from(after), lane => changes.push(Change {
      cell: Cell(first.x + lane, first.y, first.z),
      before: entry.before.at(lane),
      after: after.at(lane),
    }))
  }

  layout.recycle(edit @entries)
  changes
}
