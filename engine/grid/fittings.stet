// Which faces between cells have a device on them.
import ../cells/layout { Faces, Side }
import ../cells/row_map { RowMap }

// The part of a device that's on one side of one row's cells. Each face is listed from both of its
// cells. `sign` is 1 if water that leaves through it goes the way that the device points, or
// else -1.
pub data Fitting { device: Int, side: Side, lanes: u64, sign: Int, is_shut: Bool }

// A row's fittings, and the faces that they cover and shut.
data Fitted { shut: Faces = Faces {}, taken: Faces = Faces {}, fittings: List<Fitting> = [] }

pub type Fittings { by_row: RowMap<Fitted> }

pub fn Fittings.new(tile_count: Size) -> Fittings { Fittings { by_row: RowMap.new(tile_count) } }

pub inline fn Fittings.has_row(self, row: Int) -> Bool {
  claim result or @shut_faces(row) == Faces {}

  @by_row.has(row)
}

pub inline fn Fittings.rows_in(self, tile: Int) -> u64 { @by_row.rows_in(tile) }

pub inline fn Fittings.in_row(self, row: Int) -> [Fitting] {
  if @has_row(row) { @by_row.at(row).fittings[..] } else { [] }
}

// The faces of a row that have a device on them.
pub inline fn Fittings.taken(self, row: Int) -> Faces {
  if @has_row(row) { @by_row.at(row).taken } else { Faces {} }
}

// The lanes of a row that have a meter or an open gate on any face.
pub inline fn Fittings.metered(self, row: Int) -> u64 {
  if @has_row(row) { @taken(row).without(@shut(row)).any() } else { 0 }
}

pub spec fn Fittings.shut_faces(self, row: Int) -> Faces {
  opaque
  if @by_row.find(row) is some(fitted) { fitted.shut } else { Faces {} }
}

pub inline fn Fittings.shut(self, row: Int) -> Faces {
  claim result == @shut_faces(row)

  if @has_row(row) { @by_row.at(row).shut } else { Faces {} }
}

// Adds a fitting, in place of any that its device had on that side of the row.
pub fn Fittings.put(edit self, row: Int, fitting: Fitting) {
  claim every other: Int {
    other == row or @shut_faces(other) == (old self).shut_faces(other)
  } by {
    @by_row.rows_are_apart(row, other)
  }

  @by_row.add_if_new(row, Fitted {})
  edit fitted = @by_row.at(row)
  fitted.fittings.retain(other => other.device != fitting.device or other.side != fitting.side)
  fitted.fittings.reserve_exact(1)
  fitted.fittings.push(fitting)
  fitted.sum_up()
}

pub fn Fittings.remove(edit self, row: Int, device: Int) {
  claim every other: Int {
    other == row or @shut_faces(other) == (old self).shut_faces(other)
  }

  if not @has_row(row) { return }
  edit fitted = @by_row.at(row)
  fitted.fittings.retain(fitting => fitting.device != device)
  fitted.sum_up()
  is_bare = fitted.fittings.is_empty()
  prove every other: Int {
    other == row or identical(@by_row.find(other), (old @by_row).find(other))
  } by {
    @by_row.rows_are_apart(row, other)
  }

  if is_bare { @by_row.remove(row) }
}

fn Fitted.sum_up(edit self) {
  (@shut, @taken) = (Faces {}, Faces {})
  for fitting in @fittings {
    @taken.add(fitting.side, fitting.lanes)
    if fitting.is_shut { @shut.add(fitting.side, fitting.lanes) }
  }
}
