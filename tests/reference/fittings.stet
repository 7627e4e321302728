// Which faces between cells have a device on them.
import blockwater { Side }
import ./layout { Faces }

// The part of a device that's on one side of one row's cells. Each face is listed from both of its
// cells. `sign` is 1 if water that leaves through it goes the way that the device points, or
// else -1.
pub data Fitting { device: Int, side: Side, lanes: u64, sign: Int, is_shut: Bool }

pub type Fittings { by_row: Map<Int, List<Fitting>> = Map() }

pub fn Fittings.new() -> Fittings { Fittings {} }

pub fn Fittings.in_row(self, row: Int) -> [Fitting] {
  if @by_row.get(row) is some(fittings) { fittings[..] } else { [] }
}

// The lanes of a row that have a device on this side.
pub fn Fittings.taken(self, row: Int, side: Side) -> u64 {
  var lanes: u64 = 0
  for fitting in @in_row(row) {
    if fitting.side == side { lanes |= fitting.lanes }
  }

  lanes
}

// The faces of a row that no device has shut.
pub fn Fittings.unshut(self, row: Int) -> Faces {
  var faces = Faces.all()
  for fitting in @in_row(row) {
    if fitting.is_shut { faces.remove(fitting.side, fitting.lanes) }
  }

  faces
}

// Adds a fitting, in place of any that its device had on that side of the row.
pub fn Fittings.put(edit self, row: Int, fitting: Fitting) {
  edit fittings = @by_row.get_or_insert(row, [])
  fittings.retain(other => other.device != fitting.device or other.side != fitting.side)
  fittings.push(fitting)
}

pub fn Fittings.remove(edit self, row: Int, device: Int) {
  edit fittings = @by_row.get(row) else return
  fittings.retain(fitting => fitting.device != device)
  if fittings.is_empty() { _ = @by_row.swap_remove(row) }
}
