// Pushes a pump's water on through the pool at its outlet, once that cell is full.
import ../cells/layout { Layout, Place }
import ../grid/grid { Grid }
import ../pools/transfer { Transfer }
import ../readings/routes { Routes }
import ./room_search { RoomSearch }

pub type Pumps { search: RoomSearch, routes: Routes = Routes() }

pub fn Pumps.new(layout: Layout) -> Pumps { Pumps { search: RoomSearch(layout) } }

// How much water a push delivered, and how many rows it searched.
pub data Push { units: Int, work: Int }

// Forces up to `units` of new water into the pool of a full cell. It comes out at the nearest
// openings, however high they are.
pub simd fn Pumps.push(
  edit self,
  edit grid: Grid,
  edit transfer: Transfer,
  pump: Int,
  outlet: Place,
  units: Int,
) -> Push {
  claim grid.total() == (old grid).total() + result.units
  claim grid.watch().keeps_up((old grid).watch())

  work = @search.run(edit grid, edit @routes, pump, outlet, units)
  var delivered = 0
  for openings in [@search.nearer_openings(), @search.openings()] {
    delivered += transfer.fill(edit grid, edit @routes, openings, units - delivered)
  }

  // It all came from the outlet, whose zone is the first.
  if delivered > 0 { @routes.add_gain(0, -delivered) }
  @routes.report(edit grid.gauges)
  Push { units: delivered, work }
}

pub fn Pumps.forget(edit self, pump: Int) { @search.forget(pump) }
