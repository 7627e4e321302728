// Sheets that let water through at a set rate. To the rest of the engine, their faces are shut.
import ./depths { Depth, lane_bit }
import ./exchange { Exchange, Place }
import ./grid { Grid }
import ./layout { Area, Side, Span }
import ./passages { Passages }
import ./pool { Survey }
import ./slots { Handle }
import ./trail { Trail }

pub data Sluice { device: Handle, area: Area, side: Side, rate: Depth, is_one_way: Bool }

pub type Sluices { by_slot: Map<Int, Sluice> = Map() }

pub fn Sluices.new() -> Sluices { Sluices {} }

pub fn Sluices.add(edit self, sluice: Sluice) { @by_slot[sluice.device.slot] = sluice }

pub fn Sluices.set_rate(edit self, device: Handle, rate: Depth) {
  edit sluice = @by_slot.get(device.slot) else panic("the device is a sluice")
  sluice.rate = rate
}

pub fn Sluices.remove(edit self, device: Handle) {
  _ = @by_slot.swap_remove(device.slot) else panic("the device is a sluice")
}

// Gives the sluices their turn, and returns how many took part. The survey and the trail are left
// with their pools.
pub simd fn Sluices.run(edit self, edit grid: Grid, edit survey: Survey, edit trail: Trail) -> Int {
  acting =
    @by_slot.values().filter(sluice => sluice.rate > 0).sorted_by(sluice => sluice.device.number)
  grid.sleepers.sluices.clear()
  if acting.is_empty() { return 0 }
  survey.start_between_passes(edit grid)
  for sluice in acting { sluice.find_pools(grid, edit survey, edit trail) }
  var exchange = Exchange(grid, survey, Passages(grid, survey, acting))
  while exchange.next_move(grid) is some(move) {
    drop_unit(edit grid, move.from, move.to)
    exchange.finish(edit grid, edit trail.routes, move)
  }

  exchange.visit_crossed(device => { grid.sleepers.sluices.add(device) })
  acting.size
}

simd fn Sluice.find_pools(self, grid: Grid, edit survey: Survey, edit trail: Trail) {
  grid.layout.visit_faces(@area, @side, (inner, outer) => {
    for cells in [inner, outer] { survey.add_pools_in(grid, edit trail, cells) }
  })
}

simd fn drop_unit(edit grid: Grid, from: Place, to: Place) {
  _ = grid.scoop(Span { row: from.row, lanes: lane_bit(from.lane) }, 1)
  _ = grid.pour(Span { row: to.row, lanes: lane_bit(to.lane) }, 1)
}
