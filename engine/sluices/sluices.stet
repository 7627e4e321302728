// Sheets that let water through at a set rate. To the rest of the engine, their faces are shut.
//
// One that passes nothing goes to sleep. It wakes as a stalled pump does: when a cell at one of its
// faces is disturbed, or a pressure pass finds that cell's pool. The step after a pass also looks
// for what has been disturbed since, so that no sluice waits in that step.
import ../cells/depths { Depth, Depths, full_depth, lane_bit }
import ../cells/layout { Area, Layout, Place, Side, Span }
import ../claims/rules { is_no_higher }
import ../grid/grid { Grid }
import ../pools/survey { Stretch, Survey }
import ../pools/transfer { Transfer }
import ../slots { Handle }
import ./bulk
import ./exchange { Exchange }
import ./footprint { Footprint }
import ./passages { Passages }
import ./ways { Ways }

pub data Sluice { device: Handle, area: Area, side: Side, rate: Depth, is_one_way: Bool }

// Calls `visit` with the cells on both sides of its faces.
inline fn Sluice.visit_cells(self, layout: Layout, visit: fn(Span)) {
  layout.visit_faces(@area, @side, (inner, outer) => {
    visit(inner)
    visit(outer)
  })
}

pub type Sluices { by_slot: Map<Int, Sluice> = Map(), footprint: Footprint = Footprint() }

pub fn Sluices.new() -> Sluices { Sluices {} }

pub fn Sluices.add(edit self, edit grid: Grid, sluice: Sluice) {
  @by_slot[sluice.device.slot] = sluice
  grid.sleepers.wake_sluice(sluice.device)
  sluice.visit_cells(grid.layout, cells => grid.sleepers.list_sluice(sluice.device, cells))
}

pub fn Sluices.set_rate(edit self, edit grid: Grid, device: Handle, rate: Depth) {
  edit sluice = @by_slot.get(device.slot) else panic("the device is a sluice")
  sluice.rate = rate
  grid.sleepers.wake_sluice(device)
}

pub fn Sluices.remove(edit self, edit grid: Grid, device: Handle) {
  sluice = @by_slot.swap_remove(device.slot) else panic("the device is a sluice")
  grid.sleepers.rest_sluice(device)
  sluice.visit_cells(grid.layout, cells => grid.sleepers.unlist_sluice(device, cells.row))
  if @by_slot.is_empty() { @footprint = Footprint() }
}

// Whether no water was made or lost, the highest is no higher, and all that could move is awake.
pub spec fn has_dropped(before: Grid, after: Grid) -> Bool {
  after.total() == before.total()
    and is_no_higher(before.layout, before.water, after.water)
    and after.watch().keeps_up(before.watch())
}

// Gives a turn to the sluices that are awake, and those that pools join to them. Returns how many
// sluices and rows it visited.
pub fn Sluices.run(
  edit self,
  edit grid: Grid,
  edit survey: Survey,
  edit transfer: Transfer,
  follows_pass: Bool,
) -> Int {
  proved require survey.is_clear()

  claim survey.is_clear()
  claim has_dropped(old grid, grid)

  stirred = if follows_pass { @footprint.take_stirred(grid) } else { List<Span>() }
  if stirred.is_empty() and grid.sleepers.awake_sluices.is_empty() { return 0 }
  survey.start_between_passes(edit grid)
  Roll { sluices: acting, fitted, .. } = @find_acting(grid, edit survey, stirred)
  passages = Passages(grid, survey.pools, fitted, acting)

  // A sluice stays awake if water crosses it, or if these moves disturb a cell at one of its faces.
  grid.sleepers.rest_all_sluices()
  crossed = move_water(edit grid, edit survey, edit transfer, passages)
  for device in crossed { grid.sleepers.wake_sluice(device) }
  is_any_asleep = acting.any(sluice => not grid.sleepers.awake_sluices.has(sluice.device))
  if is_any_asleep {
    @footprint.add(grid.layout, survey.seen(), survey.pools.all_openings())
  }

  acting.size + survey.finish(edit grid.gauges)
}

// Moves all that can go through these passages, and returns the sluices that it has crossed.
simd fn move_water(
  edit grid: Grid,
  edit survey: Survey,
  edit transfer: Transfer,
  take passages: Passages,
) -> List<Handle> {
  proved require survey.pools.is_placed(grid.layout)

  claim has_dropped(old grid, grid)

  var ways = Ways(passages, survey.pools.count())
  already_stirred = grid.stirred.size
  others = bulk.run(edit grid, edit survey, edit transfer, edit ways)
  var exchange = Exchange(grid, others, survey.pools.count(), ways)
  while exchange.next_move(grid) is some(move) {
    drop_unit(edit grid, move.from, move.to)
    exchange.finish(edit grid, edit survey.routes, move)
  }

  // The reference has to have the same order, and it moves nothing in bulk.
  grid.sort_stirred_from(already_stirred)
  exchange.crossed()
}

// The sluices that are awake or have a pool at a `stirred` cell, and those joined to them.
simd fn Sluices.find_acting(edit self, grid: Grid, edit survey: Survey, stirred: [Span]) -> Roll {
  claim if (old survey).pools.is_placed(grid.layout) { survey.pools.is_placed(grid.layout) }

  var roll = Roll {}
  for device in grid.sleepers.awake_sluices { @call(edit roll, device.slot) }
  @gather(grid, edit survey, edit roll)

  (pools, awake) = (survey.pools.count(), roll.sluices.size)
  for cells in stirred {
    survey.add_pools_around(grid, cells, stretch => roll.fitted.push(stretch))
  }

  if survey.pools.count() == pools { return roll }
  @gather(grid, edit survey, edit roll)
  @footprint.remove(survey.seen())

  // Where a search starts decides how meters round a flow, and that mustn't depend on the
  // footprint. So it starts again, from the sluices.
  roll.sluices[awake..].sort_by_int(sluice => sluice.device.number)
  survey.start_again()
  roll.fitted.clear()
  find_pools(grid, edit survey, roll.sluices, edit roll.fitted)
  roll
}

// The sluices that take part in a turn.
data Roll {
  sluices: List<Sluice> = [],
  slots: Set<Int> = Set(),

  // Their pools' own cells in rows that have fittings, which is where any other sluices are.
  fitted: List<Stretch> = [],

  // How many of the sluices have had their pools found, and how many of the stretches have
  // been looked through for more.
  searched: Size = 0,
  looked_through: Size = 0,
}

// Puts a device on the roll, if it's a sluice that isn't off.
fn Sluices.call(self, edit roll: Roll, slot: Int) {
  sluice = @by_slot.get(slot) else return
  if sluice.rate > 0 and roll.slots.add(slot) { roll.sluices.push(sluice) }
}

// Finds the pools at the roll's sluices, then the other sluices at those pools, and so on. This
// order numbers the zones, so it has to be the reference's.
simd fn Sluices.gather(self, grid: Grid, edit survey: Survey, edit roll: Roll) {
  claim if (old survey).pools.is_placed(grid.layout) { survey.pools.is_placed(grid.layout) }

  loop {
    for at in roll.looked_through..roll.fitted.size {
      cells = roll.fitted[at].cells
      for fitting in grid.fittings.in_row(cells.row) {
        if (fitting.lanes & cells.lanes) != 0 { @call(edit roll, fitting.device) }
      }
    }

    roll.looked_through = roll.fitted.size
    if roll.searched == roll.sluices.size { return }
    roll.sluices[roll.searched..].sort_by_int(sluice => sluice.device.number)
    find_pools(grid, edit survey, roll.sluices[roll.searched..], edit roll.fitted)
    roll.searched = roll.sluices.size
  }
}

simd fn find_pools(grid: Grid, edit survey: Survey, sluices: [Sluice], edit fitted: List<Stretch>) {
  claim if (old survey).pools.is_placed(grid.layout) { survey.pools.is_placed(grid.layout) }

  for sluice in sluices {
    sluice.visit_cells(grid.layout, cells => {
      survey.add_pools_in(grid, cells, stretch => fitted.push(stretch))
    })
  }
}

inline fn depth_at(grid: Grid, place: Place) -> Depth { grid.water_in(place.row).at(place.lane) }

inline fn level_at(grid: Grid, place: Place) -> Int {
  grid.layout.y_of(place.row) * full_depth + depth_at(grid, place)
}

// The choice of the two cells isn't proved, so it's checked for each unit.
simd fn drop_unit(edit grid: Grid, from: Place, to: Place) {
  require depth_at(grid, from) > 0, depth_at(grid, to) < full_depth
  require to.is_among(grid.hollow_in(to.row))
  require level_at(grid, from) - level_at(grid, to) >= 2

  claim has_dropped(old grid, grid)

  unit = Depths { ones: lane_bit(to.lane) }
  proof rules.row_fills(grid.layout, grid.water, to.row, grid.water[to.row].plus(unit), from.row)
  taken = grid.add_water(to.row, unit)
  given = grid.scoop(from.span(), 1)
  if taken != given { panic("an opening takes what a surface gives") }
}
