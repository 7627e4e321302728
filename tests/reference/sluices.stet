// Sheets that let water through at a set rate. Every one of them acts in the step after a pressure
// pass, so nothing is remembered about their pools.
import blockwater { Area, Side }
import /engine/cells/depths { Depth }
import ./exchange { Exchange }
import ./grid { Grid }
import ./layout { Span }
import ./pool { Survey }

pub data Sluice { area: Area, side: Side, rate: Depth, is_one_way: Bool }

// The cells on both sides of its faces.
fn Sluice.spans(self, grid: Grid) -> List<Span> {
  var spans = List<Span>()
  outer = grid.layout.spans(@area.beyond(@side)).list()
  for at, inner in grid.layout.spans(@area.edge(@side)).list() { spans.extend([inner, outer[at]]) }
  spans
}

pub type Sluices { by_device: Map<Int, Sluice> = Map() }

pub fn Sluices.new() -> Sluices { Sluices {} }

pub fn Sluices.add(edit self, edit grid: Grid, device: Int, sluice: Sluice) {
  @by_device[device] = sluice
  grid.sleepers.sluices.add(device)
  for span in sluice.spans(grid) { grid.put_to_sleep(device, span, :sluice) }
}

pub fn Sluices.set_rate(edit self, edit grid: Grid, device: Int, rate: Depth) {
  @by_device[device].rate = rate
  grid.sleepers.sluices.add(device)
}

pub fn Sluices.remove(edit self, edit grid: Grid, device: Int) {
  _ = @by_device.swap_remove(device)
  grid.sleepers.remove_sluice(device)
}

pub fn Sluices.run(self, edit grid: Grid, edit survey: Survey, follows_pass: Bool) {
  var acting = List<Int>(), next = replace(edit grid.sleepers.sluices, Set()).keys()
  while @add_acting(grid, edit survey, edit acting, next) {
    next = survey.fitted.flat_map(((_, patch)) => {
      grid.fittings.in_row(patch.row)
        .filter(fitting => (fitting.lanes & patch.lanes) != 0)
        .map(fitting => fitting.device)
    })
  }

  if follows_pass {
    _ = @add_acting(grid, edit survey, edit acting, @by_device.keys())
  }

  var exchange = Exchange(grid, survey, acting.map(device => (device, @by_device[device])))
  already_stirred = grid.stirred.size
  while exchange.move_a_unit(edit grid, edit survey.routes) {}
  grid.sort_stirred_from(already_stirred)
  survey.routes.report(edit grid.gauges)
  _ = survey.clear()
}

// Finds the pools at those of some devices that are sluices, and aren't off or acting already.
// Returns whether there were any.
fn Sluices.add_acting(
  self,
  grid: Grid,
  edit survey: Survey,
  edit acting: List<Int>,
  devices: [Int],
) -> Bool {
  before = acting.size
  for device in devices.sorted() {
    sluice = @by_device.get(device) else continue
    if sluice.rate == 0 or acting.has(device) { continue }
    acting.push(device)
    for span in sluice.spans(grid) { survey.add_pools_in(grid, span) }
  }

  acting.size > before
}
