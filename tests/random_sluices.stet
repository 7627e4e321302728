// The sluices of a trial, and worlds that are full of them.
part of random_worlds

// It `is_idle` if it passed nothing in the last step, and its rate hasn't been set since.
data Sluice { device: Device, plain: PlainSluice, is_idle: Bool = false }

// Adds a sluice, unless it would stick out of the cave or a face is taken.
fn Trial.add_sluice(edit self, area: Area, side: Side) {
  (faces, rate, is_one_way) = (faces_of(area, side), @rng.below(8), @rng.below(4) == 0)
  if faces.any(face => not is_in(@model.area, face.1) or @is_taken(face)) { return }
  device = @world.add_sluice(area, side, rate, is_one_way)
  number = (@sluices.last()?.plain.number else 0) + 1
  @sluices.push(Sluice { device, plain: PlainSluice { number, faces, rate, is_one_way } })
  @sheets.push(Sheet { device, is_gate: false, faces })
  @shut_faces(faces, true)
}

// Cuts the cave in two, since a sluice that has a way round it does little. The cut is one sluice,
// or else it has a sluice or a gate on each face.
fn Trial.add_dam(edit self) {
  (side, cell) = (Side.all[@rng.below(6)], @any_cell())
  corners = [@model.area.low, @model.area.high].map(corner => match side {
    :east | :west => Cell { ..corner, x: cell.x }
    :up | :down => Cell { ..corner, y: cell.y }
    :south | :north => Cell { ..corner, z: cell.z }
  })

  cut = Area(corners[0], corners[1])
  var cells = cells_of(cut)
  if cells.size > 30 or @rng.below(2) == 0 { return @add_sluice(cut, side) }
  @rng.shuffle(edit cells)
  for part in cells {
    if @rng.below(3) == 0 {
      @add_sheet(part.area(), side, is_gate: true)
    } else {
      @add_sluice(part.area(), side)
    }
  }
}

fn Trial.edit_sluices(edit self) {
  match @rng.below(4) {
    0 => @add_dam()
    1 => @add_sluice(@small_area(), Side.all[@rng.below(6)])
    else => if not @sluices.is_empty() {
      edit sluice = @sluices[@rng.below(@sluices.size)]
      (sluice.plain.rate, sluice.is_idle) = (@rng.below(8), false)
      @world.set_rate(sluice.device, sluice.plain.rate)
    }
  }
}

// Gives the sluices their turn in the model, apart from those that the package has let wait.
fn Trial.run_sluices(edit self) {
  if not @sluices.is_empty() and not @open_sheets().is_empty() {
    before = copy @model
    for pool in before.pools() { @note_in_the_way(before, pool) }
  }

  readings = @model.run_sluices(@acting_sluices())
  if not readings.is_empty() { @has_jumped = true }
  for edit sluice in @sluices {
    reading = readings.get(sluice.plain.number)
    check(
      @world.flow(sluice.device).last_step == (reading else 0),
      "a sluice reads what crossed it",
    )
    sluice.is_idle = reading is none
  }
}

fn Trial.acting_sluices(self) -> List<PlainSluice> {
  open = @sluices.map(sluice => sluice.plain).filter(sluice => sluice.rate > 0)
  if (@model.steps - 1) % @period == 0 { return open }
  silent = @sluices
    .filter(sluice => sluice.is_idle and @world.flow(sluice.device).last_step == 0)
    .map(sluice => sluice.plain.number)
  var acting = List<PlainSluice>(), unsure = List<List<PlainSluice>>()
  for group in @model.joined(open) {
    if not group.all(sluice => silent.has(sluice.number)) {
      acting.extend(group)
    } else if moves_water(copy @model, group) {
      unsure.push(group)
    }
  }

  if unsure.is_empty() { return acting }

  // A sluice also reads 0 if as much has crossed it each way, so only the depths and the other
  // readings say if it waited.
  var guesses: List<List<PlainSluice>> = [acting]
  for group in unsure { guesses += guesses.map(guess => guess + group) }
  guesses.first_where(guess => @explains_step(guess)) else acting
}

fn moves_water(take model: Model, sluices: [PlainSluice]) -> Bool {
  not model.run_sluices(sluices).is_empty()
}

fn Trial.explains_step(self, acting: [PlainSluice]) -> Bool {
  var model = copy @model
  has_passed = not model.run_sluices(acting).is_empty()
  model.flow()
  has_pressure = model.steps % @period == 0
  if has_pressure { model.press(model.pools()) }
  model.depths == @depths() and @has_readings_of(model, @has_jumped or has_passed or has_pressure)
}

fn Trial.check_sluices_are_still(self) {
  check(
    not moves_water(@model, @sluices.map(sluice => sluice.plain)),
    "a world isn't settled while a sluice could pass water",
  )
}

pub fn check_sluices(seed: Int, caves: [Cave], edits: Int) {
  var trial = Trial(seed, caves)
  for _ in 0..=trial.rng.below(4) { trial.add_dam() }
  for _ in 0..edits {
    if trial.rng.below(4) == 0 { trial.edit_sluices() } else { trial.edit_at_random() }
    if trial.rng.below(4) == 0 { trial.settle() } else { trial.step() }
  }

  trial.settle()
}

// Every device here has one face, so that its reading says which space it fed.
pub fn check_sluice_readings(seed: Int, caves: [Cave]) {
  var trial = Trial(seed, caves)
  for _ in 0..8 {
    for _ in 0..6 {
      (area, side) = (trial.any_cell().area(), Side.all[trial.rng.below(6)])
      if trial.rng.below(2) == 0 {
        trial.add_sluice(area, side)
      } else {
        trial.add_sheet(area, side, is_gate: false)
      }
    }

    for _ in 0..2 { trial.pour(trial.small_area(), 7) }
    trial.scoop(trial.small_area(), 7)
    for _ in 0..5 { trial.step_and_check_spaces() }
  }
}
