// Worlds that are full of wide drains, with devices on their faces and shallow water around them.
part of random_worlds

fn Trial.add_wide_drain(edit self) {
  (cell, rate) = (@place_near_machine(), @rng.below(8))
  device = @world.add_drain(cell, rate, is_wide: true)
  @machines.push(Machine { device, cell, job: :wide_drain, rate })
}

fn Trial.place_near_machine(edit self) -> Cell {
  cell = @rng.choice(@machines)?.cell else @any_cell()
  near = offset(cell, @rng.between(-1, 1), 0, @rng.between(-1, 1))
  if is_in(@model.area, near) { near } else { cell }
}

// A single unit doesn't spread, so a drain only gets it by hearing from the cell that it's in.
fn Trial.edit_near_machine(edit self) {
  (area, side) = (@place_near_machine().area(), Side.all[@rng.below(6)])
  match @rng.below(12) {
    0 => @add_wide_drain()
    1 => @build(area)
    2 => @dig(area)
    3 | 4 => @add_sheet(area, side, is_gate: @rng.below(3) > 0)
    5 => @add_sluice(area, side)
    6 | 7 => @move_a_gate()
    8 => @pour(area, @rng.below(8))
    else => @pour(area, 1)
  }
}

// Adds a wide drain, with a gate or a meter on some of its faces.
fn Trial.add_fenced_drain(edit self) {
  @add_wide_drain()
  area = @machines[@machines.size - 1].cell.area()
  for side in Side.all {
    if @rng.below(4) > 0 { @add_sheet(area, side, is_gate: @rng.below(2) == 0) }
  }
}

pub fn check_wide_drains(seed: Int, caves: [Cave]) {
  var trial = Trial(seed, caves)
  trial.add_fenced_drain()
  for _ in 0..40 {
    for _ in 0..=trial.rng.below(3) {
      if trial.rng.below(4) == 0 { trial.edit_at_random() } else { trial.edit_near_machine() }
    }

    if trial.rng.below(4) == 0 { trial.settle() } else { trial.step() }
  }

  trial.settle()
}

pub fn check_wide_drain_readings(seed: Int, caves: [Cave]) {
  var trial = Trial(seed, caves)
  for _ in 0..6 {
    trial.add_fenced_drain()
    trial.move_a_gate()
    trial.pour(trial.model.area, 1 + trial.rng.below(3))
    for _ in 0..4 { trial.step_and_check_spaces() }
  }
}
