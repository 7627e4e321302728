// Counts the water that passes each device.
import blockwater { Flow }

// `flow.last_step` is about the step `updated`, so an idle gauge needn't be reset at each step.
data Gauge { flow: Flow = Flow {}, updated: Int = 0 }

pub type Gauges { by_device: Map<Int, Gauge> = Map(), pub readonly step: Int = 0 }

pub fn Gauges.new() -> Gauges { Gauges {} }

pub fn Gauges.start_step(edit self, step: Int) { @step = step }

pub fn Gauges.record(edit self, device: Int, units: Int) {
  edit gauge = @by_device.get_or_insert(device, Gauge {})
  if gauge.updated != @step { gauge.flow.last_step = 0 }
  gauge.updated = @step
  gauge.flow.last_step += units
  gauge.flow.total += units
}

// A device's reading, when `step` is the last step that was taken.
pub fn Gauges.read(self, device: Int, step: Int) -> Flow {
  gauge = @by_device.get(device) else return Flow {}
  if gauge.updated == step { gauge.flow } else { Flow { total: gauge.flow.total } }
}

pub fn Gauges.remove(edit self, device: Int) { _ = @by_device.swap_remove(device) }
