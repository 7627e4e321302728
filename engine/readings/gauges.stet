// Counts the water that passes each device. A device is known here by its slot.
import ../slots { Handle }

// How many units passed a device in the last step, and since it was added.
pub data Flow { last_step: Int = 0, total: Int = 0 }

// `flow.last_step` is about the step `updated`, so an idle gauge needn't be reset at each step.
// `number` is that of its device's handle.
data Gauge { flow: Flow = Flow {}, updated: Int = 0, number: Int = 0 }

pub type Gauges { by_device: List<Gauge> = [], pub readonly step: Int = 0 }

pub fn Gauges.new() -> Gauges { Gauges {} }

pub fn Gauges.start_step(edit self, step: Int) { @step = step }

// Starts a new device's count.
pub fn Gauges.reset(edit self, device: Handle) {
  @by_device.grow_to(device.slot + 1, Gauge {})
  @by_device[device.slot] = Gauge { number: device.number }
}

// An older device has a lower number.
pub fn Gauges.number_of(self, device: Int) -> Int { @by_device[device].number }

pub inline fn Gauges.record(edit self, device: Int, units: Int) {
  edit gauge = @by_device[device]
  if gauge.updated != @step { gauge.flow.last_step = 0 }
  gauge.updated = @step
  gauge.flow.last_step += units
  gauge.flow.total += units
}

// A device's reading, when `step` is the last step that was taken.
pub inline fn Gauges.read(self, device: Int, step: Int) -> Flow {
  gauge = @by_device[device]
  Flow {
    last_step: if gauge.updated == step { gauge.flow.last_step } else { 0 },
    total: gauge.flow.total,
  }
}
