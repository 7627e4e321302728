// Sheets that let water through at a set rate. To the rest of the engine, their faces are shut.
import ./depths { Depth }
import ./layout { Area, Side }
import ./slots { Handle }

pub data Sluice { device: Handle, area: Area, side: Side, rate: Depth, is_one_way: Bool }

pub type Sluices { by_slot: Map<Int, Sluice> = Map() }

pub fn Sluices.new() -> Sluices { Sluices {} }

pub fn Sluices.add(edit self, sluice: Sluice) { @by_slot[sluice.device.slot] = sluice }

pub fn Sluices.set_rate(edit self, device: Handle, rate: Depth) {
  edit sluice = @by_slot.get(device.slot) else panic("the device is a sluice")
  sluice.rate = rate
}

pub fn Sluices.remove(edit self, device: Handle) {
  _ = @by_slot.swap_remove(device.slot) else panic("the device is a sluice")
}
