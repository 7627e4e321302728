// A table whose items are found without hashing. A slot is reused once its item has been removed.

// Refers to one item. Numbers are never reused, and an older item has a lower one.
pub data Handle { number: Int, slot: Int }

data Slot<Item: Owned> { number: Int, item: Item? }

pub type Slots<Item: Owned> { slots: List<Slot<Item>>, free: List<Int>, next_number: Int }

pub fn Slots.new() -> Slots<Item> { Slots { slots: [], free: [], next_number: 0 } }

pub fn Slots.add(edit self, take item: Item) -> Handle {
  handle = Handle { number: @next_number, slot: @free.pop() else @slots.size }
  @next_number += 1
  slot = Slot { number: handle.number, item }
  if handle.slot < @slots.size { @slots[handle.slot] = slot } else { @slots.push(slot) }
  handle
}

pub inline fn Slots.has(self, handle: Handle) -> Bool {
  @slots.get(handle.slot) is some(slot) and slot.number == handle.number and slot.item is not none
}

pub inline fn Slots.get(self, handle: Handle) -> read Item? {
  if @has(handle) and @slots[handle.slot].item is some(item) { item } else { none }
}

pub fn Slots.remove(edit self, handle: Handle) -> Item? {
  if not @has(handle) { return none }
  @free.push(handle.slot)
  @slots[handle.slot].item.take()
}
