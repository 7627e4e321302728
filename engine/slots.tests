test "a handle doesn't find the item that has taken its slot" {
  var slots = Slots<Int>.new()
  first = slots.add(1)
  expect slots.remove(first) == 1 and slots.remove(first) is none

  second = slots.add(2)
  expect second.slot == first.slot and second.number > first.number
  expect slots.get(first) is none and slots.get(second) == 2
}
