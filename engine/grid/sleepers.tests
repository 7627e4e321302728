const drain = Handle { number: 1, slot: 0 }
const awaited = [Span { row: 5, lanes: 1 }, Span { row: 5, lanes: 2 }, Span { row: 70, lanes: 1 }]

fn take_turns(edit sleepers: Sleepers) -> List<Handle> {
  var turns = List<Handle>()
  sleepers.start_turns()
  while sleepers.next_turn() is some(device) { turns.push(device) }
  turns
}

test "any of a wide drain's cells gives it one turn, and then none of them lists it" {
  var sleepers = Sleepers(2)
  sleepers.add_wide_drain(drain, copy awaited[..])
  sleepers.wake(Span { row: 70, lanes: 2 })
  expect sleepers.are_all_asleep()

  sleepers.wake(each(awaited[0], awaited[1], awaited[2], Span { row: 5, lanes: 3 }))
  expect take_turns(edit sleepers) == [drain]
  expect not sleepers.has_row(5) and not sleepers.has_row(70)
}

test "a wide drain can be woken without the machines and sluices in its cell" {
  var sleepers = Sleepers(2)
  (pump, sluice) = (Handle { number: 2, slot: 1 }, Handle { number: 3, slot: 2 })
  sleepers.add_wide_drain(drain, copy awaited[..])
  sleepers.add_asleep(pump, awaited[0])
  sleepers.add_asleep(sluice, awaited[0], :sluice)
  sleepers.wake_wide_drains(awaited[0])
  expect take_turns(edit sleepers) == [drain] and sleepers.are_all_asleep()

  sleepers.wake(awaited[0])
  expect take_turns(edit sleepers) == [pump] and sleepers.sluices.has(sluice)
}
