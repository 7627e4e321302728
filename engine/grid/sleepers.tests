import ../cells/depths { lane_bit }

const drain = Handle { number: 1, slot: 0 }
const awaited = [Place { row: 5, lane: 0 }, Place { row: 5, lane: 1 }, Place { row: 70, lane: 0 }]
const drains_wait = Wait { cell: awaited[0], others: copy awaited[1..], minds_faces: true }

fn take_turns(edit sleepers: Sleepers) -> List<Handle> {
  var turns = List<Handle>()
  sleepers.turns.start_step()
  while sleepers.turns.next() is some(device) { turns.push(device) }
  turns
}

test "any of a machine's cells gives it one turn, and then none of them lists it" {
  var sleepers = Sleepers(2)
  sleepers.rest_machine(drain, drains_wait)
  sleepers.wake(Span { row: 70, lanes: 2 })
  expect sleepers.are_all_asleep()

  sleepers.wake(each(awaited[0].span(), awaited[1].span(), awaited[2].span(), Span {
    row: 5,
    lanes: 3,
  }))

  expect take_turns(edit sleepers) == [drain]
  expect sleepers.rows_in(0) == 0 and sleepers.rows_in(1) == 0
}

test "a face that's no longer shut only wakes the machines that mind faces" {
  var sleepers = Sleepers(2)
  (pump, sluice) = (Handle { number: 2, slot: 1 }, Handle { number: 3, slot: 2 })
  sleepers.rest_machine(drain, drains_wait)
  sleepers.rest_machine(pump, Wait { cell: awaited[0] })
  sleepers.list_sluice(sluice, awaited[0].span())
  sleepers.note_unshut(awaited[0].span())
  expect take_turns(edit sleepers) == [drain] and sleepers.are_all_asleep()

  sleepers.wake(awaited[0].span())
  expect take_turns(edit sleepers) == [pump] and sleepers.awake_sluices.has(sluice)

  // The sluice is still listed.
  expect sleepers.rows_in(0) == lane_bit(5)
}
