import ../cells/depths { lane_bit, visit_bits }
import ../cells/layout { Cell }

test "cells come out by their order, and then by lot" (rows: [(Bool, u64); 5], step: Size) {
  var queue = Queue(), left = rows.map(row => row.1), expected = List<(Int, Rank)>()
  for z, (is_late, lanes) in rows {
    visit_bits(lanes, x => expected.push((Int(is_late), Rank(step, Cell(x, 0, z)))))
    lots = RowLots(step, Cell(0, 0, z))
    if Ticket.of(z, Int(is_late), lots, lanes) is some(ticket) { queue.add(ticket) }
  }

  var found = List<(Int, Rank)>()
  while queue.first(stale => renew(stale, step, left)) is some(ticket) {
    found.push((ticket.order, Rank(step, Cell(ticket.lane, 0, ticket.item))))
    left[ticket.item] &= ~lane_bit(ticket.lane)
  }

  expect found == expected.sorted()
}

fn renew(ticket: Ticket, step: Int, left: [u64]) -> Ticket? {
  Ticket.of(ticket.item, ticket.order, RowLots(step, Cell(0, 0, ticket.item)), left[ticket.item])
}
