// A priority queue of cells that can lose their place without telling it.
import ../cells/depths { Lane }
import ../cells/lots { Rank, RowLots }

// Stands for the best cell of an `item`, which is some cells of one row that the caller has
// numbered. The least `order` goes first, and lots settle a tie.
pub data Ticket { order: Int, rank: Rank, item: Int, lane: Lane }

pub Ticket is Ordered

// A ticket for the winner among some lanes, unless there are none.
pub inline fn Ticket.of(item: Int, order: Int, lots: RowLots, lanes: u64) -> Ticket? {
  if lanes == 0 { return none }
  lane = lots.winner(lanes)
  Ticket { order, rank: lots.rank(lane), item, lane }
}

pub type Queue { tickets: Heap<Ticket> = Heap() }

pub fn Queue.new() -> Queue { Queue {} }

pub inline fn Queue.add(edit self, ticket: Ticket) { @tickets.push(ticket, is_before) }

// The first ticket that's still true. `renew` gives what a ticket has become, or none to drop it.
// It's only asked about those at the front, so whatever gains a better place has to be added again.
pub inline fn Queue.first(edit self, renew: fn(Ticket) -> Ticket?) -> Ticket? {
  loop {
    ticket = copy try @tickets.peek()
    if renew(ticket) is some(renewed) {
      if renewed == ticket { return ticket }
      @tickets.replace_first(renewed, is_before)
    } else {
      @tickets.pop(is_before)
    }
  }
}

// Its tickets, true or not.
pub inline fn Queue.unordered(self) -> [Ticket] { @tickets.unordered() }

// Empties the queue, and returns its tickets in no special order.
pub fn Queue.take_all(edit self) -> List<Ticket> { replace(edit @tickets, Heap()).into_list() }

inline fn is_before(a: Ticket, b: Ticket) -> Bool { a < b }
