// A priority queue of tickets that can be given a different budget at each pop.

import ./rack { Rack }
import ./ticket { Ticket, goes_before, is_within }

pub type Queue {
  heap: Heap<Ticket>,
  // The tickets that were over the budget when their turn came. A pop brings back at most one. If a
  // higher budget brought back them all, one that went up and down would move them all each time.
  rack: Rack,
}

pub fn Queue.new() -> Queue { Queue { heap: Heap(), rack: Rack.new() } }

pub fn Queue.push(edit self, ticket: Ticket) { @heap.push(ticket, goes_before) }

// Removes the first ticket that's within the budget, and returns it.
pub fn Queue.pop(edit self, budget: Size?) -> Ticket? {
  if @rack.take_first(budget) is some(ticket) { @heap.push(ticket, goes_before) }
  while @heap.pop(goes_before) is some(ticket) {
    if is_within(ticket.cost(), budget) { return ticket }
    @rack.add(ticket)
  }

  none
}
