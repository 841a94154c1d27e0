// A priority queue of tickets that can be given a different budget at each pop. frontier.stet says
// how a node passes through it.

import ./budget { is_within }
import ./rack { Rack }
import ./ticket { Ticket, goes_before, is_no_later }

pub type Queue {
  heap: Heap<Ticket>,
  // The tickets that were over the budget when their turn came. A pop brings back at most one. If a
  // higher budget brought back them all, one that went up and down would move them all each time.
  rack: Rack,
}
  claim is_heap(@heap.items(), goes_before)

pub fn Queue.new() -> Queue {
  claim every ticket: Ticket { not result.has(ticket) }

  Queue { heap: Heap(), rack: Rack.new() }
}

pub fn Queue.push(edit self, ticket: Ticket) {
  claim every other: Ticket { @has(other) == ((old self).has(other) or other == ticket) }

  @heap.push(ticket, goes_before)
}

// Removes the first ticket that's within the budget, and returns it.
pub fn Queue.pop(edit self, budget: Size?) -> Ticket? {
  claim terminates
  claim @size() == (old self).size() - if result is none { 0 } else { 1 }
  claim every ticket: Ticket {
    if @has(ticket) { (old self).has(ticket) }
  }

  claim every ticket: Ticket {
    if (old self).has(ticket) { @has(ticket) or ticket == result }
  }

  claim if result is some(first) { (old self).has(first) and is_within(first.cost(), budget) }
  claim every ticket: Ticket {
    if (old self).has(ticket) and is_within(ticket.cost(), budget) { is_no_later(result, ticket) }
  }

  recalled = @rack.take_first(budget)
  if recalled is some(ticket) { @heap.push(ticket, goes_before) }
  while @heap.pop(goes_before) is some(ticket) {
    decreases @heap.size
    invariant @size() == (old self).size()
    invariant every other: Ticket { @has(other) == (old self).has(other) }

    // Whatever is on the rack and within the budget has one in the heap that's no later.
    invariant every racked: Ticket {
      if @rack.has(racked) and is_within(racked.cost(), budget) {
        recalled is some(first) and @heap.items().has(first) and is_no_later(first, racked)
      }
    }

    if is_within(ticket.cost(), budget) { return ticket }
    @rack.add(ticket)
  }

  none
}

// The claims are written in terms of these definitions, which are never compiled.

pub spec fn Queue.has(self, ticket: Ticket) -> Bool {
  @heap.items().has(ticket) or @rack.has(ticket)
}

pub spec fn Queue.size(self) -> Int { @heap.size + @rack.size() }
