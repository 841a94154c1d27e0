// Holds tickets, and finds the first one that's within any budget without going over the others.
// A Queue keeps the tickets here that a lower budget has made it pass over.
//
// It's a priority search tree. Each shelf is for a range of costs, which the two shelves below it
// share out, and holds a ticket that goes before all of theirs. Each call follows one path down, so
// it takes time in proportion to the logarithms of the costs and of the number of tickets. They use
// loops, since a recursive call can't be proved not to overflow the stack.

import ./budget { is_within }
import ./cost { Total }
import ./ticket { Ticket, goes_before, is_no_later }

type Shelf {
  low: Total,
  high: Total,
  // The shelves below an empty one are empty too.
  ticket: Ticket? = none,
  // The position of the cheaper shelf below this one. The dearer one comes next.
  below: Size? = none,
  // Tickets that would fit on both of those go to each in turn, so that equal costs make no chain.
  is_dearers_turn: Bool = false,
  // The shelf that this one is below. Only proofs see it.
  above: ProofOnly<Size>,
} where 0 <= low <= high

pub type Rack { shelves: List<Shelf> }
  claim @shelves.size > 0 and @shelves[0].low == 0 and @shelves[0].high == i128.max_value()
  claim every shelf in @shelves {
    if shelf.ticket is some(ticket) { shelf.fits(ticket.cost()) }
  }

  claim every at, shelf in @shelves {
    if shelf.below is some(cheaper) {
      at < cheaper < @shelves.size - 1
        and @shelves[cheaper].above == at
        and @shelves[cheaper + 1].above == at
        and @shelves[cheaper].shares_out(@shelves[cheaper + 1], shelf)
    }
  }

  claim every at in 1..@shelves.size {
    above = @shelves[at].above
    above < at
      and @shelves[above].below is some(cheaper)
      and cheaper <= at <= cheaper + 1
      and is_no_later(@shelves[above].ticket, @shelves[at].ticket)
  }

pub fn Rack.new() -> Rack {
  claim every ticket: Ticket { not result.has(ticket) }

  Rack { shelves: [Shelf { low: 0, high: i128.max_value(), above: proof_only(0) }] }
}

pub fn Rack.add(edit self, ticket: Ticket) {
  claim terminates
  claim @size() == (old self).size() + 1
  claim every other: Ticket { @has(other) == ((old self).has(other) or other == ticket) }

  spec size_before = @shelves.size
  var at: Size = 0, carried = ticket
  while @shelves[at].ticket is some(held) {
    decreases max(size_before - at, 0)
    invariant at < @shelves.size and @shelves[at].fits(carried.cost())
    invariant at == 0 or is_no_later(@shelves[@shelves[at].above].ticket, carried)
    invariant every added in size_before..@shelves.size { @shelves[added].ticket is none }
    invariant @shelves.size >= size_before and @size() == (old self).size()
    invariant every other: Ticket {
      (@has(other) or other == carried) == ((old self).has(other) or other == ticket)
    }

    if goes_before(carried, held) {
      @shelves[at].ticket = carried
      carried = held
    }

    at = @shelf_below(at, carried.cost())
  }

  @shelves[at].ticket = carried
}

// Chooses the shelf below this one for a ticket of this cost, and puts up the pair if it's missing.
fn Rack.shelf_below(edit self, at: Size, cost: Total) -> Size {
  require at < @shelves.size

  claim @has_same_tickets(old self) and at < result < @shelves.size and @shelves[result].above == at
  claim if (old @shelves)[at].fits(cost) { @shelves[result].fits(cost) }

  cheaper = @shelves[at].below else @divide(at)
  if cost > @shelves[cheaper].high { return cheaper + 1 }
  if cost < @shelves[cheaper + 1].low { return cheaper }

  edit shelf = @shelves[at]
  shelf.is_dearers_turn = not shelf.is_dearers_turn
  if shelf.is_dearers_turn { cheaper } else { cheaper + 1 }
}

// Puts up two shelves below this one, and returns the cheaper.
fn Rack.divide(edit self, at: Size) -> Size {
  require at < @shelves.size, @shelves[at].below is none

  claim @has_same_tickets(old self) and @shelves[at].below == result
  claim @shelves[at].low == (old @shelves)[at].low and @shelves[at].high == (old @shelves)[at].high

  (low, high) = (@shelves[at].low, @shelves[at].high)

  // Halving the widest ranges would put small costs a hundred shelves down.
  middle = low + min(low, (high - low) / 2)
  cheaper = @shelves.size
  @shelves.push(Shelf { low, high: middle, above: proof_only(at) })
  @shelves.push(Shelf {
    low: if middle < high { middle + 1 } else { high },
    high,
    above: proof_only(at),
  })

  @shelves[at].below = cheaper
  cheaper
}

// Removes the first ticket that's within the budget, and returns it.
pub fn Rack.take_first(edit self, budget: Size?) -> Ticket? {
  claim terminates
  claim @size() == (old self).size() - if result is none { 0 } else { 1 }
  claim every ticket: Ticket {
    if @has(ticket) { (old self).has(ticket) }
  }

  claim every ticket: Ticket {
    if (old self).has(ticket) { @has(ticket) or ticket == result }
  }

  claim if result is some(first) { (old self).has(first) and is_within(first.cost(), budget) }
  claim every ticket: Ticket {
    if (old self).has(ticket) and is_within(ticket.cost(), budget) { is_no_later(result, ticket) }
  }

  var at = try @find_first(budget)
  taken = @shelves[at].ticket
  while @shelves[at].below is some(cheaper) {
    decreases @shelves.size - at
    invariant at < @shelves.size and @shelves[at].ticket is not none

    invariant every ticket: Ticket {
      if (old self).has(ticket) and ticket != taken {
        any other, shelf in @shelves { other != at and shelf.ticket == ticket }
      }
    }

    next = @first_of(cheaper, cheaper + 1) else break
    @shelves[at].ticket = @shelves[next].ticket
    at = next
  }

  @shelves[at].ticket = none
  taken
}

// Returns the shelf of the first ticket that's within the budget.
fn Rack.find_first(self, budget: Size?) -> Size? {
  claim terminates
  claim @is_candidate(result, budget)
  claim every shelf in @shelves {
    if shelf.is_affordable(budget) { is_no_later(@ticket_on(result), shelf.ticket) }
  }

  prove every lower in 0..@shelves.size { @is_under(lower, 0) }
  var at: Size = 0, best: Size? = none
  while @shelves[at].ticket is some(ticket) {
    decreases @shelves.size - at
    invariant every other, shelf in @shelves {
      if shelf.is_affordable(budget) and not @is_under(other, at) {
        is_no_later(@ticket_on(best), shelf.ticket)
      }
    }

    if is_within(ticket.cost(), budget) { return @first_of(best, at) }
    cheaper = @shelves[at].below else break
    if is_within(@shelves[cheaper + 1].low, budget) {
      // All of the cheaper shelf's range is within the budget, so nothing below it can beat it.
      best = @first_of(best, cheaper)
      at = cheaper + 1
    } else {
      at = cheaper
    }
  }

  best
}

// Returns whichever shelf's ticket goes first, or none if neither has one.
fn Rack.first_of(self, one: Size?, other: Size) -> Size? {
  if one is some(at) and @shelves[at].ticket is some(ticket) {
    if @shelves[other].ticket is some(rival) and goes_before(rival, ticket) { other } else { at }
  } else if @shelves[other].ticket is not none {
    other
  } else {
    none
  }
}

// The claims are written in terms of these definitions, which are never compiled.

pub spec fn Rack.has(self, ticket: Ticket) -> Bool {
  any shelf in @shelves { shelf.ticket == ticket }
}

pub spec fn Rack.size(self) -> Int { @shelves.count(shelf => shelf.ticket is not none) }

spec fn Rack.ticket_on(self, at: Size?) -> Ticket? { @shelves.get(try at)?.ticket }

spec fn Rack.is_candidate(self, at: Size?, budget: Size?) -> Bool {
  if at is some(known) {
    known < @shelves.size and @shelves[known].is_affordable(budget)
  } else {
    true
  }
}

// Whether all that has happened since is that empty shelves were put up.
spec fn Rack.has_same_tickets(self, earlier: Rack) -> Bool {
  @shelves.size >= earlier.shelves.size
    and @size() == earlier.size()
    and (every at, shelf in @shelves { shelf.ticket == earlier.ticket_on(at) })
    and every ticket: Ticket { @has(ticket) == earlier.has(ticket) }
}

// Whether the first shelf is the second, or is some way below it.
spec fn Rack.is_under(self, lower: Int, upper: Int) -> Bool {
  decreases lower

  lower == upper or 0 < lower < @shelves.size and @is_under(@shelves[lower].above, upper)
}

spec fn Shelf.fits(self, cost: Int) -> Bool { @low <= cost <= @high }

spec fn Shelf.is_affordable(self, budget: Size?) -> Bool {
  @ticket is some(ticket) and is_within(ticket.cost(), budget)
}

// Whether this range and a dearer one make up the whole. They overlap only if that's a single cost.
spec fn Shelf.shares_out(self, dearer: Shelf, whole: Shelf) -> Bool {
  @low == whole.low and @high <= dearer.low <= @high + 1 and dearer.high == whole.high
}

// What's under a shelf is within its range, goes no earlier, and is under one of the two below it.
proof fn under_a_shelf(rack: Rack, lower: Int, upper: Int) {
  require 0 <= lower < rack.shelves.size, 0 <= upper < rack.shelves.size
  decreases lower

  spec top = rack.shelves[upper]

  about rack.is_under(lower, upper)
  claim if rack.is_under(lower, upper) {
    top.low <= rack.shelves[lower].low and is_no_later(top.ticket, rack.shelves[lower].ticket)
  }

  claim if rack.is_under(lower, upper) and lower != upper {
    top.below is some(cheaper)
      and (rack.is_under(lower, cheaper) or rack.is_under(lower, cheaper + 1))
  }

  if lower > 0 { under_a_shelf(rack, rack.shelves[lower].above, upper) }
}
