// Holds tickets, and finds the first one that's within any budget without going over the others.
//
// It's a priority search tree. Each shelf is for a range of costs, which the two shelves below it
// share out, and holds a ticket that goes before all of theirs. Each call follows one path down, so
// it takes time in proportion to the logarithms of the costs and of the number of tickets. They use
// loops, since a recursive call can't be proved not to overflow the stack.

import ./ticket { Ticket, Total, goes_before, is_within }

type Shelf {
  low: Total,
  high: Total,
  // The shelves below an empty one are empty too.
  ticket: Ticket? = none,
  // The position of the cheaper shelf below this one. The dearer one comes next.
  below: Size? = none,
  // Tickets that would fit on both of those go to each in turn, so that equal costs make no chain.
  is_dearers_turn: Bool = false,
} where 0 <= low <= high

pub type Rack { shelves: List<Shelf> }

pub fn Rack.new() -> Rack { Rack { shelves: [Shelf { low: 0, high: i128.max_value() }] } }

pub fn Rack.add(edit self, ticket: Ticket) {
  var at: Size = 0, carried = ticket
  while @shelves[at].ticket is some(held) {
    if goes_before(carried, held) {
      @shelves[at].ticket = carried
      carried = held
    }

    at = @shelf_below(at, carried.cost())
  }

  @shelves[at].ticket = carried
}

// Chooses the shelf below this one for a ticket of this cost, and puts up the pair if it's missing.
fn Rack.shelf_below(edit self, at: Size, cost: Total) -> Size {
  cheaper = @shelves[at].below else @divide(at)
  if cost > @shelves[cheaper].high { return cheaper + 1 }
  if cost < @shelves[cheaper + 1].low { return cheaper }

  edit shelf = @shelves[at]
  shelf.is_dearers_turn = not shelf.is_dearers_turn
  if shelf.is_dearers_turn { cheaper } else { cheaper + 1 }
}

// Puts up two shelves below this one, and returns the cheaper.
fn Rack.divide(edit self, at: Size) -> Size {
  (low, high) = (@shelves[at].low, @shelves[at].high)

  // Halving the widest ranges would put small costs a hundred shelves down.
  middle = low + min(low, (high - low) / 2)
  cheaper = @shelves.size
  @shelves.push(Shelf { low, high: middle })
  @shelves.push(Shelf { low: if middle < high { middle + 1 } else { high }, high })
  @shelves[at].below = cheaper
  cheaper
}

// Removes the first ticket that's within the budget, and returns it.
pub fn Rack.take_first(edit self, budget: Size?) -> Ticket? {
  var at = try @find_first(budget)
  taken = @shelves[at].ticket
  while @shelves[at].below is some(cheaper) {
    next = @first_of(cheaper, cheaper + 1) else break
    @shelves[at].ticket = @shelves[next].ticket
    at = next
  }

  @shelves[at].ticket = none
  taken
}

// Returns the shelf of the first ticket that's within the budget.
fn Rack.find_first(self, budget: Size?) -> Size? {
  var at: Size = 0, best: Size? = none
  while @shelves[at].ticket is some(ticket) {
    if is_within(ticket.cost(), budget) { return @first_of(best, at) }
    cheaper = @shelves[at].below else break
    if is_within(@shelves[cheaper + 1].low, budget) {
      // All of the cheaper shelf's range is within the budget, so nothing below it can beat it.
      best = @first_of(best, cheaper)
      at = cheaper + 1
    } else {
      at = cheaper
    }
  }

  best
}

// Returns whichever shelf's ticket goes first, or none if neither has one.
fn Rack.first_of(self, one: Size?, other: Size) -> Size? {
  if one is some(at) and @shelves[at].ticket is some(ticket) {
    if @shelves[other].ticket is some(rival) and goes_before(rival, ticket) { other } else { at }
  } else if @shelves[other].ticket is not none {
    other
  } else {
    none
  }
}
