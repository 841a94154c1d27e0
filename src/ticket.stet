// A waiting node's place in a cheapest-first walk's order.

// An edge's cost, or an estimate.
pub type Cost = Int where 0 <= it <= 4_294_967_295

// A route's cost. An Int would overflow on a route of 2^31 of the dearest edges.
pub type Total = i128

// When a way was found: how many nodes had been yielded, and where its edge or start was listed.
pub data Rank { round: Size, position: Size }

// Its priority is its node's cost plus estimate, and its slot is that node's position among the
// frontier's entries.
pub data Ticket { priority: Total, estimate: Cost, rank: Rank, slot: Size }
  where priority >= estimate

pub fn Ticket.cost(self) -> Total { @priority - @estimate }

pub fn goes_before(a: Ticket, b: Ticket) -> Bool {
  if a.priority != b.priority { return a.priority < b.priority }
  if a.estimate != b.estimate { return a.estimate < b.estimate }
  if a.rank.round != b.rank.round { return a.rank.round < b.rank.round }
  a.rank.position < b.rank.position
}

pub fn is_within(cost: Total, budget: Size?) -> Bool {
  if budget is some(most) { cost <= most } else { true }
}

// No budget at all counts as the highest.
pub fn is_no_higher(budget: Size?, other: Size?) -> Bool {
  if budget is some(most) { is_within(most, other) } else { other is none }
}

// Whether the second doesn't go before the first. No ticket at all counts as the last.
pub spec fn is_no_later(first: Ticket?, second: Ticket?) -> Bool {
  second is none or first is some(a) and second is some(b) and not goes_before(b, a)
}
