// A waiting node's place in a cheapest-first walk's order.

import ./cost { Cost, Total }

// When a way was found: how many nodes had been yielded, and where its edge or start was listed.
pub data Rank { round: Size, position: Size }

// Its priority is its node's cost plus estimate, and its slot is that node's position among the
// frontier's entries.
pub data Ticket { priority: Total, estimate: Cost, rank: Rank, slot: Size }
  where priority >= estimate

pub fn Ticket.cost(self) -> Total { @priority - @estimate }

pub fn goes_before(a: Ticket, b: Ticket) -> Bool {
  if a.priority != b.priority { return a.priority < b.priority }
  if a.estimate != b.estimate { return a.estimate < b.estimate }
  if a.rank.round != b.rank.round { return a.rank.round < b.rank.round }
  a.rank.position < b.rank.position
}

// Whether the second doesn't go before the first. No ticket at all counts as the last.
pub spec fn is_no_later(first: Ticket?, second: Ticket?) -> Bool {
  second is none or first is some(a) and second is some(b) and not goes_before(b, a)
}
