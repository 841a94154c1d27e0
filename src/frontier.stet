// The nodes that a cheapest-first walk has been told of: the best way to each, and which is next.

import ./tree { Id }

// An edge's cost, or an estimate.
pub type Cost = Int where 0 <= it <= 4_294_967_295

// A route's cost. An Int would overflow on a route of 2^31 of the dearest edges.
pub type Total = i128

// When a way was found: how many nodes had been yielded, and where its edge or start was listed.
pub data Rank { round: Size, position: Size }

// The last edge of a route: the yielded node that it leaves, and its move.
pub data Link<M> { parent: Id, move: M }

// A way to reach a node. A start has no link.
pub data Way<M> { cost: Total, link: Link<M>? }

// A node is settled once it has been handed out, and from then on its way never changes.
type Entry<M> { way: Way<M>, estimate: Cost, is_settled: Bool = false }

// A node's place in the queue. Its priority is its cost plus its estimate, and its slot is its
// position among the entries.
type Ticket { priority: Total, estimate: Cost, rank: Rank, slot: Size }

pub type Frontier<N: Key + Copy + Owned, M: Owned> {
  entries: Map<N, Entry<M>>,
  // A node gets another ticket for each better way. That one comes out first, so the older ones are
  // left where they are, and skipped when their turn comes.
  queue: Heap<Ticket>,
}

pub fn Frontier.new() -> Frontier<N, M> { Frontier { entries: Map(), queue: Heap() } }

pub fn Frontier.way_to(self, node: N) -> read Way<M> { @entries[node].way }

// Keeps this way if the node is new, or is waiting with a dearer one. Only a new node is estimated.
pub fn Frontier.offer(edit self, node: N, take way: Way<M>, rank: Rank, estimate: fn(N) -> Cost) {
  var slot = @entries.size
  if @entries.position(node) is some(known) {
    edit entry = @entries.value_at(known)
    if entry.is_settled or entry.way.cost <= way.cost { return }
    entry.way = way
    slot = known
  } else {
    @entries[node] = Entry { way, estimate: estimate(node) }
  }

  kept = @entries.value_at(slot)
  priority = kept.way.cost + kept.estimate
  @queue.push(Ticket { priority, estimate: kept.estimate, rank, slot }, goes_before)
}

// Settles the waiting node that comes first, and returns it.
pub fn Frontier.settle_next(edit self) -> N? {
  while @queue.pop(goes_before) is some(ticket) {
    edit entry = @entries.value_at(ticket.slot)
    if entry.is_settled { continue }
    entry.is_settled = true
    return @entries.key_at(ticket.slot)
  }

  none
}

fn goes_before(a: Ticket, b: Ticket) -> Bool {
  if a.priority != b.priority { return a.priority < b.priority }
  if a.estimate != b.estimate { return a.estimate < b.estimate }
  if a.rank.round != b.rank.round { return a.rank.round < b.rank.round }
  a.rank.position < b.rank.position
}
