// The nodes that a cheapest-first walk has been told of: the best way to each, and which is next.

import ./queue { Queue }
import ./ticket { Cost, Rank, Ticket, Total, goes_before, is_within }
import ./tree { Id }

// The last edge of a route: the yielded node that it leaves, and its move.
pub data Link<M> { parent: Id, move: M }

// A way to reach a node. A start has no link.
pub data Way<M> { cost: Total, link: Link<M>? }

// A node is settled once it has been handed out, and from then on its way never changes. It has no
// estimate until its way has been within the budget.
pub data Entry<M> { way: Way<M>, estimate: Cost? = none, is_settled: Bool = false }

pub type Frontier<N: Key + Copy + Owned, M: Owned> {
  entries: Map<N, Entry<M>>,
  // The slots of the settled nodes, by Id. Finding one by its value would take time for all that it
  // holds.
  settled: List<Size>,
  // A node gets another ticket for each better way. That one comes out first, so the older ones are
  // left where they are, and skipped when their turn comes.
  queue: Queue,
  // The tickets of the nodes that have no estimate. They count it as 0, so the cheapest comes
  // first.
  deferred: Heap<Ticket>,
  // The highest budget that the walk can ever have, if it was told one.
  pub readonly ceiling: Size?,
}
  claim is_heap(@deferred.items(), goes_before)
  claim every slot in @settled { slot < @entries.size }

  // Nothing is kept that no budget could let in.
  claim every slot in 0..@entries.size { is_within(@entries.value_at(slot).way.cost, @ceiling) }
  claim every ticket in @deferred.items() { is_within(ticket.cost(), @ceiling) }
  claim every ticket: Ticket {
    if @queue.has(ticket) { is_within(ticket.cost(), @ceiling) }
  }

  // No ticket is better than its node's way, and each waiting node has one that's as good.
  claim every ticket: Ticket {
    if @queue.has(ticket) {
      ticket.slot < @entries.size
        and @entries.value_at(ticket.slot).estimate == ticket.estimate
        and @entries.value_at(ticket.slot).way.cost <= ticket.cost()
    }
  }

  claim every ticket in @deferred.items() {
    ticket.slot < @entries.size
      and ticket.estimate == 0
      and @entries.value_at(ticket.slot).way.cost <= ticket.cost()
  }

  claim every slot in 0..@entries.size {
    entry = @entries.value_at(slot)
    if entry.estimate is none {
      not entry.is_settled and entry.way.cost >= 0 and any ticket in @deferred.items() {
        ticket.slot == slot and ticket.cost() == entry.way.cost
      }
    } else {
      entry.is_settled or any ticket: Ticket {
        @queue.has(ticket) and ticket.slot == slot and ticket.cost() == entry.way.cost
      }
    }
  }

pub fn Frontier.new(ceiling: Size?) -> Frontier<N, M> {
  claim result.settled_count() == 0 and every node: N { result.entry(node) is none }

  Frontier { entries: Map(), settled: [], queue: Queue.new(), deferred: Heap(), ceiling }
}

// The way to a settled node. Ids count the nodes in the order that they were settled.
pub fn Frontier.way_to(self, id: Id) -> read Way<M> { @entries.value_at(@settled[id]).way }

// Keeps this way if the node is new, or is waiting with a dearer one. It's kept even if it's over
// the budget, since a later one may be higher, but not if it's over the ceiling.
pub fn Frontier.offer(
  edit self,
  node: N,
  take way: Way<M>,
  rank: Rank,
  budget: Size?,
  estimate: fn(N) -> Cost,
) {
  require way.cost >= 0

  claim every other: N {
    other == node or identical(@entry(other), (old self).entry(other))
  }

  claim if not is_within((old way).cost, @ceiling) {
    identical(self, old self)
  } else if (old self).entry(node) is some(known) {
    is_better = not known.is_settled and (old way).cost < known.way.cost
    if is_better { @waits_with(node, old way) } else { identical(@entry(node), known) }
  } else {
    @waits_with(node, old way)
  }

  claim if (old self).entry(node)?.estimate is some(first) { @entry(node)?.estimate == first }
  claim @has_same_ids(old self)
  claim if (old self).agrees_with(estimate) { @agrees_with(estimate) }

  if not is_within(way.cost, @ceiling) { return }

  var slot = @entries.size
  if @entries.position(node) is some(known) {
    edit entry = @entries.value_at(known)
    if entry.is_settled or entry.way.cost <= way.cost { return }
    entry.way = way
    slot = known
  } else {
    @entries[node] = Entry { way }
  }

  kept = @entries.value_at(slot)
  if kept.estimate is none and not is_within(kept.way.cost, budget) {
    @deferred.push(Ticket { priority: kept.way.cost, estimate: 0, rank, slot }, goes_before)
  } else {
    @queue.push(issue_ticket(edit @entries, slot, rank, estimate))
  }
}

// Returns a ticket for the way that's kept to a node, which gets its estimate if it has none yet.
inline fn issue_ticket<N: Key + Copy + Owned, M: Owned>(
  edit entries: Map<N, Entry<M>>,
  slot: Size,
  rank: Rank,
  estimate: fn(N) -> Cost,
) -> Ticket {
  guess = entries.value_at(slot).estimate else estimate(entries.key_at(slot))
  edit entry = entries.value_at(slot)
  entry.estimate = guess
  Ticket { priority: entry.way.cost + guess, estimate: guess, rank, slot }
}

// Estimates and queues the nodes that a higher budget has let in.
pub fn Frontier.admit(edit self, budget: Size?, estimate: fn(N) -> Cost) {
  claim terminates
  claim @has_same_ways(old self) and @has_admitted(budget)
  claim if (old self).agrees_with(estimate) { @agrees_with(estimate) }

  while @deferred.peek() is some(ticket) and is_within(ticket.cost(), budget) {
    decreases @deferred.size
    invariant @has_same_ways(old self)
    invariant if (old self).agrees_with(estimate) { @agrees_with(estimate) }

    @deferred.pop(goes_before)
    if @entries.value_at(ticket.slot).estimate is none {
      @queue.push(issue_ticket(edit @entries, ticket.slot, ticket.rank, estimate))
    }
  }
}

// Whether `admit` has nothing to do.
pub fn Frontier.has_admitted(self, budget: Size?) -> Bool {
  claim if result {
    every slot in 0..@entries.size {
      entry = @entries.value_at(slot)
      entry.estimate is not none or not is_within(entry.way.cost, budget)
    }
  }

  cheapest = @deferred.peek() else return true
  not is_within(cheapest.cost(), budget)
}

// Settles the first waiting node that's within the budget, and returns it.
pub fn Frontier.settle_next(edit self, budget: Size?) -> N? {
  require @has_admitted(budget)

  claim terminates
  claim every other: N {
    other == result or identical(@entry(other), (old self).entry(other))
  }

  claim if result is some(node) {
    (old self).entry(node) is some(entry)
      and not entry.is_settled
      and identical(@entry(node), Entry { ..entry, is_settled: true })
      and is_within(entry.way.cost, budget)
      and @waits_behind(node, budget else i128.max_value())
      and @keeps_ids(old self)
      and @has_id(node, (old self).settled_count())
      and @settled_count() == (old self).settled_count() + 1
  } else {
    @has_none_within(budget) and @has_same_ids(old self)
  }

  while @queue.pop(budget) is some(ticket) {
    decreases @queue.size()

    edit entry = @entries.value_at(ticket.slot)
    if entry.is_settled { continue }
    entry.is_settled = true
    @settled.push(ticket.slot)
    return @entries.key_at(ticket.slot)
  }

  none
}

// The claims are written in terms of these definitions, which are never compiled.

pub spec fn Entry.priority(self) -> Int { @way.cost + (@estimate else 0) }

pub spec fn Frontier.entry(self, node: N) -> Entry<M>? { @entries.get(node) }

pub spec fn Frontier.settled_count(self) -> Int { @settled.size }

pub spec fn Frontier.has_id(self, node: N, id: Int) -> Bool {
  0 <= id < @settled.size and @entries.position(node) == @settled[id]
}

// Whether the nodes that were settled earlier still have their Ids.
spec fn Frontier.keeps_ids(self, earlier: Frontier<N, M>) -> Bool {
  earlier.settled.is_prefix_of(@settled) and every node: N {
    if earlier.entries.has(node) { @entries.position(node) == earlier.entries.position(node) }
  }
}

spec fn Frontier.has_same_ids(self, earlier: Frontier<N, M>) -> Bool {
  @settled == earlier.settled and @keeps_ids(earlier)
}

pub spec fn Frontier.is_waiting(self, node: N) -> Bool {
  @entry(node) is some(entry) and not entry.is_settled
}

spec fn Frontier.waits_with(self, node: N, way: Way<M>) -> Bool {
  @entry(node) is some(entry) and identical(entry.way, way) and not entry.is_settled
}

pub spec fn Frontier.has_none_within(self, budget: Size?) -> Bool {
  every node: N {
    if @entry(node) is some(entry) { entry.is_settled or not is_within(entry.way.cost, budget) }
  }
}

// Whether no waiting node that costs at most this much has a lower cost plus estimate than this
// one.
pub spec fn Frontier.waits_behind(self, node: N, most: Int) -> Bool {
  @entry(node) is some(first) and first.estimate is not none and every other: N {
    if @entry(other) is some(entry) and not entry.is_settled and entry.way.cost <= most {
      entry.estimate is not none and first.priority() <= entry.priority()
    }
  }
}

// Whether the estimates are those that this function gives.
pub spec fn Frontier.agrees_with(self, estimate: fn(N) -> Cost) -> Bool {
  every node: N {
    if @entry(node) is some(entry) { entry.estimate is none or entry.estimate == estimate(node) }
  }
}

// Whether all that has happened since is that waiting nodes were estimated.
pub spec fn Frontier.has_same_ways(self, earlier: Frontier<N, M>) -> Bool {
  @has_same_ids(earlier) and every node: N {
    if earlier.entry(node) is some(before) and before.estimate is none {
      @waits_with(node, before.way)
    } else {
      identical(@entry(node), earlier.entry(node))
    }
  }
}

// Whether all that has happened since is that nodes were added, and waiting ones got cheaper.
pub spec fn Frontier.improves_on(self, earlier: Frontier<N, M>) -> Bool {
  @has_same_ids(earlier) and every node: N {
    if earlier.entry(node) is some(before) {
      @entry(node) is some(after)
        and (identical(after, before)
          or not before.is_settled and not after.is_settled and after.way.cost < before.way.cost)
    } else {
      @entry(node) is none or @is_waiting(node)
    }
  }
}
