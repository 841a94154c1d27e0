// The nodes that a cheapest-first walk has been told of: the best way to each that's waiting, and
// which is next.
//
// Each node has an entry, and a waiting one has a ticket too, which is in one of three places:
//
// 1. `deferred` has it if the node has been over the budget ever since it was listed. The walk
//    can't ask for its estimate yet, so it has no place in the order. When the budget allows it, or
//    a cheaper way is offered that's within the budget, the node is estimated and moves on to the
//    queue.
// 2. The queue's heap has it once the node is estimated. `take_first` yields from here.
// 3. The queue's rack has it if its turn came when a lower budget had left it out again. It has its
//    place in the order, and goes back to the heap when it's the first on the rack that's within
//    the budget.
//
// A way that's over the highest budget gets neither an entry nor a ticket.

import ./budget { is_within }
import ./cost { Cost, Total }
import ./queue { Queue }
import ./routes { Way }
import ./ticket { Rank, Ticket, goes_before }
import ./tree { Id }

// When a node is yielded, its way moves to the walk's Routes, and its Id there is left behind. That
// says for a second time that it was yielded, so that an edge takes one lookup and not two.
type Status<M> = waiting(Way<M>) | yielded(Id)

// A node has no estimate until its way has been within the budget.
type Entry<M> { status: Status<M>, estimate: Cost? = none }

pub type Frontier<N: Key + Copy + Owned, M: Owned> {
  entries: Map<N, Entry<M>>,
  // A node gets another ticket for each better way. That one comes out first, so the older ones are
  // left where they are, and skipped when their turn comes.
  queue: Queue,
  // The tickets of the nodes that have no estimate. Each pretends that it's 0, so that the order of
  // tickets puts the cheapest first, and `admit` can stop at the first that's over the budget.
  deferred: Heap<Ticket>,
  // The highest budget that the walk can ever have, if it was told one.
  pub readonly highest_budget: Size?,
}
  claim is_heap(@deferred.items(), goes_before)

  // Nothing is kept that no budget could let in.
  claim every slot in 0..@entries.size {
    if @entries.value_at(slot).status is :waiting(way) { is_within(way.cost, @highest_budget) }
  }

  claim every ticket in @deferred.items() { is_within(ticket.cost(), @highest_budget) }
  claim every ticket: Ticket {
    if @queue.has(ticket) { is_within(ticket.cost(), @highest_budget) }
  }

  // No ticket is better than its node's way, and each waiting node has one that's as good.
  claim every ticket: Ticket {
    if @queue.has(ticket) {
      ticket.slot < @entries.size
        and @entries.value_at(ticket.slot).estimate == ticket.estimate
        and not @entries.value_at(ticket.slot).would_gain_from(ticket.cost())
    }
  }

  claim every ticket in @deferred.items() {
    ticket.slot < @entries.size
      and ticket.estimate == 0
      and not @entries.value_at(ticket.slot).would_gain_from(ticket.cost())
  }

  claim every slot in 0..@entries.size {
    entry = @entries.value_at(slot)
    match entry.status {
      :yielded(_) => entry.estimate is not none
      :waiting(way) => if entry.estimate is none {
        way.cost >= 0
          and any ticket in @deferred.items() { ticket.slot == slot and ticket.cost() == way.cost }
      } else {
        any ticket: Ticket {
          @queue.has(ticket) and ticket.slot == slot and ticket.cost() == way.cost
        }
      }
    }
  }

pub fn Frontier.new(highest_budget: Size?) -> Frontier<N, M> {
  claim every node: N { result.entry(node) is none }

  Frontier { entries: Map(), queue: Queue.new(), deferred: Heap(), highest_budget }
}

// Returns a node's Id, or none if it hasn't been yielded.
pub fn Frontier.find(self, node: N) -> Id? {
  claim result == @id_of(node)

  slot = try @entries.position(node)
  if @entries.value_at(slot).status is :yielded(id) { id } else { none }
}

// Keeps this way if the node is new, or is waiting with a dearer one. It's kept even if it's over
// the budget, since a later one may be higher, but not if it's over the highest one.
pub fn Frontier.offer(
  edit self,
  node: N,
  take way: Way<M>,
  rank: Rank,
  budget: Size?,
  estimate: fn(N) -> Cost,
) {
  claim every other: N {
    other == node or identical(@entry(other), (old self).entry(other))
  }

  claim if not is_within((old way).cost, @highest_budget) {
    identical(self, old self)
  } else if (old self).entry(node) is some(known) and not known.would_gain_from((old way).cost) {
    identical(@entry(node), known)
  } else {
    identical(@way_of(node), old way)
  }

  claim if (old self).entry(node)?.estimate is some(first) { @entry(node)?.estimate == first }
  claim if (old self).agrees_with(estimate) { @agrees_with(estimate) }

  if not is_within(way.cost, @highest_budget) { return }

  cost = way.cost
  var slot = @entries.size
  if @entries.position(node) is some(known) {
    edit entry = @entries.value_at(known)
    if entry.status is not :waiting(kept) or kept.cost <= cost { return }
    entry.status = :waiting(way)
    slot = known
  } else {
    @entries[node] = Entry { status: :waiting(way) }
  }

  if @entries.value_at(slot).estimate is none and not is_within(cost, budget) {
    @deferred.push(Ticket { priority: cost, estimate: 0, rank, slot }, goes_before)
  } else {
    @queue.push(issue_ticket(edit @entries, slot, cost, rank, estimate))
  }
}

// Returns a ticket for the way that's kept to a node, which gets its estimate if it has none yet.
//
// It isn't a method, because the Frontier's claims don't hold until that ticket is queued, and a
// method can only be called while they do. It's `inline` so that the compiler sees that each
// caller's slot exists, and keeps no guards for it.
inline fn issue_ticket<N: Key + Copy + Owned, M: Owned>(
  edit entries: Map<N, Entry<M>>,
  slot: Size,
  cost: Total,
  rank: Rank,
  estimate: fn(N) -> Cost,
) -> Ticket {
  guess = entries.value_at(slot).estimate else estimate(entries.key_at(slot))
  entries.value_at(slot).estimate = guess
  Ticket { priority: cost + guess, estimate: guess, rank, slot }
}

// Estimates and queues the nodes that a higher budget has let in.
pub fn Frontier.admit(edit self, budget: Size?, estimate: fn(N) -> Cost) {
  claim terminates
  claim @has_same_ways(old self) and @has_admitted(budget)
  claim if (old self).agrees_with(estimate) { @agrees_with(estimate) }

  while @deferred.peek() is some(ticket) and is_within(ticket.cost(), budget) {
    decreases @deferred.size
    invariant @has_same_ways(old self)
    invariant if (old self).agrees_with(estimate) { @agrees_with(estimate) }

    @deferred.pop(goes_before)
    if @entries.value_at(ticket.slot).estimate is none {
      @queue.push(issue_ticket(edit @entries, ticket.slot, ticket.cost(), ticket.rank, estimate))
    }
  }
}

// Whether `admit` has nothing to do.
pub fn Frontier.has_admitted(self, budget: Size?) -> Bool {
  claim if result {
    every slot in 0..@entries.size {
      entry = @entries.value_at(slot)
      if entry.status is :waiting(way) and is_within(way.cost, budget) {
        entry.estimate is not none
      }
    }
  }

  cheapest = @deferred.peek() else return true
  not is_within(cheapest.cost(), budget)
}

// Gives this Id to the first waiting node that's within the budget, and returns it with its way.
pub fn Frontier.take_first(edit self, budget: Size?, id: Id) -> (N, Way<M>)? {
  require @has_admitted(budget)

  claim terminates
  claim every other: N {
    (result is some((node, _)) and other == node)
      or identical(@entry(other), (old self).entry(other))
  }

  claim if result is some((node, way)) {
    identical((old self).way_of(node), way)
      and @id_of(node) == id
      and @estimate_of(node) == (old self).estimate_of(node)
      and is_within(way.cost, budget)
      and @waits_behind(node, way.cost, budget else i128.max_value())
  } else {
    @has_none_within(budget)
  }

  while @queue.pop(budget) is some(ticket) {
    decreases @queue.size()

    edit status = @entries.value_at(ticket.slot).status
    if status is :waiting(_) and replace(edit status, :yielded(id)) is :waiting(way) {
      return (@entries.key_at(ticket.slot), way)
    }
  }

  none
}

// The claims are written in terms of these definitions, which are never compiled.

spec fn Frontier.entry(self, node: N) -> Entry<M>? { @entries.get(node) }

// Whether the node is waiting with a way that's dearer than this.
spec fn Entry.would_gain_from(self, cost: Int) -> Bool {
  @status is :waiting(way) and cost < way.cost
}

// The way that's kept for a node, or none unless it's waiting.
pub spec fn Frontier.way_of(self, node: N) -> Way<M>? {
  if @entry(node)?.status is some(:waiting(way)) { way } else { none }
}

pub spec fn Frontier.id_of(self, node: N) -> Id? {
  if @entry(node)?.status is some(:yielded(id)) { id } else { none }
}

pub spec fn Frontier.estimate_of(self, node: N) -> Cost? { @entry(node)?.estimate }

pub spec fn Frontier.has_none_within(self, budget: Size?) -> Bool {
  every node: N {
    if @way_of(node) is some(way) { not is_within(way.cost, budget) }
  }
}

// Whether no waiting node that costs at most `most` has a lower cost plus estimate than this one,
// which was reached at this cost.
pub spec fn Frontier.waits_behind(self, node: N, cost: Int, most: Int) -> Bool {
  @estimate_of(node) is some(first) and every other: N {
    if @way_of(other) is some(way) and way.cost <= most {
      @estimate_of(other) is some(guess) and cost + first <= way.cost + guess
    }
  }
}

// Whether the estimates are those that this function gives.
pub spec fn Frontier.agrees_with(self, estimate: fn(N) -> Cost) -> Bool {
  every node: N {
    if @estimate_of(node) is some(guess) { guess == estimate(node) }
  }
}

// Whether all that has happened since is that waiting nodes were estimated.
pub spec fn Frontier.has_same_ways(self, earlier: Frontier<N, M>) -> Bool {
  every node: N {
    identical(@entry(node)?.status, earlier.entry(node)?.status)
      and if earlier.estimate_of(node) is some(guess) { @estimate_of(node) == guess }
  }
}

// Whether all that has happened since is that nodes were added, and waiting ones got cheaper.
pub spec fn Frontier.improves_on(self, earlier: Frontier<N, M>) -> Bool {
  every node: N {
    if earlier.entry(node) is some(before) {
      identical(@entry(node), before)
        or @way_of(node) is some(way) and before.would_gain_from(way.cost)
    } else {
      @id_of(node) is none
    }
  }
}
