// The nodes that a cheapest-first walk has been told of: the best way to each, and which is next.

import ./ticket { Cost, Rank, Ticket, Total, goes_before }
import ./tree { Id }

// The last edge of a route: the yielded node that it leaves, and its move.
pub data Link<M> { parent: Id, move: M }

// A way to reach a node. A start has no link.
pub data Way<M> { cost: Total, link: Link<M>? }

// A node is settled once it has been handed out, and from then on its way never changes.
pub data Entry<M> { way: Way<M>, estimate: Cost, is_settled: Bool = false }

pub type Frontier<N: Key + Copy + Owned, M: Owned> {
  entries: Map<N, Entry<M>>,
  // A node gets another ticket for each better way. That one comes out first, so the older ones are
  // left where they are, and skipped when their turn comes.
  queue: Heap<Ticket>,
}
  claim is_heap(@queue.items(), goes_before)

  // No ticket is better than its node's way, and each waiting node has one that's as good.
  claim every ticket in @queue.items() {
    ticket.slot < @entries.size and @entries.value_at(ticket.slot).priority() <= ticket.priority
  }

  claim every slot in 0..@entries.size {
    entry = @entries.value_at(slot)
    entry.is_settled or any ticket in @queue.items() {
      ticket.slot == slot and ticket.priority == entry.priority()
    }
  }

pub fn Frontier.new() -> Frontier<N, M> {
  claim every node: N { result.entry(node) is none }

  Frontier { entries: Map(), queue: Heap() }
}

pub fn Frontier.way_to(self, node: N) -> read Way<M> { @entries[node].way }

// Keeps this way if the node is new, or is waiting with a dearer one. Only a new node is estimated.
pub fn Frontier.offer(edit self, node: N, take way: Way<M>, rank: Rank, estimate: fn(N) -> Cost) {
  claim every other: N {
    other == node or identical(@entry(other), (old self).entry(other))
  }

  claim if (old self).entry(node) is some(known) {
    is_better = not known.is_settled and (old way).cost < known.way.cost
    identical(@entry(node), if is_better { Entry { ..known, way: old way } } else { known })
  } else {
    @entry(node) is some(entry) and identical(entry.way, old way) and not entry.is_settled
  }

  claim if (old self).agrees_with(estimate) { @agrees_with(estimate) }

  var slot = @entries.size
  if @entries.position(node) is some(known) {
    edit entry = @entries.value_at(known)
    if entry.is_settled or entry.way.cost <= way.cost { return }
    entry.way = way
    slot = known
  } else {
    @entries[node] = Entry { way, estimate: estimate(node) }
  }

  kept = @entries.value_at(slot)
  priority = kept.way.cost + kept.estimate
  @queue.push(Ticket { priority, estimate: kept.estimate, rank, slot }, goes_before)
}

// Settles the waiting node that comes first, and returns it.
pub fn Frontier.settle_next(edit self) -> N? {
  claim terminates
  claim every other: N {
    other == result or identical(@entry(other), (old self).entry(other))
  }

  claim if result is some(node) {
    (old self).entry(node) is some(entry)
      and not entry.is_settled
      and identical(@entry(node), Entry { ..entry, is_settled: true })
      and @waits_behind(node)
  } else {
    every node: N { not @is_waiting(node) }
  }

  while @queue.pop(goes_before) is some(ticket) {
    decreases @queue.size

    edit entry = @entries.value_at(ticket.slot)
    if entry.is_settled { continue }
    entry.is_settled = true
    return @entries.key_at(ticket.slot)
  }

  none
}

// The claims are written in terms of these definitions, which are never compiled.

pub spec fn Entry.priority(self) -> Int { @way.cost + @estimate }

pub spec fn Frontier.entry(self, node: N) -> Entry<M>? { @entries.get(node) }

pub spec fn Frontier.is_waiting(self, node: N) -> Bool {
  @entry(node) is some(entry) and not entry.is_settled
}

// Whether no waiting node has a lower cost plus estimate than this one.
pub spec fn Frontier.waits_behind(self, node: N) -> Bool {
  @entry(node) is some(first) and every other: N {
    if @entry(other) is some(entry) { entry.is_settled or first.priority() <= entry.priority() }
  }
}

// Whether the estimates are those that this function gives.
pub spec fn Frontier.agrees_with(self, estimate: fn(N) -> Cost) -> Bool {
  every node: N {
    if @entry(node) is some(entry) { entry.estimate == estimate(node) }
  }
}

// Whether all that has happened since is that nodes were added, and waiting ones got cheaper.
pub spec fn Frontier.improves_on(self, earlier: Frontier<N, M>) -> Bool {
  every node: N {
    if earlier.entry(node) is some(before) {
      @entry(node) is some(after)
        and (identical(after, before)
          or not before.is_settled and not after.is_settled and after.way.cost < before.way.cost)
    } else {
      @entry(node) is none or @is_waiting(node)
    }
  }
}
