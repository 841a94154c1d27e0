import random
import ./cost { Total }
import ./ticket { Rank }

// Pushes and pops at random, beside a plain list. Costs and budgets are multiples of the unit.
fn check_against_a_list(seed: Int, spread: Size, unit: Total) {
  var rng = random.new(seed), queue = Queue.new(), plain = List<Ticket>()
  for slot in 0..300 {
    if rng.below(3) > 0 {
      estimate = rng.below(20)
      rank = Rank { round: rng.below(3), position: slot }
      ticket = Ticket { priority: unit * rng.below(spread) + estimate, estimate, rank, slot }
      queue.push(ticket)
      plain.push(ticket)
    } else {
      // Budgets are mostly low, so that the rack fills. One that's out of range stands for none.
      budget = Size.of(unit * rng.below(1 + rng.below(spread)) - rng.below(2))
      expect queue.pop(budget) == pop_plainly(edit plain, budget)
    }
  }

  while not plain.is_empty() { expect queue.pop(none) == pop_plainly(edit plain, none) }
  expect queue.pop(none) is none
}

fn pop_plainly(edit tickets: List<Ticket>, budget: Size?) -> Ticket? {
  within = tickets.filter(each => budget is not some(most) or each.priority - each.estimate <= most)
  first = try within.min_by(each => {
    (each.priority, each.estimate, each.rank.round, each.rank.position)
  })

  tickets.retain(each => each != first)
  first
}

test "a pop gives the first ticket that's within its budget, and loses none" (seed: Int) {
  check_against_a_list(seed, spread: 3, unit: 1)
  check_against_a_list(seed, spread: 40, unit: 1)
  check_against_a_list(seed, spread: 8, unit: 1 << 54)
}
