// A budget is the greatest cost that a cheapest-first walk may yield, and none means any cost.
//
// The one in force is `CheapestFirst.budget`, which the walk passes to its frontier with each call.
// So changing it moves nothing, and takes constant time. The highest budget, if the walk was given
// one, never changes, and is `Frontier.highest_budget`, since it decides what the frontier keeps.
// frontier.stet says where a node waits while it's over the budget.

import ./cost { Total }

pub fn is_within(cost: Total, budget: Size?) -> Bool {
  if budget is some(most) { cost <= most } else { true }
}

// No budget at all counts as the highest.
pub fn is_no_higher(budget: Size?, other: Size?) -> Bool {
  if budget is some(most) { is_within(most, other) } else { other is none }
}
