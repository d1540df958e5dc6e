// Shows that the costs which `correct` adds up for each budget are those that its output implies.
part of mailroom

spec fn are_costs(costs: Costs, charges: [Charge], corrections: Corrections) -> Bool {
  opaque

  every budget: Budget {
    if costs.get((budget.department, budget.month)) is some(spent) {
      are_totals(spent, charges, corrections, budget)
    }
  }
}

// Says that the charge's portions were added to its own budget's costs, and to no other's.
spec fn has_added(were: Costs, costs: Costs, charge: Charge, portions: Portions) -> Bool {
  opaque

  every budget: Budget, owner: Owner {
    key = (Text(budget.department), budget.month)
    added = if is_against(charge, budget) { owners.portion_of(portions, owner) } else { 0 }
    if costs.get(key) is some(spent) {
      were.get(key) is some(earlier)
        and owners.portion_of(spent, owner) == owners.portion_of(earlier, owner) + added
    }
  }
}

spec fn is_covered(costs: Costs, budget: Budget, outcome: BudgetOutcome) -> Bool {
  opaque

  costs.get((budget.department, budget.month)) is some(spent) and outcome.covers(budget, spent)
}

proof fn cost_is_same(
  charges: [Charge],
  a: Corrections,
  b: Corrections,
  budget: Budget,
  owner: Owner,
) {
  require every charge in charges { charge_outcome(a, charge.id) == charge_outcome(b, charge.id) }
  claim cost_of(charges, a, budget, owner) == cost_of(charges, b, budget, owner)
}

proof fn costs_grow(
  charges: [Charge],
  done: Int,
  was: Corrections,
  now: Corrections,
  costs_were: Costs,
  costs: Costs,
  portions: Portions,
) {
  require 0 <= done < charges.size
  require are_costs(costs_were, charges[..done], was)
  require has_added(costs_were, costs, charges[done], portions)
  require every charge in charges[..done] {
    charge_outcome(was, charge.id) == charge_outcome(now, charge.id)
  }

  require every owner: Owner {
    charge_outcome(now, charges[done].id).portion_of(charges[done], owner)
      == owners.portion_of(portions, owner)
  }

  claim are_costs(costs, charges[..done + 1], now)

  prove every budget: Budget, owner: Owner {
    cost_of(charges[..done + 1], now, budget, owner)
      == cost_of(charges[..done], was, budget, owner)
        + cost_in(charges[done], charge_outcome(now, charges[done].id), budget, owner)
  } by {
    cost_is_same(charges[..done], was, now, budget, owner)
  }
}

proof fn cover_is_kept(
  charges: [Charge],
  charged: Corrections,
  final: Corrections,
  costs: Costs,
  budget: Budget,
) {
  require are_costs(costs, charges, charged)
  require final.entries == charged.entries and final.unowned_charges == charged.unowned_charges
  require is_covered(costs, budget, budget_outcome(final, budget))
  claim keeps_cover(charges, final, budget)
}
