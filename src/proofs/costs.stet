// Shows that each budget is divided by the costs that the charges' allocations add up to.
part of mailroom

// How much `owner` should have of the charges billed to the account, among the first `count`.
spec fn allotted(
  charges: [Charge],
  allocations: [Allocation],
  count: Int,
  account: Account,
  owner: Owner,
) -> Money {
  decreases count

  charge = charges.get(count - 1) else return 0
  allocation = allocations.get(count - 1) else return 0
  allotted(charges, allocations, count - 1, account, owner)
    + if is_billed_to(charge, account) { owners.portion_of(allocation.portions, owner) } else { 0 }
}

spec fn are_allotted(
  spent: Portions,
  charges: [Charge],
  allocations: [Allocation],
  count: Int,
  account: Account,
) -> Bool {
  every owner: Owner {
    owners.portion_of(spent, owner) == allotted(charges, allocations, count, account, owner)
  }
}

spec fn are_costs(costs: Costs, charges: [Charge], allocations: [Allocation], count: Int) -> Bool {
  opaque

  every account: Account {
    if costs.get(account) is some(spent) {
      are_allotted(spent, charges, allocations, count, account)
    }
  }
}

// Says that the charge's portions were added to its own budget's costs, and to no other's.
spec fn has_added(were: Costs, costs: Costs, charge: Charge, portions: Portions) -> Bool {
  opaque

  every account: Account, owner: Owner {
    added = if is_billed_to(charge, account) { owners.portion_of(portions, owner) } else { 0 }
    if costs.get(account) is some(spent) {
      were.get(account) is some(earlier)
        and owners.portion_of(spent, owner) == owners.portion_of(earlier, owner) + added
    }
  }
}

spec fn covers(portions: Portions, budget: Budget, spent: Portions) -> Bool {
  budgets.needed(spent) > budget.amount or every name: Text {
    owners.portion_of(portions, :department(name)) >= owners.portion_of(spent, :department(name))
  }
}

// Says that the owners existed during the month, and that the other trails end where nobody was.
spec fn fits_month(chart: Chart, portions: Portions, month: YearMonth) -> Bool {
  have_existed = every name: Text {
    if portions.has(:department(name)) {
      any day: Date { day.year_month() == month and chart.exists(name, day) }
    }
  }

  have_existed and every name: Text, absence: Absence {
    if portions.has(:nobody(name, absence)) {
      any day: Date { day.year_month() == month and not chart.exists(name, day) }
    }
  }
}

// Says that the portions are all of the budget, and cover its costs if it was enough for them.
spec fn is_division_of(
  chart: Chart,
  charges: [Charge],
  allocations: [Allocation],
  budget: Budget,
  portions: Portions,
) -> Bool {
  opaque

  is_whole = portions.values().sum() == budget.amount and every _, part in portions { part >= 0 }
  is_whole and fits_month(chart, portions, budget.month) and any spent: Portions {
    are_allotted(spent, charges, allocations, charges.size, budget_account(budget))
      and covers(portions, budget, spent)
  }
}
