// Decides who should have each charge and each budget, as a first run would.
part of mailroom

// The lists are in the order of the books' charges and budgets.
data Decision { organization: Organization, charges: List<Allocation>, budgets: List<Portions> }

// Books with several mistakes are refused for the first that this finds, so its order matters.
fn decide(books: Books) -> Decision {
  claim if succeeds {
    is_decision_of(books, result) and are_valid_bills(books, result.charges)
  }

  organization = organization_of(books)
  validate_charges(books.charges)
  validate_owners(organization.chart, books.charges)
  validate_default_owner(books)

  var allocations = owners.allocate_all(organization, books.charges)
  owners.apply_fallbacks(organization, books.charges, books.default_owner, edit allocations)
  validate_bills(books, allocations)

  validate_budgets(books.budgets)
  portions = allocate_budgets(organization, books.budgets, books.charges, allocations)
  Decision { organization, charges: allocations, budgets: portions }
}

fn organization_of(books: Books) -> Organization {
  claim if succeeds { is_organization_of(books, result) }

  chart = Chart.new(books.departments, books.changes)
  moves.validate(chart, books.staff)
  moves.validate(chart, books.projects)
  Organization { chart, staff: books.staff, projects: books.projects }
}

// A repeated charge would be corrected twice. The test of size means that no later sum overflows.
fn validate_charges(charges: [Charge]) {
  claim if succeeds { are_distinct_charges(charges) }

  var ids = Set<Str>(), size: i128 = 0
  ids.reserve(charges.size)
  for charge in charges {
    if not ids.add(charge.id) { fail BadBooks.repeated_charge(charge.id) }
    size += i128(charge.amount.units).abs()
    if size > Int.max_value() { fail BadBooks.charges_too_large }
  }
}

fn validate_owners(chart: Chart, charges: [Charge]) {
  claim if succeeds {
    every charge in charges { owners.has_valid_owner(chart, charge) }
  }

  for charge in charges {
    if charge.owner is some(owner) and chart.absence(owner, charge.date) is some(absence) {
      fail BadBooks.absent_owner(charge.id, owner, absence)
    }
  }
}

fn validate_default_owner(books: Books) {
  if books.default_owner is some(name) and not books.departments.has(name) {
    fail BadBooks.unknown_default_owner(name)
  }
}

// An unknown department is probably misspelled. If its charge were moved, nobody would notice, and
// the cost would miss the budget that it was meant for.
fn validate_bills(books: Books, allocations: [Allocation]) {
  proved require allocations.size == books.charges.size
  claim if succeeds { are_valid_bills(books, allocations) }

  for at, charge in books.charges {
    if not books.departments.has(charge.department)
        and charge.owner is none
        and owners.has_owned(allocations[at].portions) {
      fail BadBooks.unknown_billed_department(charge.id, charge.department)
    }
  }
}

fn validate_budgets(all_budgets: [Budget]) {
  claim if succeeds { are_distinct_budgets(all_budgets) }

  var accounts = Set<(Str, YearMonth)>()
  accounts.reserve(all_budgets.size)
  for budget in all_budgets {
    if not accounts.add((budget.department[..], budget.month)) {
      fail BadBooks.repeated_budget(budget.department, budget.month)
    }
  }
}

// Who owns the charges against each budget, by department and month.
type Costs = Map<Account, Portions>

fn empty_costs(all_budgets: [Budget]) -> Costs {
  claim every _, spent in result { spent.is_empty() }

  var costs = Map<Account, Portions>()
  costs.reserve(all_budgets.size)
  for budget in all_budgets { costs[budget_account(budget)] = Map() }
  costs
}

fn add_cost(edit costs: Costs, charge: Charge, portions: Portions) {
  claim has_added(old costs, costs, charge, portions)

  if edit costs.get(account_of(charge)) is some(spent) { owners.add(edit spent, portions) }
}

// `allocations` say who owns each of the charges.
fn allocate_budgets(
  organization: Organization,
  all_budgets: [Budget],
  charges: [Charge],
  allocations: [Allocation],
) -> List<Portions> {
  proved require owners.are_allocations(organization, charges, allocations)
  claim result.size == all_budgets.size and every at in 0..result.size {
    is_division_of(organization.chart, charges, allocations, all_budgets[at], result[at])
  }

  chart = organization.chart
  var costs = empty_costs(all_budgets)
  for done, charge in charges {
    invariant every account, spent in costs { fits_month(chart, spent, account.1) }
    invariant are_costs(costs, charges, allocations, done)

    prove fits_month(chart, allocations[done].portions, charge.date.year_month())
    add_cost(edit costs, charge, allocations[done].portions)
  }

  var divisions = List<Portions>()
  for done, budget in all_budgets {
    invariant divisions.size == done and every at in 0..done {
      is_division_of(chart, charges, allocations, all_budgets[at], divisions[at])
    }

    spent = costs[budget_account(budget)]
    portions = budgets.allocate(chart, budget, spent)
    prove fits_month(chart, portions, budget.month)
    prove are_allotted(spent, charges, allocations, charges.size, budget_account(budget))
    divisions.push(portions)
  }

  divisions
}
