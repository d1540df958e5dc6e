// What `decide` knows of the books that it accepts, and tells the passes after it.
part of mailroom

spec fn is_chart_of(books: Books, chart: Chart) -> Bool {
  every name: Text, day: Date { chart.exists(name, day) == existed(books, name, day) }
}

spec fn is_organization_of(books: Books, organization: Organization) -> Bool {
  is_chart_of(books, organization.chart)
    and organization.chart.is_made_from(books.changes)
    and identical(organization.staff, books.staff)
    and identical(organization.projects, books.projects)
    and moves.are_consistent(books.staff)
    and moves.are_consistent(books.projects)
}

spec fn are_distinct_charges(charges: [Charge]) -> Bool {
  every j in 0..charges.size {
    every i in 0..j { charges[i].id != charges[j].id }
  }
}

spec fn is_same_account(a: Budget, b: Budget) -> Bool {
  a.department == b.department and a.month == b.month
}

spec fn are_distinct_budgets(given: [Budget]) -> Bool {
  every j in 0..given.size {
    every i in 0..j { not is_same_account(given[i], given[j]) }
  }
}

spec fn is_valid_bill(books: Books, charge: Charge, allocation: Allocation) -> Bool {
  books.departments.has(charge.department)
    or charge.owner is not none
    or not owners.has_owned(allocation.portions)
}

spec fn are_valid_bills(books: Books, allocations: [Allocation]) -> Bool {
  allocations.size == books.charges.size
    and every at in 0..allocations.size { is_valid_bill(books, books.charges[at], allocations[at]) }
}

spec fn is_decision_of(books: Books, decision: Decision) -> Bool {
  is_organization_of(books, decision.organization)
    and are_distinct_charges(books.charges)
    and are_distinct_budgets(books.budgets)
    and owners.are_allocations(decision.organization, books.charges, decision.charges)
    and decision.budgets.size == books.budgets.size
    and every at in 0..books.budgets.size {
      is_division_of(
        decision.organization.chart,
        books.charges,
        decision.charges,
        books.budgets[at],
        decision.budgets[at],
      )
    }
}

spec fn is_same_decision(a: Decision, b: Decision) -> Bool {
  identical(a.organization.chart, b.organization.chart)
    and identical(a.charges, b.charges)
    and identical(a.budgets, b.budgets)
}

proof fn posted_is_not_decisive(books: Books, other: Books) {
  require identical(other, Books { ..books, posted: other.posted })
  claim if decide(books) returns a and decide(other) returns b { is_same_decision(a, b) }
}
