// What the steps of `correct` tell each other. The rules that callers rely on are in rules.stet.
part of mailroom

spec fn is_chart_of(books: Books, chart: Chart) -> Bool {
  every name: Text, day: Date { chart.exists(name, day) == existed(books, name, day) }
}

spec fn is_organization_of(books: Books, organization: Organization) -> Bool {
  is_chart_of(books, organization.chart)
    and organization.chart.knows_handovers(books.changes)
    and identical(organization.staff, books.staff)
    and identical(organization.projects, books.projects)
}

spec fn are_distinct_charges(charges: [Charge]) -> Bool {
  every j in 0..charges.size {
    every i in 0..j { charges[i].id != charges[j].id }
  }
}

spec fn is_same_account(a: Budget, b: Budget) -> Bool {
  a.department == b.department and a.month == b.month
}

spec fn are_distinct_budgets(given: [Budget]) -> Bool {
  every j in 0..given.size {
    every i in 0..j { not is_same_account(given[i], given[j]) }
  }
}

spec fn is_sound_entry(books: Books, entry: Entry) -> Bool {
  entry.lines.sum(line => line.amount) == 0
    and entry.posted_in >= books.first_open_month
    and every at in 1..entry.lines.size { existed(books, entry.lines[at].department, entry.date) }
}

spec fn is_sound_transfer(books: Books, transfer: Transfer) -> Bool {
  transfer.lines.sum(line => line.amount) == 0
    and transfer.posted_in >= books.first_open_month
    and receivers_existed(books, transfer)
}

// Says that the owners existed during the month, and that the other trails end where nobody was.
spec fn fits_month(chart: Chart, portions: Portions, month: YearMonth) -> Bool {
  have_existed = every name: Text {
    if portions.has(:department(name)) {
      any day: Date { day.year_month() == month and chart.exists(name, day) }
    }
  }

  have_existed and every name: Text, absence: Absence {
    if portions.has(:nobody(name, absence)) {
      any day: Date { day.year_month() == month and not chart.exists(name, day) }
    }
  }
}

spec fn are_allocations(
  organization: Organization,
  charges: [Charge],
  allocations: [Allocation],
) -> Bool {
  allocations.size == charges.size and every at in 0..charges.size {
    owners.is_allocation_of(organization, charges[at], allocations[at])
  }
}

spec fn is_decision_of(books: Books, decision: Decision) -> Bool {
  is_organization_of(books, decision.organization)
    and are_distinct_charges(books.charges)
    and are_distinct_budgets(books.budgets)
    and are_allocations(decision.organization, books.charges, decision.charges)
    and decision.budgets.size == books.budgets.size
    and every at in 0..books.budgets.size {
      is_division_of(
        decision.organization.chart,
        books.charges,
        decision.charges,
        books.budgets[at],
        decision.budgets[at],
      )
    }
}

spec fn is_unowned_part(part: UnownedCharge, charge: Charge, portions: Portions) -> Bool {
  part.charge == charge.id
    and part.date == charge.date
    and part.billed_to == charge.department
    and part.amount != 0
    and portions.get(:nobody(part.traced_to, part.reason)) == part.amount
}

// Says that the outcome gives each owner just its portion.
spec fn ChargeOutcome.carries_out(
  self,
  charge: Charge,
  portions: Portions,
  first_open: YearMonth,
) -> Bool {
  has_owners = every owner: Owner {
    @portion_of(charge, owner) == owners.portion_of(portions, owner)
  }

  @is_for(charge, first_open) and has_owners and every part in @unowned {
    part.amount != 0 and portions.get(:nobody(part.traced_to, part.reason)) == part.amount
  }
}

spec fn BudgetOutcome.carries_out(
  self,
  budget: Budget,
  portions: Portions,
  first_open: YearMonth,
) -> Bool {
  has_owners = every name: Text {
    @left_with(budget, name) == owners.portion_of(portions, :department(name))
  }

  @is_for(budget, first_open) and has_owners and every part in @unowned {
    part.amount != 0 and portions.get(:nobody(part.traced_to, part.reason)) == part.amount
  }
}
