// What the steps of `correct` tell each other. The rules that callers rely on are in rules.stet.
part of mailroom

spec fn is_chart_of(books: Books, chart: Chart) -> Bool {
  every name: Text, day: Date { chart.exists(name, day) == existed(books, name, day) }
}

spec fn is_organization_of(books: Books, organization: Organization) -> Bool {
  is_chart_of(books, organization.chart)
    and organization.chart.is_made_from(books.changes)
    and identical(organization.staff, books.staff)
    and identical(organization.projects, books.projects)
    and moves.are_consistent(books.staff)
    and moves.are_consistent(books.projects)
}

spec fn are_distinct_charges(charges: [Charge]) -> Bool {
  every j in 0..charges.size {
    every i in 0..j { charges[i].id != charges[j].id }
  }
}

spec fn is_same_account(a: Budget, b: Budget) -> Bool {
  a.department == b.department and a.month == b.month
}

spec fn are_distinct_budgets(given: [Budget]) -> Bool {
  every j in 0..given.size {
    every i in 0..j { not is_same_account(given[i], given[j]) }
  }
}

spec fn are_balanced(entries: [Entry]) -> Bool {
  every entry in entries { entry.lines.sum(line => line.amount) == 0 }
}

spec fn are_balanced_transfers(transfers: [Transfer]) -> Bool {
  every transfer in transfers {
    transfer.lines.size > 0 and transfer.lines.sum(line => line.amount) == 0
  }
}

spec fn is_balanced_run(run: Corrections) -> Bool {
  are_balanced(run.entries)
    and are_balanced_transfers(run.budget_transfers)
    and are_balanced_transfers(run.adjustments)
}

spec fn lines_of_charge(lines: Map<Text, List<Line>>, id: Text) -> [Line] { lines.get(id) else [] }
spec fn lines_of(lines: LinesByAccount, account: Account) -> [Line] { lines.get(account) else [] }

spec fn Posted.has_entries_of(self, runs: [Corrections]) -> Bool {
  every id: Text {
    lines = lines_of_charge(@entries, id)
    lines == posted_entries(runs, id) and lines.sum(line => line.amount) == 0
  }
}

spec fn Posted.has_transfers_of(self, runs: [Corrections]) -> Bool {
  every account: Account {
    lines = lines_of(@transfers, account)
    lines == posted_transfers(runs, account) and lines.sum(line => line.amount) == 0
  }
}

spec fn Posted.has_adjustments_of(self, runs: [Corrections]) -> Bool {
  every account: Account {
    lines = lines_of(@adjustments, account)
    lines == posted_adjustments(runs, account) and lines.sum(line => line.amount) == 0
  }
}

spec fn is_sound_entry(books: Books, entry: Entry) -> Bool {
  entry.lines.sum(line => line.amount) == 0
    and entry.posted_in >= books.first_open_month
    and entry_receivers_existed(books, entry)
}

spec fn is_sound_transfer(books: Books, transfer: Transfer) -> Bool {
  transfer.lines.sum(line => line.amount) == 0
    and transfer.posted_in >= books.first_open_month
    and receivers_existed(
      books,
      transfer,
      posted_transfers(books.posted, transfer_account(transfer)),
    )
}

spec fn is_sound_adjustment(books: Books, adjustment: Transfer) -> Bool {
  adjustment.lines.sum(line => line.amount) == 0
    and is_posted_when_due(books, adjustment.month, adjustment.posted_in)
    and receivers_existed(
      books,
      adjustment,
      posted_adjustments(books.posted, transfer_account(adjustment)),
    )
}

// Says that the lines balance, and only change what departments have that existed that month.
spec fn are_odd_cents(books: Books, lines: [Line], month: YearMonth) -> Bool {
  lines.sum(line => line.amount) == 0 and every name: Text {
    journal.net(lines, name) == 0 or existed_in(books, name, month)
  }
}

// Says that the owners existed during the month, and that the other trails end where nobody was.
spec fn fits_month(chart: Chart, portions: Portions, month: YearMonth) -> Bool {
  have_existed = every name: Text {
    if portions.has(:department(name)) {
      any day: Date { day.year_month() == month and chart.exists(name, day) }
    }
  }

  have_existed and every name: Text, absence: Absence {
    if portions.has(:nobody(name, absence)) {
      any day: Date { day.year_month() == month and not chart.exists(name, day) }
    }
  }
}

spec fn are_allocations(
  organization: Organization,
  charges: [Charge],
  allocations: [Allocation],
) -> Bool {
  allocations.size == charges.size and every at in 0..charges.size {
    owners.is_allocation_of(organization, charges[at], allocations[at])
  }
}

spec fn is_decision_of(books: Books, decision: Decision) -> Bool {
  is_organization_of(books, decision.organization)
    and are_distinct_charges(books.charges)
    and are_distinct_budgets(books.budgets)
    and are_allocations(decision.organization, books.charges, decision.charges)
    and decision.budgets.size == books.budgets.size
    and every at in 0..books.budgets.size {
      is_division_of(
        decision.organization.chart,
        books.charges,
        decision.charges,
        books.budgets[at],
        decision.budgets[at],
      )
    }
}

spec fn is_unowned_part(part: UnownedCharge, charge: Charge, portions: Portions) -> Bool {
  part.charge == charge.id
    and part.date == charge.date
    and part.billed_to == charge.department
    and part.amount != 0
    and portions.get(:nobody(part.traced_to, part.reason)) == part.amount
}

// Says that the outcome gives each owner just its portion, but for the lines that were `left` out.
spec fn ChargeOutcome.has_portions(self, charge: Charge, portions: Portions, left: [Line]) -> Bool {
  every owner: Owner {
    @portion_of(charge, owner) + net_for(left, owner) == owners.portion_of(portions, owner)
  }
}

spec fn net_for(lines: [Line], owner: Owner) -> Money {
  if owner is :department(name) { journal.net(lines, name) } else { 0 }
}

spec fn is_within_a_cent(chart: Chart, day: Date, lines: [Line]) -> Bool {
  every name: Text {
    off = journal.net(lines, name)
    off == 0 or (-0.01 <= off <= 0.01 and chart.exists(name, day))
  }
}

spec fn ChargeOutcome.carries_out(
  self,
  books: Books,
  chart: Chart,
  charge: Charge,
  allocation: Allocation,
  left: [Line],
) -> Bool {
  opaque

  portions = allocation.portions
  may_be_left = @posted.size > 0
    and @entries.size == 0
    and allocation.basis == :shares
    and left.sum(line => line.amount) == 0
    and is_within_a_cent(chart, charge.date, left)
  has_lines = every entry in @entries {
    entry.charge == charge.id
      and entry.basis == allocation.basis
      and journal.is_correction(entry.lines, charge.department)
      and (@posted.size > 0 or entry.lines.size <= portions.size + 1)
  }

  @is_for(charge, books.first_open_month)
    and @has_portions(charge, portions, left)
    and (left.size == 0 or may_be_left)
    and has_lines
    and every part in @unowned { is_unowned_part(part, charge, portions) }
}

proof fn charge_is_settled(
  books: Books,
  organization: Organization,
  charge: Charge,
  allocation: Allocation,
  outcome: ChargeOutcome,
  left: [Line],
) {
  require is_organization_of(books, organization)
    and owners.is_allocation_of(organization, charge, allocation)
  require outcome.carries_out(books, organization.chart, charge, allocation, left)
  require outcome.posted == posted_entries(books.posted, charge.id)
  claim is_settled(books, charge, outcome)
  claim every entry in outcome.entries { is_sound_entry(books, entry) }
  claim are_odd_cents(books, left, charge.date.year_month())
  claim outcome.has_portions(charge, allocation.portions, left)

  prove every name: Text {
    outcome.portion_of(charge, :department(name)) + net_for(left, :department(name))
      == owners.portion_of(allocation.portions, :department(name))
  }
}

proof fn charge_follows_mover(
  books: Books,
  organization: Organization,
  charge: Charge,
  allocation: Allocation,
  outcome: ChargeOutcome,
  left: [Line],
) {
  require is_organization_of(books, organization)
    and owners.is_allocation_of(organization, charge, allocation)
  require outcome.carries_out(books, organization.chart, charge, allocation, left)
  claim follows_mover(books, charge, outcome)

  prove every name: Text {
    if allocation.basis != :shares and owners.is_all_for(allocation.portions, name, charge.amount) {
      outcome.gives_whole(charge, name, allocation.basis)
    }
  } by {
    whole_is_given(books, organization.chart, charge, allocation, outcome, left, name)
  }
}

proof fn whole_is_given(
  books: Books,
  chart: Chart,
  charge: Charge,
  allocation: Allocation,
  outcome: ChargeOutcome,
  left: [Line],
  department: Text,
) {
  require outcome.carries_out(books, chart, charge, allocation, left)
  require allocation.basis != :shares
    and owners.is_all_for(allocation.portions, department, charge.amount)
  claim outcome.gives_whole(charge, department, allocation.basis)

  prove left.size == 0
  prove every owner: Owner {
    allocation.portions.has(owner) == (owner == :department(department))
  }

  prove every name: Text {
    outcome.portion_of(charge, :department(name))
      == if name == department { charge.amount } else { 0 }
  }

  prove outcome.unowned.size == 0 by {
    prove outcome.unowned.size == 0
      or is_unowned_part(outcome.unowned[0], charge, allocation.portions)
  }

  prove outcome.left_with(charge, department) == charge.amount
}

// Says that the outcome gives each owner just its portion.
spec fn BudgetOutcome.carries_out(
  self,
  budget: Budget,
  portions: Portions,
  first_open: YearMonth,
) -> Bool {
  opaque

  has_owners = every name: Text {
    @left_with(budget, name) == owners.portion_of(portions, :department(name))
  }

  has_lines = every transfer in @transfers {
    transfer.month == budget.month and journal.is_correction(transfer.lines, budget.department)
  }

  @is_for(budget, first_open) and has_owners and has_lines and every part in @unowned {
    part.amount != 0 and portions.get(:nobody(part.traced_to, part.reason)) == part.amount
  }
}

proof fn budget_is_placed(books: Books, decision: Decision, at: Int, outcome: BudgetOutcome) {
  require is_decision_of(books, decision) and 0 <= at < books.budgets.size
  require outcome.carries_out(books.budgets[at], decision.budgets[at], books.first_open_month)
  require outcome.posted == posted_transfers(books.posted, budget_account(books.budgets[at]))
  claim is_placed(books, books.budgets[at], outcome)
  claim every transfer in outcome.transfers { is_sound_transfer(books, transfer) }

  prove fits_month(decision.organization.chart, decision.budgets[at], books.budgets[at].month)
}
