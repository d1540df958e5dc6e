// The terms in which `correct` states its rules. They read the books as they were given.
part of mailroom

spec fn existed(books: Books, department: Text, day: Date) -> Bool {
  chart.existed(books.departments, books.changes, department, day)
}

spec fn existed_in(books: Books, department: Text, month: YearMonth) -> Bool {
  any day: Date {
    day.year_month() == month and existed(books, department, day)
  }
}

spec fn was_absent_in(books: Books, department: Text, month: YearMonth) -> Bool {
  any day: Date {
    day.year_month() == month and not existed(books, department, day)
  }
}

spec fn receivers_existed(books: Books, transfer: Transfer) -> Bool {
  every at in 1..transfer.lines.size {
    existed_in(books, transfer.lines[at].department, transfer.month)
  }
}

// All that the corrections say about one charge.
spec data ChargeOutcome { entries: List<Entry>, unowned: List<UnownedCharge> }

spec fn charge_outcome(corrections: Corrections, id: Text) -> ChargeOutcome {
  ChargeOutcome {
    entries: corrections.entries.filter(entry => entry.charge == id),
    unowned: corrections.unowned_charges.filter(part => part.charge == id),
  }
}

spec fn ChargeOutcome.is_empty(self) -> Bool { @entries.size == 0 and @unowned.size == 0 }

// How much of the charge a department has, once the entries are posted and the listed parts are set
// aside. As an entry adds up to zero, these and the listed parts add up to the charge.
spec fn ChargeOutcome.left_with(self, charge: Charge, name: Text) -> Money {
  posted = @entries.sum(entry => journal.net(entry.lines, name))
  if name != charge.department { return posted }
  charge.amount + posted - @unowned.sum(part => part.amount)
}

// Says that there's at most one entry, and that the dates and the billed department are the
// charge's.
spec fn ChargeOutcome.is_for(self, charge: Charge, first_open: YearMonth) -> Bool {
  month = charge.date.year_month()
  @entries.size <= 1
    and @entries.all(
      entry => entry.date == charge.date
        and entry.posted_in == (if month < first_open { first_open } else { month })
        and entry.lines.size >= 2
        and entry.lines[0].department == charge.department
    )
    and @unowned.all(part => part.date == charge.date and part.billed_to == charge.department)
}

spec fn is_settled(books: Books, charge: Charge, outcome: ChargeOutcome) -> Bool {
  opaque

  has_owners = every name: Text {
    part = outcome.left_with(charge, name)
    part == 0 or (money.has_sign_of(part, charge.amount) and existed(books, name, charge.date))
  }

  outcome.is_for(charge, books.first_open_month) and has_owners and every part in outcome.unowned {
    part.amount != 0
      and money.has_sign_of(part.amount, charge.amount)
      and not existed(books, part.traced_to, charge.date)
  }
}

spec fn follows_mover(books: Books, charge: Charge, outcome: ChargeOutcome) -> Bool {
  opaque

  follows_sender = every name: Text {
    if was_in(books, books.staff, charge.sender, name, charge.date) {
      outcome.gives_whole(charge, name, :sender)
    }
  }

  follows_project = every name: Text {
    if was_in(books, books.projects, charge.project, name, charge.date) {
      outcome.gives_whole(charge, name, :project)
    }
  }

  follows_sender
    and (follows_project or not moves.is_unknown(books.staff, charge.sender, charge.date))
}

spec fn was_in(books: Books, all_moves: Moves, mover: Name?, department: Text, day: Date) -> Bool {
  moves.moved_to(books.changes, all_moves, mover, department, day)
    and existed(books, department, day)
}

spec fn ChargeOutcome.gives_whole(self, charge: Charge, department: Text, basis: Basis) -> Bool {
  if department == charge.department or charge.amount == 0 { return @is_empty() }
  [entry] = @entries else return false
  @unowned.size == 0
    and entry.basis == basis
    and entry.lines.size == 2
    and entry.lines[0].department == charge.department
    and entry.lines[1] == Line { department, amount: charge.amount }
}

spec fn is_only_about_charges(corrections: Corrections, charges: [Charge]) -> Bool {
  corrections.entries.all(entry => charges.any(charge => charge.id == entry.charge))
    and corrections.unowned_charges.all(part => charges.any(charge => charge.id == part.charge))
}

// All that the corrections say about one department's budget for one month.
spec data BudgetOutcome { transfers: List<Transfer>, unowned: List<UnownedBudget> }

spec fn budget_outcome(corrections: Corrections, budget: Budget) -> BudgetOutcome {
  BudgetOutcome {
    transfers: corrections.budget_transfers.filter(transfer => is_out_of(transfer, budget)),
    unowned: corrections.unowned_budgets.filter(part => is_part_of(part, budget)),
  }
}

spec fn is_out_of(transfer: Transfer, budget: Budget) -> Bool {
  transfer.month == budget.month
    and transfer.lines.size >= 2
    and transfer.lines[0].department == budget.department
}

spec fn is_part_of(part: UnownedBudget, budget: Budget) -> Bool {
  part.month == budget.month and part.given_to == budget.department
}

spec fn BudgetOutcome.is_empty(self) -> Bool { @transfers.size == 0 and @unowned.size == 0 }

spec fn BudgetOutcome.left_with(self, budget: Budget, name: Text) -> Money {
  posted = @transfers.sum(transfer => journal.net(transfer.lines, name))
  if name != budget.department { return posted }
  budget.amount + posted - @unowned.sum(part => part.amount)
}

spec fn BudgetOutcome.is_for(self, budget: Budget, first_open: YearMonth) -> Bool {
  month = if budget.month < first_open { first_open } else { budget.month }
  @transfers.size <= 1 and @transfers.all(transfer => transfer.posted_in == month)
}

spec fn is_placed(books: Books, budget: Budget, outcome: BudgetOutcome) -> Bool {
  opaque

  has_owners = every name: Text {
    part = outcome.left_with(budget, name)
    part == 0 or (part > 0 and existed_in(books, name, budget.month))
  }

  outcome.is_for(budget, books.first_open_month) and has_owners and every part in outcome.unowned {
    part.amount > 0 and was_absent_in(books, part.traced_to, budget.month)
  }
}

spec fn is_only_about_budgets(corrections: Corrections, given: [Budget]) -> Bool {
  corrections.budget_transfers.all(transfer => given.any(budget => is_out_of(transfer, budget)))
    and corrections.unowned_budgets.all(part => given.any(budget => is_part_of(part, budget)))
}

spec fn traced(parts: [UnownedCharge], name: Text, reason: Absence) -> Money {
  parts.filter(part => part.traced_to == name and part.reason == reason).sum(part => part.amount)
}

spec fn ChargeOutcome.portion_of(self, charge: Charge, owner: Owner) -> Money {
  match owner {
    :department(name) => @left_with(charge, name)
    :nobody(name, reason) => traced(@unowned, name, reason)
  }
}

spec fn is_billed_to(charge: Charge, account: Account) -> Bool {
  charge.department == account.0 and charge.date.year_month() == account.1
}

// How much the corrections leave `owner` with, of the charges that were billed against the budget.
spec fn cost_of(
  charges: [Charge],
  corrections: Corrections,
  budget: Budget,
  owner: Owner,
) -> Money {
  charges.sum(charge => cost_in(charge, charge_outcome(corrections, charge.id), budget, owner))
}

spec fn cost_in(charge: Charge, outcome: ChargeOutcome, budget: Budget, owner: Owner) -> Money {
  if is_billed_to(charge, budget_account(budget)) { outcome.portion_of(charge, owner) } else { 0 }
}

spec fn are_totals(
  costs: Portions,
  charges: [Charge],
  corrections: Corrections,
  budget: Budget,
) -> Bool {
  every owner: Owner {
    owners.portion_of(costs, owner) == cost_of(charges, corrections, budget, owner)
  }
}

spec fn BudgetOutcome.covers(self, budget: Budget, costs: Portions) -> Bool {
  budgets.needed(costs) > budget.amount or every name: Text {
    @left_with(budget, name) >= owners.portion_of(costs, :department(name))
  }
}

// The `any` only names the totals, since any two differ just in their order and their zeros.
spec fn keeps_cover(charges: [Charge], corrections: Corrections, budget: Budget) -> Bool {
  opaque

  any costs: Portions {
    are_totals(costs, charges, corrections, budget)
      and budget_outcome(corrections, budget).covers(budget, costs)
  }
}
