// Describes one budget's outcome, and shows that it keeps each rule about budgets.
part of mailroom

// Says that the outcome gives each owner just its portion.
spec fn BudgetOutcome.carries_out(self, books: Books, budget: Budget, portions: Portions) -> Bool {
  opaque

  has_owners = every name: Text {
    @left_with(budget, name) == owners.portion_of(portions, :department(name))
  }

  has_lines = every transfer in @transfers {
    transfer.month == budget.month and journal.is_correction(transfer.lines, budget.department)
  }

  @is_for(books, budget) and has_owners and has_lines and every part in @unowned {
    part.amount != 0 and portions.get(:nobody(part.traced_to, part.reason)) == part.amount
  }
}

spec fn has_budgets(
  books: Books,
  decision: Decision,
  count: Int,
  corrections: Corrections,
) -> Bool {
  count <= books.budgets.size and count <= decision.budgets.size and every at in 0..count {
    budget = books.budgets[at]
    budget_outcome(books, corrections, budget).carries_out(books, budget, decision.budgets[at])
  }
}

proof fn budget_is_placed(books: Books, decision: Decision, at: Int, outcome: BudgetOutcome) {
  require is_decision_of(books, decision) and 0 <= at < books.budgets.size
  require outcome.carries_out(books, books.budgets[at], decision.budgets[at])
  require outcome.posted == posted_transfers(books.posted, budget_account(books.budgets[at]))
  claim is_placed(books, books.budgets[at], outcome)
  claim every transfer in outcome.transfers { is_sound_transfer(books, transfer) }

  prove fits_month(decision.organization.chart, decision.budgets[at], books.budgets[at].month)
}

proof fn cover_is_kept(books: Books, decision: Decision, final: Corrections, at: Int) {
  require is_decision_of(books, decision) and 0 <= at < books.budgets.size
  require has_totals(books, decision, final)
  require budget_outcome(books, final, books.budgets[at])
    .carries_out(books, books.budgets[at], decision.budgets[at])
  claim keeps_cover(books, final, books.budgets[at])

  budget = books.budgets[at]
  prove every spent: Portions {
    if are_allotted(
      spent,
      books.charges,
      decision.charges,
      books.charges.size,
      budget_account(budget),
    ) and covers(decision.budgets[at], budget, spent) {
      are_totals(spent, books, final, budget_account(budget))
        and budget_outcome(books, final, budget).covers(budget, spent)
    }
  }
}
