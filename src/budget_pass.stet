// Makes the budget transfers, and lists the budgets that have no owner.
part of mailroom

fn Corrections.add_budgets(edit self, books: Books, decision: Decision, posted: Posted) {
  proved require is_decision_of(books, decision) and posted.has_transfers_of(books.posted)
  proved require @budget_transfers.is_empty() and @unowned_budgets.is_empty()
  claim if succeeds { has_budgets(books, decision, books.budgets.size, self) }
  claim if succeeds { is_only_about_budgets(self, books.budgets) }
  claim @entries == old @entries and @unowned_charges == old @unowned_charges

  for done, budget in books.budgets {
    // No two budgets share an account, so a later one can't add to an earlier one's outcome.
    invariant has_budgets(books, decision, done, self)
    invariant is_only_about_budgets(self, books.budgets[..done])

    prove budget_outcome(books, self, budget).is_empty()
    @add_budget(
      books,
      budget,
      decision.budgets[done],
      posted.transfers.get(budget_account(budget)) else [],
    )
  }
}

fn Corrections.add_budget(
  edit self,
  books: Books,
  budget: Budget,
  portions: Portions,
  posted: [Line],
) {
  proved require posted == posted_transfers(books.posted, budget_account(budget))
    and posted.sum(line => line.amount) == 0
  proved require budget_outcome(books, self, budget).is_empty()
    and portions.values().sum() == budget.amount
  claim if succeeds {
    budget_outcome(books, self, budget).carries_out(books, budget, portions)
  }

  claim every other: Budget {
    is_same_account(other, budget)
      or budget_outcome(books, self, other) == budget_outcome(books, old self, other)
  }

  lines = journal.lines_after(budget.department, portions, posted)
    else fail BadPosting { posting: :transfer(budget.month, budget.department), flaw: :too_large }
  correction = transfer_for(budget.month, lines, books.first_open_month)
  spec made = correction
  if correction is some(transfer) { @budget_transfers.push(transfer) }
  unowned = unowned_budgets(budget, portions)
  spec listed = unowned
  @unowned_budgets.append(unowned)

  spec outcome = budget_outcome(books, self, budget)
  prove outcome.unowned == listed
  prove if made is some(transfer) {
    outcome.transfers == [transfer]
  } else {
    outcome.transfers.size == 0
  }

  prove outcome.is_for(books, budget)
  prove every name: Text {
    outcome.left_with(budget, name) == owners.portion_of(portions, :department(name))
  }
}
