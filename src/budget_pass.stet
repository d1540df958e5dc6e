// Makes the budget transfers, and lists the budgets that have no owner.
part of mailroom

fn Corrections.add_budgets(edit self, books: Books, decision: Decision, posted: Posted) {
  proved require is_decision_of(books, decision)
  proved require @budget_transfers.is_empty() and @unowned_budgets.is_empty()
  claim if succeeds {
    every transfer in @budget_transfers { is_sound_transfer(books, transfer) }
  }

  claim if succeeds {
    every budget in books.budgets { is_placed(books, budget, budget_outcome(self, budget)) }
  }

  claim if succeeds { is_only_about_budgets(self, books.budgets) }

  claim @entries == old @entries and @unowned_charges == old @unowned_charges

  for done, budget in books.budgets {
    invariant every transfer in @budget_transfers { is_sound_transfer(books, transfer) }

    // No two budgets share an account, so a later one can't add to an earlier one's outcome.
    invariant every earlier in books.budgets[..done] {
      is_placed(books, earlier, budget_outcome(self, earlier))
    }

    invariant is_only_about_budgets(self, books.budgets[..done])

    portions = decision.budgets[done]
    earlier = posted.transfers.get(budget_account(budget)) else []
    lines = journal.lines_after(budget.department, portions, earlier)
      else fail BadPosting { posting: :transfer(budget.month, budget.department), flaw: :too_large }
    prove budget_outcome(self, budget).is_empty()
    @add_budget(budget, portions, lines, books.first_open_month)
    prove is_placed(books, budget, budget_outcome(self, budget))
  }
}

fn Corrections.add_budget(
  edit self,
  budget: Budget,
  portions: Portions,
  take lines: List<Line>,
  first_open: YearMonth,
) {
  claim if budget_outcome(old self, budget).is_empty()
      and portions.values().sum() == budget.amount {
    budget_outcome(self, budget).carries_out(budget, portions, first_open)
  }

  claim every other: Budget {
    is_same_account(other, budget) or budget_outcome(self, other) == budget_outcome(old self, other)
  }

  spec was_empty = budget_outcome(self, budget).is_empty()
  correction = transfer_for(budget.month, lines, first_open)
  if correction is some(transfer) { @budget_transfers.push(transfer) }
  unowned = unowned_budgets(budget, portions)
  spec listed = unowned
  @unowned_budgets.append(unowned)

  spec outcome = budget_outcome(self, budget)
  prove if was_empty { outcome.unowned == listed }
  prove if was_empty and correction is some(transfer) { outcome.transfers == [transfer] }
  prove if was_empty and correction is none { outcome.transfers.size == 0 }
  prove if was_empty { outcome.is_for(budget, first_open) }
  prove every name: Text {
    if was_empty and portions.values().sum() == budget.amount {
      outcome.left_with(budget, name) == owners.portion_of(portions, :department(name))
    }
  }
}

fn transfer_for(month: YearMonth, take lines: List<Line>, first_open: YearMonth) -> Transfer? {
  claim if result is some(transfer) { transfer.month == month }

  if lines.is_empty() { return none }
  Transfer { month, posted_in: journal.posting_month(month, first_open), lines }
}

fn unowned_budgets(budget: Budget, portions: Portions) -> List<UnownedBudget> {
  claim result.sum(part => part.amount) == owners.unowned_total(portions)
  claim every part in result {
    part.month == budget.month
      and part.given_to == budget.department
      and part.amount != 0
      and portions.get(:nobody(part.traced_to, part.reason)) == part.amount
  }

  parts = portions.filter_map((owner, amount) => match owner {
    :nobody(traced_to, reason) if amount != 0 => UnownedBudget {
      month: budget.month,
      given_to: budget.department,
      amount,
      traced_to,
      reason,
    }
    else => none
  })

  parts.sorted_by(part => (part.traced_to[..], Int(part.reason)))
}
