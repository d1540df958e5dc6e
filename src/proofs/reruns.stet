// Shows that a run's own output leaves the next run nothing to post.
part of mailroom

spec fn is_next(books: Books, run: Corrections, next: Books) -> Bool {
  identical(next, Books { ..books, posted: next.posted }) and next.posted == books.posted + [run]
}

proof fn lines_move_as_much(transfers: [Transfer], account: Account, name: Text) {
  claim journal.net(transfer_lines(transfers, account), name)
    == net_transferred(transfers, account, name)
}

proof fn entry_is_not_repeated(
  books: Books,
  run: Corrections,
  next: Books,
  again: Corrections,
  charge: Charge,
  allocation: Allocation,
) {
  require is_next(books, run, next)
  require charge_outcome(books, run, charge.id).carries_out(books, charge, allocation)
  require charge_outcome(next, again, charge.id).carries_out(next, charge, allocation)
  claim charge_outcome(next, again, charge.id).entries.size == 0
  claim every name: Text {
    charge_outcome(next, again, charge.id).left_with(charge, name)
      == charge_outcome(books, run, charge.id).left_with(charge, name)
  }

  (first, second) = (charge_outcome(books, run, charge.id), charge_outcome(next, again, charge.id))
  prove second.posted == first.posted + first.entries.flat_map(entry => entry.lines)
  prove if first.entries.size == 0 {
    second.posted == first.posted
  } else {
    second.posted == first.posted + first.entries[0].lines
  }

  prove if first.entries.size > 0 {
    every name: Text {
      off_by(charge, allocation.portions, second.posted, name) == 0
    }
  }

  prove needs_no_entry(next, charge, allocation, second.posted)
}

proof fn transfer_is_not_repeated(
  books: Books,
  run: Corrections,
  next: Books,
  again: Corrections,
  budget: Budget,
  portions: Portions,
) {
  require is_next(books, run, next)
  require budget_outcome(books, run, budget).carries_out(books, budget, portions)
  require budget_outcome(next, again, budget).carries_out(next, budget, portions)
  claim budget_outcome(next, again, budget).transfers.size == 0

  (first, second) = (budget_outcome(books, run, budget), budget_outcome(next, again, budget))
  if second.transfers is [transfer] {
    name = transfer.lines[1].department
    lines_move_as_much(run.budget_transfers, budget_account(budget), name)
    prove second.left_with(budget, name) == first.left_with(budget, name)
  }
}

proof fn adjustment_is_not_repeated(
  books: Books,
  run: Corrections,
  next: Books,
  again: Corrections,
  account: Account,
  name: Text,
) {
  require is_next(books, run, next)
  require cost_of(next, again, account, :department(name))
    == cost_of(books, run, account, :department(name))
  require every charge in books.charges {
    charge_outcome(next, again, charge.id).left_with(charge, name)
      == charge_outcome(books, run, charge.id).left_with(charge, name)
  }

  claim net_transferred(again.adjustments, account, name) == 0

  prove cost_before_adjustments(next, books.charges, again, account, :department(name))
    == cost_before_adjustments(books, books.charges, run, account, :department(name))

  lines_move_as_much(run.adjustments, account, name)
}

proof fn nothing_is_repeated(
  books: Books,
  run: Corrections,
  a: Decision,
  next: Books,
  again: Corrections,
  b: Decision,
) {
  require is_next(books, run, next) and is_same_decision(a, b)
  require is_run_of(books, a, run) and is_run_of(next, b, again)
  require is_only_about_charges(again, books.charges)
    and is_only_about_budgets(again, books.budgets)
  claim again.entries.size == 0 and again.budget_transfers.size == 0 and again.adjustments.size == 0

  prove every at in 0..books.charges.size {
    charge = books.charges[at]
    second = charge_outcome(next, again, charge.id)
    second.entries.size == 0 and every name: Text {
      second.left_with(charge, name)
        == charge_outcome(books, run, charge.id).left_with(charge, name)
    }
  } by {
    entry_is_not_repeated(books, run, next, again, books.charges[at], a.charges[at])
  }

  prove every at in 0..books.budgets.size {
    budget_outcome(next, again, books.budgets[at]).transfers.size == 0
  } by {
    transfer_is_not_repeated(books, run, next, again, books.budgets[at], a.budgets[at])
  }

  prove every account: Account, name: Text {
    net_transferred(again.adjustments, account, name) == 0
  } by {
    adjustment_is_not_repeated(books, run, next, again, account, name)
  }
}
