// Describes a whole run, and shows that it keeps the rules of `correct`.
part of mailroom

spec fn is_run_of(books: Books, decision: Decision, run: Corrections) -> Bool {
  has_totals(books, decision, run)
    and has_budgets(books, decision, books.budgets.size, run)
    and has_entries(books, decision, books.charges.size, run)
    and every adjustment in run.adjustments { is_needed(adjustment, run.adjustments) }
}

proof fn run_keeps_rules(
  books: Books,
  decision: Decision,
  odd_cents: LinesByAccount,
  run: Corrections,
) {
  require is_decision_of(books, decision) and are_valid_bills(books, decision.charges)
  require has_entries(books, decision, books.charges.size, run)
    and is_only_about_charges(run, books.charges)
  require has_budgets(books, decision, books.budgets.size, run)
    and is_only_about_budgets(run, books.budgets)
  require falls_short_by(books, decision, books.charges.size, run, odd_cents)
    and makes_up(books, run.adjustments, odd_cents)
  claim has_totals(books, decision, run) and corrects_differences(books, decision, run)
  claim every entry in run.entries { is_sound_entry(books, entry) }
  claim every transfer in run.budget_transfers { is_sound_transfer(books, transfer) }
  claim every charge in books.charges {
    keeps_charge_rules(books, charge, charge_outcome(books, run, charge.id))
  }

  claim every budget in books.budgets {
    is_placed(books, budget, budget_outcome(books, run, budget)) and keeps_cover(books, run, budget)
  }

  prove has_totals(books, decision, run)
  prove every at in 0..books.charges.size {
    charge = books.charges[at]
    outcome = charge_outcome(books, run, charge.id)
    keeps_charge_rules(books, charge, outcome)
      and every entry in outcome.entries { is_sound_entry(books, entry) }
  } by {
    (charge, allocation) = (books.charges[at], decision.charges[at])
    outcome = charge_outcome(books, run, charge.id)
    charge_is_settled(books, decision.organization, charge, allocation, outcome)
    charge_follows_mover(books, decision.organization, charge, allocation, outcome)
    right_bill_is_kept(books, decision.organization, charge, allocation, outcome)
    unknown_bill_is_listed(books, decision.organization, charge, allocation, outcome)
  }

  prove every at in 0..books.budgets.size {
    budget = books.budgets[at]
    outcome = budget_outcome(books, run, budget)
    is_placed(books, budget, outcome)
      and keeps_cover(books, run, budget)
      and every transfer in outcome.transfers { is_sound_transfer(books, transfer) }
  } by {
    budget_is_placed(books, decision, at, budget_outcome(books, run, books.budgets[at]))
    cover_is_kept(books, decision, run, at)
  }
}
