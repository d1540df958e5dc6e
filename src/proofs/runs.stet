// Describes a whole run.
part of mailroom

spec fn is_run_of(books: Books, decision: Decision, run: Corrections) -> Bool {
  has_totals(books, decision, run)
    and has_budgets(books, decision, books.budgets.size, run)
    and has_entries(books, decision, books.charges.size, run)
    and every adjustment in run.adjustments { is_needed(adjustment, run.adjustments) }
}
