// Rules that hold of any books, tried on random ones.
import time { Date }
import ./budgets { Budget }
import ./chart { Name }
import ./mailroom { Books, Corrections }
import ./model {
  Verdicts, balances_after, existed, lines_out_of, modeled_run, verdicts_of, whereabouts,
}
import ./moves { Moves }
import ./random_books {
  books_from, crowded_books_from, ownerless_books_from, posted_books_from, simple_books_from,
}

fn expect_fair_budget(books: Books, verdicts: Verdicts, corrections: Corrections, budget: Budget) {
  (source, month) = (budget.department, budget.month)
  lines = lines_out_of(corrections.budget_transfers, source, month)
  var owned = balances_after(source, budget.amount, lines)
  owned[source] -= corrections.unowned_budgets
    .filter(part => part.month == month and part.given_to == source)
    .sum(part => part.amount.units)

  // Once the listed part is set aside, only departments that existed that month have any.
  days = month.first_day().through(month.last_day())
  for name, cents in owned {
    expect cents == 0 or (cents > 0 and days.any(date => existed(books, name, date)))
  }

  // What has no owner is all under none.
  var costs = Map<Text?, Int>()
  for charge in books.charges {
    if charge.department != source or charge.date.year_month() != month { continue }
    for (name, reason), cents in verdicts[charge.id].holdings {
      costs.get_or_insert(if reason is none { name } else { none }, 0) += cents
    }
  }

  if costs.values().sum(cents => max(cents, 0)) > budget.amount.units { return }
  for owner, cents in costs {
    if owner is some(name) { expect (owned.get(name) else 0) >= cents }
  }
}

fn expect_fair_budgets(books: Books) {
  (verdicts, corrections) = (verdicts_of(books), mailroom.correct(books))
  for budget in books.budgets { expect_fair_budget(books, verdicts, corrections, budget) }
}

test "a budget goes only to departments that existed, and covers the costs that it did" (
  seed: u64,
) {
  expect_fair_budgets(books_from(seed))
}

test "a budget covers its costs with the ownerless ones netted, wherever they're traced" (
  seed: u64,
) {
  expect_fair_budgets(ownerless_books_from(seed))
}

// D opens and ends in one month, with a charge from before and a refund from after.
test "a budget whose ownerless costs have one name and two reasons" {
  books = simple_books_from(655420)
  corrections = mailroom.correct(books)

  // If the random books change, this seed may no longer give that case.
  expect books.budgets.any(budget => budget.department == "D" and "{budget.month}" == "2028-02")
  expect corrections.unowned_charges
      .filter(
        part => part.billed_to == "D"
          and part.traced_to == "D"
          and "{part.date.year_month()}" == "2028-02"
      )
      .map(part => "{part.amount} {part.reason.name}")
    == ["34.29 not_open_yet", "-4.16 ended"]

  expect_fair_budgets(books)
  expect corrections == modeled_run(books)
}

fn is_lost(books: Books, all_moves: Moves, mover: Name?, date: Date) -> Bool {
  whereabouts(books, all_moves, mover, date) is not some((_, none))
}

test "a sender or a project that can't be placed changes nothing, if the billed department existed" (
  seed: u64,
) {
  books = posted_books_from(seed)
  var plain = copy books
  for edit charge in plain.charges {
    if not existed(books, charge.department, charge.date) { continue }
    if is_lost(books, books.staff, charge.sender, charge.date) { charge.sender = none }
    if is_lost(books, books.projects, charge.project, charge.date) { charge.project = none }
  }

  expect mailroom.correct(books) == mailroom.correct(plain)
  expect mailroom.correct(Books { ..books, posted: [] })
    == mailroom.correct(Books { ..plain, posted: [] })
}

test "the order of the input changes nothing but the order of the output" (seed: u64) {
  var books = if each(false, true) { crowded_books_from(seed) } else { books_from(seed) }
  forward = mailroom.correct(books)
  books.changes.reverse()
  books.charges.reverse()
  for _, edit moves in books.staff { moves.reverse() }
  backward = mailroom.correct(books)
  expect backward.entries == forward.entries.reversed()
  expect backward.budget_transfers == forward.budget_transfers
  expect backward.unowned_budgets == forward.unowned_budgets
}
