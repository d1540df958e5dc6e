// Compares the library with a slow model that lives through the calendar a day at a time. The model
// reads the books directly, and calls none of the library's code.
import time { Date }
import ./budgets { Budget }
import ./chart { Name }
import ./journal { Line }
import ./mailroom { Books, Corrections }
import ./money { Money }
import ./moves { Moves }
import ./owners { Charge }
import ./random_books { books_from, calendar }

// What the changes of one day turn a department into, in hundredths of a percent and by name.
// Returns none if they leave it alone.
fn fate(books: Books, name: Str, on: Date) -> List<(Text, Int)>? {
  for change in books.changes {
    match change {
      :split(split) => if split.on == on and split.from == name {
        return split.into.map((to, percent) => (Text(to), percent.units)).sorted()
      }
      :merge(merge) => if merge.on == on and merge.from.has(name) and merge.into != name {
        return [(Text(merge.into), 10_000)]
      }
      :close(close) => if close.on == on and close.department == name { return [] }
    }
  }

  none
}

fn ends(books: Books, name: Str, on: Date) -> Bool {
  fate(books, name, on) is some(heirs) and heirs.all(heir => heir.0 != name)
}

fn existed(books: Books, name: Str, date: Date) -> Bool {
  department = books.departments.get(name) else return false
  if department.opened is some(opened) and date < opened { return false }
  not calendar.any(on => on <= date and ends(books, name, on))
}

// Returns the mover's last known department, and the day on which the trail was lost there, if any.
fn whereabouts(books: Books, all_moves: Moves, mover: Name?, date: Date) -> (Text, Date?)? {
  moves = try all_moves.get(try mover)
  var place: (Text, Date?)? = none
  for on in calendar.filter(on => on <= date) {
    if place is some((name, none)) and ends(books, name, on) {
      place = if fate(books, name, on) is some([heir]) { (heir.0, none) } else { (name, on) }
    }

    for move in moves.filter(move => move.on == on) {
      place = if move.to is some(to) { (Text(to), none) } else { none }
    }
  }

  place
}

// Rounds each part toward zero, and hands the leftover cents to those who lost the most.
fn divide(cents: Int, heirs: [(Text, Int)], edit held: Map<Text, Int>) {
  left = cents.abs() - heirs.sum(heir => cents.abs() * heir.1 / 10_000)
  for rank, (name, share) in heirs.sorted_by(heir => -(cents.abs() * heir.1 % 10_000)) {
    held.get_or_insert(name, 0) += cents * share / 10_000
      + if rank < left { cents.sign() } else { 0 }
  }
}

// Returns the cents that end up with each department, whether or not it exists.
fn holders(books: Books, charge: Charge) -> Map<Text, Int> {
  sender = whereabouts(books, books.staff, charge.sender, charge.date)
  project = whereabouts(books, books.projects, charge.project, charge.date)
  for place in [sender, project] {
    if place is some((name, none)) { return Map.of_pairs([(name, charge.amount.units)]) }
  }

  (start, lost_on) = sender else project else (Text(charge.department), none)
  var held = Map.of_pairs([(start, charge.amount.units)])
  for on in calendar {
    if on > charge.date or (lost_on is some(lost) and on < lost) { continue }
    var next = Map<Text, Int>()
    for name, cents in held {
      heirs = fate(books, name, on) else []
      if heirs.is_empty() { next.get_or_insert(name, 0) += cents }
      divide(cents, heirs, edit next)
    }

    held = next
  }

  held
}

fn expect_as_modeled(books: Books, corrections: Corrections, charge: Charge) {
  var lines = List<(Text, Int)>(), unowned = List<(Text, Int)>()
  for name, cents in holders(books, charge) {
    if cents == 0 { continue }
    if not existed(books, name, charge.date) {
      unowned.push((name, cents))
    } else if name != charge.department {
      lines.push((name, cents))
    }
  }

  if not lines.is_empty() { lines.push((charge.department, -lines.sum(line => line.1))) }

  entries = corrections.entries.filter(entry => entry.charge == charge.id)
  expect entries.size == min(lines.size, 1)
  for entry in entries {
    expect entry.lines.map(line => (line.department, line.amount.units)).sorted() == lines.sorted()
    expect entry.posted_in == [charge.date.year_month(), books.first_open_month].max()
  }

  listed = corrections.unowned_charges.filter(part => part.charge == charge.id)
  expect listed.map(part => (part.traced_to, part.amount.units)).sorted() == unowned.sorted()
}

test "every charge is corrected as the model says" (seed: u64) {
  books = books_from(seed)
  corrections = mailroom.correct(books)
  for charge in books.charges { expect_as_modeled(books, corrections, charge) }
}

test "the random books reach every kind of outcome" {
  all = List.filled_by(20, seed => mailroom.correct(books_from(u64(seed))))
  entries = all.flat_map(corrections => corrections.entries)
  expect Set.of(entries.map(entry => entry.basis)).size == 3
  expect entries.any(entry => entry.lines.size > 3)
  unowned = all.flat_map(corrections => corrections.unowned_charges)
  expect Set.of(unowned.map(part => part.reason)).size == 3
}

test "the random books have every kind of merger, and changes on the calendar's odd days" {
  changes = List.filled_by(20, seed => books_from(u64(seed))).flat_map(books => books.changes)
  merges = changes.filter_map(change => if change is :merge(merge) { merge } else { none })
  (is_absorber_listed, absorbed) = (each(false, true), each(1, 2, 3))
  expect merges.any(
    merge => merge.from.has(merge.into) == is_absorber_listed
      and merge.from.count(from => from != merge.into) == absorbed
  )
  for date in ["2027-12-31", "2028-01-01", "2028-02-29"] {
    expect merges.any(merge => "{merge.on}" == date)
  }
}

// Returns what each department has once the lines are posted on top of `amount` at `source`.
fn after_posting(source: Str, amount: Money, lines: [Line]) -> Map<Text, Int> {
  var balances = Map.of_pairs([(Text(source), amount.units)])
  for line in lines {
    balances.get_or_insert(line.department, 0) += line.amount.units
  }

  balances
}

fn expect_fair_budget(books: Books, corrections: Corrections, budget: Budget) {
  (source, month) = (budget.department, budget.month)
  lines = corrections.budget_transfers
    .filter(transfer => transfer.month == month and transfer.lines[0].department == source)
    .flat_map(transfer => transfer.lines)
  var owned = after_posting(source, budget.amount, lines)
  owned[source] -= corrections.unowned_budgets
    .filter(part => part.month == month and part.given_to == source)
    .sum(part => part.amount.units)

  // Once the listed part is set aside, only departments that existed that month have any.
  days = month.first_day().through(month.last_day())
  for name, cents in owned {
    expect cents == 0 or (cents > 0 and days.any(date => existed(books, name, date)))
  }

  var costs = Map<(Text, Bool), Int>()
  for charge in books.charges {
    if charge.department != source or charge.date.year_month() != month { continue }
    for name, cents in holders(books, charge) {
      costs.get_or_insert((name, existed(books, name, charge.date)), 0) += cents
    }
  }

  if costs.values().sum(cents => max(cents, 0)) > budget.amount.units { return }
  for (name, is_owner), cents in costs {
    if is_owner { expect (owned.get(name) else 0) >= cents }
  }
}

test "a budget goes only to departments that existed, and covers the costs that it did" (
  seed: u64,
) {
  books = books_from(seed)
  corrections = mailroom.correct(books)
  for budget in books.budgets { expect_fair_budget(books, corrections, budget) }
}

test "the order of the input changes nothing but the order of the output" (seed: u64) {
  var books = books_from(seed)
  forward = mailroom.correct(books)
  books.changes.reverse()
  books.charges.reverse()
  for _, edit moves in books.staff { moves.reverse() }
  backward = mailroom.correct(books)
  expect backward.entries == forward.entries.reversed()
  expect backward.budget_transfers == forward.budget_transfers
  expect backward.unowned_budgets == forward.unowned_budgets
}
