// Checks that the random books reach the cases that the other tests count on them for.
import ./chart { Absence }
import ./mailroom
import ./model { Holdings, absence, ends, fate, needs_of, place_on_joining, runs_of, verdicts_of }
import ./random_books {
  books_from, calendar, misspelled_books_from, ownerless_books_from, posted_books_from,
}
import ./refusals { misspelled_charges }

test "the random books reach every kind of budget" {
  var kinds = Set<Text>()
  for seed in 0..20 {
    books = books_from(u64(seed))
    verdicts = verdicts_of(books)
    for budget in books.budgets.filter(budget => budget.amount >= 1) {
      needs = needs_of(books, verdicts, budget)
      runs = runs_of(books, budget)
      if needs.sum(need => need.1) > budget.amount.units {
        if needs.size > 2 { kinds.add("overspent by several owners") }
        if needs.any(need => need.0.1 is not none) { kinds.add("overspent with no owner") }
        continue
      }

      if needs.size > 1 and runs.size > 1 { kinds.add("partly spent, with a change") }
      if runs.size > 2 { kinds.add("several changes") }
      if runs[0][0].day > 1 and runs.size > 1 { kinds.add("opened, and then changed") }
      if runs.any(days => "{days[0]}" == "2028-02-29") { kinds.add("changed on a leap day") }
    }
  }

  expect kinds.size == 6
}

test "the random books reach every kind of outcome" {
  all = List.filled_by(20, seed => mailroom.correct(books_from(u64(seed))))
  entries = all.flat_map(corrections => corrections.entries)
  expect Set.of(entries.map(entry => entry.basis)).size == 5
  expect entries.any(entry => entry.lines.size > 3)
  unowned = all.flat_map(corrections => corrections.unowned_charges)
  expect Set.of(unowned.map(part => part.reason)).size == 3
}

test "the random books have default owners that hadn't opened, and that had ended" {
  var reasons = Set<Absence?>()
  for seed in 0..20 {
    books = books_from(u64(seed))
    name = books.default_owner else continue
    for part in mailroom.correct(books).unowned_charges {
      reasons.add(absence(books, name, part.date))
    }
  }

  expect reasons == Set.of([some(Absence.not_open_yet), some(Absence.ended)])
}

test "the random books have default owners that take charges after one merger, and after several" {
  var merger_counts = Set<Int>()
  for seed in 0..100 {
    books = books_from(u64(seed))
    name = books.default_owner else continue
    verdicts = verdicts_of(books)
    for charge in books.charges.filter(charge => verdicts[charge.id].basis == :default_owner) {
      days = calendar.filter(on => on <= charge.date)
      homes = Set.of([Text(name)] + days.map(on => place_on_joining(books, name, on).0))
      merger_counts.add(homes.size - 1)
    }
  }

  expect merger_counts.has_all(Set.of([0, 1, 2]))
}

test "the random books have late moves to departments that merged, split and closed" {
  var heir_counts = Set<Int>()
  for seed in 0..20 {
    books = books_from(u64(seed))
    for move in books.staff.values().flat_map(moves => moves) {
      to = move.to else continue
      for on in calendar.filter(on => on <= move.on and ends(books, to, on)) {
        if fate(books, to, on) is some(heirs) { heir_counts.add(heirs.size) }
      }
    }
  }

  expect heir_counts.has_all(Set.of([0, 1, 2]))
}

test "the random books have every kind of merger, and changes on the calendar's odd days" {
  changes = List.filled_by(20, seed => books_from(u64(seed))).flat_map(books => books.changes)
  merges = changes.filter_map(change => if change is :merge(merge) { merge } else { none })
  (is_absorber_listed, absorbed) = (each(false, true), each(1, 2, 3))
  expect merges.any(
    merge => merge.from.has(merge.into) == is_absorber_listed
      and merge.from.count(from => from != merge.into) == absorbed
  )
  for date in ["2027-12-31", "2028-01-01", "2028-02-29"] {
    expect merges.any(merge => "{merge.on}" == date)
  }
}

test "the ownerless books often have costs to net" {
  var mixed = 0, below_zero = 0, divided = 0
  for seed in 0..200 {
    books = ownerless_books_from(u64(seed))
    var costs: Holdings = Map()
    for part in mailroom.correct(books).unowned_charges {
      costs.get_or_insert((part.traced_to, part.reason), 0) += part.amount.units
    }

    totals = costs.values()
    if totals.all(cents => cents >= 0) or totals.all(cents => cents <= 0) { continue }
    mixed += 1
    if totals.sum() < 0 { below_zero += 1 }
    if totals.sum() > 0 and totals.count(cents => cents > 0) > 1 { divided += 1 }
  }

  expect mixed >= 130 and below_zero >= 50 and divided >= 50
}

test "the misspelled books are refused for every reason, and accepted for every reason" {
  var kinds = Set<Text>()
  for seed in 0..100 {
    books = misspelled_books_from(u64(seed))
    unknown = books.charges.filter(charge => not books.departments.has(charge.department))
    refused = misspelled_charges(books)
    if refused.size > 1 { kinds.add("several") }
    if refused.first() is some(charge) {
      kinds.add("refused by {verdicts_of(books)[charge.id].basis.name}")
      continue
    }

    for charge in unknown {
      kinds.add(
        if charge.owner is not none {
          "owned"
        } else if charge.amount == 0 {
          "undone"
        } else {
          "listed"
        }
      )
    }
  }

  expect kinds.size == 8
}

test "the random books that were posted reach every kind of difference" {
  all = List.filled_by(20, seed => posted_books_from(u64(seed)))
  runs = all.map(books => mailroom.correct(books))
  entries = runs.flat_map(run => run.entries)
  expect Set.of(entries.filter(entry => entry.lines[0].amount == 0).map(entry => entry.basis)).size
    == 5
  expect entries.any(entry => entry.lines.all(line => line.amount.units.abs() <= 1))
  expect runs.any(run => run.adjustments.size > 1)
  expect all.any(books => books.posted.any(run => not run.adjustments.is_empty()))
}
