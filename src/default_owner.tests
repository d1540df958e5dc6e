// Names one department to take the charges that have no owner.
import ./chart { Change, Name }
import ./mailroom { BadBooks, Books, correct }
import ./owners { Charge }
import ./random_books { posted_books_from, with_default_owner }
import ./samples {
  after_posting, books_of, budget, charge, close, merge, moves_of, output_of, split,
}

fn books_for(default_owner: Name?, changes: List<Change>, charges: List<Charge>) -> Books {
  Books { ..books_of(changes, charges), default_owner }
}

fn closed_print(default_owner: Name?) -> Books {
  charges = [
    charge("c1", "02-03", "Print", 25),
    charge("c2", "02-10", "Print", -4),
    charge("c3", "02-11", "Ops", 9),
    charge("c4", "05-06", "Print", 0.01),
  ]
  Books {
    ..books_for(default_owner, [close("01-01", "Print")], charges),
    budgets: [budget("Print", "02", 30), budget("Ops", "02", 20)],
  }
}

test "it takes ownerless charges and refunds with their budget, but not the unspent rest" {
  expect output_of(closed_print("Finance")) == [
    "c1 by default_owner in 2026-05: Print -25.00, Finance 25.00",
    "c2 by default_owner in 2026-05: Print 4.00, Finance -4.00",
    "c4 by default_owner in 2026-05: Print -0.01, Finance 0.01",
    "budget 2026-02 in 2026-05: Print -21.00, Finance 21.00",
    "budget 2026-02 has no owner: 9.00 Print ended",
  ]
}

test "it comes last, and takes what has no owner, unless it was billed to an unknown name" {
  charges = [
    charge("c1", "03-02", "Print", 10, "ann"),
    charge("c2", "03-03", "Print", 20, project: "expo"),
    charge("c3", "03-04", "Print", 30, owner: "Legal"),
    charge("c4", "03-05", "Print", 40),
    charge("c6", "03-07", "Digital", 6),
    charge("c7", "03-08", "Print", 0),
  ]
  books = Books {
    ..books_for("Finance", [close("01-01", "Print")], charges),
    projects: moves_of([("expo", "01-01", "Ops")]),
    budgets: [budget("Print", "03", 50)],
  }

  expect output_of(books) == [
    "c1 by sender in 2026-05: Print -10.00, Legal 10.00",
    "c2 by project in 2026-05: Print -20.00, Ops 20.00",
    "c3 by owner in 2026-05: Print -30.00, Legal 30.00",
    "c4 by default_owner in 2026-05: Print -40.00, Finance 40.00",
    "c6 by default_owner in 2026-05: Digital -6.00, Finance 6.00",
    "budget 2026-03 in 2026-05: Print -50.00, Finance 20.00, Legal 20.00, Ops 10.00",
  ]
  expect correct(Books {
    ..books,
    charges: charges + [charge("c5", "03-06", "Slaes", 5)],
  }) fails BadBooks.unknown_billed_department("c5", "Slaes")
}

fn closed_south(default_owner: Name?) -> Books {
  changes = [
    split("02-01", "Sales", [("North", 40), ("South", 40), ("West", 20)]),
    close("02-15", "South"),
  ]
  charges = [
    charge("c1", "02-10", "Sales", 10.01),
    charge("c2", "02-20", "Sales", 10.01),
    charge("c3", "02-21", "Sales", 0.01),
  ]
  Books { ..books_for(default_owner, changes, charges), budgets: [budget("Sales", "03", 100)] }
}

test "it gets one line for what it takes and its own share, and changes no tally" {
  expect output_of(closed_south("North")) == [
    "c1 by shares in 2026-05: Sales -10.01, North 4.01, South 4.00, West 2.00",
    "c2 by default_owner in 2026-05: Sales -10.01, North 8.01, West 2.00",
    "c3 by shares in 2026-05: Sales -0.01, West 0.01",
    "budget 2026-03 in 2026-05: Sales -60.00, North 40.00, West 20.00",
    "budget 2026-03 has no owner: 40.00 South ended",
  ]
}

test "if it was billed, what it takes stays there" {
  changes = [split("01-01", "Finance", [("Finance", 50), ("Print", 50)]), close("01-02", "Print")]
  books = Books {
    ..books_for("Finance", changes, [charge("c1", "02-03", "Finance", 12)]),
    budgets: [budget("Finance", "02", 12)],
  }

  expect output_of(Books { ..books, default_owner: none })
    == ["c1 has no owner: 6.00 Print ended", "budget 2026-02 has no owner: 6.00 Print ended"]
  expect output_of(books) == []
}

test "it takes nothing from before it opened" {
  charges = [charge("early", "03-31", "Print", 3), charge("late", "04-01", "Print", 4)]
  expect output_of(books_for("Digital", [close("01-01", "Print")], charges)) == [
    "late by default_owner in 2026-05: Print -4.00, Digital 4.00",
    "early has no owner: 3.00 Print ended",
  ]
}

test "it takes nothing from after it closed or split up, and nor do its successors" {
  var books = closed_print("Finance")
  books.changes.push(
    each(
      close("02-10", "Finance"),
      split("02-10", "Finance", [("North", 100), ("South", 0)]),
      split("02-10", "Finance", [("North", 50), ("South", 50)]),
    )
  )

  expect output_of(books) == [
    "c1 by default_owner in 2026-05: Print -25.00, Finance 25.00",
    "c2 has no owner: -4.00 Print ended",
    "c4 has no owner: 0.01 Print ended",
    "budget 2026-02 in 2026-05: Print -25.00, Finance 25.00",
    "budget 2026-02 has no owner: 5.00 Print ended",
  ]
}

test "it goes along with mergers and stays put in a spin-off, until it splits up" {
  changes = [
    close("01-01", "Print"),
    merge("05-01", ["Digital"], "Finance"),
    split("06-01", "Finance", [("Ops", 100)]),
    split("06-15", "Ops", [("Ops", 70), ("West", 30)]),
    split("07-01", "Ops", [("South", 50), ("West", 50)]),
  ]
  dates = ["03-31", "04-30", "05-01", "06-01", "06-20", "07-01"]
  expect output_of(
    books_for("Digital", changes, dates.map(date => charge(date, date, "Print", 10)))
  )
    == [
      "04-30 by default_owner in 2026-05: Print -10.00, Digital 10.00",
      "05-01 by default_owner in 2026-05: Print -10.00, Finance 10.00",
      "06-01 by default_owner in 2026-06: Print -10.00, Ops 10.00",
      "06-20 by default_owner in 2026-06: Print -10.00, Ops 10.00",
      "03-31 has no owner: 10.00 Print ended",
      "07-01 has no owner: 10.00 Print ended",
    ]
}

test "it has to be among the departments, even if no charge needs it" {
  books = Books { ..closed_print("Finanse"), charges: [charge("c3", "02-11", "Ops", 9)] }
  expect correct(books) fails BadBooks.unknown_default_owner("Finanse")
}

// Posts a run on the books, and then gives them another default owner.
fn switched_to(take books: Books, default_owner: Name?) -> Books {
  Books { ..after_posting(books), default_owner }
}

test "once it's set, the next run moves just what was listed" {
  expect output_of(switched_to(closed_south(none), "West")) == [
    "c2 by default_owner in 2026-06: Sales -4.01, West 4.01",
    "budget 2026-03 has no owner: 40.00 South ended",
  ]
}

test "once it's changed, the next run moves what it took, even one cent" {
  expect output_of(switched_to(closed_print("Finance"), "Finance"))
    == ["budget 2026-02 has no owner: 9.00 Print ended"]
  expect output_of(switched_to(closed_print("Finance"), "Ops")) == [
    "c1 by default_owner in 2026-06: Print 0.00, Finance -25.00, Ops 25.00",
    "c2 by default_owner in 2026-06: Print 0.00, Finance 4.00, Ops -4.00",
    "c4 by default_owner in 2026-06: Print 0.00, Finance -0.01, Ops 0.01",
    "budget 2026-02 in 2026-06: Print 0.00, Finance -21.00, Ops 21.00",
    "budget 2026-02 has no owner: 9.00 Print ended",
  ]
}

test "once it has merged, the next run moves what it took since then to its successor" {
  charges = [charge("c1", "02-28", "Print", 100), charge("c2", "03-10", "Print", 100)]
  var books = books_for("Finance", [close("01-01", "Print")], charges)
  books.budgets = [budget("Print", "03", 150)]
  books = after_posting(books)
  books.changes.push(merge("03-01", ["Finance"], "Ops"))
  expect output_of(books) == [
    "c2 by default_owner in 2026-06: Print 0.00, Finance -100.00, Ops 100.00",
    "budget 2026-03 in 2026-06: Print 0.00, Finance -100.00, Ops 100.00",
    "budget 2026-03 has no owner: 50.00 Print ended",
  ]
}

test "once it's removed, what it took goes back and is listed" {
  expect output_of(switched_to(closed_print("Finance"), none)) == [
    "c1 by shares in 2026-06: Print 25.00, Finance -25.00",
    "c2 by shares in 2026-06: Print -4.00, Finance 4.00",
    "c4 by shares in 2026-06: Print 0.01, Finance -0.01",
    "c1 has no owner: 25.00 Print ended",
    "c2 has no owner: -4.00 Print ended",
    "c4 has no owner: 0.01 Print ended",
    "budget 2026-02 in 2026-06: Print 21.00, Finance -21.00",
    "budget 2026-02 has no owner: 30.00 Print ended",
  ]
}

test "a charge with no ownerless part gets the entry that it would without it" (seed: u64) {
  drawn = posted_books_from(seed)
  books = with_default_owner(drawn, drawn.departments.keys()[each(0..8)])
  plain = correct(Books { ..books, default_owner: none })
  listed = Set.of(plain.unowned_charges.map(part => part.charge))
  expect books.charges.all(billed => billed.owner is none or not listed.has(billed.id))

  run = correct(books)
  expect run.entries.filter(entry => not listed.has(entry.charge))
    == plain.entries.filter(entry => not listed.has(entry.charge))
}
