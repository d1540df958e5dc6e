// Names one department to take the charges that have no owner.
import ./budgets { Budget }
import ./chart { Change, Department, Name }
import ./mailroom { BadBooks, Books, correct }
import ./owners { Charge }
import ./random_books { posted_books_from, with_default_owner }
import ./samples { charge, close, day, merge, month, moves_of, output_of, split }

fn books_of(default_owner: Name?, changes: List<Change>, charges: List<Charge>) -> Books {
  names = ["Print", "Finance", "Ops", "Legal", "Sales", "North", "South", "West"]
  var departments = Map.of(names, name => (Name(name), Department {}))
  departments["Digital"] = Department { opened: day("04-01") }
  Books { first_open_month: month("05"), departments, changes, charges, default_owner }
}

fn closed_print(default_owner: Name?) -> Books {
  charges = [
    charge("c1", "02-03", "Print", 25),
    charge("c2", "02-10", "Print", -4),
    charge("c3", "02-11", "Ops", 9),
    charge("c4", "05-06", "Print", 0.01),
  ]
  Books {
    ..books_of(default_owner, [close("01-01", "Print")], charges),
    budgets: [
      Budget { department: "Print", month: month("02"), amount: 30 },
      Budget { department: "Ops", month: month("02"), amount: 20 },
    ],
  }
}

test "it takes ownerless charges and refunds with their budget, but not the unspent rest" {
  expect output_of(closed_print("Finance")) == [
    "c1 by default_owner: Print -25.00, Finance 25.00",
    "c2 by default_owner: Print 4.00, Finance -4.00",
    "c4 by default_owner: Print -0.01, Finance 0.01",
    "budget: Print -21.00, Finance 21.00",
    "budget has no owner: 9.00 Print",
  ]
}

test "it comes last, and takes what has no owner, unless it was billed to an unknown name" {
  charges = [
    charge("c1", "03-02", "Print", 10, "ann"),
    Charge { ..charge("c2", "03-03", "Print", 20), project: "expo" },
    Charge { ..charge("c3", "03-04", "Print", 30), owner: "Legal" },
    charge("c4", "03-05", "Print", 40),
    charge("c6", "03-07", "Digital", 6),
    charge("c7", "03-08", "Print", 0),
  ]
  books = Books {
    ..books_of("Finance", [close("01-01", "Print")], charges),
    staff: moves_of([("ann", "01-01", "Legal")]),
    projects: moves_of([("expo", "01-01", "Ops")]),
    budgets: [Budget { department: "Print", month: month("03"), amount: 50 }],
  }

  expect output_of(books) == [
    "c1 by sender: Print -10.00, Legal 10.00",
    "c2 by project: Print -20.00, Ops 20.00",
    "c3 by owner: Print -30.00, Legal 30.00",
    "c4 by default_owner: Print -40.00, Finance 40.00",
    "c6 by default_owner: Digital -6.00, Finance 6.00",
    "budget: Print -50.00, Finance 20.00, Legal 20.00, Ops 10.00",
  ]
  expect correct(Books {
    ..books,
    charges: charges + [charge("c5", "03-06", "Slaes", 5)],
  }) fails BadBooks.unknown_billed_department("c5", "Slaes")
}

fn closed_south(default_owner: Name?) -> Books {
  changes = [
    split("01-01", "Sales", [("North", 40), ("South", 40), ("West", 20)]),
    close("02-15", "South"),
  ]
  charges = [
    charge("c1", "02-10", "Sales", 10.01),
    charge("c2", "02-20", "Sales", 10.01),
    charge("c3", "02-21", "Sales", 0.01),
  ]
  Books {
    ..books_of(default_owner, changes, charges),
    budgets: [Budget { department: "Sales", month: month("03"), amount: 100 }],
  }
}

test "it gets one line for what it takes and its own share, and changes no tally" {
  expect output_of(closed_south("North")) == [
    "c1 by shares: Sales -10.01, North 4.01, South 4.00, West 2.00",
    "c2 by default_owner: Sales -10.01, North 8.01, West 2.00",
    "c3 by shares: Sales -0.01, West 0.01",
    "budget: Sales -60.00, North 40.00, West 20.00",
    "budget has no owner: 40.00 South",
  ]
}

test "if it was billed, what it takes stays there" {
  changes = [split("01-01", "Finance", [("Finance", 50), ("Print", 50)]), close("01-02", "Print")]
  books = Books {
    ..books_of("Finance", changes, [charge("c1", "02-03", "Finance", 12)]),
    budgets: [Budget { department: "Finance", month: month("02"), amount: 12 }],
  }

  expect output_of(Books { ..books, default_owner: none })
    == ["c1 has no owner: 6.00 Print ended", "budget has no owner: 6.00 Print"]
  expect output_of(books) == []
}

test "it takes nothing from before it opened" {
  charges = [charge("early", "03-31", "Print", 3), charge("late", "04-01", "Print", 4)]
  expect output_of(books_of("Digital", [close("01-01", "Print")], charges))
    == ["late by default_owner: Print -4.00, Digital 4.00", "early has no owner: 3.00 Print ended"]
}

test "it takes nothing from after it closed or split up, and nor do its successors" {
  var books = closed_print("Finance")
  books.changes.push(
    each(
      close("02-10", "Finance"),
      split("02-10", "Finance", [("North", 100), ("South", 0)]),
      split("02-10", "Finance", [("North", 50), ("South", 50)]),
    )
  )

  expect output_of(books) == [
    "c1 by default_owner: Print -25.00, Finance 25.00",
    "c2 has no owner: -4.00 Print ended",
    "c4 has no owner: 0.01 Print ended",
    "budget: Print -25.00, Finance 25.00",
    "budget has no owner: 5.00 Print",
  ]
}

test "it goes along with mergers and stays put in a spin-off, until it splits up" {
  changes = [
    close("01-01", "Print"),
    merge("05-01", ["Digital"], "Finance"),
    split("06-01", "Finance", [("Ops", 100)]),
    split("06-15", "Ops", [("Ops", 70), ("West", 30)]),
    split("07-01", "Ops", [("South", 50), ("West", 50)]),
  ]
  dates = ["03-31", "04-30", "05-01", "06-01", "06-20", "07-01"]
  expect output_of(books_of("Digital", changes, dates.map(date => charge(date, date, "Print", 10))))
    == [
      "04-30 by default_owner: Print -10.00, Digital 10.00",
      "05-01 by default_owner: Print -10.00, Finance 10.00",
      "06-01 by default_owner: Print -10.00, Ops 10.00",
      "06-20 by default_owner: Print -10.00, Ops 10.00",
      "03-31 has no owner: 10.00 Print ended",
      "07-01 has no owner: 10.00 Print ended",
    ]
}

test "it has to be among the departments, even if no charge needs it" {
  books = Books { ..closed_print("Finanse"), charges: [charge("c3", "02-11", "Ops", 9)] }
  expect correct(books) fails BadBooks.unknown_default_owner("Finanse")
}

// Posts a run on the books, and then runs again with another default owner.
fn output_after(take books: Books, default_owner: Name?) -> List<Text> {
  books.posted.push(correct(books))
  output_of(Books { ..books, default_owner })
}

test "once it's set, the next run moves just what was listed" {
  expect output_after(closed_south(none), "West")
    == ["c2 by default_owner: Sales -4.01, West 4.01", "budget has no owner: 40.00 South"]
}

test "once it's changed, the next run moves what it took, even one cent" {
  expect output_after(closed_print("Finance"), "Finance") == ["budget has no owner: 9.00 Print"]
  expect output_after(closed_print("Finance"), "Ops") == [
    "c1 by default_owner: Print 0.00, Finance -25.00, Ops 25.00",
    "c2 by default_owner: Print 0.00, Finance 4.00, Ops -4.00",
    "c4 by default_owner: Print 0.00, Finance -0.01, Ops 0.01",
    "budget: Print 0.00, Finance -21.00, Ops 21.00",
    "budget has no owner: 9.00 Print",
  ]
}

test "once it has merged, the next run moves what it took since then to its successor" {
  charges = [charge("c1", "02-28", "Print", 100), charge("c2", "03-10", "Print", 100)]
  var books = books_of("Finance", [close("01-01", "Print")], charges)
  books.budgets = [Budget { department: "Print", month: month("03"), amount: 150 }]
  books.posted.push(correct(books))
  books.changes.push(merge("03-01", ["Finance"], "Ops"))
  expect output_of(books) == [
    "c2 by default_owner: Print 0.00, Finance -100.00, Ops 100.00",
    "budget: Print 0.00, Finance -100.00, Ops 100.00",
    "budget has no owner: 50.00 Print",
  ]
}

test "once it's removed, what it took goes back and is listed" {
  expect output_after(closed_print("Finance"), none) == [
    "c1 by shares: Print 25.00, Finance -25.00",
    "c2 by shares: Print -4.00, Finance 4.00",
    "c4 by shares: Print 0.01, Finance -0.01",
    "c1 has no owner: 25.00 Print ended",
    "c2 has no owner: -4.00 Print ended",
    "c4 has no owner: 0.01 Print ended",
    "budget: Print 21.00, Finance -21.00",
    "budget has no owner: 30.00 Print",
  ]
}

test "a charge with no ownerless part gets the entry that it would without it" (seed: u64) {
  drawn = posted_books_from(seed)
  books = with_default_owner(drawn, drawn.departments.keys()[each(0..8)])
  plain = correct(Books { ..books, default_owner: none })
  listed = Set.of(plain.unowned_charges.map(part => part.charge))
  expect books.charges.all(billed => billed.owner is none or not listed.has(billed.id))

  run = correct(books)
  expect run.entries.filter(entry => not listed.has(entry.charge))
    == plain.entries.filter(entry => not listed.has(entry.charge))
}
