import ./chart { Percent }
import ./samples {
  books_of, budget, charge, close, day, departments, halves, merge, month, moves_of, output_of,
  refusal, sales_split, split,
}

test "a closed month is corrected in the first open one, and an open month in itself" {
  charges = [
    charge("april", "04-30", "Sales", 10),
    charge("may", "05-01", "Sales", 10, "ann"),
    charge("refund", "06-01", "Sales", -10),
  ]
  expect output_of(books_of([sales_split()], charges)) == [
    "april by shares in 2026-05: Sales -10.00, North 6.00, South 4.00",
    "may by sender in 2026-05: Sales -10.00, Legal 10.00",
    "refund by shares in 2026-06: Sales 10.00, North -6.00, South -4.00",
  ]
}

test "only what moves is in an entry" {
  spin_off = split("02-01", "Sales", [("Sales", 70), ("North", 30), ("South", 0)])
  charges = [
    charge("early", "01-31", "Sales", 10),
    charge("right", "02-01", "Legal", 10, "ann"),
    charge("free", "02-01", "Sales", 0),
    charge("part", "02-01", "Sales", 10),
  ]
  expect output_of(books_of([spin_off], charges))
    == ["part by shares in 2026-05: Sales -3.00, North 3.00"]
}

test "the part of a charge with no owner is listed, and stays where it was billed" {
  changes = [sales_split(), close("03-01", "South")]
  books = books_of(changes, [charge("1", "03-01", "Sales", 10)])
  expect output_of(books)
    == ["1 by shares in 2026-05: Sales -6.00, North 6.00", "1 has no owner: 4.00 South ended"]
  expect correct(books).unowned_charges == [
    UnownedCharge {
      charge: "1",
      date: day("03-01"),
      billed_to: "Sales",
      amount: 4,
      traced_to: "South",
      reason: :ended,
    },
  ]
}

// Returns what each department receives when Sales is billed for that many letters at 0.73.
fn totals_for_letters(take books: Books, count: Size) -> Map<Text, Money> {
  books.charges = List.filled_by(count, at => charge("{at}", "02-10", "Sales", 0.73))
  var totals = Map<Text, Money>()
  for entry in correct(books).entries {
    for line in entry.lines[1..] { totals.get_or_insert(line.department, 0) += line.amount }
  }

  totals
}

test "an even split halves a month's letters" {
  totals = totals_for_letters(books_of([halves("02-01", "Sales", "North", "South")], []), 10_000)
  expect totals["North"] == 3650 and totals["South"] == 3650
}

test "200 equal departments all pay the same" {
  names = List.filled_by(200, at => "center {at}")
  var books = books_of([split("02-01", "Sales", names.map(name => (name[..], Percent(0.5))))], [])
  for name in names { books.departments[name] = Department {} }
  expect totals_for_letters(books, 200).values() == List.filled(200, Money(0.73))
}

test "a month's tally takes the charges by date and id, but not those that a sender places" {
  charges = [
    charge("a", "02-20", "Sales", 0.73),
    charge("d", "02-12", "Sales", 0.73),
    charge("b", "02-12", "Sales", 0.73),
    charge("c", "02-12", "Sales", 0.73, "ann"),
    charge("9", "03-02", "Sales", 0.73),
    charge("10", "03-02", "Sales", 0.73),
  ]
  expect output_of(books_of([halves("02-01", "Sales", "North", "South")], charges)) == [
    "a by shares in 2026-05: Sales -0.73, North 0.37, South 0.36",
    "d by shares in 2026-05: Sales -0.73, North 0.36, South 0.37",
    "b by shares in 2026-05: Sales -0.73, North 0.37, South 0.36",
    "c by sender in 2026-05: Sales -0.73, Legal 0.73",
    "9 by shares in 2026-05: Sales -0.73, North 0.36, South 0.37",
    "10 by shares in 2026-05: Sales -0.73, North 0.37, South 0.36",
  ]
}

test "odd cents go to those furthest short, and come back from those furthest over" {
  amounts: List<Money> = [0.01, 0.01, 0.02, -0.01, 0.73, 0.01]
  charges = List.filled_by(6, at => charge("c{at + 1}", "03-0{at + 2}", "Sales", amounts[at]))
  changes = [split("02-01", "Sales", [("Audit", 50), ("North", 30), ("South", 20)])]
  expect output_of(books_of(changes, charges)) == [
    "c1 by shares in 2026-05: Sales -0.01, Audit 0.01",
    "c2 by shares in 2026-05: Sales -0.01, North 0.01",
    "c3 by shares in 2026-05: Sales -0.02, Audit 0.01, South 0.01",
    "c4 by shares in 2026-05: Sales 0.01, Audit -0.01",
    "c5 by shares in 2026-05: Sales -0.73, Audit 0.37, North 0.22, South 0.14",
    "c6 by shares in 2026-05: Sales -0.01, Audit 0.01",
  ]
}

test "a split has one tally wherever a charge was billed, and the unspent budget isn't in it" {
  changes = [halves("02-01", "Sales", "North", "South"), halves("03-01", "South", "Audit", "Print")]
  charges = [
    charge("c1", "03-03", "Sales", 0.02),
    charge("c2", "03-04", "South", 0.01),
    charge("c3", "03-05", "South", 0.73),
    charge("c4", "03-06", "South", 0.73),
  ]
  expect output_of(books_of(changes, charges, [budget("South", "03", 2.48)])) == [
    "c1 by shares in 2026-05: Sales -0.02, Audit 0.01, North 0.01",
    "c2 by shares in 2026-05: South -0.01, Print 0.01",
    "c3 by shares in 2026-05: South -0.73, Audit 0.37, Print 0.36",
    "c4 by shares in 2026-05: South -0.73, Audit 0.36, Print 0.37",
    "budget 2026-03 in 2026-05: South -2.48, Audit 1.24, Print 1.24",
  ]
}

test "a repeated charge is refused" {
  expect correct(
    books_of([], [charge("1", "02-01", "Sales", 1), charge("1", "03-01", "Legal", 2)])
  ) fails BadBooks.repeated_charge("1")
}

test "the largest amount is moved exactly, and a cent more is refused" {
  largest = charge("1", "02-01", "Sales", Money.units(Int.max_value()))
  expect output_of(books_of([sales_split()], [largest])) == [
    "1 by shares in 2026-05: Sales -92233720368547758.07, North 55340232221128654.84, "
      + "South 36893488147419103.23",
  ]
  expect correct(
    books_of([], [largest, charge("2", "02-01", "Sales", each(0.01, -0.01))])
  ) fails BadBooks.charges_too_large
  expect correct(
    books_of([], [Charge { ..largest, amount: Money.units(Int.min_value()) }])
  ) fails BadBooks.charges_too_large
}

test "someone who joins a department after its end is treated as if they'd been in it" {
  books = Books {
    first_open_month: month("05"),
    departments: departments(),
    changes: [merge("02-01", ["Legal"], "Audit"), sales_split(), close("02-01", "Print")],
    staff: moves_of([("bo", "03-02", "Legal"), ("cy", "03-02", "Sales"), ("di", "02-01", "Print")]),
    projects: moves_of([("expo", "02-10", "Legal")]),
    charges: [
      charge("merged", "03-10", "Legal", 12, "bo"),
      charge("split", "03-10", "Legal", 10, "cy"),
      charge("project", "03-10", "Sales", 20, "cy", project: "expo"),
      charge("closed", "03-10", "Sales", 5, "di"),
      charge("not hired yet", "03-01", "Sales", 30, "bo"),
    ],
  }

  expect output_of(books) == [
    "merged by sender in 2026-05: Legal -12.00, Audit 12.00",
    "split by shares in 2026-05: Legal -10.00, North 6.00, South 4.00",
    "project by project in 2026-05: Sales -20.00, Audit 20.00",
    "not hired yet by shares in 2026-05: Sales -30.00, North 18.00, South 12.00",
    "closed has no owner: 5.00 Print ended",
  ]
}

test "a late hire misses the spin-offs before the end, and meets the changes after it" {
  changes = [
    split("01-10", "Sales", [("Sales", 50), ("Print", 50)]),
    sales_split(),
    merge("02-15", ["South"], "Legal"),
  ]
  books = Books {
    ..books_of(changes, [charge("1", "03-10", "Sales", 10, "bo")]),
    staff: moves_of([("bo", "03-02", "Sales")]),
  }

  expect output_of(books) == ["1 by shares in 2026-05: Sales -10.00, Legal 4.00, North 6.00"]
}

test "a sender or a project counts from the day of each move, until they leave or it's over" {
  books = Books {
    ..books_of(
      [sales_split()],
      [
        charge("c1", "03-09", "Sales", 10, "cy", "expo"),
        charge("c2", "03-10", "Sales", 10, "cy", "expo"),
        charge("c3", "03-20", "Sales", 10, "cy", "expo"),
        charge("c4", "03-14", "Sales", 25, "ann"),
        charge("c5", "03-15", "Sales", -25, "ann"),
        charge("c6", "03-16", "Sales", 5, "Ann"),
      ],
    ),
    staff: moves_of([
      ("ann", "03-15", "North"),
      ("ann", "02-01", "South"),
      ("cy", "01-01", "Ops"),
      ("cy", "03-10", none),
    ]),
    projects: moves_of([("expo", "01-01", "Finance"), ("expo", "03-20", none)]),
  }

  expect output_of(books) == [
    "c1 by sender in 2026-05: Sales -10.00, Ops 10.00",
    "c2 by project in 2026-05: Sales -10.00, Finance 10.00",
    "c3 by shares in 2026-05: Sales -10.00, North 6.00, South 4.00",
    "c4 by sender in 2026-05: Sales -25.00, South 25.00",
    "c5 by sender in 2026-05: Sales 25.00, North -25.00",
    "c6 by shares in 2026-05: Sales -5.00, North 3.00, South 2.00",
  ]
}

test "a successor with 0% counts as one" {
  var books = Books {
    ..books_of([], [charge("1", "03-10", "Print", 10, "bo", project: "expo")]),
    staff: moves_of([("bo", "01-01", "Sales")]),
    projects: moves_of([("expo", "01-01", "Audit")]),
  }

  books.changes = [split("02-01", "Sales", [("North", 100)])]
  expect output_of(books) == ["1 by sender in 2026-05: Print -10.00, North 10.00"]
  books.changes = [split("02-01", "Sales", [("North", 100), ("South", 0)])]
  expect output_of(books) == ["1 by project in 2026-05: Print -10.00, Audit 10.00"]
  books.changes = [split("02-01", "Sales", [("North", 100), ("Sales", 0)])]
  expect output_of(books) == ["1 by sender in 2026-05: Print -10.00, Sales 10.00"]
}

test "a successor with 0% gets nothing by the shares, even if it keeps its people" {
  changes = [
    split("02-01", "Sales", [("North", 100), ("South", 0)]),
    split("02-01", "Print", [("North", 100), ("Print", 0)]),
  ]
  books = Books {
    ..books_of(changes, [
      charge("c1", "03-10", "Sales", 100, "ann", "expo"),
      charge("c2", "03-10", "Sales", 100, "ann"),
      charge("c3", "03-10", "Print", 100, "bo"),
      charge("c4", "03-10", "Print", 100),
    ]),
    staff: moves_of([("ann", "01-01", "Sales"), ("bo", "01-01", "Print")]),
    projects: moves_of([("expo", "01-01", "Ops")]),
  }

  expect output_of(books) == [
    "c1 by project in 2026-05: Sales -100.00, Ops 100.00",
    "c2 by shares in 2026-05: Sales -100.00, North 100.00",
    "c4 by shares in 2026-05: Print -100.00, North 100.00",
  ]
}

test "what merges on the day of a spin-off isn't divided by it" {
  changes = [
    merge("02-01", ["Print", "Sales", "Finance"], "Sales"),
    split("02-01", "Sales", [("Sales", 60), ("South", 40)]),
  ]
  charges = [
    charge("c1", "03-10", "Print", 100),
    charge("c2", "03-10", "Finance", 30),
    charge("c3", "03-10", "Sales", 100),
    charge("c4", "01-31", "Print", 100),
  ]
  expect output_of(books_of(changes, charges, [budget("Finance", "06", 50)])) == [
    "c1 by shares in 2026-05: Print -100.00, Sales 100.00",
    "c2 by shares in 2026-05: Finance -30.00, Sales 30.00",
    "c3 by shares in 2026-05: Sales -40.00, South 40.00",
    "budget 2026-06 in 2026-06: Finance -50.00, Sales 50.00",
  ]
}

test "a budget goes with the charges of its own department and month" {
  charges = [
    charge("1", "02-01", "Sales", 30, "ann"),
    charge("2", "02-28", "Sales", 20, "ann"),
    charge("3", "03-01", "Sales", 7, "ann"),
    charge("4", "02-10", "Print", 9, "ann"),
  ]
  given = ["01", "02", "06"].map(number => budget("Sales", number, 100))
  expect output_of(books_of([sales_split()], charges, given)) == [
    "1 by sender in 2026-05: Sales -30.00, Legal 30.00",
    "2 by sender in 2026-05: Sales -20.00, Legal 20.00",
    "3 by sender in 2026-05: Sales -7.00, Legal 7.00",
    "4 by sender in 2026-05: Print -9.00, Legal 9.00",
    "budget 2026-02 in 2026-05: Sales -100.00, Legal 50.00, North 30.00, South 20.00",
    "budget 2026-06 in 2026-06: Sales -100.00, North 60.00, South 40.00",
  ]
}

test "an unspent budget is divided by the days between changes, from the day that it opened" {
  changes = [
    halves("04-07", "Sales", "North", "South"),
    close("04-19", "South"),
    merge("04-26", ["Digital"], "Ops"),
  ]
  charges = [charge("c1", "04-06", "Sales", 20), charge("c2", "04-07", "Sales", 10)]
  given = [budget("Sales", "04", 330), budget("Digital", "04", 100), budget("Digital", "03", 40)]
  var books = books_of(changes, charges, given)
  books.departments["Digital"] = Department { opened: day("04-11") }
  expect output_of(books) == [
    "c2 by shares in 2026-05: Sales -10.00, North 5.00, South 5.00",
    "budget 2026-04 in 2026-05: Sales -190.00, North 125.00, South 65.00",
    "budget 2026-04 in 2026-05: Digital -25.00, Ops 25.00",
    "budget 2026-04 has no owner: 60.00 South ended",
    "budget 2026-03 has no owner: 40.00 Digital not_open_yet",
  ]
}

test "an overspent budget's tied cent goes by name, and a refund gets none of it" {
  books = Books {
    ..books_of(
      [sales_split()],
      [
        charge("c1", "03-10", "Sales", 70, "South"),
        charge("c2", "03-10", "Sales", 70, "Ops"),
        charge("c3", "03-10", "Sales", 70, "North"),
        charge("c4", "03-10", "Sales", -15, "Finance"),
      ],
    ),
    staff: moves_of(["South", "Ops", "North", "Finance"].map(name => (name, "02-01", some(name)))),
    budgets: [budget("Sales", "03", 100)],
  }

  expect output_of(books) == [
    "c1 by sender in 2026-05: Sales -70.00, South 70.00",
    "c2 by sender in 2026-05: Sales -70.00, Ops 70.00",
    "c3 by sender in 2026-05: Sales -70.00, North 70.00",
    "c4 by sender in 2026-05: Sales 15.00, Finance -15.00",
    "budget 2026-03 in 2026-05: Sales -100.00, North 33.34, Ops 33.33, South 33.33",
  ]
}

test "what's left of a closed department's budget is listed" {
  charges = [charge("1", "02-10", "Print", 9, "ann")]
  books = books_of([close("02-01", "Print")], charges, [budget("Print", "02", 100)])
  expect output_of(books) == [
    "1 by sender in 2026-05: Print -9.00, Legal 9.00",
    "budget 2026-02 in 2026-05: Print -9.00, Legal 9.00",
    "budget 2026-02 has no owner: 91.00 Print ended",
  ]
  expect correct(books).unowned_budgets == [
    UnownedBudget {
      month: month("02"),
      given_to: "Print",
      amount: 91,
      traced_to: "Print",
      reason: :ended,
    },
  ]
}

test "lines and ownerless parts come by name, whichever change reaches them first" {
  changes = [
    split("02-01", "Sales", [("Legal", 40), ("Print", 30), ("South", 30)]),
    split("02-02", "Legal", [("Audit", 50), ("North", 50)]),
    close("03-01", "Print"),
    close("03-02", "Audit"),
  ]
  books = books_of(changes, [charge("1", "03-02", "Sales", 10)], [budget("Sales", "04", 100)])
  expect output_of(books) == [
    "1 by shares in 2026-05: Sales -5.00, North 2.00, South 3.00",
    "1 has no owner: 2.00 Audit ended",
    "1 has no owner: 3.00 Print ended",
    "budget 2026-04 in 2026-05: Sales -50.00, North 20.00, South 30.00",
    "budget 2026-04 has no owner: 20.00 Audit ended",
    "budget 2026-04 has no owner: 30.00 Print ended",
  ]
}

// The amounts are worked out by hand, since the model could share a mistake with the code.
test "a merger on a leap day, in books that cross a year's end" {
  books = json.decode_strict<Books>("""
    \{
      "first_open_month": "2028-01",
      "departments": \{"Sales": \{}, "Audit": \{}, "Legal": \{}},
      "changes": [
        \{"type": "merge", "on": "2028-02-29", "from": ["Sales", "Legal", "Audit"], "into": "Legal"}
      ],
      "staff": \{"ann": [\{"on": "2027-12-31", "to": "Audit"}]},
      "charges": [
        \{"id": "1", "date": "2027-12-31", "department": "Sales", "amount": 1, "sender": "ann"},
        \{"id": "2", "date": "2028-02-28", "department": "Sales", "amount": 2, "sender": "ann"},
        \{"id": "3", "date": "2028-02-29", "department": "Sales", "amount": 8, "sender": "ann"},
        \{"id": "4", "date": "2028-02-29", "department": "Legal", "amount": 5, "sender": "ann"}
      ],
      "budgets": [\{"department": "Sales", "month": "2028-02", "amount": 300}]
    }
    """)

  // Legal gets 8.00 of the budget for its costs, and one day in 29 of the unspent 290.00.
  expect output_of(books) == [
    "1 by sender in 2028-01: Sales -1.00, Audit 1.00",
    "2 by sender in 2028-02: Sales -2.00, Audit 2.00",
    "3 by sender in 2028-02: Sales -8.00, Legal 8.00",
    "budget 2028-02 in 2028-02: Sales -20.00, Audit 2.00, Legal 18.00",
  ]
}

test "a repeated budget is refused" {
  books = books_of([], [], [budget("Sales", "02", 100), budget("Sales", "02", 100)])
  expect correct(books) fails BadBooks.repeated_budget("Sales", _)
}

test "a repeated budget is refused whatever its amount and its place" {
  given = [budget("Ops", "03", 100), budget("Sales", "03", 100), budget("Ops", "03", 5)]
  expect refusal(books_of([sales_split()], [charge("c1", "03-10", "Sales", 100)], given))
    == "Ops has two budgets for 2026-03"
}

test "the largest budget, spent to the cent in the last month there is" {
  (most, last_day) = (Money.units(Int.max_value()), Date.of(9999, 12, 31) else panic("a date"))
  spent = Charge { ..charge("1", "02-01", "Sales", most, "ann"), date: last_day }
  given = Budget { department: "Sales", month: last_day.year_month(), amount: most }
  expect output_of(books_of([sales_split()], [spent], [given])) == [
    "1 by sender in 9999-12: Sales {-most}, Legal {most}",
    "budget 9999-12 in 9999-12: Sales {-most}, Legal {most}",
  ]
}

test "empty books need no corrections" {
  expect correct(Books { first_open_month: month("05"), departments: Map() }) == Corrections {}
}
