import ./chart { Percent }
import ./samples {
  charge, close, day, departments, merge, month, moves_of, output_of, sales_split, shown, split,
}

fn books_of(changes: List<Change>, charges: List<Charge>) -> Books {
  staff = moves_of([("ann", "01-01", "Legal")])
  Books { first_open_month: month("05"), departments: departments(), changes, staff, charges }
}

fn entries_of(changes: List<Change>, charges: List<Charge>) -> List<Text> {
  correct(books_of(changes, charges)).entries
    .map(entry => "{entry.charge} in {entry.posted_in}: {shown(entry.lines)}")
}

test "a closed month is corrected in the first open one, and an open month in itself" {
  charges = [
    charge("april", "04-30", "Sales", 10),
    charge("may", "05-01", "Sales", 10, "ann"),
    charge("refund", "06-01", "Sales", -10),
  ]
  expect entries_of([sales_split()], charges) == [
    "april in 2026-05: Sales -10.00, North 6.00, South 4.00",
    "may in 2026-05: Sales -10.00, Legal 10.00",
    "refund in 2026-06: Sales 10.00, North -6.00, South -4.00",
  ]
}

test "only what moves is in an entry" {
  spin_off = split("02-01", "Sales", [("Sales", 70), ("North", 30), ("South", 0)])
  charges = [
    charge("early", "01-31", "Sales", 10),
    charge("right", "02-01", "Legal", 10, "ann"),
    charge("free", "02-01", "Sales", 0),
    charge("part", "02-01", "Sales", 10),
  ]
  expect entries_of([spin_off], charges) == ["part in 2026-05: Sales -3.00, North 3.00"]
}

test "the part of a charge with no owner is listed, and stays where it was billed" {
  changes = [sales_split(), close("03-01", "South")]
  corrections = correct(books_of(changes, [charge("1", "03-01", "Sales", 10)]))
  expect corrections.entries.map(entry => shown(entry.lines)) == ["Sales -6.00, North 6.00"]
  expect corrections.unowned_charges == [
    UnownedCharge {
      charge: "1",
      date: day("03-01"),
      billed_to: "Sales",
      amount: 4,
      traced_to: "South",
      reason: :ended,
    },
  ]
}

fn halves(on: Str, from: Str, first: Str, second: Str) -> Change {
  split(on, from, [(first, 50), (second, 50)])
}

// Returns what each department receives when Sales is billed for that many letters at 0.73.
fn totals_for_letters(take books: Books, count: Size) -> Map<Text, Money> {
  books.charges = List.filled_by(count, at => charge("{at}", "02-10", "Sales", 0.73))
  var totals = Map<Text, Money>()
  for entry in correct(books).entries {
    for line in entry.lines[1..] { totals.get_or_insert(line.department, 0) += line.amount }
  }

  totals
}

test "an even split halves a month's letters" {
  totals = totals_for_letters(books_of([halves("02-01", "Sales", "North", "South")], []), 10_000)
  expect totals["North"] == 3650 and totals["South"] == 3650
}

test "200 equal departments all pay the same" {
  names = List.filled_by(200, at => "center {at}")
  var books = books_of([split("02-01", "Sales", names.map(name => (name[..], Percent(0.5))))], [])
  for name in names { books.departments[name] = Department {} }
  expect totals_for_letters(books, 200).values() == List.filled(200, Money(0.73))
}

test "a month's tally takes the charges by date and id, but not those that a sender places" {
  charges = [
    charge("a", "02-20", "Sales", 0.73),
    charge("d", "02-12", "Sales", 0.73),
    charge("b", "02-12", "Sales", 0.73),
    charge("c", "02-12", "Sales", 0.73, "ann"),
    charge("9", "03-02", "Sales", 0.73),
    charge("10", "03-02", "Sales", 0.73),
  ]
  expect entries_of([halves("02-01", "Sales", "North", "South")], charges) == [
    "a in 2026-05: Sales -0.73, North 0.37, South 0.36",
    "d in 2026-05: Sales -0.73, North 0.36, South 0.37",
    "b in 2026-05: Sales -0.73, North 0.37, South 0.36",
    "c in 2026-05: Sales -0.73, Legal 0.73",
    "9 in 2026-05: Sales -0.73, North 0.36, South 0.37",
    "10 in 2026-05: Sales -0.73, North 0.37, South 0.36",
  ]
}

test "odd cents go to those furthest short, and come back from those furthest over" {
  amounts: List<Money> = [0.01, 0.01, 0.02, -0.01, 0.73, 0.01]
  charges = List.filled_by(6, at => charge("c{at + 1}", "03-0{at + 2}", "Sales", amounts[at]))
  changes = [split("02-01", "Sales", [("Audit", 50), ("North", 30), ("South", 20)])]
  expect entries_of(changes, charges) == [
    "c1 in 2026-05: Sales -0.01, Audit 0.01",
    "c2 in 2026-05: Sales -0.01, North 0.01",
    "c3 in 2026-05: Sales -0.02, Audit 0.01, South 0.01",
    "c4 in 2026-05: Sales 0.01, Audit -0.01",
    "c5 in 2026-05: Sales -0.73, Audit 0.37, North 0.22, South 0.14",
    "c6 in 2026-05: Sales -0.01, Audit 0.01",
  ]
}

test "a split has one tally wherever a charge was billed, and the unspent budget isn't in it" {
  changes = [halves("02-01", "Sales", "North", "South"), halves("03-01", "South", "Audit", "Print")]
  charges = [
    charge("c1", "03-03", "Sales", 0.02),
    charge("c2", "03-04", "South", 0.01),
    charge("c3", "03-05", "South", 0.73),
    charge("c4", "03-06", "South", 0.73),
  ]
  corrections = correct(Books {
    ..books_of(changes, charges),
    budgets: [Budget { department: "South", month: month("03"), amount: 2.48 }],
  })

  expect corrections.entries.map(entry => shown(entry.lines)) == [
    "Sales -0.02, Audit 0.01, North 0.01",
    "South -0.01, Print 0.01",
    "South -0.73, Audit 0.37, Print 0.36",
    "South -0.73, Audit 0.36, Print 0.37",
  ]
  expect shown(corrections.budget_transfers[0].lines) == "South -2.48, Audit 1.24, Print 1.24"
}

test "a repeated charge is refused" {
  expect entries_of(
    [],
    [charge("1", "02-01", "Sales", 1), charge("1", "03-01", "Legal", 2)],
  ) fails BadBooks.repeated_charge("1")
}

test "the largest amount is moved exactly, and a cent more is refused" {
  largest = charge("1", "02-01", "Sales", Money.units(Int.max_value()))
  expect entries_of([sales_split()], [largest]) == [
    "1 in 2026-05: Sales -92233720368547758.07, North 55340232221128654.84, "
      + "South 36893488147419103.23",
  ]
  expect entries_of(
    [],
    [largest, charge("2", "02-01", "Sales", each(0.01, -0.01))],
  ) fails BadBooks.charges_too_large
  expect entries_of(
    [],
    [Charge { ..largest, amount: Money.units(Int.min_value()) }],
  ) fails BadBooks.charges_too_large
}

test "someone who joins a department after its end is treated as if they'd been in it" {
  books = Books {
    first_open_month: month("05"),
    departments: departments(),
    changes: [merge("02-01", ["Legal"], "Audit"), sales_split(), close("02-01", "Print")],
    staff: moves_of([("bo", "03-02", "Legal"), ("cy", "03-02", "Sales"), ("di", "02-01", "Print")]),
    projects: moves_of([("expo", "02-10", "Legal")]),
    charges: [
      charge("merged", "03-10", "Legal", 12, "bo"),
      charge("split", "03-10", "Legal", 10, "cy"),
      Charge { ..charge("project", "03-10", "Sales", 20, "cy"), project: "expo" },
      charge("closed", "03-10", "Sales", 5, "di"),
      charge("not hired yet", "03-01", "Sales", 30, "bo"),
    ],
  }

  corrections = correct(books)
  expect corrections.entries.map(
    entry => "{entry.charge} by {entry.basis.name}: {shown(entry.lines)}"
  )
    == [
      "merged by sender: Legal -12.00, Audit 12.00",
      "split by shares: Legal -10.00, North 6.00, South 4.00",
      "project by project: Sales -20.00, Audit 20.00",
      "not hired yet by shares: Sales -30.00, North 18.00, South 12.00",
    ]
  expect corrections.unowned_charges.map(
    part => "{part.charge}: {part.amount} {part.traced_to} {part.reason.name}"
  ) == ["closed: 5.00 Print ended"]
}

test "a late hire misses the spin-offs before the end, and meets the changes after it" {
  changes = [
    split("01-10", "Sales", [("Sales", 50), ("Print", 50)]),
    sales_split(),
    merge("02-15", ["South"], "Legal"),
  ]
  books = Books {
    ..books_of(changes, [charge("1", "03-10", "Sales", 10, "bo")]),
    staff: moves_of([("bo", "03-02", "Sales")]),
  }

  expect shown(correct(books).entries[0].lines) == "Sales -10.00, Legal 4.00, North 6.00"
}

test "a successor with 0% counts as one" {
  var books = Books {
    ..books_of([], [Charge { ..charge("1", "03-10", "Print", 10, "bo"), project: "expo" }]),
    staff: moves_of([("bo", "01-01", "Sales")]),
    projects: moves_of([("expo", "01-01", "Audit")]),
  }

  books.changes = [split("02-01", "Sales", [("North", 100)])]
  expect output_of(books) == ["1 by sender: Print -10.00, North 10.00"]
  books.changes = [split("02-01", "Sales", [("North", 100), ("South", 0)])]
  expect output_of(books) == ["1 by project: Print -10.00, Audit 10.00"]
  books.changes = [split("02-01", "Sales", [("North", 100), ("Sales", 0)])]
  expect output_of(books) == ["1 by sender: Print -10.00, Sales 10.00"]
}

fn owned(by: Name, billed: Charge) -> Charge { Charge { ..billed, owner: by } }

test "an owner takes only what would be listed, and the budget for that cost" {
  changes = [
    split("01-01", "Sales", [("Sales", 70), ("Audit", 30)]),
    close("02-01", "Audit"),
    close("01-01", "Print"),
  ]
  charges = [
    owned("North", charge("a", "02-03", "Print", 20)),
    charge("b", "02-04", "Print", 5),
    owned("North", charge("c", "02-05", "Print", 8, "ann")),
    owned("North", charge("d", "02-06", "Sales", 10)),
    owned("Sales", charge("e", "02-07", "Sales", 10)),
    owned("Legal", charge("f", "01-07", "Sales", 10)),
  ]
  corrections = correct(Books { ..books_of(changes, charges), budgets: [budget("Print", "02")] })
  expect corrections.entries.map(
    entry => "{entry.charge} by {entry.basis.name}: {shown(entry.lines)}"
  )
    == [
      "a by owner: Print -20.00, North 20.00",
      "c by sender: Print -8.00, Legal 8.00",
      "d by owner: Sales -3.00, North 3.00",
      "f by shares: Sales -3.00, Audit 3.00",
    ]
  expect corrections.unowned_charges.map(part => part.charge) == ["b"]
  expect shown(corrections.budget_transfers[0].lines) == "Print -28.00, Legal 8.00, North 20.00"
  expect corrections.unowned_budgets.map(part => part.amount) == [72]
}

test "a charge with an owner counts in the tally, and may leave the owner nothing" {
  changes = [halves("02-01", "Sales", "North", "South"), close("02-02", "South")]
  charges = ["1", "2"].map(id => owned("Legal", charge(id, "02-10", "Sales", 0.01)))
  expect correct(books_of(changes, charges)).entries
      .map(entry => "{entry.basis.name}: {shown(entry.lines)}")
    == ["shares: Sales -0.01, North 0.01", "owner: Sales -0.01, Legal 0.01"]
}

test "an owner has to exist on the charge's date, even if it isn't needed" {
  owner: Name = each("Print", "North", "Nowhere")
  late = owned(owner, charge("late7", "01-31", "Sales", 3, "ann"))
  expect entries_of([close("01-31", "Print")], [late]) fails BadBooks.absent_owner("late7", _, _)
}

fn budget(department: Str, number: Str) -> Budget {
  Budget { department, month: month(number), amount: 100 }
}

test "a budget goes with the charges of its own department and month" {
  charges = [
    charge("1", "02-01", "Sales", 30, "ann"),
    charge("2", "02-28", "Sales", 20, "ann"),
    charge("3", "03-01", "Sales", 7, "ann"),
    charge("4", "02-10", "Print", 9, "ann"),
  ]
  corrections = correct(Books {
    ..books_of([sales_split()], charges),
    budgets: [budget("Sales", "01"), budget("Sales", "02"), budget("Sales", "06")],
  })

  expect corrections.budget_transfers.map(
    transfer => "{transfer.month} in {transfer.posted_in}: {shown(transfer.lines)}"
  )
    == [
      "2026-02 in 2026-05: Sales -100.00, Legal 50.00, North 30.00, South 20.00",
      "2026-06 in 2026-06: Sales -100.00, North 60.00, South 40.00",
    ]
}

test "what's left of a closed department's budget is listed" {
  corrections = correct(Books {
    ..books_of([close("02-01", "Print")], [charge("1", "02-10", "Print", 9, "ann")]),
    budgets: [budget("Print", "02")],
  })

  expect corrections.budget_transfers.map(transfer => shown(transfer.lines))
    == ["Print -9.00, Legal 9.00"]
  expect corrections.unowned_budgets == [
    UnownedBudget {
      month: month("02"),
      given_to: "Print",
      amount: 91,
      traced_to: "Print",
      reason: :ended,
    },
  ]
}

test "lines and ownerless parts come by name, whichever change reaches them first" {
  changes = [
    split("02-01", "Sales", [("Legal", 40), ("Print", 30), ("South", 30)]),
    split("02-02", "Legal", [("Audit", 50), ("North", 50)]),
    close("03-01", "Print"),
    close("03-02", "Audit"),
  ]
  corrections = correct(Books {
    ..books_of(changes, [charge("1", "03-02", "Sales", 10)]),
    budgets: [budget("Sales", "04")],
  })

  expect shown(corrections.entries[0].lines) == "Sales -5.00, North 2.00, South 3.00"
  expect shown(corrections.budget_transfers[0].lines) == "Sales -50.00, North 20.00, South 30.00"
  expect corrections.unowned_charges.map(part => part.traced_to) == ["Audit", "Print"]
  expect corrections.unowned_budgets.map(part => part.traced_to) == ["Audit", "Print"]
}

test "an ownerless refund offsets an ownerless charge with another reason" {
  charges = [
    charge("before it opened", "02-01", "West", 100),
    charge("sent", "02-15", "West", 60, "ann"),
    charge("after it closed", "02-25", "West", -60),
  ]
  var books = Books {
    ..books_of([close("02-20", "West")], charges),
    budgets: [budget("West", "02")],
  }

  books.departments["West"] = Department { opened: day("02-10") }

  // The ownerless costs come to 40, so the budget of 100 is just enough.
  corrections = correct(books)
  expect corrections.budget_transfers.map(transfer => shown(transfer.lines))
    == ["West -60.00, Legal 60.00"]
  expect corrections.unowned_budgets.map(part => "{part.amount} {part.reason.name}")
    == ["40.00 not_open_yet"]
}

// Sales has a budget for February, and is billed for senders in these departments, of which only
// North is left by then. Returns the budget's lines, and then its ownerless parts.
fn february_budget(
  amount: budgets.Allowance,
  costs: [(Str, Money)],
  has_sales_closed: Bool = true,
) -> List<Text> {
  var books = Books {
    first_open_month: month("05"),
    departments: Map.of(["Sales", "North"], name => (Name(name), Department {})),
    changes: if has_sales_closed { [close("01-02", "Sales")] } else { [] },
    staff: moves_of(costs.map(((name, _)) => (name, "01-01", some(name)))),
    budgets: [Budget { department: "Sales", month: month("02"), amount }],
  }

  for name in ["Print", "Depot", "Kiosk"] {
    books.departments[name] = Department {}
    books.changes.push(close("01-02", name))
  }

  for at, (name, cost) in costs {
    books.charges.push(charge("c{at}", "02-10", "Sales", cost, Name(name)))
  }

  corrections = correct(books)
  corrections.budget_transfers.map(transfer => shown(transfer.lines))
    + corrections.unowned_budgets.map(part => "nobody {part.amount} ({part.traced_to})")
}

test "an ownerless refund offsets an ownerless charge that's traced elsewhere" {
  expect february_budget(100, [("North", 100), ("Print", 50), ("Depot", -50)])
    == ["Sales -100.00, North 100.00"]
}

test "the net ownerless cost is divided among the positive totals" {
  expect february_budget(60, [("North", 100), ("Depot", 10), ("Print", 30), ("Kiosk", -20)])
    == ["Sales -50.00, North 50.00", "nobody 2.50 (Depot)", "nobody 7.50 (Print)"]
  expect february_budget(1, [("Print", 1), ("Depot", 1), ("Kiosk", -1.99)])
    == ["nobody 0.01 (Depot)", "nobody 0.99 (Sales)"]
}

test "the net ownerless cost is never below zero" {
  expect february_budget(80, [("North", 100), ("Print", 10), ("Depot", -40)])
    == ["Sales -80.00, North 80.00"]
}

test "if the billed department existed, those costs are its own" {
  expect february_budget(
    100,
    [("North", 100), ("Print", 50), ("Depot", -50)],
    has_sales_closed: false,
  ) == ["Sales -100.00, North 100.00"]
  costs: List<(Str, Money)> = [("North", 100), ("Depot", 10), ("Print", 30), ("Kiosk", -20)]
  expect february_budget(60, costs, has_sales_closed: false) == ["Sales -50.00, North 50.00"]
  expect february_budget(
    80,
    [("North", 100), ("Print", 10), ("Depot", -40)],
    has_sales_closed: false,
  ) == ["Sales -80.00, North 80.00"]
}

// The amounts are worked out by hand, since the model could share a mistake with the code.
test "a merger on a leap day, in books that cross a year's end" {
  books = json.decode_strict<Books>("""
    \{
      "first_open_month": "2028-01",
      "departments": \{"Sales": \{}, "Audit": \{}, "Legal": \{}},
      "changes": [
        \{"type": "merge", "on": "2028-02-29", "from": ["Sales", "Legal", "Audit"], "into": "Legal"}
      ],
      "staff": \{"ann": [\{"on": "2027-12-31", "to": "Audit"}]},
      "charges": [
        \{"id": "1", "date": "2027-12-31", "department": "Sales", "amount": 1, "sender": "ann"},
        \{"id": "2", "date": "2028-02-28", "department": "Sales", "amount": 2, "sender": "ann"},
        \{"id": "3", "date": "2028-02-29", "department": "Sales", "amount": 8, "sender": "ann"},
        \{"id": "4", "date": "2028-02-29", "department": "Legal", "amount": 5, "sender": "ann"}
      ],
      "budgets": [\{"department": "Sales", "month": "2028-02", "amount": 300}]
    }
    """)
  corrections = correct(books)
  expect corrections.entries.map(
    entry => "{entry.charge} in {entry.posted_in}: {shown(entry.lines)}"
  )
    == [
      "1 in 2028-01: Sales -1.00, Audit 1.00",
      "2 in 2028-02: Sales -2.00, Audit 2.00",
      "3 in 2028-02: Sales -8.00, Legal 8.00",
    ]

  // Legal gets 8.00 for its costs, and one day in 29 of the unspent 290.00.
  expect corrections.budget_transfers.map(transfer => shown(transfer.lines))
    == ["Sales -20.00, Audit 2.00, Legal 18.00"]
}

test "a repeated budget is refused" {
  books = Books { ..books_of([], []), budgets: [budget("Sales", "02"), budget("Sales", "02")] }
  expect correct(books) fails BadBooks.repeated_budget("Sales", _)
}

test "the largest budget, spent to the cent in the last month there is" {
  (most, last_day) = (Money.units(Int.max_value()), Date.of(9999, 12, 31) else panic("a date"))
  spent = Charge { ..charge("1", "02-01", "Sales", most, "ann"), date: last_day }
  corrections = correct(Books {
    ..books_of([sales_split()], [spent]),
    budgets: [Budget { department: "Sales", month: last_day.year_month(), amount: most }],
  })

  [transfer] = corrections.budget_transfers else panic("one budget moves")
  expect shown(transfer.lines) == "Sales {-most}, Legal {most}"
  expect transfer.posted_in == last_day.year_month()
}

test "empty books need no corrections" {
  expect correct(Books { first_open_month: month("05"), departments: Map() }) == Corrections {}
}
