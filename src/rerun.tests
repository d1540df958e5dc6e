// Runs again on books that have been posted.
import ./chart { Change }
import ./mailroom { Books, Corrections, correct }
import ./money { Money }
import ./owners { Charge }
import ./random_books { posted_books_from }
import ./samples {
  after_posting, books_of, budget, charge, close, departments, entry, merge, month, moves_of,
  output_of, refusal, sales_split, split, transfer,
}

const most: Money = Money.units(Int.max_value())

// Ann's move hasn't arrived yet.
fn first_books() -> Books {
  Books {
    first_open_month: month("05"),
    departments: departments(),
    changes: [sales_split(), close("02-01", "Print")],
    charges: [
      charge("c1", "02-12", "Sales", 80, "ann"),
      charge("c2", "02-20", "Sales", 10),
      charge("c3", "03-03", "Print", 7.5),
    ],
    budgets: [budget("Sales", "02", 100), budget("Sales", "03", 50), budget("Print", "03", 30)],
  }
}

fn first_books_with(run: Corrections) -> Books {
  Books { ..first_books(), posted: [Corrections {}, run] }
}

fn entry_refusal(id: Str, date: Str, amounts: [(Str, Money)]) -> Text {
  refusal(first_books_with(Corrections { entries: [entry(id, date, amounts)] }))
}

test "a posted entry has to balance, and to fit its charge" {
  expect entry_refusal("c2", "02-20", [("Sales", -1), ("Nowhere", 1)]) == ""
  expect entry_refusal("c2", "02-20", []) == "a posted entry for charge c2 has no lines"
  expect entry_refusal("c2", "02-20", [("Sales", -1), ("North", 1.01)])
    == "a posted entry for charge c2 doesn't add up to zero"
  expect entry_refusal("c2", "02-20", [("Sales", most), ("North", most), ("South", 0.02)])
    == "a posted entry for charge c2 doesn't add up to zero"
  expect entry_refusal("c9", "02-20", [("Sales", -1), ("North", 1)])
    == "a posted entry for charge c9 has no such charge in the books"
  expect entry_refusal("c2", "02-21", [("Sales", -1), ("North", 1)])
    == "a posted entry for charge c2 doesn't have that charge's date"
  expect entry_refusal("c2", "02-20", [("North", 1), ("Sales", -1)])
    == "a posted entry for charge c2 doesn't start with the department that was billed"
}

fn transfer_refusal(number: Str, amounts: [(Str, Money)]) -> Text {
  refusal(first_books_with(Corrections { budget_transfers: [transfer(number, amounts)] }))
}

test "a posted transfer has to balance, and to have a budget" {
  expect transfer_refusal("03", [("Sales", -1), ("Nowhere", 1)]) == ""
  expect transfer_refusal("02", []) == "a posted transfer for 2026-02 has no lines"
  expect transfer_refusal("02", [("Sales", -1)])
    == "a posted transfer for Sales in 2026-02 doesn't add up to zero"
  expect transfer_refusal("02", [("Print", -1), ("Sales", 1)])
    == "a posted transfer for Print in 2026-02 has no such budget in the books"
}

fn adjustment_refusal(number: Str, amounts: [(Str, Money)]) -> Text {
  refusal(first_books_with(Corrections { adjustments: [transfer(number, amounts)] }))
}

test "a posted adjustment has to balance, and to have a charge" {
  expect adjustment_refusal("03", [("Print", -1), ("Nowhere", 1)]) == ""
  expect adjustment_refusal("02", []) == "a posted adjustment for 2026-02 has no lines"
  expect adjustment_refusal("02", [("Sales", -1)])
    == "a posted adjustment for Sales in 2026-02 doesn't add up to zero"
  expect adjustment_refusal("03", [("Sales", -1), ("North", 1)])
    == "a posted adjustment for Sales in 2026-03 has no charge billed to that department that month"
}

// Print's charge and budget are listed in every run of the first books.
const listed_charge: Str = "c3 has no owner: 7.50 Print ended"
const listed_budget: Str = "budget 2026-03 has no owner: 30.00 Print ended"

test "a late move and a late charge are all that a second run posts, and a third has nothing" {
  var books = after_posting(first_books())
  books.staff = moves_of([("ann", "02-01", "South")])
  books.charges.push(charge("c4", "02-28", "Sales", 5))
  expect output_of(books) == [
    "c1 by sender in 2026-06: Sales 0.00, North -48.00, South 48.00",
    "c4 by shares in 2026-06: Sales -5.00, North 3.00, South 2.00",
    listed_charge,
    "budget 2026-02 in 2026-06: Sales 0.00, North -48.00, South 48.00",
    listed_budget,
  ]

  third = correct(after_posting(books))
  expect third == Corrections {
    unowned_charges: books.posted[0].unowned_charges,
    unowned_budgets: books.posted[0].unowned_budgets,
  }

  expect third.unowned_charges.size == 1 and third.unowned_budgets.size == 1
}

test "what has lost its owner goes back, even from a department that's no longer listed" {
  var books = after_posting(Books {
    first_open_month: month("05"),
    departments: departments(),
    changes: [merge("01-01", ["Legal"], "Audit")],
    charges: [
      charge("a", "02-03", "Legal", 40),
      charge("b", "02-04", "Legal", -6),
      charge("c", "03-05", "Legal", 12),
    ],
    budgets: [budget("Legal", "02", 50)],
  })

  books.departments.retain((name, _) => name != "Audit")
  books.changes = [close("01-01", "Legal")]
  books.charges[2].owner = "Print"
  expect output_of(books) == [
    "a by shares in 2026-06: Legal 40.00, Audit -40.00",
    "b by shares in 2026-06: Legal -6.00, Audit 6.00",
    "c by owner in 2026-06: Legal 0.00, Audit -12.00, Print 12.00",
    "a has no owner: 40.00 Legal ended",
    "b has no owner: -6.00 Legal ended",
    "budget 2026-02 in 2026-06: Legal 50.00, Audit -50.00",
    "budget 2026-02 has no owner: 50.00 Legal ended",
  ]
}

test "what's posted twice counts twice" {
  var books = after_posting(first_books())
  books.posted.push(Corrections {
    entries: [books.posted[0].entries[1]],
    budget_transfers: [books.posted[0].budget_transfers[1]],
  })

  expect output_of(books) == [
    "c2 by shares in 2026-06: Sales 10.00, North -6.00, South -4.00",
    listed_charge,
    "budget 2026-03 in 2026-06: Sales 50.00, North -30.00, South -20.00",
    listed_budget,
  ]
}

test "a charge or a budget of 0.00 undoes what was posted for it" {
  var books = after_posting(first_books())
  books.charges[1].amount = 0
  books.budgets[1].amount = 0
  expect output_of(books) == [
    "c2 by shares in 2026-06: Sales 10.00, North -6.00, South -4.00",
    listed_charge,
    "budget 2026-03 in 2026-06: Sales 50.00, North -30.00, South -20.00",
    listed_budget,
  ]
}

test "a posted charge's date is mended by making it 0.00, and adding it with a new id" {
  var books = after_posting(Books { ..first_books(), budgets: [] })
  books.charges[1].amount = 0
  books.charges.push(charge("c2 mended", "06-20", "Sales", 10))
  expect output_of(books) == [
    "c2 by shares in 2026-06: Sales 10.00, North -6.00, South -4.00",
    "c2 mended by shares in 2026-06: Sales -10.00, North 6.00, South 4.00",
    listed_charge,
  ]
}

test "the budgets follow a charge that's mended into another month" {
  given = [budget("Sales", "02", 100), budget("Sales", "03", 100)]
  var books = after_posting(Books {
    ..books_of([sales_split()], [charge("c1", "03-10", "Sales", 50, "ann")], given),
    staff: moves_of([("ann", "02-01", "South")]),
  })

  books.charges[0].amount = 0
  books.charges.push(charge("c1b", "02-10", "Sales", 50, "ann"))
  expect output_of(books) == [
    "c1 by sender in 2026-06: Sales 50.00, South -50.00",
    "c1b by sender in 2026-06: Sales -50.00, South 50.00",
    "budget 2026-02 in 2026-06: Sales 0.00, North -30.00, South 30.00",
    "budget 2026-03 in 2026-06: Sales 0.00, North 30.00, South -30.00",
  ]
}

test "posted amounts that are too large to add up are refused" {
  twice: List<(Str, Money)> = [("Sales", -most), ("North", most), ("Sales", -most), ("North", most)]
  expect entry_refusal("c2", "02-20", twice)
    == "a posted entry for charge c2 has amounts that are too large to add up"
  expect transfer_refusal("02", twice)
    == "a posted transfer for Sales in 2026-02 has amounts that are too large to add up"
  expect adjustment_refusal("02", twice)
    == "a posted adjustment for Sales in 2026-02 has amounts that are too large to add up"
}

test "the largest charge and budget can be posted, moved and posted again" {
  var books = after_posting(Books {
    ..first_books(),
    charges: [charge("c1", "02-12", "Sales", most, "ann")],
    budgets: [budget("Sales", "02", most)],
  })

  books.staff = moves_of([("ann", "02-01", "Legal")])
  expect output_of(books).size == 2
  expect output_of(after_posting(books)) == []
}

// Seven letters are posted by even shares, and then the sender of each month's first is placed.
fn letters() -> Books {
  var books = after_posting(Books {
    first_open_month: month("05"),
    departments: departments(),
    changes: [split("02-01", "Sales", [("North", 50), ("South", 50)])],
    charges: [charge("a", "02-05", "Sales", 0.73, "ann")]
      + ["b", "c", "d"].map(id => charge(id, "02-06", "Sales", 0.73))
      + [charge("e", "03-05", "Sales", 0.73, "ann")]
      + ["f", "g"].map(id => charge(id, "03-06", "Sales", 0.73)),
    budgets: [budget("Sales", "02", 10)],
  })

  books.staff = moves_of([("ann", "02-01", "South")])
  books
}

test "the odd cents that a late move shifts make one adjustment, or cancel out" {
  expect output_of(letters()) == [
    "a by sender in 2026-06: Sales 0.00, North -0.37, South 0.37",
    "e by sender in 2026-06: Sales 0.00, North -0.37, South 0.37",
    "budget 2026-02 in 2026-06: Sales 0.00, North -0.36, South 0.36",
    "adjust 2026-02 in 2026-06: Sales 0.00, North 0.01, South -0.01",
  ]
  expect output_of(after_posting(letters())) == []
}

test "an adjustment is taken back once its charges get entries of their own" {
  var books = after_posting(letters())
  books.posted.push(Corrections { entries: [books.posted[1].entries[1]] })
  books.changes = [sales_split()]
  expect output_of(books) == [
    "b by shares in 2026-06: Sales 0.00, North 0.08, South -0.08",
    "c by shares in 2026-06: Sales 0.00, North 0.07, South -0.07",
    "d by shares in 2026-06: Sales 0.00, North 0.07, South -0.07",
    "e by sender in 2026-06: Sales 0.00, North 0.37, South -0.37",
    "f by shares in 2026-06: Sales 0.00, North 0.08, South -0.08",
    "g by shares in 2026-06: Sales 0.00, North 0.07, South -0.07",
    "budget 2026-02 in 2026-06: Sales 0.00, North 0.92, South -0.92",
    "adjust 2026-02 in 2026-06: Sales 0.00, North -0.01, South 0.01",
  ]
}

// The charge was posted as a first run would, and then by `stray` too. Returns what corrects that.
fn mended_by(billed: Charge, stray: [(Str, Money)], later: List<Change> = []) -> Text {
  var books = after_posting(Books {
    first_open_month: month("05"),
    departments: departments(),
    changes: [sales_split()] + later,
    staff: moves_of([("ann", "02-01", "South")]),
    projects: moves_of([("expo", "02-01", "South")]),
    charges: [billed],
  })

  books.posted.push(Corrections { entries: [entry(billed.id, "03-01", stray)] })
  run = correct(books)
  (run.entries.map(_ => "entry") + run.adjustments.map(_ => "adjustment")).join(", ")
}

test "only a cent of a charge that's all shared out, with those that existed, is left as it is" {
  plain = charge("1", "03-01", "Sales", 10)
  a_cent: List<(Str, Money)> = [("Sales", 0), ("North", 0.01), ("Legal", -0.01)]
  expect mended_by(plain, a_cent) == "adjustment"
  expect mended_by(plain, a_cent + [("South", 0.01), ("Audit", -0.01)]) == "adjustment"
  expect mended_by(plain, a_cent + [("South", 0.01), ("Legal", -0.01)]) == "entry"
  expect mended_by(plain, a_cent + [("North", 0.01), ("Audit", -0.01)]) == "entry"
  expect mended_by(plain, [("Sales", 0.01), ("North", -0.01)]) == "entry"
  expect mended_by(plain, a_cent, [close("03-01", "Legal")]) == "entry"
  expect mended_by(plain, a_cent, [close("03-02", "Legal")]) == "adjustment"
  expect mended_by(plain, a_cent, [close("03-01", "South")]) == "entry"
  expect mended_by(Charge { ..plain, sender: "ann" }, a_cent) == "entry"
  expect mended_by(Charge { ..plain, project: "expo" }, a_cent) == "entry"
  expect mended_by(Charge { ..plain, owner: "Audit" }, a_cent) == "adjustment"
  expect mended_by(Charge { ..plain, owner: "Audit" }, a_cent, [close("03-01", "South")]) == "entry"
}

test "a cent that was never posted gets an entry" {
  books = Books {
    first_open_month: month("05"),
    departments: departments(),
    changes: [split("01-01", "Sales", [("Sales", 50), ("Legal", 50)])],
    charges: [charge("1", "02-01", "Sales", 0.02)],
  }

  expect output_of(books) == ["1 by shares in 2026-05: Sales -0.01, Legal 0.01"]
  nothing_moved = Corrections { entries: [entry("1", "02-01", [("Sales", 0)])] }
  expect output_of(Books { ..books, posted: [nothing_moved] })
    == ["adjust 2026-02 in 2026-05: Sales -0.01, Legal 0.01"]
}

test "adjustments come by month and then by name, and an open month's is posted in itself" {
  accounts = [("06", "Audit"), ("02", "Legal"), ("02", "Audit")]
  books = Books {
    first_open_month: month("05"),
    departments: departments(),
    charges: accounts.map(((number, name)) => charge("{name} {number}", "{number}-01", name, 1)),
    posted: accounts.map(((number, name)) => Corrections {
      adjustments: [transfer(number, [(name, -5), ("Print", 5)])],
    }),
  }

  expect output_of(books) == [
    "adjust 2026-02 in 2026-05: Audit 5.00, Print -5.00",
    "adjust 2026-02 in 2026-05: Legal 5.00, Print -5.00",
    "adjust 2026-06 in 2026-06: Audit 5.00, Print -5.00",
  ]
}

// What the runs move to each department: of each budget, or of each account's month of charges.
fn moved_by(runs: [Corrections]) -> Map<(Text, Text), Money> {
  var moved = Map<(Text, Text), Money>()
  for run in runs {
    postings = run.entries.map(new => ("charges of {new.date.year_month()}", new.lines))
      + run.adjustments.map(new => ("charges of {new.month}", new.lines))
      + run.budget_transfers.map(new => ("budget of {new.month}", new.lines))
    for (what, lines) in postings {
      for line in lines {
        moved.get_or_insert(("{lines[0].department}'s {what}", line.department), 0) += line.amount
      }
    }
  }

  moved.filter((_, amount) => amount != 0)
}

test "once all is posted, the totals are a first run's, and nothing is left to post" (seed: u64) {
  books = posted_books_from(seed)
  first = correct(Books { ..books, posted: [] })
  run = correct(books)
  expect moved_by(books.posted + [run]) == moved_by([first])

  lists = Corrections {
    unowned_charges: first.unowned_charges,
    unowned_budgets: first.unowned_budgets,
  }

  expect Corrections { ..run, entries: [], budget_transfers: [], adjustments: [] } == lists
  expect correct(Books { ..books, posted: books.posted + [run] }) == lists
}
