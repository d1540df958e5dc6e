// What the department that was billed counts for.
import ./budgets { Budget }
import ./chart { Department, Name }
import ./mailroom { Books, Corrections, Entry, correct }
import ./owners { Charge }
import ./samples { charge, close, day, entry, month, moves_of, output_of, split, transfer }

// Ann was last in Sales, which has split up, and Bo and the expo in Print, which has closed.
fn books_of(charges: List<Charge>) -> Books {
  var departments =
    Map.of(["Sales", "Print", "Finance", "Ops"], name => (Name(name), Department {}))
  for name in ["North", "South"] { departments[name] = Department { opened: day("01-01") } }
  Books {
    first_open_month: month("05"),
    departments,
    changes: [split("01-01", "Sales", [("North", 60), ("South", 40)]), close("01-01", "Print")],
    staff: moves_of([
      ("ann", "01-01", "Sales"),
      ("bo", "01-01", "Print"),
      ("cy", "01-01", "South"),
    ]),
    projects: moves_of([("expo", "01-01", "Print"), ("fair", "01-01", "Finance")]),
    charges,
  }
}

fn march(id: Str, department: Str, sender: Name? = none, project: Name? = none) -> Charge {
  Charge { ..charge(id, "03-10", department, 100, sender), project }
}

test "a sender or a project that can't be placed counts only if the billed department is gone" {
  var books = books_of([
    march("c1", "North", "ann"),
    march("c2", "Ops", "bo"),
    march("c3", "Ops", none, "expo"),
    march("c4", "Ops", "ann", "fair"),
    march("c5", "Print", "ann"),
    march("c6", "Sales", "bo"),
  ])
  books.budgets = [Budget { department: "Ops", month: month("03"), amount: 300 }]
  expect output_of(books) == [
    "c4 by project: Ops -100.00, Finance 100.00",
    "c5 by shares: Print -100.00, North 60.00, South 40.00",
    "c6 has no owner: 100.00 Print ended",
    "budget: Ops -100.00, Finance 100.00",
  ]
}

test "a right bill that was moved goes back, and only its own spin-offs divide it" {
  var books = books_of([march("c1", "North", "ann"), march("c2", "Ops", "bo")])
  books.posted = [
    Corrections {
      entries: [
        entry("c1", "03-10", [("North", -40), ("South", 40)]),
        Entry { ..entry("c2", "03-10", [("Ops", -100), ("Finance", 100)]), basis: :default_owner },
      ],
    },
  ]
  books.default_owner = "Finance"
  books.departments["Digital"] = Department { opened: day("04-01") }
  books.changes.push(split("04-01", "Ops", [("Ops", 70), ("Digital", 30)]))
  books.charges.push(charge("c3", "04-10", "Ops", 100, "bo"))
  expect output_of(books) == [
    "c1 by shares: North 40.00, South -40.00",
    "c2 by shares: Ops 100.00, Finance -100.00",
    "c3 by shares: Ops -30.00, Digital 30.00",
  ]
}

// Returns why the books are refused, or else "".
fn refusal(books: Books) -> Text {
  _ = correct(books) catch e { return "{e}" }
  ""
}

const misspelled: Str = "charge typo was billed to Slaes, which isn't among the departments"

test "the first charge to an unknown department that somebody would get is refused" {
  charges = [
    march("c1", "Prnit"),
    march("typo", "Slaes", "cy"),
    charge("c3", "02-01", "Fnance", 100, "cy"),
  ]
  expect refusal(books_of(charges)) == misspelled
}

test "it's refused whether a sender, a project, the shares or the default owner would place it" {
  var typo = march("typo", "Slaes")
  typo.amount = each(100, -100, 0.01)
  expect refusal(books_of([typo])) == ""
  expect refusal(books_of([Charge { ..typo, sender: "bo" }])) == ""
  expect refusal(books_of([Charge { ..typo, sender: "cy", owner: "Ops" }])) == ""

  expect refusal(books_of([Charge { ..typo, sender: "cy" }])) == misspelled
  expect refusal(books_of([Charge { ..typo, project: "fair" }])) == misspelled
  expect refusal(books_of([Charge { ..typo, sender: "ann" }])) == misspelled
  expect refusal(Books { ..books_of([typo]), default_owner: "Finance" }) == misspelled
}

test "it's refused for one cent, but not if rounding leaves all of it with no owner" {
  var books = books_of([charge("typo", "03-10", "Slaes", 0.01, "ann")])
  books.changes.push(close("02-01", "North"))
  expect output_of(books) == ["typo has no owner: 0.01 North ended"]
  books.charges[0].amount = 0.02
  expect refusal(books) == misspelled
}

test "a posted misspelling is refused too, and a charge of 0.00 undoes it" {
  var books = Books {
    ..books_of([march("typo", "Slaes", "cy")]),
    budgets: [Budget { department: "Sales", month: month("03"), amount: 100 }],
    posted: [
      Corrections {
        entries: [entry("typo", "03-10", [("Slaes", -100), ("South", 100)])],
        budget_transfers: [transfer("03", [("Sales", -100), ("North", 60), ("South", 40)])],
      },
    ],
  }

  expect refusal(books) == misspelled
  books.charges[0].amount = 0
  books.charges += [
    march("mended", "Sales", "cy"),
    charge("c2", "03-10", "Prnit", 5),
    Charge { ..charge("c3", "03-10", "Kiosk", 7), owner: "Ops" },
  ]
  expect output_of(books) == [
    "typo by sender: Slaes 100.00, South -100.00",
    "mended by sender: Sales -100.00, South 100.00",
    "c3 by owner: Kiosk -7.00, Ops 7.00",
    "c2 has no owner: 5.00 Prnit not_listed",
    "budget: Sales 0.00, North -60.00, South 60.00",
  ]
}
