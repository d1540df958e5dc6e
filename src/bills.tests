// What the department that was billed counts for.
import ./chart { Name }
import ./mailroom { Books, Corrections, Entry }
import ./owners { Charge }
import ./samples {
  books_of, budget, charge, close, entry, moves_of, output_of, refusal, sales_split, split,
  transfer,
}

// Ann was last in Sales, which has split up, and Bo and the expo in Print, which has closed.
fn reorganized(charges: List<Charge>) -> Books {
  Books {
    ..books_of([sales_split(), close("02-01", "Print")], charges),
    staff: moves_of([
      ("ann", "01-01", "Sales"),
      ("bo", "01-01", "Print"),
      ("cy", "02-01", "South"),
    ]),
    projects: moves_of([("expo", "01-01", "Print"), ("fair", "01-01", "Finance")]),
  }
}

fn march(id: Str, department: Str, sender: Name? = none, project: Name? = none) -> Charge {
  charge(id, "03-10", department, 100, sender, project)
}

test "a sender or a project that can't be placed counts only if the billed department is gone" {
  var books = reorganized([
    march("c1", "North", "ann"),
    march("c2", "Ops", "bo"),
    march("c3", "Ops", none, "expo"),
    march("c4", "Ops", "ann", "fair"),
    march("c5", "Print", "ann"),
    march("c6", "Sales", "bo"),
  ])
  books.budgets = [budget("Ops", "03", 300)]
  expect output_of(books) == [
    "c4 by project in 2026-05: Ops -100.00, Finance 100.00",
    "c5 by shares in 2026-05: Print -100.00, North 60.00, South 40.00",
    "c6 has no owner: 100.00 Print ended",
    "budget 2026-03 in 2026-05: Ops -100.00, Finance 100.00",
  ]
}

test "a right bill that was moved goes back, and only its own spin-offs divide it" {
  var books = reorganized([march("c1", "North", "ann"), march("c2", "Ops", "bo")])
  books.posted = [
    Corrections {
      entries: [
        entry("c1", "03-10", [("North", -40), ("South", 40)]),
        Entry { ..entry("c2", "03-10", [("Ops", -100), ("Finance", 100)]), basis: :default_owner },
      ],
    },
  ]
  books.default_owner = "Finance"
  books.changes.push(split("04-01", "Ops", [("Ops", 70), ("Digital", 30)]))
  books.charges.push(charge("c3", "04-10", "Ops", 100, "bo"))
  expect output_of(books) == [
    "c1 by shares in 2026-05: North 40.00, South -40.00",
    "c2 by shares in 2026-05: Ops 100.00, Finance -100.00",
    "c3 by shares in 2026-05: Ops -30.00, Digital 30.00",
  ]
}

const misspelled: Str = "charge typo was billed to Slaes, which isn't among the departments"

test "the first charge to an unknown department that somebody would get is refused" {
  charges = [
    march("c1", "Prnit"),
    march("typo", "Slaes", "cy"),
    charge("c3", "02-01", "Fnance", 100, "cy"),
  ]
  expect refusal(reorganized(charges)) == misspelled
}

test "it's refused whether a sender, a project, the shares or the default owner would place it" {
  var typo = march("typo", "Slaes")
  typo.amount = each(100, -100, 0.01)
  expect refusal(reorganized([typo])) == ""
  expect refusal(reorganized([Charge { ..typo, sender: "bo" }])) == ""
  expect refusal(reorganized([Charge { ..typo, sender: "cy", owner: "Ops" }])) == ""

  expect refusal(reorganized([Charge { ..typo, sender: "cy" }])) == misspelled
  expect refusal(reorganized([Charge { ..typo, project: "fair" }])) == misspelled
  expect refusal(reorganized([Charge { ..typo, sender: "ann" }])) == misspelled
  expect refusal(Books { ..reorganized([typo]), default_owner: "Finance" }) == misspelled
}

test "it's refused for one cent, but not if rounding leaves all of it with no owner" {
  var books = reorganized([charge("typo", "03-10", "Slaes", 0.01, "ann")])
  books.changes.push(close("03-01", "North"))
  expect output_of(books) == ["typo has no owner: 0.01 North ended"]
  books.charges[0].amount = 0.02
  expect refusal(books) == misspelled
}

test "a posted misspelling is refused too, and a charge of 0.00 undoes it" {
  var books = Books {
    ..reorganized([march("typo", "Slaes", "cy")]),
    budgets: [budget("Sales", "03", 100)],
    posted: [
      Corrections {
        entries: [entry("typo", "03-10", [("Slaes", -100), ("South", 100)])],
        budget_transfers: [transfer("03", [("Sales", -100), ("North", 60), ("South", 40)])],
      },
    ],
  }

  expect refusal(books) == misspelled
  books.charges[0].amount = 0
  books.charges += [
    march("mended", "Sales", "cy"),
    charge("c2", "03-10", "Prnit", 5),
    charge("c3", "03-10", "Kiosk", 7, owner: "Ops"),
  ]
  expect output_of(books) == [
    "typo by sender in 2026-05: Slaes 100.00, South -100.00",
    "mended by sender in 2026-05: Sales -100.00, South 100.00",
    "c3 by owner in 2026-05: Kiosk -7.00, Ops 7.00",
    "c2 has no owner: 5.00 Prnit not_listed",
    "budget 2026-03 in 2026-05: Sales 0.00, North -60.00, South 60.00",
  ]
}
