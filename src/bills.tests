// What the department that was billed counts for.
import ./budgets { Budget }
import ./chart { Department, Name }
import ./mailroom { Books, Corrections, Entry }
import ./owners { Charge }
import ./samples { charge, close, day, entry, month, moves_of, output_of, split }

// Ann's last move was to Sales, which has split up. Bo's and the expo's were to Print, which
// closed.
fn books_of(charges: List<Charge>) -> Books {
  var departments =
    Map.of(["Sales", "Print", "Finance", "Ops"], name => (Name(name), Department {}))
  for name in ["North", "South"] { departments[name] = Department { opened: day("01-01") } }
  Books {
    first_open_month: month("05"),
    departments,
    changes: [split("01-01", "Sales", [("North", 60), ("South", 40)]), close("01-01", "Print")],
    staff: moves_of([("ann", "01-01", "Sales"), ("bo", "01-01", "Print")]),
    projects: moves_of([("expo", "01-01", "Print"), ("fair", "01-01", "Finance")]),
    charges,
  }
}

fn march(id: Str, department: Str, sender: Name? = none, project: Name? = none) -> Charge {
  Charge { ..charge(id, "03-10", department, 100, sender), project }
}

test "a sender or a project that can't be placed counts only if the billed department is gone" {
  var books = books_of([
    march("c1", "North", "ann"),
    march("c2", "Ops", "bo"),
    march("c3", "Ops", none, "expo"),
    march("c4", "Ops", "ann", "fair"),
    march("c5", "Print", "ann"),
    march("c6", "Sales", "bo"),
  ])
  books.budgets = [Budget { department: "Ops", month: month("03"), amount: 300 }]
  expect output_of(books) == [
    "c4 by project: Ops -100.00, Finance 100.00",
    "c5 by shares: Print -100.00, North 60.00, South 40.00",
    "c6 has no owner: 100.00 Print ended",
    "budget: Ops -100.00, Finance 100.00",
  ]
}

test "a right bill that was moved goes back, and only its own spin-offs divide it" {
  var books = books_of([march("c1", "North", "ann"), march("c2", "Ops", "bo")])
  books.posted = [
    Corrections {
      entries: [
        entry("c1", "03-10", [("North", -40), ("South", 40)]),
        Entry { ..entry("c2", "03-10", [("Ops", -100), ("Finance", 100)]), basis: :default_owner },
      ],
    },
  ]
  books.default_owner = "Finance"
  books.departments["Digital"] = Department { opened: day("04-01") }
  books.changes.push(split("04-01", "Ops", [("Ops", 70), ("Digital", 30)]))
  books.charges.push(charge("c3", "04-10", "Ops", 100, "bo"))
  expect output_of(books) == [
    "c1 by shares: North 40.00, South -40.00",
    "c2 by shares: Ops 100.00, Finance -100.00",
    "c3 by shares: Ops -30.00, Digital 30.00",
  ]
}
