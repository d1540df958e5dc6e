// The ownerless charges and refunds against one budget count as one net cost.
import ./budgets { Allowance }
import ./chart { Department, Name }
import ./money { Money }
import ./samples { books_of, budget, charge, close, day, moves_of, output_of }

test "an ownerless refund offsets an ownerless charge with another reason" {
  charges = [
    charge("before it opened", "02-01", "West", 100),
    charge("sent", "02-15", "West", 60, "ann"),
    charge("after it closed", "02-25", "West", -60),
  ]
  var books = books_of([close("02-20", "West")], charges, [budget("West", "02", 100)])
  books.departments["West"] = Department { opened: day("02-10") }

  // The ownerless costs come to 40, so the budget of 100 is just enough.
  expect output_of(books) == [
    "sent by sender in 2026-05: West -60.00, Legal 60.00",
    "before it opened has no owner: 100.00 West not_open_yet",
    "after it closed has no owner: -60.00 West ended",
    "budget 2026-02 in 2026-05: West -60.00, Legal 60.00",
    "budget 2026-02 has no owner: 40.00 West not_open_yet",
  ]
}

// Sales has a budget for February, and is billed for senders in these departments, of which only
// Legal is left by then. Returns what the output says of the budget.
fn february_budget(
  amount: Allowance,
  costs: [(Str, Money)],
  has_sales_closed: Bool = true,
) -> List<Text> {
  closures = ["Audit", "Ops", "Print"].map(name => close("01-02", name))
  var books = books_of(closures, [], [budget("Sales", "02", amount)])
  if has_sales_closed { books.changes.push(close("01-02", "Sales")) }
  books.staff = moves_of(costs.map(((name, _)) => (name, "01-01", some(name))))
  for at, (name, cost) in costs {
    books.charges.push(charge("c{at}", "02-10", "Sales", cost, Name(name)))
  }

  output_of(books).filter(line => line.starts_with("budget"))
}

test "an ownerless refund offsets an ownerless charge that's traced elsewhere" {
  expect february_budget(100, [("Legal", 100), ("Print", 50), ("Audit", -50)])
    == ["budget 2026-02 in 2026-05: Sales -100.00, Legal 100.00"]
}

test "the net ownerless cost is divided among the positive totals" {
  expect february_budget(60, [("Legal", 100), ("Audit", 10), ("Print", 30), ("Ops", -20)]) == [
    "budget 2026-02 in 2026-05: Sales -50.00, Legal 50.00",
    "budget 2026-02 has no owner: 2.50 Audit ended",
    "budget 2026-02 has no owner: 7.50 Print ended",
  ]
  expect february_budget(1, [("Print", 1), ("Audit", 1), ("Ops", -1.99)]) == [
    "budget 2026-02 has no owner: 0.01 Audit ended",
    "budget 2026-02 has no owner: 0.99 Sales ended",
  ]
}

test "the net ownerless cost is never below zero" {
  expect february_budget(80, [("Legal", 100), ("Print", 10), ("Audit", -40)])
    == ["budget 2026-02 in 2026-05: Sales -80.00, Legal 80.00"]
}

test "if the billed department existed, those costs are its own" {
  expect february_budget(
    100,
    [("Legal", 100), ("Print", 50), ("Audit", -50)],
    has_sales_closed: false,
  ) == ["budget 2026-02 in 2026-05: Sales -100.00, Legal 100.00"]
  costs: List<(Str, Money)> = [("Legal", 100), ("Audit", 10), ("Print", 30), ("Ops", -20)]
  expect february_budget(60, costs, has_sales_closed: false)
    == ["budget 2026-02 in 2026-05: Sales -50.00, Legal 50.00"]
  expect february_budget(
    80,
    [("Legal", 100), ("Print", 10), ("Audit", -40)],
    has_sales_closed: false,
  ) == ["budget 2026-02 in 2026-05: Sales -80.00, Legal 80.00"]
}
