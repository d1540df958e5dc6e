// A charge's own `owner` takes the parts of it that would have none.
import ./chart { Name }
import ./mailroom { BadBooks, correct }
import ./samples { books_of, budget, charge, close, halves, output_of, split }

test "an owner takes only what would be listed, and the budget for that cost" {
  changes = [
    split("01-01", "Sales", [("Sales", 70), ("Audit", 30)]),
    close("02-01", "Audit"),
    close("01-01", "Print"),
  ]
  charges = [
    charge("a", "02-03", "Print", 20, owner: "North"),
    charge("b", "02-04", "Print", 5),
    charge("c", "02-05", "Print", 8, "ann", owner: "North"),
    charge("d", "02-06", "Sales", 10, owner: "North"),
    charge("e", "02-07", "Sales", 10, owner: "Sales"),
    charge("f", "01-07", "Sales", 10, owner: "Legal"),
  ]
  expect output_of(books_of(changes, charges, [budget("Print", "02", 100)])) == [
    "a by owner in 2026-05: Print -20.00, North 20.00",
    "c by sender in 2026-05: Print -8.00, Legal 8.00",
    "d by owner in 2026-05: Sales -3.00, North 3.00",
    "f by shares in 2026-05: Sales -3.00, Audit 3.00",
    "b has no owner: 5.00 Print ended",
    "budget 2026-02 in 2026-05: Print -28.00, Legal 8.00, North 20.00",
    "budget 2026-02 has no owner: 72.00 Print ended",
  ]
}

test "a charge with an owner counts in the tally, and may leave the owner nothing" {
  changes = [halves("02-01", "Sales", "North", "South"), close("02-02", "South")]
  charges = ["1", "2"].map(id => charge(id, "02-10", "Sales", 0.01, owner: "Legal"))
  expect output_of(books_of(changes, charges)) == [
    "1 by shares in 2026-05: Sales -0.01, North 0.01",
    "2 by owner in 2026-05: Sales -0.01, Legal 0.01",
  ]
}

test "an owner has to exist on the charge's date, even if it isn't needed" {
  owner: Name = each("Print", "North", "Nowhere")
  late = charge("late7", "01-31", "Sales", 3, "ann", owner: owner)
  expect correct(books_of([close("01-31", "Print")], [late])) fails BadBooks.absent_owner(
    "late7",
    _,
    _,
  )
}
