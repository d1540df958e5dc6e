// Runs again on books that have been posted.
import ./budgets { Budget }
import ./journal { Line }
import ./mailroom { BadPosting, Books, Corrections, Entry, Posting, PostingFlaw, Transfer, correct }
import ./money { Money }
import ./samples { charge, close, day, departments, month, sales_split }

const most: Money = Money.units(Int.max_value())

// Ann's move hasn't arrived yet.
fn first_books() -> Books {
  Books {
    first_open_month: month("05"),
    departments: departments(),
    changes: [sales_split(), close("02-01", "Print")],
    charges: [
      charge("c1", "02-12", "Sales", 80, "ann"),
      charge("c2", "02-20", "Sales", 10),
      charge("c3", "03-03", "Print", 7.5),
    ],
    budgets: [
      Budget { department: "Sales", month: month("02"), amount: 100 },
      Budget { department: "Sales", month: month("03"), amount: 50 },
      Budget { department: "Print", month: month("03"), amount: 30 },
    ],
  }
}

fn lines_of(amounts: [(Str, Money)]) -> List<Line> {
  amounts.map(((department, amount)) => Line { department, amount })
}

fn entry(id: Str, date: Str, amounts: [(Str, Money)]) -> Entry {
  lines = lines_of(amounts)
  Entry { charge: id, date: day(date), posted_in: month("05"), basis: :shares, lines }
}

fn transfer(number: Str, amounts: [(Str, Money)]) -> Transfer {
  Transfer { month: month(number), posted_in: month("05"), lines: lines_of(amounts) }
}

// Returns why the first books are refused with `run` posted, or else "".
fn refusal(run: Corrections) -> Text {
  _ = correct(Books { ..first_books(), posted: [Corrections {}, run] }) catch e { return "{e}" }
  ""
}

fn entry_refusal(id: Str, date: Str, amounts: [(Str, Money)]) -> Text {
  refusal(Corrections { entries: [entry(id, date, amounts)] })
}

test "a posted entry has to balance, and to fit its charge" {
  expect entry_refusal("c2", "02-20", [("Sales", -1), ("Nowhere", 1)]) == ""
  expect entry_refusal("c2", "02-20", []) == "a posted entry for charge c2 has no lines"
  expect entry_refusal("c2", "02-20", [("Sales", -1), ("North", 1.01)])
    == "a posted entry for charge c2 doesn't add up to zero"
  expect entry_refusal("c2", "02-20", [("Sales", most), ("North", most), ("South", 0.02)])
    == "a posted entry for charge c2 doesn't add up to zero"
  expect entry_refusal("c9", "02-20", [("Sales", -1), ("North", 1)])
    == "a posted entry for charge c9 has no such charge in the books"
  expect entry_refusal("c2", "02-21", [("Sales", -1), ("North", 1)])
    == "a posted entry for charge c2 doesn't have that charge's date"
  expect entry_refusal("c2", "02-20", [("North", 1), ("Sales", -1)])
    == "a posted entry for charge c2 doesn't start with the department that was billed"
}

fn transfer_refusal(number: Str, amounts: [(Str, Money)]) -> Text {
  refusal(Corrections { budget_transfers: [transfer(number, amounts)] })
}

test "a posted transfer has to balance, and to have a budget" {
  expect transfer_refusal("03", [("Sales", -1), ("Nowhere", 1)]) == ""
  expect transfer_refusal("02", []) == "a posted transfer for 2026-02 has no lines"
  expect transfer_refusal("02", [("Sales", -1)])
    == "a posted transfer for Sales in 2026-02 doesn't add up to zero"
  expect transfer_refusal("02", [("Print", -1), ("Sales", 1)])
    == "a posted transfer for Print in 2026-02 has no such budget in the books"
}
