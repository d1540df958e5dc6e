// Short ways to write the examples' input, and to read their output. Every date is in 2026, as in
// "01-31".
import time { Date, YearMonth }
import ./budgets { Allowance, Budget }
import ./chart { Change, Chart, Close, Department, Merge, Name, Percent, Split }
import ./journal { Line }
import ./mailroom { Books, Entry, Transfer, correct }
import ./money { Money }
import ./moves { Move, Moves }
import ./owners { Charge, Portions }

pub fn day(month_and_day: Str) -> Date {
  Date.read("2026-{month_and_day}") else panic("a test's dates are valid")
}

pub fn month(number: Str) -> YearMonth { day("{number}-01").year_month() }

pub fn split(on: Str, from: Str, into: [(Str, Percent)]) -> Change {
  var shares = Map<Name, Percent>()
  for (name, percent) in into { shares[name] = percent }
  :split(Split { on: day(on), from, into: shares })
}

pub fn merge(on: Str, from: [Str], into: Str) -> Change {
  :merge(Merge { on: day(on), from: from.map(name => Name(name)), into })
}

pub fn close(on: Str, department: Str) -> Change { :close(Close { on: day(on), department }) }

// The company of all the examples. North and South open on February 1, and Digital on April 1. The
// others have always existed.
pub fn departments() -> Map<Name, Department> {
  names = ["Sales", "Legal", "Audit", "Print", "Finance", "Ops", "West"]
  var listed = Map.of(names, name => (Name(name), Department {}))
  for name in ["North", "South"] { listed[name] = Department { opened: day("02-01") } }
  listed["Digital"] = Department { opened: day("04-01") }
  listed
}

pub fn chart_of(changes: [Change]) -> Chart { Chart.new(departments(), changes) }

pub fn halves(on: Str, from: Str, first: Str, second: Str) -> Change {
  split(on, from, [(first, 50), (second, 50)])
}

pub fn sales_split() -> Change { split("02-01", "Sales", [("North", 60), ("South", 40)]) }

// Each row says who moves, on which day, and where to.
pub fn moves_of(rows: [(Str, Str, Str?)]) -> Moves {
  var all_moves = Map<Name, List<Move>>()
  for (mover, on, to) in rows {
    all_moves.get_or_insert(mover, []).push(Move { on: day(on), to: to.map(name => Name(name)) })
  }

  all_moves
}

pub fn charge(
  id: Str,
  date: Str,
  department: Str,
  amount: Money,
  sender: Name? = none,
  project: Name? = none,
  owner: Name? = none,
) -> Charge {
  Charge { id, date: day(date), department, amount, sender, project, owner }
}

pub fn budget(department: Str, number: Str, amount: Allowance) -> Budget {
  Budget { department, month: month(number), amount }
}

// May is the first open month, and Ann is in Legal.
pub fn books_of(changes: List<Change>, charges: List<Charge>, budgets: List<Budget> = []) -> Books {
  staff = moves_of([("ann", "01-01", "Legal")])
  Books {
    first_open_month: month("05"),
    departments: departments(),
    changes,
    staff,
    charges,
    budgets,
  }
}

// Posts what a run on the books returns, and closes May.
pub fn after_posting(take books: Books) -> Books {
  books.posted.push(correct(books))
  books.first_open_month = month("06")
  books
}

fn lines_of(amounts: [(Str, Money)]) -> List<Line> {
  amounts.map(((department, amount)) => Line { department, amount })
}

pub fn entry(id: Str, date: Str, amounts: [(Str, Money)]) -> Entry {
  lines = lines_of(amounts)
  Entry { charge: id, date: day(date), posted_in: month("05"), basis: :shares, lines }
}

pub fn transfer(number: Str, amounts: [(Str, Money)]) -> Transfer {
  Transfer { month: month(number), posted_in: month("05"), lines: lines_of(amounts) }
}

fn shown(lines: [Line]) -> Text {
  lines.map(line => "{line.department} {line.amount}").join(", ")
}

pub fn shown_portions(portions: Portions) -> Text {
  parts = portions.map((owner, amount) => match owner {
    :department(name) => "{name} {amount}"
    :nobody(name, absence) => "nobody {amount} ({name} {absence.name})"
  })

  parts.sorted().join(", ")
}

fn shown_transfer(transfer: Transfer) -> Text {
  "{transfer.month} in {transfer.posted_in}: {shown(transfer.lines)}"
}

// Returns all that a run posts and lists.
pub fn output_of(books: Books) -> List<Text> {
  run = correct(books)
  run.entries.map(
    entry => "{entry.charge} by {entry.basis.name} in {entry.posted_in}: {shown(entry.lines)}"
  )
    + run.unowned_charges.map(
      part => "{part.charge} has no owner: {part.amount} {part.traced_to} {part.reason.name}"
    )
    + run.budget_transfers.map(transfer => "budget {shown_transfer(transfer)}")
    + run.unowned_budgets.map(
      part => "budget {part.month} has no owner: {part.amount} {part.traced_to} {part.reason.name}"
    )
    + run.adjustments.map(adjustment => "adjust {shown_transfer(adjustment)}")
}

// Returns why the books are refused, or else "".
pub fn refusal(books: Books) -> Text {
  _ = correct(books) catch e { return "{e}" }
  ""
}
