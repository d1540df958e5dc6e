// The library's entry point. Pass `correct` the books, and post what it returns.
pub module

import json { Json }
import time { Date, YearMonth }
import ./chart { Absence, Change, Chart, Department, Name }
import ./journal { Line }
import ./money { Money }
import ./moves { Moves }
import ./owners { Allocation, Basis, Charge, Organization }

// `changes` are those that the charges don't reflect yet.
pub data Books is Json {
  first_open_month: YearMonth,
  departments: Map<Name, Department>,
  changes: List<Change> = [],
  staff: Moves = Map(),
  projects: Moves = Map(),
  charges: List<Charge> = [],
}

// Corrects one charge. `date` is the charge's, and the first line is for the billed department.
pub data Entry is Json {
  charge: Text,
  date: Date,
  posted_in: YearMonth,
  basis: Basis,
  lines: List<Line>,
}

// All or part of a charge, which stays with `billed_to` until somebody decides whose it is.
pub data UnownedCharge is Json {
  charge: Text,
  date: Date,
  billed_to: Text,
  amount: Money,
  traced_to: Text,
  reason: Absence,
}

pub data Corrections is Json { entries: List<Entry>, unowned_charges: List<UnownedCharge> }

pub type BadBooks = repeated_charge(Text) | charges_too_large

pub BadBooks is Shown {
  fn text(self) -> Text {
    match self {
      :repeated_charge(id) => "charge {id} is listed twice"
      :charges_too_large => "the charges add up to more than {Money.units(Int.max_value())}"
    }
  }
}

// Fails with a BadChange, a BadMove or BadBooks if the books contradict themselves.
pub fn correct(books: Books) -> Corrections fails BadBooks | chart.BadChange | moves.BadMove {
  claim if succeeds {
    every entry in result.entries {
      entry.lines.sum(line => line.amount) == 0 and entry.posted_in >= books.first_open_month
    }
  }

  organization = organization_of(books)
  validate_charges(books.charges)

  var corrections = Corrections { entries: [], unowned_charges: [] }
  for charge in books.charges {
    allocation = owners.allocate(organization, charge)
    if entry_for(charge, allocation, books.first_open_month) is some(entry) {
      corrections.entries.push(entry)
    }

    corrections.unowned_charges.append(unowned_parts(charge, allocation))
  }

  corrections
}

fn organization_of(books: Books) -> Organization {
  chart = Chart.new(books.departments, books.changes)
  moves.validate(chart, books.staff)
  moves.validate(chart, books.projects)
  Organization { chart, staff: books.staff, projects: books.projects }
}

// A repeated charge would be corrected twice. The test of size means that no later sum overflows.
fn validate_charges(charges: [Charge]) {
  var ids = Set<Text>(), size: i128 = 0
  for charge in charges {
    if ids.has(charge.id) { fail BadBooks.repeated_charge(charge.id) }
    ids.add(charge.id)
    size += i128(charge.amount.units).abs()
    if size > Int.max_value() { fail BadBooks.charges_too_large }
  }
}

fn entry_for(charge: Charge, allocation: Allocation, first_open: YearMonth) -> Entry? {
  lines = journal.lines_for(charge.department, allocation.portions)
  if lines.is_empty() { return none }
  posted_in = journal.posting_month(charge.date.year_month(), first_open)
  Entry { charge: charge.id, date: charge.date, posted_in, basis: allocation.basis, lines }
}

fn unowned_parts(charge: Charge, allocation: Allocation) -> List<UnownedCharge> {
  allocation.portions.filter_map((owner, amount) => match owner {
    :nobody(traced_to, reason) if amount != 0 => UnownedCharge {
      charge: charge.id,
      date: charge.date,
      billed_to: charge.department,
      amount,
      traced_to,
      reason,
    }
    else => none
  })
}
