// The library's entry point. Pass `correct` the books, and post what it returns.
pub module

part rules

import json { Json }
import time { Date, YearMonth }
import ./budgets { Budget }
import ./chart { Absence, Change, Chart, Department, Name }
import ./journal { Line }
import ./money { Money }
import ./moves { Moves }
import ./owners { Allocation, Basis, Charge, Organization, Portions }

// `changes` are those that the charges and budgets don't reflect yet.
pub data Books is Json {
  first_open_month: YearMonth,
  departments: Map<Name, Department>,
  changes: List<Change> = [],
  staff: Moves = Map(),
  projects: Moves = Map(),
  charges: List<Charge> = [],
  budgets: List<Budget> = [],
}

// Corrects one charge. `date` is the charge's, and the first line is for the billed department.
pub data Entry is Json {
  charge: Text,
  date: Date,
  posted_in: YearMonth,
  basis: Basis,
  lines: List<Line>,
}

// All or part of a charge, which stays with `billed_to` until somebody decides whose it is.
pub data UnownedCharge is Json {
  charge: Text,
  date: Date,
  billed_to: Text,
  amount: Money,
  traced_to: Text,
  reason: Absence,
}

// Moves one month's budget. The first line is for the department that was given it.
pub data Transfer is Json { month: YearMonth, posted_in: YearMonth, lines: List<Line> }

// All or part of a budget, which stays with `given_to`.
pub data UnownedBudget is Json {
  month: YearMonth,
  given_to: Text,
  amount: Money,
  traced_to: Text,
  reason: Absence,
}

// Each list is in the order of the books' charges or budgets.
pub data Corrections is Json {
  entries: List<Entry> = [],
  unowned_charges: List<UnownedCharge> = [],
  budget_transfers: List<Transfer> = [],
  unowned_budgets: List<UnownedBudget> = [],
}

pub type BadBooks = repeated_charge(Text) | repeated_budget(Text, YearMonth) | charges_too_large

pub BadBooks is Shown {
  fn text(self) -> Text {
    match self {
      :repeated_charge(id) => "charge {id} is listed twice"
      :repeated_budget(department, month) => "{department} has two budgets for {month}"
      :charges_too_large => "the charges add up to more than {Money.units(Int.max_value())}"
    }
  }
}

// Fails with a BadChange, a BadMove or BadBooks if the books contradict themselves.
pub fn correct(books: Books) -> Corrections fails BadBooks | chart.BadChange | moves.BadMove {
  claim if succeeds {
    every entry in result.entries {
      entry.lines.sum(line => line.amount) == 0 and entry.posted_in >= books.first_open_month
    }
  }

  claim if succeeds {
    every transfer in result.budget_transfers {
      transfer.lines.sum(line => line.amount) == 0 and transfer.posted_in >= books.first_open_month
    }
  }

  // Apart from the first line, which takes the charge off the billed department, an entry names
  // only departments that existed on the charge's date.
  claim if succeeds {
    every entry in result.entries {
      every at in 1..entry.lines.size { existed(books, entry.lines[at].department, entry.date) }
    }
  }

  // Likewise, a budget goes only to departments that existed during its month.
  claim if succeeds {
    every transfer in result.budget_transfers { receivers_existed(books, transfer) }
  }

  // A charge that was billed away from its known sender is moved to them whole.
  claim if succeeds {
    every charge in books.charges { follows_sender(books, charge, result.entries) }
  }

  // Each charge is corrected at most once, and all of it ends up either with departments that
  // existed or listed as having no owner.
  claim if succeeds {
    every charge in books.charges { is_settled(books, charge, charge_outcome(result, charge.id)) }
  }

  // Nothing is posted or listed for a charge that wasn't given.
  claim if succeeds { is_only_about_charges(result, books.charges) }

  // The same two rules hold of the budgets.
  claim if succeeds {
    every budget in books.budgets {
      is_placed(books, budget, budget_outcome(result, budget.department, budget.month))
    }
  }

  claim if succeeds { is_only_about_budgets(result, books.budgets) }

  organization = organization_of(books)
  validate_charges(books.charges)

  var corrections = Corrections {}, costs = empty_costs(books.budgets)
  for done, charge in books.charges {
    invariant every earlier in books.charges[..done] {
      follows_sender(books, earlier, corrections.entries)
    }

    invariant every earlier in books.charges[..done] {
      is_settled(books, earlier, charge_outcome(corrections, earlier.id))
    }

    invariant is_only_about_charges(corrections, books.charges[..done])
    invariant every key, spent in costs { fits_month(books, spent, key.1) }

    allocation = owners.allocate(organization, charge)
    prove charge_outcome(corrections, charge.id).is_empty()
    corrections.add_charge(charge, allocation, books.first_open_month)
    prove is_settled(books, charge, charge_outcome(corrections, charge.id))
    if edit costs.get((charge.department, charge.date.year_month())) is some(spent) {
      owners.add(edit spent, allocation.portions)
    }
  }

  for done, budget in books.budgets {
    invariant every earlier in books.budgets[..done] {
      is_placed(books, earlier, budget_outcome(corrections, earlier.department, earlier.month))
    }

    invariant is_only_about_budgets(corrections, books.budgets[..done])
    invariant every transfer in corrections.budget_transfers { receivers_existed(books, transfer) }

    spent = costs[(budget.department, budget.month)]
    portions = budgets.allocate(organization.chart, budget, spent)
    prove budget_outcome(corrections, budget.department, budget.month).is_empty()
    corrections.add_budget(budget, portions, books.first_open_month)
    prove is_placed(books, budget, budget_outcome(corrections, budget.department, budget.month))
  }

  corrections
}

fn organization_of(books: Books) -> Organization {
  chart = Chart.new(books.departments, books.changes)
  moves.validate(chart, books.staff)
  moves.validate(chart, books.projects)
  Organization { chart, staff: books.staff, projects: books.projects }
}

// A repeated charge would be corrected twice. The test of size means that no later sum overflows.
fn validate_charges(charges: [Charge]) {
  claim if succeeds {
    every j in 0..charges.size {
      every i in 0..j { charges[i].id != charges[j].id }
    }
  }

  var ids = Set<Text>(), size: i128 = 0
  for charge in charges {
    if ids.has(charge.id) { fail BadBooks.repeated_charge(charge.id) }
    ids.add(charge.id)
    size += i128(charge.amount.units).abs()
    if size > Int.max_value() { fail BadBooks.charges_too_large }
  }
}

// Makes a place, by department and month, to add up who owns the charges against each budget.
fn empty_costs(all_budgets: [Budget]) -> Map<(Text, YearMonth), Portions> {
  claim if succeeds {
    every _, spent in result { spent.is_empty() }
  }

  claim if succeeds {
    every j in 0..all_budgets.size {
      every i in 0..j {
        all_budgets[i].department != all_budgets[j].department
          or all_budgets[i].month != all_budgets[j].month
      }
    }
  }

  var costs = Map<(Text, YearMonth), Portions>()
  for budget in all_budgets {
    key = (Text(budget.department), budget.month)
    if costs.has(key) {
      fail BadBooks.repeated_budget(budget.department, budget.month)
    }

    costs[key] = Map()
  }

  costs
}

fn Corrections.add_charge(
  edit self,
  charge: Charge,
  allocation: Allocation,
  first_open: YearMonth,
) {
  claim if charge_outcome(old self, charge.id).is_empty()
      and allocation.portions.values().sum() == charge.amount {
    charge_outcome(self, charge.id).carries_out(charge, allocation.portions, first_open)
  }

  claim every id: Text {
    id == charge.id or charge_outcome(self, id) == charge_outcome(old self, id)
  }

  spec was_empty = charge_outcome(self, charge.id).is_empty()
  correction = entry_for(charge, allocation, first_open)
  if correction is some(entry) { @entries.push(entry) }
  unowned = unowned_charges(charge, allocation.portions)
  spec listed = unowned
  @unowned_charges.append(unowned)

  spec outcome = charge_outcome(self, charge.id)
  prove if was_empty { outcome.unowned == listed }
  prove if was_empty and correction is some(entry) { outcome.entries == [entry] }
  prove if was_empty and correction is none { outcome.entries.size == 0 }
  prove if was_empty { outcome.is_for(charge, first_open) }
  prove every name: Text {
    if was_empty and allocation.portions.values().sum() == charge.amount {
      outcome.left_with(charge, name) == owners.portion_of(allocation.portions, :department(name))
    }
  }
}

fn entry_for(charge: Charge, allocation: Allocation, first_open: YearMonth) -> Entry? {
  claim if result is some(entry) { entry.charge == charge.id and entry.date == charge.date }

  lines = journal.lines_for(charge.department, allocation.portions)
  if lines.is_empty() { return none }
  posted_in = journal.posting_month(charge.date.year_month(), first_open)
  Entry { charge: charge.id, date: charge.date, posted_in, basis: allocation.basis, lines }
}

fn unowned_charges(charge: Charge, portions: Portions) -> List<UnownedCharge> {
  claim result.sum(part => part.amount) == owners.unowned_total(portions)
  claim every part in result {
    part.charge == charge.id
      and part.date == charge.date
      and part.billed_to == charge.department
      and part.amount != 0
      and portions.get(:nobody(part.traced_to, part.reason)) == part.amount
  }

  portions.filter_map((owner, amount) => match owner {
    :nobody(traced_to, reason) if amount != 0 => UnownedCharge {
      charge: charge.id,
      date: charge.date,
      billed_to: charge.department,
      amount,
      traced_to,
      reason,
    }
    else => none
  })
}

fn Corrections.add_budget(edit self, budget: Budget, portions: Portions, first_open: YearMonth) {
  claim if budget_outcome(old self, budget.department, budget.month).is_empty()
      and portions.values().sum() == budget.amount {
    budget_outcome(self, budget.department, budget.month).carries_out(budget, portions, first_open)
  }

  claim every name: Text, month: YearMonth {
    (name == budget.department and month == budget.month)
      or budget_outcome(self, name, month) == budget_outcome(old self, name, month)
  }

  spec was_empty = budget_outcome(self, budget.department, budget.month).is_empty()
  correction = transfer_for(budget, portions, first_open)
  if correction is some(transfer) { @budget_transfers.push(transfer) }
  unowned = unowned_budgets(budget, portions)
  spec listed = unowned
  @unowned_budgets.append(unowned)

  spec outcome = budget_outcome(self, budget.department, budget.month)
  prove if was_empty { outcome.unowned == listed }
  prove if was_empty and correction is some(transfer) { outcome.transfers == [transfer] }
  prove if was_empty and correction is none { outcome.transfers.size == 0 }
  prove if was_empty { outcome.is_for(budget, first_open) }
  prove every name: Text {
    if was_empty and portions.values().sum() == budget.amount {
      outcome.left_with(budget, name) == owners.portion_of(portions, :department(name))
    }
  }
}

fn transfer_for(budget: Budget, portions: Portions, first_open: YearMonth) -> Transfer? {
  claim if result is some(transfer) { transfer.month == budget.month }

  lines = journal.lines_for(budget.department, portions)
  if lines.is_empty() { return none }
  Transfer {
    month: budget.month,
    posted_in: journal.posting_month(budget.month, first_open),
    lines,
  }
}

fn unowned_budgets(budget: Budget, portions: Portions) -> List<UnownedBudget> {
  claim result.sum(part => part.amount) == owners.unowned_total(portions)
  claim every part in result {
    part.month == budget.month
      and part.given_to == budget.department
      and part.amount != 0
      and portions.get(:nobody(part.traced_to, part.reason)) == part.amount
  }

  portions.filter_map((owner, amount) => match owner {
    :nobody(traced_to, reason) if amount != 0 => UnownedBudget {
      month: budget.month,
      given_to: budget.department,
      amount,
      traced_to,
      reason,
    }
    else => none
  })
}
