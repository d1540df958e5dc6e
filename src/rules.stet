// The terms in which `correct` states its rules. They read the books as they were given.
part of mailroom

spec fn existed(books: Books, department: Text, day: Date) -> Bool {
  chart.existed(books.departments, books.changes, department, day)
}

spec fn existed_in(books: Books, department: Text, month: YearMonth) -> Bool {
  any day: Date {
    day.year_month() == month and existed(books, department, day)
  }
}

spec fn was_absent_in(books: Books, department: Text, month: YearMonth) -> Bool {
  any day: Date {
    day.year_month() == month and not existed(books, department, day)
  }
}

spec fn entry_lines(entries: [Entry], id: Text) -> [Line] {
  entries.filter(entry => entry.charge == id).flat_map(entry => entry.lines)
}

// Every line that has been posted for the charge.
spec fn posted_entries(runs: [Corrections], id: Text) -> [Line] {
  opaque

  runs.flat_map(run => entry_lines(run.entries, id))
}

spec fn is_out_of(transfer: Transfer, account: Account) -> Bool {
  transfer.month == account.1
    and transfer.lines.size > 0
    and transfer.lines[0].department == account.0
}

spec fn transfer_lines(transfers: [Transfer], account: Account) -> [Line] {
  transfers.filter(transfer => is_out_of(transfer, account)).flat_map(transfer => transfer.lines)
}

spec fn posted_transfers(runs: [Corrections], account: Account) -> [Line] {
  opaque

  runs.flat_map(run => transfer_lines(run.budget_transfers, account))
}

spec fn posted_adjustments(runs: [Corrections], account: Account) -> [Line] {
  opaque

  runs.flat_map(run => transfer_lines(run.adjustments, account))
}

// Says that the line takes back just what was posted to its department.
spec fn undoes(line: Line, posted: [Line]) -> Bool {
  line.amount != 0 and line.amount == -journal.net(posted, line.department)
}

// Apart from the first line, which is for the billed department, an entry names only departments
// that existed on the charge's date, or else takes back all that was posted to them.
spec fn entry_receivers_existed(books: Books, entry: Entry) -> Bool {
  every at in 1..entry.lines.size {
    existed(books, entry.lines[at].department, entry.date)
      or undoes(entry.lines[at], posted_entries(books.posted, entry.charge))
  }
}

// Likewise, a budget or an adjustment goes only to departments that existed during its month.
spec fn receivers_existed(books: Books, transfer: Transfer, posted: [Line]) -> Bool {
  every at in 1..transfer.lines.size {
    existed_in(books, transfer.lines[at].department, transfer.month)
      or undoes(transfer.lines[at], posted)
  }
}

spec fn transfer_account(transfer: Transfer) -> Account {
  (transfer.lines.first()?.department else "", transfer.month)
}

// A closed month is corrected in the first open one, and an open month in itself.
spec fn due_month(books: Books, month: YearMonth) -> YearMonth {
  claim result >= books.first_open_month

  if month < books.first_open_month { books.first_open_month } else { month }
}

spec fn is_sound_entry(books: Books, entry: Entry) -> Bool {
  entry.lines.sum(line => line.amount) == 0
    and entry.posted_in == due_month(books, entry.date.year_month())
    and entry_receivers_existed(books, entry)
}

spec fn is_sound_transfer(books: Books, transfer: Transfer) -> Bool {
  transfer.lines.sum(line => line.amount) == 0
    and transfer.posted_in == due_month(books, transfer.month)
    and receivers_existed(
      books,
      transfer,
      posted_transfers(books.posted, transfer_account(transfer)),
    )
}

spec fn is_sound_adjustment(books: Books, adjustment: Transfer) -> Bool {
  adjustment.lines.sum(line => line.amount) == 0
    and adjustment.posted_in == due_month(books, adjustment.month)
    and receivers_existed(
      books,
      adjustment,
      posted_adjustments(books.posted, transfer_account(adjustment)),
    )
}

// What was posted for one charge, and all that the corrections say about it.
spec data ChargeOutcome { posted: List<Line>, entries: List<Entry>, unowned: List<UnownedCharge> }

spec fn charge_outcome(books: Books, corrections: Corrections, id: Text) -> ChargeOutcome {
  ChargeOutcome {
    posted: posted_entries(books.posted, id),
    entries: corrections.entries.filter(entry => entry.charge == id),
    unowned: corrections.unowned_charges.filter(part => part.charge == id),
  }
}

spec fn ChargeOutcome.is_empty(self) -> Bool { @entries.size == 0 and @unowned.size == 0 }

// How much of the charge a department has, once the entries are posted and the listed parts are set
// aside. As an entry adds up to zero, these and the listed parts add up to the charge.
spec fn ChargeOutcome.left_with(self, charge: Charge, name: Text) -> Money {
  moved = journal.net(@posted, name) + @entries.sum(entry => journal.net(entry.lines, name))
  if name != charge.department { return moved }
  charge.amount + moved - @unowned.sum(part => part.amount)
}

// Says that there's at most one entry, and that the dates and the billed department are the
// charge's.
spec fn ChargeOutcome.is_for(self, books: Books, charge: Charge) -> Bool {
  @entries.size <= 1
    and @entries.all(
      entry => entry.date == charge.date
        and entry.posted_in == due_month(books, charge.date.year_month())
        and entry.lines.size >= 2
        and entry.lines[0].department == charge.department
    )
    and @unowned.all(part => part.date == charge.date and part.billed_to == charge.department)
}

// A posted charge that gets no new entry may be off by a cent, which an adjustment makes up.
spec fn ChargeOutcome.is_odd_cent(self, off: Money) -> Bool {
  @posted.size > 0 and @entries.size == 0 and -0.01 <= off <= 0.01
}

spec fn keeps_charge_rules(books: Books, charge: Charge, outcome: ChargeOutcome) -> Bool {
  is_settled(books, charge, outcome)
    and follows_mover(books, charge, outcome)
    and keeps_right_bill(books, charge, outcome)
    and lists_unknown_bill(books, charge, outcome)
}

// A charge gets at most one entry, and all of it ends up either with departments that existed or
// listed as having no owner.
spec fn is_settled(books: Books, charge: Charge, outcome: ChargeOutcome) -> Bool {
  opaque

  has_owners = every name: Text {
    part = outcome.left_with(charge, name)
    part == 0
      or (existed(books, name, charge.date)
        and (money.has_sign_of(part, charge.amount) or outcome.is_odd_cent(part)))
  }

  outcome.is_for(books, charge) and has_owners and every part in outcome.unowned {
    part.amount != 0
      and money.has_sign_of(part.amount, charge.amount)
      and not existed(books, part.traced_to, charge.date)
  }
}

// How much a department is off by, given the lines that were posted for the charge.
spec fn off_by(charge: Charge, portions: Portions, posted: [Line], name: Text) -> Money {
  kept = if name == charge.department { owners.unowned_total(portions) - charge.amount } else { 0 }
  owners.portion_of(portions, :department(name)) + kept - journal.net(posted, name)
}

// Says that nothing is off, or that the charge meets the one-cent rule.
spec fn needs_no_entry(
  books: Books,
  charge: Charge,
  allocation: Allocation,
  posted: [Line],
) -> Bool {
  portions = allocation.portions
  is_exact = every name: Text { off_by(charge, portions, posted, name) == 0 }
  is_close = every name: Text {
    off = off_by(charge, portions, posted, name)
    off == 0 or (-0.01 <= off <= 0.01 and existed(books, name, charge.date))
  }

  is_exact
    or (is_close
      and posted.size > 0
      and allocation.basis == :shares
      and not owners.has_ownerless(portions))
}

// Says that the charge gets an entry just if it needs one, and that this makes up the whole
// difference. `allocation` is what a first run decides.
spec fn corrects_difference(
  books: Books,
  charge: Charge,
  allocation: Allocation,
  outcome: ChargeOutcome,
) -> Bool {
  (outcome.entries.size == 0) == needs_no_entry(books, charge, allocation, outcome.posted)
    and every entry in outcome.entries {
      every name: Text {
        journal.net(entry.lines, name) == off_by(charge, allocation.portions, outcome.posted, name)
      }
    }
}

spec fn corrects_differences(books: Books, decision: Decision, run: Corrections) -> Bool {
  decision.charges.size == books.charges.size and every at, charge in books.charges {
    corrects_difference(books, charge, decision.charges[at], charge_outcome(books, run, charge.id))
  }
}

// A charge ends up whole with its known sender's department, or with no known sender, with its
// project's, whatever was posted. Both are followed through mergers, even from a department that
// had ended before they joined it.
spec fn follows_mover(books: Books, charge: Charge, outcome: ChargeOutcome) -> Bool {
  opaque

  follows_sender = every name: Text {
    if was_in(books, books.staff, charge.sender, name, charge.date) {
      outcome.gives_whole(charge, name, :sender)
    }
  }

  follows_project = every name: Text {
    if was_in(books, books.projects, charge.project, name, charge.date) {
      outcome.gives_whole(charge, name, :project)
    }
  }

  follows_sender
    and (follows_project or not moves.is_unknown(books.staff, charge.sender, charge.date))
}

spec fn was_in(books: Books, all_moves: Moves, mover: Name?, department: Text, day: Date) -> Bool {
  moves.moved_to(books.changes, all_moves, mover, department, day)
    and existed(books, department, day)
}

spec fn ChargeOutcome.gives_whole(self, charge: Charge, department: Text, basis: Basis) -> Bool {
  has_all = every name: Text {
    @left_with(charge, name) == if name == department { charge.amount } else { 0 }
  }

  has_all
    and @unowned.size == 0
    and @entries.all(entry => entry.basis == basis)
    and (@posted.size > 0 or @moves_at_once(charge, department))
}

spec fn ChargeOutcome.moves_at_once(self, charge: Charge, department: Text) -> Bool {
  if department == charge.department or charge.amount == 0 { return @is_empty() }
  [entry] = @entries else return false
  entry.lines.size == 2
    and entry.lines[0].department == charge.department
    and entry.lines[1] == Line { department, amount: charge.amount }
}

spec fn can_be_placed(books: Books, all_moves: Moves, mover: Name?, day: Date) -> Bool {
  any name: Text { was_in(books, all_moves, mover, name, day) }
}

spec fn is_right_bill(books: Books, charge: Charge) -> Bool {
  existed(books, charge.department, charge.date)
    and not chart.has_split(books.changes, charge.department, charge.date)
    and not can_be_placed(books, books.staff, charge.sender, charge.date)
    and not can_be_placed(books, books.projects, charge.project, charge.date)
}

// With no sender or project that can be placed, a charge stays with the department that was billed,
// if that existed on its date and had spun nothing off.
spec fn keeps_right_bill(books: Books, charge: Charge, outcome: ChargeOutcome) -> Bool {
  opaque

  if is_right_bill(books, charge) {
    outcome.unowned.size == 0
      and (outcome.posted.size > 0 or outcome.entries.size == 0)
      and every name: Text {
        off = outcome.left_with(charge, name)
          - if name == charge.department { charge.amount } else { 0 }
        off == 0 or outcome.is_odd_cent(off)
      }
  }
}

// No department ends up with any of a charge that was billed to an unknown one, unless the charge
// has its own owner.
spec fn lists_unknown_bill(books: Books, charge: Charge, outcome: ChargeOutcome) -> Bool {
  opaque

  if not books.departments.has(charge.department) and charge.owner is none {
    outcome.unowned.sum(part => part.amount) == charge.amount and every name: Text {
      part = outcome.left_with(charge, name)
      part == 0 or (charge.amount == 0 and outcome.is_odd_cent(part))
    }
  }
}

// Says that `name` existed on `day`, and is the default owner or where its mergers had led by then.
spec fn takes_default(books: Books, name: Text, day: Date) -> Bool {
  books.default_owner is some(named)
    and chart.is_carried(books.changes, named, none, name, day)
    and existed(books, name, day)
}

// `without` is what would become of the charge with no default owner.
spec fn follows_default(
  books: Books,
  charge: Charge,
  without: ChargeOutcome,
  outcome: ChargeOutcome,
) -> Bool {
  opaque

  if charge.owner is not none { return outcome == without and outcome.unowned.size == 0 }
  has_taker = any name: Text { takes_default(books, name, charge.date) }
  if without.unowned.size == 0 or not has_taker { return outcome == without }

  taken = without.unowned.sum(part => part.amount)
  outcome.unowned.size == 0
    and outcome.entries.all(entry => entry.basis == :default_owner)
    and every name: Text {
      outcome.left_with(charge, name)
        == without.left_with(charge, name)
          + if takes_default(books, name, charge.date) { taken } else { 0 }
    }
}

// Nothing is posted or listed for a charge that wasn't given.
spec fn is_only_about_charges(corrections: Corrections, charges: [Charge]) -> Bool {
  corrections.entries.all(entry => charges.any(charge => charge.id == entry.charge))
    and corrections.unowned_charges.all(part => charges.any(charge => charge.id == part.charge))
}

// What was posted for one department's budget for one month, and all that the corrections say.
spec data BudgetOutcome {
  posted: List<Line>,
  transfers: List<Transfer>,
  unowned: List<UnownedBudget>,
}

spec fn budget_outcome(books: Books, corrections: Corrections, budget: Budget) -> BudgetOutcome {
  account = budget_account(budget)
  BudgetOutcome {
    posted: posted_transfers(books.posted, account),
    transfers: corrections.budget_transfers.filter(transfer => is_out_of(transfer, account)),
    unowned: corrections.unowned_budgets.filter(part => is_part_of(part, budget)),
  }
}

spec fn is_part_of(part: UnownedBudget, budget: Budget) -> Bool {
  part.month == budget.month and part.given_to == budget.department
}

spec fn BudgetOutcome.is_empty(self) -> Bool { @transfers.size == 0 and @unowned.size == 0 }

spec fn BudgetOutcome.left_with(self, budget: Budget, name: Text) -> Money {
  moved = journal.net(@posted, name) + @transfers.sum(transfer => journal.net(transfer.lines, name))
  if name != budget.department { return moved }
  budget.amount + moved - @unowned.sum(part => part.amount)
}

spec fn BudgetOutcome.is_for(self, books: Books, budget: Budget) -> Bool {
  month = due_month(books, budget.month)
  @transfers.size <= 1
    and @transfers.all(transfer => transfer.posted_in == month and transfer.lines.size >= 2)
}

// A budget gets at most one transfer, and all of it ends up either with departments that existed in
// its month or listed as having no owner.
spec fn is_placed(books: Books, budget: Budget, outcome: BudgetOutcome) -> Bool {
  opaque

  has_owners = every name: Text {
    part = outcome.left_with(budget, name)
    part == 0 or (part > 0 and existed_in(books, name, budget.month))
  }

  outcome.is_for(books, budget) and has_owners and every part in outcome.unowned {
    part.amount > 0 and was_absent_in(books, part.traced_to, budget.month)
  }
}

// Nothing is posted or listed for a budget that wasn't given.
spec fn is_only_about_budgets(corrections: Corrections, given: [Budget]) -> Bool {
  corrections.budget_transfers.all(
    transfer => given.any(budget => is_out_of(transfer, budget_account(budget)))
  ) and corrections.unowned_budgets.all(part => given.any(budget => is_part_of(part, budget)))
}

spec fn traced(parts: [UnownedCharge], name: Text, reason: Absence) -> Money {
  parts.filter(part => part.traced_to == name and part.reason == reason).sum(part => part.amount)
}

spec fn ChargeOutcome.portion_of(self, charge: Charge, owner: Owner) -> Money {
  match owner {
    :department(name) => @left_with(charge, name)
    :nobody(name, reason) => traced(@unowned, name, reason)
  }
}

spec fn is_billed_to(charge: Charge, account: Account) -> Bool {
  charge.department == account.0 and charge.date.year_month() == account.1
}

spec fn cost_in(charge: Charge, outcome: ChargeOutcome, account: Account, owner: Owner) -> Money {
  if is_billed_to(charge, account) { outcome.portion_of(charge, owner) } else { 0 }
}

spec fn cost_before_adjustments(
  books: Books,
  charges: [Charge],
  corrections: Corrections,
  account: Account,
  owner: Owner,
) -> Money {
  charges.sum(
    charge => cost_in(charge, charge_outcome(books, corrections, charge.id), account, owner)
  )
}

// How much the transfers out of the account add to a department.
spec fn net_transferred(transfers: [Transfer], account: Account, name: Text) -> Money {
  transfers
    .filter(transfer => is_out_of(transfer, account))
    .sum(transfer => journal.net(transfer.lines, name))
}

// How much `owner` has of the charges that were billed to the account, once everything is posted.
spec fn cost_of(books: Books, corrections: Corrections, account: Account, owner: Owner) -> Money {
  cost = cost_before_adjustments(books, books.charges, corrections, account, owner)
  :department(name) = owner else return cost
  cost
    + journal.net(posted_adjustments(books.posted, account), name)
    + net_transferred(corrections.adjustments, account, name)
}

spec fn are_totals(
  costs: Portions,
  books: Books,
  corrections: Corrections,
  account: Account,
) -> Bool {
  every owner: Owner {
    owners.portion_of(costs, owner) == cost_of(books, corrections, account, owner)
  }
}

spec fn BudgetOutcome.covers(self, budget: Budget, costs: Portions) -> Bool {
  budgets.needed(costs) > budget.amount or every name: Text {
    @left_with(budget, name) >= owners.portion_of(costs, :department(name))
  }
}

// If a budget was enough for the costs billed against it, with the ownerless ones netted, each
// department is left with enough of it for the costs that it's left with.
//
// The `any` only names the totals, since any two differ just in their order and their zeros.
spec fn keeps_cover(books: Books, corrections: Corrections, budget: Budget) -> Bool {
  opaque

  any costs: Portions {
    are_totals(costs, books, corrections, budget_account(budget))
      and budget_outcome(books, corrections, budget).covers(budget, costs)
  }
}
