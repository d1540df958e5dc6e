// Makes the records of the output, for the passes over charges, budgets and adjustments.
part of mailroom

fn entry_for(
  charge: Charge,
  basis: Basis,
  take lines: List<Line>,
  first_open: YearMonth,
) -> Entry? {
  claim if result is some(entry) { entry.charge == charge.id and entry.date == charge.date }

  if lines.is_empty() { return none }
  posted_in = journal.posting_month(charge.date.year_month(), first_open)
  Entry { charge: charge.id, date: charge.date, posted_in, basis, lines }
}

// This makes adjustments as well as budget transfers.
fn transfer_for(month: YearMonth, take lines: List<Line>, first_open: YearMonth) -> Transfer? {
  claim if result is some(transfer) { transfer.month == month }

  if lines.is_empty() { return none }
  Transfer { month, posted_in: journal.posting_month(month, first_open), lines }
}

fn unowned_charges(charge: Charge, portions: Portions) -> List<UnownedCharge> {
  claim result.sum(part => part.amount) == owners.unowned_total(portions)
  claim every part in result { is_unowned_part(part, charge, portions) }
  claim every name: Text, reason: Absence {
    traced(result, name, reason) == owners.portion_of(portions, :nobody(name, reason))
  }

  owners.ownerless_parts(portions).map(part => UnownedCharge {
    charge: charge.id,
    date: charge.date,
    billed_to: charge.department,
    amount: part.amount,
    traced_to: part.traced_to,
    reason: part.reason,
  })
}

fn unowned_budgets(budget: Budget, portions: Portions) -> List<UnownedBudget> {
  claim result.sum(part => part.amount) == owners.unowned_total(portions)
  claim every part in result {
    part.month == budget.month
      and part.given_to == budget.department
      and part.amount != 0
      and portions.get(:nobody(part.traced_to, part.reason)) == part.amount
  }

  owners.ownerless_parts(portions).map(part => UnownedBudget {
    month: budget.month,
    given_to: budget.department,
    amount: part.amount,
    traced_to: part.traced_to,
    reason: part.reason,
  })
}
