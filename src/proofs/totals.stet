// Shows that the entries and the adjustments add up to the totals that were decided.
part of mailroom

spec fn net_for(lines: [Line], owner: Owner) -> Money {
  if owner is :department(name) { journal.net(lines, name) } else { 0 }
}

// Says that the outcome gives each owner just its portion, but for the lines that were `left` out.
spec fn ChargeOutcome.has_portions(self, charge: Charge, portions: Portions, left: [Line]) -> Bool {
  every owner: Owner {
    @portion_of(charge, owner) + net_for(left, owner) == owners.portion_of(portions, owner)
  }
}

spec fn is_within_a_cent(chart: Chart, day: Date, lines: [Line]) -> Bool {
  every name: Text {
    off = journal.net(lines, name)
    off == 0 or (-0.01 <= off <= 0.01 and chart.exists(name, day))
  }
}

// Says that the entries for the first `count` charges fall short of the decision by `odd_cents`.
spec fn falls_short_by(
  books: Books,
  decision: Decision,
  count: Int,
  corrections: Corrections,
  odd_cents: LinesByAccount,
) -> Bool {
  opaque

  0 <= count <= books.charges.size and every account: Account, owner: Owner {
    cost_before_adjustments(books, books.charges[..count], corrections, account, owner)
        + net_for(lines_of(odd_cents, account), owner)
      == allotted(books.charges, decision.charges, count, account, owner)
  }
}

spec fn has_totals(books: Books, decision: Decision, corrections: Corrections) -> Bool {
  opaque

  every account: Account, owner: Owner {
    cost_of(books, corrections, account, owner)
      == allotted(books.charges, decision.charges, books.charges.size, account, owner)
  }
}

// Says that the lines balance, and only change what departments have that existed that month.
spec fn are_odd_cents(books: Books, lines: [Line], month: YearMonth) -> Bool {
  lines.sum(line => line.amount) == 0 and every name: Text {
    journal.net(lines, name) == 0 or existed_in(books, name, month)
  }
}

// Says that `left` was added to the lines of the charge's own account, and to no other's.
spec fn has_appended(
  were: LinesByAccount,
  lines: LinesByAccount,
  charge: Charge,
  left: [Line],
) -> Bool {
  every account: Account {
    lines_of(lines, account)
      == if is_billed_to(charge, account) {
        lines_of(were, account) + left
      } else {
        lines_of(were, account)
      }
  }
}

spec fn makes_up(books: Books, adjustments: [Transfer], odd_cents: LinesByAccount) -> Bool {
  every account: Account, name: Text {
    journal.net(posted_adjustments(books.posted, account), name)
        + net_transferred(adjustments, account, name)
      == journal.net(lines_of(odd_cents, account), name)
  }
}

// Says that the adjustment changes one of its account's totals.
spec fn is_needed(adjustment: Transfer, adjustments: [Transfer]) -> Bool {
  adjustment.lines.size >= 2
    and net_transferred(adjustments, transfer_account(adjustment), adjustment.lines[1].department)
      != 0
}

proof fn cost_is_same(
  books: Books,
  charges: [Charge],
  a: Corrections,
  b: Corrections,
  account: Account,
  owner: Owner,
) {
  require every charge in charges {
    charge_outcome(books, a, charge.id) == charge_outcome(books, b, charge.id)
  }

  claim cost_before_adjustments(books, charges, a, account, owner)
    == cost_before_adjustments(books, charges, b, account, owner)
}

proof fn totals_grow(
  books: Books,
  decision: Decision,
  done: Int,
  was: Corrections,
  now: Corrections,
  were: LinesByAccount,
  odd_cents: LinesByAccount,
  left: [Line],
) {
  require 0 <= done < books.charges.size and decision.charges.size == books.charges.size
  require falls_short_by(books, decision, done, was, were)
  require has_appended(were, odd_cents, books.charges[done], left)
  require every charge in books.charges[..done] {
    charge_outcome(books, was, charge.id) == charge_outcome(books, now, charge.id)
  }

  require charge_outcome(books, now, books.charges[done].id)
    .has_portions(books.charges[done], decision.charges[done].portions, left)
  claim falls_short_by(books, decision, done + 1, now, odd_cents)

  charges = books.charges
  prove every account: Account, owner: Owner {
    cost_before_adjustments(books, charges[..done + 1], now, account, owner)
      == cost_before_adjustments(books, charges[..done], was, account, owner)
        + cost_in(charges[done], charge_outcome(books, now, charges[done].id), account, owner)
  } by {
    cost_is_same(books, charges[..done], was, now, account, owner)
  }

  prove every account: Account, owner: Owner {
    net_for(lines_of(odd_cents, account), owner)
      == net_for(lines_of(were, account), owner)
        + if is_billed_to(charges[done], account) { net_for(left, owner) } else { 0 }
  }
}
