// Odd cents that aren't worth an entry each are made up by one adjustment for their month.
part of mailroom

const cent: Money = 0.01

// Says whether a posted charge is so close to its shares that it gets no new entry. `lines` are
// those that the entry would have.
fn is_close_enough(chart: Chart, charge: Charge, allocation: Allocation, lines: [Line]) -> Bool {
  allocation.basis == :shares
    and not owners.has_ownerless(allocation.portions)
    and lines.all(
      line => line.amount == 0
        or (-cent <= line.amount <= cent and chart.exists(line.department, charge.date))
    )
}

// `odd_cents` has the lines of the entries that weren't made. They're all that keeps a month's
// charges from a first run's totals, apart from the `posted` adjustments.
fn adjustments_for(
  odd_cents: LinesByAccount,
  posted: LinesByAccount,
  first_open: YearMonth,
) -> List<Transfer> {
  accounts = odd_cents.keys() + posted.keys().filter(account => not odd_cents.has(account))
  var adjustments = List<Transfer>()
  for account in accounts.sorted_by(account => (account.1, account.0[..])) {
    (billed, month) = account
    lines = journal.difference(billed, odd_cents.get(account) else [], posted.get(account) else [])
      else fail BadPosting { posting: :adjustment(month, billed), flaw: :too_large }
    if transfer_for(month, lines, first_open) is some(adjustment) { adjustments.push(adjustment) }
  }

  adjustments
}
