// Odd cents that aren't worth an entry each are made up by one adjustment for their month.
part of mailroom

const cent: Money = 0.01

// Says whether a posted charge is so close to its shares that it gets no new entry. `lines` are
// those that the entry would have.
fn is_close_enough(chart: Chart, charge: Charge, allocation: Allocation, lines: [Line]) -> Bool {
  claim if journal.is_netted(lines) {
    result
      == (allocation.basis == :shares
        and not owners.has_ownerless(allocation.portions)
        and is_within_a_cent(chart, charge.date, lines))
  }

  allocation.basis == :shares
    and not owners.has_ownerless(allocation.portions)
    and lines.all(
      line => line.amount == 0
        or (-cent <= line.amount <= cent and chart.exists(line.department, charge.date))
    )
}

// `odd_cents` has the lines of the entries that weren't made. They're all that keeps a month's
// charges from a first run's totals, apart from the `posted` adjustments.
fn adjustments_for(books: Books, take odd_cents: LinesByAccount, posted: Posted) -> List<Transfer> {
  proved require posted.has_adjustments_of(books.posted)
  proved require every account: Account {
    are_odd_cents(books, lines_of(odd_cents, account), account.1)
  }

  claim if succeeds {
    every adjustment in result { is_sound_adjustment(books, adjustment) }
  }

  claim if succeeds {
    every adjustment in result { is_needed(adjustment, result) }
  }

  claim if succeeds { makes_up(books, result, old odd_cents) }

  for account, _ in posted.adjustments {
    invariant every other: Account { lines_of(odd_cents, other) == lines_of(old odd_cents, other) }
    invariant every other: Account {
      if posted.adjustments.has(other) and not _rest.has(other) { odd_cents.has(other) }
    }

    if not odd_cents.has(account) { odd_cents[account] = [] }
  }

  var adjustments = List<Transfer>()
  for account, due in odd_cents {
    invariant every adjustment in adjustments { is_sound_adjustment(books, adjustment) }
    invariant every adjustment in adjustments {
      is_needed(adjustment, adjustments) and not _rest.has(transfer_account(adjustment))
    }

    invariant every other: Account, name: Text {
      net_transferred(adjustments, other, name)
        == if _rest.has(other) {
          0
        } else {
          journal.net(lines_of(odd_cents, other), name)
            - journal.net(lines_of(posted.adjustments, other), name)
        }
    }

    prove are_odd_cents(books, due, account.1)
    if adjustment_for(books, account, due, posted.adjustments.get(account) else [])
        is some(adjustment) {
      adjustments.push(adjustment)
    }
  }

  adjustments.sorted_by(adjustment => (adjustment.month, adjustment.lines[0].department[..]))
}

fn adjustment_for(books: Books, account: Account, due: [Line], posted: [Line]) -> Transfer? {
  proved require are_odd_cents(books, due, account.1)
  proved require posted == posted_adjustments(books.posted, account)
    and posted.sum(line => line.amount) == 0
  claim if succeeds and result is some(adjustment) {
    is_sound_adjustment(books, adjustment)
      and is_out_of(adjustment, account)
      and journal.is_correction(adjustment.lines, account.0)
  }

  claim if succeeds {
    every name: Text {
      journal.net(due, name) - journal.net(posted, name)
        == if result is some(adjustment) { journal.net(adjustment.lines, name) } else { 0 }
    }
  }

  (billed, month) = account
  lines = journal.difference(billed, due, posted)
    else fail BadPosting { posting: :adjustment(month, billed), flaw: :too_large }
  transfer_for(month, lines, books.first_open_month)
}
