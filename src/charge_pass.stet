// Makes the entries, and lists the charges that have no owner.
part of mailroom

// Adds the lines of each entry that isn't worth making to `odd_cents`.
fn correct_charges(
  books: Books,
  decision: Decision,
  posted: Posted,
  edit odd_cents: LinesByAccount,
) -> Corrections {
  proved require is_decision_of(books, decision) and posted.has_entries_of(books.posted)
  proved require odd_cents.is_empty()
  claim if succeeds { has_entries(books, decision, books.charges.size, result) }
  claim if succeeds { is_only_about_charges(result, books.charges) }
  claim if succeeds {
    result.budget_transfers.is_empty() and result.unowned_budgets.is_empty()
  }

  claim if succeeds {
    falls_short_by(books, decision, books.charges.size, result, odd_cents)
  }

  claim if succeeds {
    every account: Account {
      are_odd_cents(books, lines_of(odd_cents, account), account.1)
    }
  }

  var corrections = Corrections {}
  for done, charge in books.charges {
    // No two charges share an id, so a later one can't add to an earlier one's outcome.
    invariant has_entries(books, decision, done, corrections)
    invariant is_only_about_charges(corrections, books.charges[..done])
    invariant falls_short_by(books, decision, done, corrections, odd_cents)
    invariant every account: Account {
      are_odd_cents(books, lines_of(odd_cents, account), account.1)
    }

    spec (was, were) = (corrections, odd_cents)
    allocation = decision.charges[done]
    prove charge_outcome(books, corrections, charge.id).is_empty()
    left = corrections.add_charge(
      books,
      decision.organization.chart,
      charge,
      allocation,
      posted.entries.get(charge.id) else [],
    )
    add_odd_cents(edit odd_cents, charge, left)
    proof totals_grow(books, decision, done, was, corrections, were, odd_cents, left)
  }

  corrections
}

fn add_odd_cents(edit odd_cents: LinesByAccount, charge: Charge, left: [Line]) {
  claim has_appended(old odd_cents, odd_cents, charge, left)

  if not left.is_empty() { odd_cents.get_or_insert(account_of(charge), []).extend(left) }
}

// If the charge's entry isn't worth making, returns the lines that it would have had.
fn Corrections.add_charge(
  edit self,
  books: Books,
  chart: Chart,
  charge: Charge,
  allocation: Allocation,
  posted: [Line],
) -> List<Line> {
  proved require posted == posted_entries(books.posted, charge.id)
    and posted.sum(line => line.amount) == 0
  proved require charge_outcome(books, self, charge.id).is_empty()
  proved require allocation.portions.values().sum() == charge.amount
  proved require is_chart_of(books, chart)
  claim if succeeds {
    charge_outcome(books, self, charge.id).carries_out(books, charge, allocation)
  }

  claim if succeeds {
    charge_outcome(books, self, charge.id).has_portions(charge, allocation.portions, result)
  }

  claim if succeeds { are_odd_cents(books, result, charge.date.year_month()) }

  claim every id: Text {
    id == charge.id or charge_outcome(books, self, id) == charge_outcome(books, old self, id)
  }

  lines = journal.lines_after(charge.department, allocation.portions, posted)
    else fail BadPosting { posting: :entry(charge.id), flaw: :too_large }
  unowned = unowned_charges(charge, allocation.portions)
  spec listed = unowned
  @unowned_charges.append(unowned)

  // None of those parts is another charge's. Saying so here keeps the search short.
  prove every id: Text {
    id == charge.id or listed.filter(part => part.charge == id).size == 0
  }

  prove charge_outcome(books, self, charge.id).unowned == listed
  prove charge_outcome(books, self, charge.id).entries.size == 0
  prove every name: Text {
    charge_outcome(books, self, charge.id).left_with(charge, name) + journal.net(lines, name)
      == owners.portion_of(allocation.portions, :department(name))
  }

  prove every name: Text {
    journal.net(lines, name) == off_by(charge, allocation.portions, posted, name)
  }

  prove lines.size == 0 or journal.net(lines, lines[1].department) != 0

  if not posted.is_empty() and is_close_enough(chart, charge, allocation, lines) { return lines }

  correction = entry_for(charge, allocation.basis, lines, books.first_open_month)
  spec made = correction
  if correction is some(entry) { @entries.push(entry) }

  spec outcome = charge_outcome(books, self, charge.id)
  prove outcome.unowned == listed
  prove if made is some(entry) { outcome.entries == [entry] } else { outcome.entries.size == 0 }
  prove outcome.is_for(books, charge)
  prove every name: Text {
    outcome.left_with(charge, name) == owners.portion_of(allocation.portions, :department(name))
  }

  []
}
