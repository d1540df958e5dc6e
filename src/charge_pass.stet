// Makes the entries, and lists the charges that have no owner.
part of mailroom

// Adds the lines of each entry that isn't worth making to `odd_cents`.
fn correct_charges(
  books: Books,
  decision: Decision,
  posted: Posted,
  edit odd_cents: LinesByAccount,
) -> Corrections {
  proved require is_decision_of(books, decision)
  claim if succeeds {
    every entry in result.entries { is_sound_entry(books, entry) }
  }

  claim if succeeds {
    every charge in books.charges {
      follows_mover(books, charge, charge_outcome(result, charge.id))
    }
  }

  claim if succeeds {
    every charge in books.charges { is_settled(books, charge, charge_outcome(result, charge.id)) }
  }

  claim if succeeds { is_only_about_charges(result, books.charges) }
  claim if succeeds {
    result.budget_transfers.is_empty() and result.unowned_budgets.is_empty()
  }

  chart = decision.organization.chart
  var corrections = Corrections {}
  for done, charge in books.charges {
    invariant every entry in corrections.entries { is_sound_entry(books, entry) }
    invariant every earlier in books.charges[..done] {
      follows_mover(books, earlier, charge_outcome(corrections, earlier.id))
    }

    // No two charges share an id, so a later one can't add to an earlier one's outcome.
    invariant every earlier in books.charges[..done] {
      is_settled(books, earlier, charge_outcome(corrections, earlier.id))
    }

    invariant is_only_about_charges(corrections, books.charges[..done])

    allocation = decision.charges[done]
    prove charge_outcome(corrections, charge.id).is_empty()
    earlier = posted.entries.get(charge.id) else []
    var lines = journal.lines_after(charge.department, allocation.portions, earlier)
      else fail BadPosting { posting: :entry(charge.id), flaw: :too_large }
    if not earlier.is_empty() and is_close_enough(chart, charge, allocation, lines) {
      odd_cents.get_or_insert(account_of(charge), []).append(replace(edit lines, []))
    }

    corrections.add_charge(charge, allocation, lines, books.first_open_month)
    prove is_settled(books, charge, charge_outcome(corrections, charge.id))
    prove follows_mover(books, charge, charge_outcome(corrections, charge.id))
  }

  corrections
}

fn Corrections.add_charge(
  edit self,
  charge: Charge,
  allocation: Allocation,
  take lines: List<Line>,
  first_open: YearMonth,
) {
  claim if charge_outcome(old self, charge.id).is_empty()
      and allocation.portions.values().sum() == charge.amount {
    charge_outcome(self, charge.id).carries_out(charge, allocation.portions, first_open)
  }

  claim every name: Text {
    if charge_outcome(old self, charge.id).is_empty()
        and owners.is_all_for(allocation.portions, name, charge.amount) {
      charge_outcome(self, charge.id).gives_whole(charge, name, allocation.basis)
    }
  }

  claim every id: Text {
    id == charge.id or charge_outcome(self, id) == charge_outcome(old self, id)
  }

  spec was_empty = charge_outcome(self, charge.id).is_empty()
  correction = entry_for(charge, allocation.basis, lines, first_open)
  if correction is some(entry) { @entries.push(entry) }
  unowned = unowned_charges(charge, allocation.portions)
  spec listed = unowned
  @unowned_charges.append(unowned)

  spec outcome = charge_outcome(self, charge.id)
  prove if was_empty { outcome.unowned == listed }
  prove if was_empty and correction is some(entry) { outcome.entries == [entry] }
  prove if was_empty and correction is none { outcome.entries.size == 0 }
  prove if was_empty { outcome.is_for(charge, first_open) }
  prove every name: Text {
    if was_empty and allocation.portions.values().sum() == charge.amount {
      outcome.left_with(charge, name) == owners.portion_of(allocation.portions, :department(name))
    }
  }
}

fn entry_for(
  charge: Charge,
  basis: Basis,
  take lines: List<Line>,
  first_open: YearMonth,
) -> Entry? {
  claim if result is some(entry) { entry.charge == charge.id and entry.date == charge.date }

  if lines.is_empty() { return none }
  posted_in = journal.posting_month(charge.date.year_month(), first_open)
  Entry { charge: charge.id, date: charge.date, posted_in, basis, lines }
}

fn unowned_charges(charge: Charge, portions: Portions) -> List<UnownedCharge> {
  claim result.sum(part => part.amount) == owners.unowned_total(portions)
  claim every part in result { is_unowned_part(part, charge, portions) }
  claim every name: Text, reason: Absence {
    traced(result, name, reason) == owners.portion_of(portions, :nobody(name, reason))
  }

  var parts = List<UnownedCharge>()
  for owner, amount in portions {
    invariant every part in parts { is_unowned_part(part, charge, portions) }
    invariant parts.sum(part => part.amount)
        + _rest.entry_list()
          .filter(portion => portion.key is :nobody(_, _))
          .sum(portion => portion.value)
      == owners.unowned_total(portions)
    invariant every name: Text, reason: Absence {
      traced(parts, name, reason)
        == if _rest.has(:nobody(name, reason)) {
          0
        } else {
          owners.portion_of(portions, :nobody(name, reason))
        }
    }

    if owner is :nobody(traced_to, reason) and amount != 0 {
      parts.push(UnownedCharge {
        charge: charge.id,
        date: charge.date,
        billed_to: charge.department,
        amount,
        traced_to,
        reason,
      })
    }
  }

  parts.sorted_by(part => (part.traced_to[..], Int(part.reason)))
}
