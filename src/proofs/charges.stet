// Describes one charge's outcome, and shows that it keeps each rule about charges.
part of mailroom

// All that the proofs know of a charge's outcome. The allocation and the posted lines fix it, down
// to the order of its lines.
spec fn ChargeOutcome.carries_out(
  self,
  books: Books,
  charge: Charge,
  allocation: Allocation,
) -> Bool {
  opaque

  portions = allocation.portions
  @is_for(books, charge)
    and corrects_difference(books, charge, allocation, self)
    and @unowned == unowned_charges(charge, portions)
    and @posted.size <= Size.max_items()
    and @posted.sum(line => line.amount) == 0
    and every entry in @entries {
      entry.charge == charge.id
        and entry.basis == allocation.basis
        and journal.lines_after(charge.department, portions, @posted) == entry.lines
    }
}

spec fn has_entries(
  books: Books,
  decision: Decision,
  count: Int,
  corrections: Corrections,
) -> Bool {
  count <= books.charges.size and count <= decision.charges.size and every at in 0..count {
    charge = books.charges[at]
    charge_outcome(books, corrections, charge.id).carries_out(books, charge, decision.charges[at])
  }
}

spec fn is_unowned_part(part: UnownedCharge, charge: Charge, portions: Portions) -> Bool {
  part.charge == charge.id
    and part.date == charge.date
    and part.billed_to == charge.department
    and part.amount != 0
    and portions.get(:nobody(part.traced_to, part.reason)) == part.amount
}

proof fn ownerless_is_listed(
  books: Books,
  charge: Charge,
  allocation: Allocation,
  outcome: ChargeOutcome,
) {
  require outcome.carries_out(books, charge, allocation)
  claim (outcome.unowned.size > 0) == owners.has_ownerless(allocation.portions)
  claim outcome.unowned.sum(part => part.amount) == owners.unowned_total(allocation.portions)
  claim every part in outcome.unowned { is_unowned_part(part, charge, allocation.portions) }

  prove outcome.unowned.size == 0
    or is_unowned_part(outcome.unowned[0], charge, allocation.portions)
}

// Each department ends up with its portion, unless the one-cent rule leaves it a cent from that.
proof fn portions_are_given(
  books: Books,
  charge: Charge,
  allocation: Allocation,
  outcome: ChargeOutcome,
) {
  require outcome.carries_out(books, charge, allocation)
  claim every name: Text {
    off = outcome.left_with(charge, name)
      - owners.portion_of(allocation.portions, :department(name))
    off == 0
      or (outcome.is_odd_cent(off)
        and existed(books, name, charge.date)
        and allocation.basis == :shares
        and not owners.has_ownerless(allocation.portions))
  }
}

proof fn charge_is_settled(
  books: Books,
  organization: Organization,
  charge: Charge,
  allocation: Allocation,
  outcome: ChargeOutcome,
) {
  require is_organization_of(books, organization)
    and owners.is_allocation_of(organization, charge, allocation)
  require outcome.carries_out(books, charge, allocation)
  require outcome.posted == posted_entries(books.posted, charge.id)
  claim is_settled(books, charge, outcome)
  claim every entry in outcome.entries { is_sound_entry(books, entry) }

  ownerless_is_listed(books, charge, allocation, outcome)
  portions_are_given(books, charge, allocation, outcome)
}

proof fn charge_follows_mover(
  books: Books,
  organization: Organization,
  charge: Charge,
  allocation: Allocation,
  outcome: ChargeOutcome,
) {
  require is_organization_of(books, organization)
    and owners.is_allocation_of(organization, charge, allocation)
  require outcome.carries_out(books, charge, allocation)
  claim follows_mover(books, charge, outcome)

  prove every name: Text {
    if allocation.basis != :shares and owners.is_all_for(allocation.portions, name, charge.amount) {
      outcome.gives_whole(charge, name, allocation.basis)
    }
  } by {
    whole_is_given(books, charge, allocation, outcome, name)
  }
}

proof fn whole_is_given(
  books: Books,
  charge: Charge,
  allocation: Allocation,
  outcome: ChargeOutcome,
  department: Text,
) {
  require outcome.carries_out(books, charge, allocation)
  require allocation.basis != :shares
    and owners.is_all_for(allocation.portions, department, charge.amount)
  claim outcome.gives_whole(charge, department, allocation.basis)

  ownerless_is_listed(books, charge, allocation, outcome)
  portions_are_given(books, charge, allocation, outcome)
  prove every owner: Owner {
    allocation.portions.has(owner) == (owner == :department(department))
  }

  prove every name: Text {
    outcome.portion_of(charge, :department(name))
      == if name == department { charge.amount } else { 0 }
  }

  prove outcome.unowned.size == 0 by {
    prove outcome.unowned.size == 0
      or is_unowned_part(outcome.unowned[0], charge, allocation.portions)
  }

  prove outcome.left_with(charge, department) == charge.amount
}

proof fn right_bill_is_kept(
  books: Books,
  organization: Organization,
  charge: Charge,
  allocation: Allocation,
  outcome: ChargeOutcome,
) {
  require is_organization_of(books, organization)
    and owners.is_allocation_of(organization, charge, allocation)
  require outcome.carries_out(books, charge, allocation)
  claim keeps_right_bill(books, charge, outcome)

  chart.change_is_split_or_end(organization.chart, books.changes, charge.department, charge.date)
  ownerless_is_listed(books, charge, allocation, outcome)
  portions_are_given(books, charge, allocation, outcome)
  if is_right_bill(books, charge) {
    prove owners.goes_by_bill(organization, charge)
    prove owners.has_only(allocation.portions, charge.department, charge.amount)
    prove outcome.unowned.size == 0
    prove owners.unowned_total(allocation.portions) == 0
  }
}

proof fn unknown_bill_is_listed(
  books: Books,
  organization: Organization,
  charge: Charge,
  allocation: Allocation,
  outcome: ChargeOutcome,
) {
  require owners.is_allocation_of(organization, charge, allocation)
  require outcome.carries_out(books, charge, allocation)
  require is_valid_bill(books, charge, allocation)
  claim lists_unknown_bill(books, charge, outcome)

  portions_are_given(books, charge, allocation, outcome)
}
