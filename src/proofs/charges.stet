// Describes one charge's outcome, and shows that it keeps each rule about charges.
part of mailroom

spec fn is_unowned_part(part: UnownedCharge, charge: Charge, portions: Portions) -> Bool {
  part.charge == charge.id
    and part.date == charge.date
    and part.billed_to == charge.department
    and part.amount != 0
    and portions.get(:nobody(part.traced_to, part.reason)) == part.amount
}

// Says that the outcome gives each owner just its portion, but for the lines that were `left` out.
spec fn ChargeOutcome.has_portions(self, charge: Charge, portions: Portions, left: [Line]) -> Bool {
  every owner: Owner {
    @portion_of(charge, owner) + net_for(left, owner) == owners.portion_of(portions, owner)
  }
}

spec fn net_for(lines: [Line], owner: Owner) -> Money {
  if owner is :department(name) { journal.net(lines, name) } else { 0 }
}

spec fn is_within_a_cent(chart: Chart, day: Date, lines: [Line]) -> Bool {
  every name: Text {
    off = journal.net(lines, name)
    off == 0 or (-0.01 <= off <= 0.01 and chart.exists(name, day))
  }
}

spec fn ChargeOutcome.carries_out(
  self,
  books: Books,
  chart: Chart,
  charge: Charge,
  allocation: Allocation,
  left: [Line],
) -> Bool {
  opaque

  portions = allocation.portions
  may_be_left = @posted.size > 0
    and @entries.size == 0
    and allocation.basis == :shares
    and left.sum(line => line.amount) == 0
    and is_within_a_cent(chart, charge.date, left)
  has_lines = every entry in @entries {
    entry.charge == charge.id
      and entry.basis == allocation.basis
      and journal.is_correction(entry.lines, charge.department)
      and (@posted.size > 0 or entry.lines.size <= portions.size + 1)
  }

  @is_for(charge, books.first_open_month)
    and @has_portions(charge, portions, left)
    and (left.size == 0 or may_be_left)
    and has_lines
    and every part in @unowned { is_unowned_part(part, charge, portions) }
}

spec fn ChargeOutcome.is_just_enough(
  self,
  chart: Chart,
  charge: Charge,
  allocation: Allocation,
) -> Bool {
  opaque

  @entries.size <= 1
    and (@entries.size == 0) == needs_no_entry(chart, charge, allocation, @posted)
    and @unowned.sum(part => part.amount) == owners.unowned_total(allocation.portions)
    and every entry in @entries {
      every name: Text {
        journal.net(entry.lines, name) == off_by(charge, allocation.portions, @posted, name)
      }
    }
}

// Says that the allocation and the posted lines fix the outcome, down to the order of its lines.
spec fn ChargeOutcome.is_written_from(
  self,
  charge: Charge,
  allocation: Allocation,
  first_open: YearMonth,
) -> Bool {
  opaque

  portions = allocation.portions
  @is_for(charge, first_open)
    and @unowned == unowned_charges(charge, portions)
    and @posted.size <= Size.max_items()
    and @posted.sum(line => line.amount) == 0
    and every entry in @entries {
      entry.charge == charge.id
        and entry.basis == allocation.basis
        and journal.lines_after(charge.department, portions, @posted) == entry.lines
    }
}

spec fn has_entries(
  books: Books,
  decision: Decision,
  count: Int,
  corrections: Corrections,
) -> Bool {
  count <= books.charges.size and count <= decision.charges.size and every at in 0..count {
    charge = books.charges[at]
    outcome = charge_outcome(books, corrections, charge.id)
    outcome.is_just_enough(decision.organization.chart, charge, decision.charges[at])
      and outcome.is_written_from(charge, decision.charges[at], books.first_open_month)
  }
}

proof fn ownerless_is_listed(
  charge: Charge,
  allocation: Allocation,
  first_open: YearMonth,
  outcome: ChargeOutcome,
) {
  require outcome.is_written_from(charge, allocation, first_open)
  claim (outcome.unowned.size > 0) == owners.has_ownerless(allocation.portions)

  prove outcome.unowned.size == 0
    or is_unowned_part(outcome.unowned[0], charge, allocation.portions)
}

proof fn charge_is_settled(
  books: Books,
  organization: Organization,
  charge: Charge,
  allocation: Allocation,
  outcome: ChargeOutcome,
  left: [Line],
) {
  require is_organization_of(books, organization)
    and owners.is_allocation_of(organization, charge, allocation)
  require outcome.carries_out(books, organization.chart, charge, allocation, left)
  require outcome.posted == posted_entries(books.posted, charge.id)
  claim is_settled(books, charge, outcome)
  claim every entry in outcome.entries { is_sound_entry(books, entry) }
  claim are_odd_cents(books, left, charge.date.year_month())
  claim outcome.has_portions(charge, allocation.portions, left)

  prove every name: Text {
    outcome.portion_of(charge, :department(name)) + net_for(left, :department(name))
      == owners.portion_of(allocation.portions, :department(name))
  }
}

proof fn charge_follows_mover(
  books: Books,
  organization: Organization,
  charge: Charge,
  allocation: Allocation,
  outcome: ChargeOutcome,
  left: [Line],
) {
  require is_organization_of(books, organization)
    and owners.is_allocation_of(organization, charge, allocation)
  require outcome.carries_out(books, organization.chart, charge, allocation, left)
  claim follows_mover(books, charge, outcome)

  prove every name: Text {
    if allocation.basis != :shares and owners.is_all_for(allocation.portions, name, charge.amount) {
      outcome.gives_whole(charge, name, allocation.basis)
    }
  } by {
    whole_is_given(books, organization.chart, charge, allocation, outcome, left, name)
  }
}

proof fn whole_is_given(
  books: Books,
  chart: Chart,
  charge: Charge,
  allocation: Allocation,
  outcome: ChargeOutcome,
  left: [Line],
  department: Text,
) {
  require outcome.carries_out(books, chart, charge, allocation, left)
  require allocation.basis != :shares
    and owners.is_all_for(allocation.portions, department, charge.amount)
  claim outcome.gives_whole(charge, department, allocation.basis)

  prove left.size == 0
  prove every owner: Owner {
    allocation.portions.has(owner) == (owner == :department(department))
  }

  prove every name: Text {
    outcome.portion_of(charge, :department(name))
      == if name == department { charge.amount } else { 0 }
  }

  prove outcome.unowned.size == 0 by {
    prove outcome.unowned.size == 0
      or is_unowned_part(outcome.unowned[0], charge, allocation.portions)
  }

  prove outcome.left_with(charge, department) == charge.amount
}

proof fn right_bill_is_kept(
  books: Books,
  organization: Organization,
  charge: Charge,
  allocation: Allocation,
  outcome: ChargeOutcome,
) {
  require is_organization_of(books, organization)
    and owners.is_allocation_of(organization, charge, allocation)
  require outcome.is_just_enough(organization.chart, charge, allocation)
    and outcome.is_written_from(charge, allocation, books.first_open_month)
  claim keeps_right_bill(books, charge, outcome)

  chart.change_is_split_or_end(organization.chart, books.changes, charge.department, charge.date)
  ownerless_is_listed(charge, allocation, books.first_open_month, outcome)
  if is_right_bill(books, charge) {
    prove owners.goes_by_bill(organization, charge)
    prove owners.has_only(allocation.portions, charge.department, charge.amount)
    prove outcome.unowned.size == 0
    prove owners.unowned_total(allocation.portions) == 0
  }
}

proof fn unknown_bill_is_listed(
  books: Books,
  organization: Organization,
  charge: Charge,
  allocation: Allocation,
  outcome: ChargeOutcome,
) {
  require owners.is_allocation_of(organization, charge, allocation)
  require outcome.is_just_enough(organization.chart, charge, allocation)
  require is_valid_bill(books, charge, allocation)
  claim lists_unknown_bill(books, charge, outcome)
}
