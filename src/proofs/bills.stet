// Shows what becomes of a charge, given the department that it was billed to.
part of mailroom

spec fn is_valid_bill(books: Books, charge: Charge, allocation: Allocation) -> Bool {
  books.departments.has(charge.department)
    or charge.owner is not none
    or not owners.has_owned(allocation.portions)
}

spec fn are_valid_bills(books: Books, allocations: [Allocation]) -> Bool {
  allocations.size == books.charges.size
    and every at in 0..allocations.size { is_valid_bill(books, books.charges[at], allocations[at]) }
}

proof fn unknown_bill_is_listed(
  books: Books,
  organization: Organization,
  charge: Charge,
  allocation: Allocation,
  outcome: ChargeOutcome,
) {
  require owners.is_allocation_of(organization, charge, allocation)
  require outcome.is_just_enough(organization.chart, charge, allocation)
  require is_valid_bill(books, charge, allocation)
  claim lists_unknown_bill(books, charge, outcome)
}

proof fn right_bill_is_kept(
  books: Books,
  organization: Organization,
  charge: Charge,
  allocation: Allocation,
  outcome: ChargeOutcome,
) {
  require is_organization_of(books, organization)
    and owners.is_allocation_of(organization, charge, allocation)
  require outcome.is_just_enough(organization.chart, charge, allocation)
    and outcome.is_written_from(charge, allocation, books.first_open_month)
  claim keeps_right_bill(books, charge, outcome)

  chart.change_is_split_or_end(organization.chart, books.changes, charge.department, charge.date)
  ownerless_is_listed(charge, allocation, books.first_open_month, outcome)
  if is_right_bill(books, charge) {
    prove owners.goes_by_bill(organization, charge)
    prove owners.has_only(allocation.portions, charge.department, charge.amount)
    prove outcome.unowned.size == 0
    prove owners.unowned_total(allocation.portions) == 0
  }
}
