// What `allocate_all` knows while some charges still wait for their turn.
part of owners

spec fn are_allocations_of(
  organization: Organization,
  charges: [Charge],
  allocations: [Allocation?],
) -> Bool {
  allocations.size <= charges.size and every at in 0..allocations.size {
    if allocations[at] is some(allocation) {
      is_allocation_of(organization, charges[at], allocation)
    }
  }
}

spec fn is_trail_of(organization: Organization, charge: Charge, trail: Trail) -> Bool {
  opaque

  (trail.basis == :shares or organization.chart.exists(trail.start.department, charge.date))
    and (not goes_by_bill(organization, charge)
      or trail == Trail { basis: :shares, start: Position { department: charge.department } })
    and every changes: List<Change>, basis: Basis, name: Text {
      if is_placed_by(organization, changes, charge, basis, name) {
        trail.basis == basis and trail.start.department == name
      }
    }
}
