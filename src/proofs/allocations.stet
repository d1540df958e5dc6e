// What a charge's allocation is known to be, and what each step toward it knows.
part of owners

pub spec fn is_allocation_of(
  organization: Organization,
  charge: Charge,
  allocation: Allocation,
) -> Bool {
  opaque

  (chart, portions) = (organization.chart, allocation.portions)

  // No cent is lost or made up, and none goes to a department that didn't exist that day.
  is_whole = portions.values().sum() == charge.amount
    and every _, part in portions { money.has_sign_of(part, charge.amount) }
  have_existed = every name: Text {
    if portions.has(:department(name)) { chart.exists(name, charge.date) }
  }

  were_absent = every name: Text, absence: Absence {
    if portions.has(:nobody(name, absence)) { not chart.exists(name, charge.date) }
  }

  stays_as_billed = if goes_by_bill(organization, charge)
      and not chart.has_change(Position { department: charge.department }, charge.date) {
    has_only(portions, charge.department, charge.amount)
  }

  is_whole
    and have_existed
    and were_absent
    and stays_as_billed
    and every changes: List<Change>, basis: Basis, name: Text {
      if is_placed_by(organization, changes, charge, basis, name) {
        allocation.basis == basis and is_all_for(portions, name, charge.amount)
      }
    }
}

// A known sender takes the whole charge, whatever its project and the shares say. With no known
// sender, so does a known project. `changes` are those that the chart was made from.
pub spec fn is_placed_by(
  organization: Organization,
  changes: [Change],
  charge: Charge,
  basis: Basis,
  name: Text,
) -> Bool {
  organization.chart.is_made_from(changes)
    and organization.chart.exists(name, charge.date)
    and match basis {
      :sender => moves.moved_to(changes, organization.staff, charge.sender, name, charge.date)
      :project => moves.is_unknown(organization.staff, charge.sender, charge.date)
        and moves.moved_to(changes, organization.projects, charge.project, name, charge.date)
      :shares | :owner | :default_owner => false
    }
}

// Says that the billed department existed, and that neither the sender nor the project can be
// placed.
pub spec fn goes_by_bill(organization: Organization, charge: Charge) -> Bool {
  opaque

  (chart, day) = (organization.chart, charge.date)
  chart.exists(charge.department, day)
    and moves.are_consistent(organization.staff)
    and moves.are_consistent(organization.projects)
    and any changes: List<Change> {
      chart.is_made_from(changes) and every name: Text {
        if chart.exists(name, day) {
          not moves.moved_to(changes, organization.staff, charge.sender, name, day)
            and not moves.moved_to(changes, organization.projects, charge.project, name, day)
        }
      }
    }
}

pub spec fn are_allocations(
  organization: Organization,
  charges: [Charge],
  allocations: [Allocation],
) -> Bool {
  allocations.size == charges.size
    and every at in 0..charges.size { is_allocation_of(organization, charges[at], allocations[at]) }
}

// Says that `after` is what the charge's own owner, or else the default one, makes of `before`.
pub spec fn has_fallen_back(
  chart: Chart,
  charge: Charge,
  default_owner: Name?,
  before: Allocation,
  after: Allocation,
) -> Bool {
  opaque

  if not has_ownerless(before.portions) { return identical(after, before) }
  if charge.owner is some(owner) {
    // The last part fixes the portions' order too, so that two runs can be compared.
    return after.basis == :owner
      and has_taken(owner, before.portions, after.portions)
      and identical(after.portions, with_owner(before.portions, owner))
  }

  name = default_owner else return identical(after, before)
  any taker: Text {
    chart.is_end_of_trail(name, taker, charge.date)
      and if chart.exists(taker, charge.date) {
        after.basis == :default_owner and has_taken(taker, before.portions, after.portions)
      } else {
        identical(after, before)
      }
  }
}

spec fn is_trail_of(organization: Organization, charge: Charge, trail: Trail) -> Bool {
  opaque

  (if trail is :whole(_, name) { organization.chart.exists(name, charge.date) })
    and (not goes_by_bill(organization, charge)
      or trail == :shares(Position { department: charge.department }))
    and every changes: List<Change>, basis: Basis, name: Text {
      if is_placed_by(organization, changes, charge, basis, name) { trail == :whole(basis, name) }
    }
}

// A charge that still waits for its turn has none.
spec fn are_allocations_so_far(
  organization: Organization,
  charges: [Charge],
  allocations: [Allocation?],
) -> Bool {
  allocations.size <= charges.size and every at in 0..allocations.size {
    if allocations[at] is some(allocation) {
      is_allocation_of(organization, charges[at], allocation)
    }
  }
}
