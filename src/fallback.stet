// Finds an owner for what the shares leave with none.
part of owners

pub spec fn has_valid_owner(chart: Chart, charge: Charge) -> Bool {
  if charge.owner is some(name) { chart.exists(name, charge.date) }
}

// Gives what the shares left with no owner to each charge's own `owner`, or else to the default
// owner. This comes after every charge has had its turn, so neither can change a tally.
pub fn apply_fallbacks(
  organization: Organization,
  charges: [Charge],
  default_owner: Name?,
  edit allocations: List<Allocation>,
) {
  proved require are_allocations(organization, charges, allocations)
  proved require every charge in charges { has_valid_owner(organization.chart, charge) }
  claim are_allocations(organization, charges, allocations)
  claim every at in 0..charges.size {
    has_fallen_back(
      organization.chart,
      charges[at],
      default_owner,
      (old allocations)[at],
      allocations[at],
    )
  }

  for at, charge in charges {
    invariant are_allocations(organization, charges, allocations)

    // The earlier allocations are done.
    invariant every i in 0..at {
      has_fallen_back(
        organization.chart,
        charges[i],
        default_owner,
        (old allocations)[i],
        allocations[i],
      )
    }

    // The later ones are as they were given.
    invariant every i in at..charges.size { identical(allocations[i], (old allocations)[i]) }

    // Most charges have no owner of either kind, and it's quicker not to look at their portions.
    if charge.owner is none and default_owner is none { continue }
    portions = allocations[at].portions
    if not has_ownerless(portions) { continue }
    (basis, taker) = fallback_for(organization.chart, charge, default_owner) else continue
    taken = Allocation { basis, portions: with_owner(portions, taker) }
    prove is_allocation_of(organization, charge, taken)
    allocations[at] = taken
  }
}

// Returns who takes the charge's ownerless parts. The default owner goes along with mergers, and
// takes nothing on a day when that leads to no department.
fn fallback_for(chart: Chart, charge: Charge, default_owner: Name?) -> (Basis, Text)? {
  proved require has_valid_owner(chart, charge)
  claim if result is some((_, name)) { chart.exists(name, charge.date) }

  if charge.owner is some(name) { return (:owner, name) }
  taker = chart.follow(Position { department: try default_owner }, charge.date).department
  if chart.exists(taker, charge.date) { (:default_owner, taker) } else { none }
}
