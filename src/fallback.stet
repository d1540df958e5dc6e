// Finds an owner for what the shares leave with none.
part of owners

pub spec fn has_valid_owner(chart: Chart, charge: Charge) -> Bool {
  if charge.owner is some(name) { chart.exists(name, charge.date) }
}

// Says that `after` is what the default owner `name` makes of the allocation `before`.
pub spec fn is_defaulted(
  chart: Chart,
  charge: Charge,
  name: Text,
  before: Allocation,
  after: Allocation,
) -> Bool {
  opaque

  if not has_ownerless(before.portions) { return identical(after, before) }
  any taker: Text {
    chart.is_end_of_trail(name, taker, charge.date)
      and if chart.exists(taker, charge.date) {
        after.basis == :default_owner and has_taken(taker, before.portions, after.portions)
      } else {
        identical(after, before)
      }
  }
}

// Gives whatever the charges' allocations leave with no owner to the department `name`, or to the
// one that its mergers have led to. A charge from a day on which that didn't exist is left as it
// is.
pub fn give_to_default(
  organization: Organization,
  charges: [Charge],
  edit allocations: List<Allocation>,
  name: Text,
) {
  proved require allocations.size == charges.size
    and every at in 0..charges.size { is_allocation_of(organization, charges[at], allocations[at]) }

  claim allocations.size == charges.size
  claim every at in 0..charges.size { is_allocation_of(organization, charges[at], allocations[at]) }

  claim every at in 0..charges.size {
    is_defaulted(organization.chart, charges[at], name, (old allocations)[at], allocations[at])
  }

  for at, charge in charges {
    invariant allocations.size == charges.size
      and every i in 0..charges.size { is_allocation_of(organization, charges[i], allocations[i]) }

    // The earlier allocations are done, and the later ones are as they were given.
    invariant every i in 0..at {
      is_defaulted(organization.chart, charges[i], name, (old allocations)[i], allocations[i])
    }

    invariant every i in at..charges.size { identical(allocations[i], (old allocations)[i]) }

    portions = allocations[at].portions
    if not has_ownerless(portions) { continue }
    taker = organization.chart.follow(Position { department: name }, charge.date).department
    if organization.chart.exists(taker, charge.date) {
      allocations[at] = Allocation { basis: :default_owner, portions: with_owner(portions, taker) }
    }
  }
}
