// Takes the charges in the order that the tallies depend on.
part of owners

// A charge that has to wait for the earlier ones, since it may reach the same splits.
data Turn { date: Date, id: Str, at: Int, trail: Trail }

// Returns each charge's allocation, in the order given. Charges pass through the splits by date and
// then by id, and each month has its own tallies.
pub fn allocate_all(organization: Organization, charges: [Charge]) -> List<Allocation> {
  claim are_allocations(organization, charges, result)

  var allocations = List<Allocation?>(), turns = List<Turn>(), months = Map<YearMonth, Tallies>()

  // On large books it's much faster to sort only the charges whose order can matter.
  for at, charge in charges {
    invariant allocations.size == at and are_allocations_so_far(organization, charges, allocations)
    invariant every turn in turns {
      turn.at < at and is_trail_of(organization, charges[turn.at], turn.trail)
    }

    trail = trail_of(organization, charge)
    if trail is :shares(start) and organization.chart.has_change(start, charge.date) {
      turns.push(Turn { date: charge.date, id: charge.id, at, trail })
      allocations.push(none)
    } else {
      allocations.push(allocate(organization, charge, trail, edit months))
    }
  }

  turns.sort_by(turn => (turn.date, turn.id))
  for turn in turns {
    invariant allocations.size == charges.size
      and are_allocations_so_far(organization, charges, allocations)

    allocations[turn.at] = allocate(organization, charges[turn.at], turn.trail, edit months)
  }

  var decided = List<Allocation>()
  for done, allocation in take allocations {
    invariant decided.size == done
      and every at in 0..done { is_allocation_of(organization, charges[at], decided[at]) }

    decided.push(take allocation else panic("every charge has had its turn"))
  }

  decided
}
