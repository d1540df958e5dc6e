// Decides whose each charge rightfully is.
pub module

part portions, trails, turns, fallback
part proofs/allocations

import json { Json }
import time { Date, YearMonth }
import ./chart { Absence, Change, Chart, Name, Position, Tallies }
import ./money { Money }
import ./moves { Moves }

// `department` is the one that was billed. `owner` takes any part that would otherwise have none.
pub data Charge is Json {
  id: Name,
  date: Date,
  department: Name,
  amount: Money,
  sender: Name? = none,
  project: Name? = none,
  owner: Name? = none,
}

pub data Organization { chart: Chart, staff: Moves, projects: Moves }

// What decided a charge's owners.
pub type Basis = sender | project | shares | owner | default_owner

pub data Allocation { basis: Basis, portions: Portions }

fn allocate(
  organization: Organization,
  charge: Charge,
  trail: Trail,
  edit months: Map<YearMonth, Tallies>,
) -> Allocation {
  proved require is_trail_of(organization, charge, trail)
  claim is_allocation_of(organization, charge, result)

  match trail {
    :whole(basis, department) => all_for(department, charge.amount, basis)
    :shares(start) => {
      edit tallies = months.get_or_insert(charge.date.year_month(), Map())
      portions = by_shares(organization.chart, start, charge.amount, charge.date, edit tallies)
      Allocation { basis: :shares, portions }
    }
  }
}

fn all_for(name: Str, amount: Money, basis: Basis) -> Allocation {
  var portions = Map<Owner, Money>()
  portions[:department(name)] = amount
  Allocation { basis, portions }
}

pub fn by_shares(
  chart: Chart,
  start: Position,
  amount: Money,
  day: Date,
  edit tallies: Tallies,
) -> Portions {
  claim result.values().sum() == amount
  claim every _, part in result { money.has_sign_of(part, amount) }
  claim every name: Text {
    if result.has(:department(name)) { chart.exists(name, day) }
  }

  claim every name: Text, absence: Absence {
    if result.has(:nobody(name, absence)) { not chart.exists(name, day) }
  }

  claim if chart.exists(start.department, day) and not chart.has_change(start, day) {
    has_only(result, start.department, amount)
  }

  var portions = Map<Owner, Money>()
  held = chart.share_out(start, amount, day, edit tallies)
  for name, part in held {
    invariant portions.values().sum() + _rest.entry_list().sum(entry => entry.value) == amount
    invariant if chart.exists(start.department, day) and not chart.has_change(start, day) {
      has_only(portions, start.department, if _rest.has(start.department) { 0 } else { amount })
    }

    owner: Owner = match chart.absence(name, day) {
      none => :department(name)
      some(absence) => :nobody(name, absence)
    }

    portions.get_or_insert(owner, 0) += part
  }

  portions
}
