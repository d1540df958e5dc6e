// Decides whose each charge rightfully is.
pub module

import json { Json }
import time { Date }
import ./chart { Absence, Change, Chart, Name, Position }
import ./money { Money }
import ./moves { Moves }

// `department` is the one that was billed.
pub data Charge is Json {
  id: Name,
  date: Date,
  department: Name,
  amount: Money,
  sender: Name? = none,
  project: Name? = none,
}

pub data Organization { chart: Chart, staff: Moves, projects: Moves }

// `nobody` names the department at which the trail ends, and says why it can't be the owner.
pub type Owner = department(Text) | nobody(Text, Absence)

pub fn Owner.sort_key(self) -> (Str, Int) {
  match self {
    :department(name) => (name, 0)
    :nobody(name, absence) => (name, 1 + Int(absence))
  }
}

// How much of one amount belongs to each owner.
pub type Portions = Map<Owner, Money>

pub spec fn portion_of(portions: Portions, owner: Owner) -> Money { portions.get(owner) else 0 }

// An owner's portion among some of the entries, for a loop that has seen only those.
pub spec fn sum_for(entries: [MapEntry<Owner, Money>], owner: Owner) -> Money {
  entries.filter(entry => entry.key == owner).sum(entry => entry.value)
}

pub proof fn sum_is_portion(portions: Portions, owner: Owner) {
  claim sum_for(portions.entry_list(), owner) == portion_of(portions, owner)
}

pub fn add(edit totals: Portions, more: Portions) {
  claim totals.values().sum() == (old totals).values().sum() + more.values().sum()
  claim every owner: Owner {
    totals.has(owner) == ((old totals).has(owner) or more.has(owner))
  }

  claim every owner: Owner {
    (totals.get(owner) else 0) == ((old totals).get(owner) else 0) + (more.get(owner) else 0)
  }

  for owner, amount in more { totals.get_or_insert(owner, 0) += amount }
}

pub spec fn unowned_total(portions: Portions) -> Money {
  portions.entry_list()
    .filter(portion => portion.key is :nobody(_, _))
    .sum(portion => portion.value)
}

// What decided a charge's owners.
pub type Basis = sender | project | shares

pub data Allocation { basis: Basis, portions: Portions }

pub fn allocate(organization: Organization, charge: Charge) -> Allocation {
  // No cent is lost or made up, and none goes to a department that didn't exist that day.
  claim result.portions.values().sum() == charge.amount
  claim every _, part in result.portions { money.has_sign_of(part, charge.amount) }
  claim every name: Text {
    if result.portions.has(:department(name)) { organization.chart.exists(name, charge.date) }
  }

  claim every name: Text, absence: Absence {
    if result.portions.has(:nobody(name, absence)) {
      not organization.chart.exists(name, charge.date)
    }
  }

  // A known sender takes the whole charge, whatever its project and the shares say. `changes` are
  // those that the chart was made from.
  claim every changes: List<Change>, name: Text {
    if organization.chart.knows_handovers(changes)
        and moves.moved_to(changes, organization.staff, charge.sender, name, charge.date)
        and organization.chart.exists(name, charge.date) {
      result.basis == :sender and is_all_for(result.portions, name, charge.amount)
    }
  }

  // With no known sender, so does a known project.
  claim every changes: List<Change>, name: Text {
    if organization.chart.knows_handovers(changes)
        and moves.is_unknown(organization.staff, charge.sender, charge.date)
        and moves.moved_to(changes, organization.projects, charge.project, name, charge.date)
        and organization.chart.exists(name, charge.date) {
      result.basis == :project and is_all_for(result.portions, name, charge.amount)
    }
  }

  chart = organization.chart
  sender = moves.locate(chart, organization.staff, charge.sender, charge.date)
  if sender is some(position) and chart.exists(position.department, charge.date) {
    return all_for(position.department, charge.amount, :sender)
  }

  project = moves.locate(chart, organization.projects, charge.project, charge.date)
  if project is some(position) and chart.exists(position.department, charge.date) {
    return all_for(position.department, charge.amount, :project)
  }

  // A trail that ends at a split is still better evidence than the department that was billed.
  start = sender else project else Position { department: charge.department }
  Allocation { basis: :shares, portions: by_shares(chart, start, charge.amount, charge.date) }
}

pub spec fn is_all_for(portions: Portions, name: Text, amount: Money) -> Bool {
  portions.size == 1 and portions.get(:department(name)) == amount
}

fn all_for(name: Str, amount: Money, basis: Basis) -> Allocation {
  var portions = Map<Owner, Money>()
  portions[:department(name)] = amount
  Allocation { basis, portions }
}

pub fn by_shares(chart: Chart, start: Position, amount: Money, day: Date) -> Portions {
  claim result.values().sum() == amount
  claim every _, part in result { money.has_sign_of(part, amount) }
  claim every name: Text {
    if result.has(:department(name)) { chart.exists(name, day) }
  }

  claim every name: Text, absence: Absence {
    if result.has(:nobody(name, absence)) { not chart.exists(name, day) }
  }

  var portions = Map<Owner, Money>()
  held = chart.share_out(start, amount, day)
  for name, part in held {
    invariant portions.values().sum() + _rest.entry_list().sum(entry => entry.value) == amount

    owner: Owner = match chart.absence(name, day) {
      none => :department(name)
      some(absence) => :nobody(name, absence)
    }

    portions.get_or_insert(owner, 0) += part
  }

  portions
}
