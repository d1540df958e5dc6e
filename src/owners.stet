// Decides whose each charge rightfully is.
pub module

part proofs/turns

import json { Json }
import time { Date, YearMonth }
import ./chart { Absence, Change, Chart, Name, Position, Tallies }
import ./money { Money }
import ./moves { Moves }

// `department` is the one that was billed. `owner` takes any part that would otherwise have none.
pub data Charge is Json {
  id: Name,
  date: Date,
  department: Name,
  amount: Money,
  sender: Name? = none,
  project: Name? = none,
  owner: Name? = none,
}

pub data Organization { chart: Chart, staff: Moves, projects: Moves }

// `nobody` names the department at which the trail ends, and says why it can't be the owner.
pub type Owner = department(Text) | nobody(Text, Absence)

pub fn Owner.sort_key(self) -> (Str, Int) {
  match self {
    :department(name) => (name, 0)
    :nobody(name, absence) => (name, 1 + Int(absence))
  }
}

// How much of one amount belongs to each owner.
pub type Portions = Map<Owner, Money>

pub spec fn portion_of(portions: Portions, owner: Owner) -> Money { portions.get(owner) else 0 }

// An owner's portion among some of the entries, for a loop that has seen only those.
pub spec fn sum_for(entries: [MapEntry<Owner, Money>], owner: Owner) -> Money {
  entries.filter(entry => entry.key == owner).sum(entry => entry.value)
}

pub proof fn sum_is_portion(portions: Portions, owner: Owner) {
  claim sum_for(portions.entry_list(), owner) == portion_of(portions, owner)
}

pub fn add(edit totals: Portions, more: Portions) {
  claim totals.values().sum() == (old totals).values().sum() + more.values().sum()
  claim every owner: Owner {
    totals.has(owner) == ((old totals).has(owner) or more.has(owner))
  }

  claim every owner: Owner {
    (totals.get(owner) else 0) == ((old totals).get(owner) else 0) + (more.get(owner) else 0)
  }

  for owner, amount in more { totals.get_or_insert(owner, 0) += amount }
}

pub spec fn unowned_total(portions: Portions) -> Money {
  portions.entry_list()
    .filter(portion => portion.key is :nobody(_, _))
    .sum(portion => portion.value)
}

// What decided a charge's owners.
pub type Basis = sender | project | shares | owner | default_owner

pub data Allocation { basis: Basis, portions: Portions }

pub spec fn is_allocation_of(
  organization: Organization,
  charge: Charge,
  allocation: Allocation,
) -> Bool {
  opaque

  (chart, portions) = (organization.chart, allocation.portions)

  // No cent is lost or made up, and none goes to a department that didn't exist that day.
  is_whole = portions.values().sum() == charge.amount
    and every _, part in portions { money.has_sign_of(part, charge.amount) }
  have_existed = every name: Text {
    if portions.has(:department(name)) { chart.exists(name, charge.date) }
  }

  were_absent = every name: Text, absence: Absence {
    if portions.has(:nobody(name, absence)) { not chart.exists(name, charge.date) }
  }

  stays_as_billed = if goes_by_bill(organization, charge)
      and not chart.has_change(Position { department: charge.department }, charge.date) {
    has_only(portions, charge.department, charge.amount)
  }

  is_whole
    and have_existed
    and were_absent
    and (charge.owner is none or not has_ownerless(portions))
    and stays_as_billed
    and every changes: List<Change>, basis: Basis, name: Text {
      if is_placed_by(organization, changes, charge, basis, name) {
        allocation.basis == basis and is_all_for(portions, name, charge.amount)
      }
    }
}

// A known sender takes the whole charge, whatever its project and the shares say. With no known
// sender, so does a known project. `changes` are those that the chart was made from.
pub spec fn is_placed_by(
  organization: Organization,
  changes: [Change],
  charge: Charge,
  basis: Basis,
  name: Text,
) -> Bool {
  organization.chart.is_made_from(changes)
    and organization.chart.exists(name, charge.date)
    and match basis {
      :sender => moves.moved_to(changes, organization.staff, charge.sender, name, charge.date)
      :project => moves.is_unknown(organization.staff, charge.sender, charge.date)
        and moves.moved_to(changes, organization.projects, charge.project, name, charge.date)
      :shares | :owner | :default_owner => false
    }
}

// Says that the billed department existed, and that neither the sender nor the project can be
// placed.
pub spec fn goes_by_bill(organization: Organization, charge: Charge) -> Bool {
  opaque

  (chart, day) = (organization.chart, charge.date)
  chart.exists(charge.department, day)
    and moves.are_consistent(organization.staff)
    and moves.are_consistent(organization.projects)
    and any changes: List<Change> {
      chart.is_made_from(changes) and every name: Text {
        if chart.exists(name, day) {
          not moves.moved_to(changes, organization.staff, charge.sender, name, day)
            and not moves.moved_to(changes, organization.projects, charge.project, name, day)
        }
      }
    }
}

pub spec fn has_only(portions: Portions, name: Text, amount: Money) -> Bool {
  every owner: Owner {
    portion_of(portions, owner) == if owner == :department(name) { amount } else { 0 }
  }
}

pub spec fn has_valid_owner(chart: Chart, charge: Charge) -> Bool {
  if charge.owner is some(name) { chart.exists(name, charge.date) }
}

// A charge that has to wait for the earlier ones, since it may reach the same splits.
data Turn { date: Date, id: Str, at: Int, trail: Trail }

// Returns each charge's allocation, in the order given. Charges pass through the splits by date and
// then by id, and each month has its own tallies.
pub fn allocate_all(organization: Organization, charges: [Charge]) -> List<Allocation> {
  proved require every charge in charges { has_valid_owner(organization.chart, charge) }
  claim result.size == charges.size
  claim every at in 0..charges.size { is_allocation_of(organization, charges[at], result[at]) }

  var allocations = List<Allocation?>(), turns = List<Turn>(), months = Map<YearMonth, Tallies>()

  // On large books it's much faster to sort only the charges whose order can matter.
  for at, charge in charges {
    invariant allocations.size == at and are_allocations_of(organization, charges, allocations)
    invariant every turn in turns {
      turn.at < at and is_trail_of(organization, charges[turn.at], turn.trail)
    }

    trail = trail_of(organization, charge)
    if trail.basis == :shares and organization.chart.has_change(trail.start, charge.date) {
      turns.push(Turn { date: charge.date, id: charge.id, at, trail })
      allocations.push(none)
    } else {
      allocations.push(allocate(organization, charge, trail, edit months))
    }
  }

  turns.sort_by(turn => (turn.date, turn.id))
  for turn in turns {
    invariant allocations.size == charges.size
      and are_allocations_of(organization, charges, allocations)

    allocations[turn.at] = allocate(organization, charges[turn.at], turn.trail, edit months)
  }

  var decided = List<Allocation>()
  for done, allocation in take allocations {
    invariant decided.size == done
      and every at in 0..done { is_allocation_of(organization, charges[at], decided[at]) }

    decided.push(take allocation else panic("every charge has had its turn"))
  }

  decided
}

// `start` is the charge's owner, or else where the shares start from.
data Trail { basis: Basis, start: Position }

fn trail_of(organization: Organization, charge: Charge) -> Trail {
  claim is_trail_of(organization, charge, result)

  chart = organization.chart
  sender = moves.locate(chart, organization.staff, charge.sender, charge.date)
  if sender is some(start) and chart.exists(start.department, charge.date) {
    return Trail { basis: :sender, start }
  }

  project = moves.locate(chart, organization.projects, charge.project, charge.date)
  if project is some(start) and chart.exists(start.department, charge.date) {
    return Trail { basis: :project, start }
  }

  // A trail that has gone cold is better evidence only than a bill to a department that wasn't
  // there.
  billed = Position { department: charge.department }
  if chart.exists(charge.department, charge.date) { return Trail { basis: :shares, start: billed } }
  Trail { basis: :shares, start: sender else project else billed }
}

fn allocate(
  organization: Organization,
  charge: Charge,
  trail: Trail,
  edit months: Map<YearMonth, Tallies>,
) -> Allocation {
  proved require is_trail_of(organization, charge, trail)
  proved require has_valid_owner(organization.chart, charge)
  claim is_allocation_of(organization, charge, result)

  if trail.basis != :shares {
    return all_for(trail.start.department, charge.amount, trail.basis)
  }

  edit tallies = months.get_or_insert(charge.date.year_month(), Map())
  portions = by_shares(organization.chart, trail.start, charge.amount, charge.date, edit tallies)
  if charge.owner is some(name) and has_ownerless(portions) {
    return Allocation { basis: :owner, portions: with_owner(portions, name) }
  }

  Allocation { basis: :shares, portions }
}

// Says that `after` is what the default owner `name` makes of the allocation `before`.
pub spec fn is_defaulted(
  chart: Chart,
  charge: Charge,
  name: Text,
  before: Allocation,
  after: Allocation,
) -> Bool {
  opaque

  if not has_ownerless(before.portions) { return identical(after, before) }
  any taker: Text {
    chart.is_end_of_trail(name, taker, charge.date)
      and if chart.exists(taker, charge.date) {
        after.basis == :default_owner and has_taken(taker, before.portions, after.portions)
      } else {
        identical(after, before)
      }
  }
}

// Says that `taker` has gained all that had no owner, and that no other department is affected.
pub spec fn has_taken(taker: Text, before: Portions, after: Portions) -> Bool {
  not has_ownerless(after) and every name: Text {
    portion_of(after, :department(name))
      == portion_of(before, :department(name))
        + if name == taker { unowned_total(before) } else { 0 }
  }
}

// Gives whatever the charges' allocations leave with no owner to the department `name`, or to the
// one that its mergers have led to. A charge from a day on which that didn't exist is left as it
// is.
pub fn give_to_default(
  organization: Organization,
  charges: [Charge],
  edit allocations: List<Allocation>,
  name: Text,
) {
  proved require allocations.size == charges.size
    and every at in 0..charges.size { is_allocation_of(organization, charges[at], allocations[at]) }

  claim allocations.size == charges.size
  claim every at in 0..charges.size { is_allocation_of(organization, charges[at], allocations[at]) }

  claim every at in 0..charges.size {
    is_defaulted(organization.chart, charges[at], name, (old allocations)[at], allocations[at])
  }

  for at, charge in charges {
    invariant allocations.size == charges.size
      and every i in 0..charges.size { is_allocation_of(organization, charges[i], allocations[i]) }

    // The earlier allocations are done, and the later ones are as they were given.
    invariant every i in 0..at {
      is_defaulted(organization.chart, charges[i], name, (old allocations)[i], allocations[i])
    }

    invariant every i in at..charges.size { identical(allocations[i], (old allocations)[i]) }

    portions = allocations[at].portions
    if not has_ownerless(portions) { continue }
    taker = organization.chart.follow(Position { department: name }, charge.date).department
    if organization.chart.exists(taker, charge.date) {
      allocations[at] = Allocation { basis: :default_owner, portions: with_owner(portions, taker) }
    }
  }
}

pub fn has_ownerless(portions: Portions) -> Bool {
  claim result
    == any name: Text, absence: Absence { portion_of(portions, :nobody(name, absence)) != 0 }

  portions.any((owner, part) => owner is :nobody(_, _) and part != 0)
}

pub fn has_owned(portions: Portions) -> Bool {
  claim result == any name: Text { portion_of(portions, :department(name)) != 0 }
  claim result or unowned_total(portions) == portions.values().sum()

  portions.any((owner, part) => owner is :department(_) and part != 0)
}

// Gives every ownerless portion to the department `name`.
fn with_owner(portions: Portions, name: Text) -> Portions {
  claim has_taken(name, portions, result)
  claim result.values().sum() == portions.values().sum()
  claim every owner: Owner {
    if result.has(owner) {
      owner == :department(name) or (owner is :department(_) and portions.has(owner))
    }
  }

  claim every whole: Money {
    if every _, part in portions { money.has_sign_of(part, whole) } {
      every _, part in result { money.has_sign_of(part, whole) }
    }
  }

  var owned = Map<Owner, Money>()
  for owner, part in portions {
    invariant every other: Text {
      to_come = _rest.entry_list()
        .filter(portion => portion.key is :nobody(_, _))
        .sum(portion => portion.value)
      kept = if _rest.has(:department(other)) {
        0
      } else {
        portion_of(portions, :department(other))
      }

      portion_of(owned, :department(other))
        == kept + if other == name { unowned_total(portions) - to_come } else { 0 }
    }

    taker: Owner = if owner is :nobody(_, _) { :department(name) } else { owner }
    owned.get_or_insert(taker, 0) += part
  }

  owned
}

pub spec fn is_all_for(portions: Portions, name: Text, amount: Money) -> Bool {
  portions.size == 1 and portions.get(:department(name)) == amount
}

fn all_for(name: Str, amount: Money, basis: Basis) -> Allocation {
  var portions = Map<Owner, Money>()
  portions[:department(name)] = amount
  Allocation { basis, portions }
}

pub fn by_shares(
  chart: Chart,
  start: Position,
  amount: Money,
  day: Date,
  edit tallies: Tallies,
) -> Portions {
  claim result.values().sum() == amount
  claim every _, part in result { money.has_sign_of(part, amount) }
  claim every name: Text {
    if result.has(:department(name)) { chart.exists(name, day) }
  }

  claim every name: Text, absence: Absence {
    if result.has(:nobody(name, absence)) { not chart.exists(name, day) }
  }

  claim if chart.exists(start.department, day) and not chart.has_change(start, day) {
    has_only(result, start.department, amount)
  }

  var portions = Map<Owner, Money>()
  held = chart.share_out(start, amount, day, edit tallies)
  for name, part in held {
    invariant portions.values().sum() + _rest.entry_list().sum(entry => entry.value) == amount
    invariant if chart.exists(start.department, day) and not chart.has_change(start, day) {
      has_only(portions, start.department, if _rest.has(start.department) { 0 } else { amount })
    }

    owner: Owner = match chart.absence(name, day) {
      none => :department(name)
      some(absence) => :nobody(name, absence)
    }

    portions.get_or_insert(owner, 0) += part
  }

  portions
}
