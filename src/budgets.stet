// Decides whose each budget rightfully is. The spent part goes with the costs that it paid for, and
// the rest by the agreed shares.
pub module

import json { Json }
import time { Date, YearMonth }
import ./chart { Absence, Chart, Name, Position, Tallies }
import ./money { Money }
import ./owners { Owner, Portions }

pub type Allowance = Money where it >= 0

// What a department was given to spend on mail in one month.
pub data Budget is Json { department: Name, month: YearMonth, amount: Allowance }

// All that has no owner counts as one net cost. Neither that nor a department's is below zero.
pub spec fn needed(costs: Portions) -> Money {
  owned = costs.entry_list().filter(cost => cost.key is :department(_) and cost.value > 0)
  owned.sum(cost => cost.value) + max(owners.unowned_total(costs), 0)
}

spec fn covers(portions: Portions, costs: Portions) -> Bool {
  every owner, cost in costs {
    if owner is :department(_) and cost > 0 { (portions.get(owner) else 0) >= cost }
  }
}

// `costs` says who owns the charges that were billed to this department in this month.
pub fn allocate(chart: Chart, budget: Budget, costs: Portions) -> Portions {
  claim result.values().sum() == budget.amount
  claim every _, part in result { part >= 0 }

  // Only a department that existed that month gets any, unless it owns one of the costs.
  claim every name: Text {
    if result.has(:department(name)) {
      costs.has(:department(name))
        or any day: Date { day.year_month() == budget.month and chart.exists(name, day) }
    }
  }

  claim every name: Text, absence: Absence {
    if result.has(:nobody(name, absence)) {
      costs.has(:nobody(name, absence)) or any day: Date {
        day.year_month() == budget.month and not chart.exists(name, day)
      }
    }
  }

  // If the budget was enough for the costs, each department gets enough for its own.
  claim if needed(costs) <= budget.amount { covers(result, costs) }

  var portions = cover(costs, budget.amount)
  unspent = budget.amount - portions.values().sum()
  stretches = stretches_of(chart, budget)
  parts = unspent.split_by_weights(stretches.map(stretch => stretch.days))
    else panic("a stretch has at least one day")
  start = Position { department: budget.department }
  for at, part in parts {
    invariant if needed(costs) <= budget.amount { covers(portions, costs) }

    // With fresh tallies, each part is rounded by itself.
    var tallies: Tallies = Map()
    owners.add(
      edit portions,
      owners.by_shares(chart, start, part, stretches[at].first, edit tallies),
    )
  }

  portions
}

// Gives each owner as much as it needs, or if `available` is too little, a part in proportion.
fn cover(costs: Portions, available: Allowance) -> Portions {
  claim every owner: Owner {
    if result.has(owner) { costs.has(owner) }
  }

  claim result.values().sum() <= available
  claim every _, part in result { part >= 0 }
  claim if needed(costs) <= available { covers(result, costs) }

  needs = needs_of(costs)
  amounts = if needs.sum(need => need.value) <= available {
    needs.map(need => need.value)
  } else {
    available.split_by_weights(needs.map(need => need.value.units))
      else panic("no need is negative, and they add up to more than what's available")
  }

  var portions = Map<Owner, Money>()
  for at, amount in amounts {
    invariant every _, part in portions { part >= 0 }
    invariant every i in 0..at { (portions.get(needs[i].key) else 0) >= amounts[i] }

    portions.get_or_insert(needs[at].key, 0) += amount
  }

  portions
}

// A department needs its own costs, unless its refunds outweigh them.
fn needs_of(costs: Portions) -> List<MapEntry<Owner, Money>> {
  claim result.sum(need => need.value) == needed(costs)
  claim every need in result { need.value >= 0 and costs.has(need.key) }
  claim every owner, cost in costs {
    if owner is :department(_) and cost > 0 { result.has(MapEntry { key: owner, value: cost }) }
  }

  owned = costs.entry_list().filter(cost => cost.key is :department(_) and cost.value > 0)

  // Sorted, so that the order of the charges doesn't decide who gets a tied cent.
  (owned + ownerless_needs(costs)).sorted_by(need => need.key.sort_key())
}

// Nets the ownerless costs, and divides the result in proportion among those that are positive.
fn ownerless_needs(costs: Portions) -> List<MapEntry<Owner, Money>> {
  claim result.sum(need => need.value) == max(owners.unowned_total(costs), 0)
  claim every need in result { need.value >= 0 and costs.has(need.key) }

  ownerless = costs.entry_list().filter(cost => cost.key is :nobody(_, _))
  net = ownerless.sum(cost => cost.value)
  if net <= 0 { return [] }

  positive = ownerless.filter(cost => cost.value > 0).sorted_by(cost => cost.key.sort_key())
  parts = net.split_by_weights(positive.map(cost => cost.value.units))
    else panic("a positive sum has a positive term")
  var needs = List<MapEntry<Owner, Money>>()
  for at, part in parts { needs.push(MapEntry { key: positive[at].key, value: part }) }
  needs
}

// A run of days on which the same shares apply.
data Stretch { first: Date, days: Int }

// Cuts the budget's month at each change that reaches its department. If the department opens
// during the month, its budget is only for the days from then on.
fn stretches_of(chart: Chart, budget: Budget) -> List<Stretch> {
  claim every stretch in result { stretch.first.year_month() == budget.month }

  month = budget.month
  first = match chart.opening_day(budget.department) {
    some(opened) if opened.year_month() == month => opened
    else => month.first_day()
  }

  last = month.last_day()
  changes = chart.change_days(Position { department: budget.department }, last)
  starts = [first] + changes.filter(on => on.year_month() == month and on > first)
  List.filled_by(starts.size, at => {
    end: Int = if starts.get(at + 1) is some(next) { next.day } else { last.day + 1 }
    Stretch { first: starts[at], days: end - starts[at].day }
  })
}
