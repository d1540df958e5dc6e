// The organization chart over time: which departments exist on each day, and what becomes of them.
pub module

part shares, proofs/steps

import json { Json }
import sorted { SortedMap }
import time { Date }
import ./money { Money }
import ./tally { Tally }

pub type Name = Text where not it.is_empty(), "can't be blank"

pub type Hundredths = Decimal(2)
pub type Percent = Hundredths where 0 <= it <= 100

// A department with no opening day has always existed. Only a change ends one.
pub data Department is Json { opened: Date? = none }

// `on` is the first day of the new arrangement, so a department that ends is gone on that day.
pub type Change = split(Split) | merge(Merge) | close(Close)
pub Change is Json { tag = :member("type") }

// `from` carries on if it's one of `into`, and ends otherwise.
pub data Split { on: Date, from: Name, into: Map<Name, Percent> }

// `into` may be one of `from`, and then absorbs the others.
pub data Merge { on: Date, from: List<Name>, into: Name }

pub data Close { on: Date, department: Name }

// Why a department doesn't exist on some day. The output lists one name's reasons in this order.
pub table Absence | message: Str {
  not_listed      | "isn't among the departments"
  not_open_yet    | "hasn't opened yet"
  ended           | "has ended by then"
}

pub data BadChange { department: Text, on: Date, flaw: Flaw }
pub type Flaw = absent(Absence) | changed_twice | bad_shares

pub BadChange is Shown {
  fn text(self) -> Text {
    reason = match @flaw {
      :absent(absence) => absence.message
      :changed_twice => "has more than one change that day"
      :bad_shares => "is split into shares that don't add up to 100"
    }

    "the change on {@on} can't be made: {@department} {reason}"
  }
}

data Share { department: Text, percent: Percent }

// What a change does to one department. A closure has no successors.
data Step { on: Date, successors: List<Share> }

data History { opened: Date?, ended: Date? = none, steps: List<Step> = [] }

pub type Chart { histories: Map<Text, History> }

// Says, from the input alone, that a department existed on `day`.
pub spec fn existed(
  departments: Map<Name, Department>,
  changes: [Change],
  name: Text,
  day: Date,
) -> Bool {
  department = departments.get(name) else return false
  not (department.opened is some(opened) and day < opened)
    and every change in changes { not has_ended(change, name, day) }
}

pub spec fn has_ended(change: Change, name: Text, day: Date) -> Bool {
  match change {
    :split(split) => split.on <= day and split.from == name and not split.into.has(name)
    :merge(merge) => merge.on <= day
      and merge.into != name
      and any from in merge.from { from == name }
    :close(close) => close.on <= day and close.department == name
  }
}

// Says that a department has been split by `day`, whether or not it carried on.
pub spec fn has_split(changes: [Change], name: Text, day: Date) -> Bool {
  any change in changes {
    change is :split(split) and split.from == name and split.on <= day
  }
}

// A department ends on a day, and all of it goes to one successor.
pub data Handover { on: Date, to: Text }

// A split into just one other department counts as a merger.
pub spec fn is_handover(change: Change, name: Text, handover: Handover) -> Bool {
  name != handover.to and match change {
    :split(split) => split.on == handover.on
      and split.from == name
      and split.into.size == 1
      and split.into.has(handover.to)
    :merge(merge) => merge.on == handover.on
      and merge.into == handover.to
      and any from in merge.from { from == name }
    :close(_) => false
  }
}

// Says that `on` is after `since`. With no `since`, every day is.
pub spec fn is_after(on: Date, since: Date?) -> Bool {
  not (since is some(passed) and on <= passed)
}

// Says that none or more mergers after `since`, one after another, lead from `from` to `to` by
// `day`.
pub spec fn is_carried(changes: [Change], from: Text, since: Date?, to: Text, day: Date) -> Bool {
  decreases (
    if since is none { 1 } else { 0 },
    max(day.day_number() - (since else day).day_number(), 0),
  )

  from == to or any next: Handover {
    is_after(next.on, since)
      and next.on <= day
      and changes.any(change => is_handover(change, from, next))
      and is_carried(changes, next.to, next.on, to, day)
  }
}

// The changes may come in any order. Those of one day all happen at once, so a successor has to be
// a department that's still there afterward.
pub fn Chart.new(departments: Map<Name, Department>, changes: [Change]) -> Chart fails BadChange {
  claim if succeeds {
    every name: Text, day: Date {
      result.exists(name, day) == existed(departments, changes, name, day)
    }
  }

  claim if succeeds { result.is_made_from(changes) }

  var chart = Chart { histories: Map() }
  for name, department in departments {
    chart.histories[name] = History { opened: department.opened }
  }

  for done, change in changes {
    invariant every name: Text, day: Date {
      chart.exists(name, day) == existed(departments, changes[..done], name, day)
    }

    invariant every at in 0..done { chart.has_recorded(changes[at]) }
    invariant chart.has_only_steps_of(changes)

    chart.record(change)
  }

  chart.sort_steps()
  for name, history in chart.histories { chart.check_steps(name, history) }
  prove every _, history in chart.histories { history.is_in_order() }

  // A merger that absorbs nobody has left no step to check.
  for change in changes {
    if change is :merge(merge) { chart.check_successor(merge.into, merge.on) }
  }

  chart
}

fn Chart.record(edit self, change: Change) {
  claim if succeeds {
    every name: Text, day: Date {
      @exists(name, day) == ((old self).exists(name, day) and not has_ended(change, name, day))
    }
  }

  claim if succeeds { @has_recorded(change) }
  claim every name: Text, handover: Handover {
    if (old self).has_step(name, handover) { @has_step(name, handover) }
  }

  claim every name: Text, step: Step {
    if @lists(name, step) {
      (old self).lists(name, step) or step.comes_from(change, name)
    }
  }

  match change {
    :split(split) => {
      if split.into.values().sum(percent => percent.units) != Hundredths(100).units {
        fail BadChange { department: split.from, on: split.on, flaw: :bad_shares }
      }

      var successors = split.into.map((department, percent) => Share { department, percent })

      // An odd cent that's tied goes to the earlier share, which mustn't depend on the input's
      // order.
      successors.sort_by(share => share.department[..])
      @add_step(split.from, Step { on: split.on, successors }, ends: not split.into.has(split.from))
    }
    :merge(merge) => for at, source in merge.from {
      invariant every name: Text, day: Date {
        is_merged = merge.on <= day
          and merge.into != name
          and any i in 0..at { merge.from[i] == name }
        @exists(name, day) == ((old self).exists(name, day) and not is_merged)
      }

      invariant every name: Text, handover: Handover {
        if (old self).has_step(name, handover) { @has_step(name, handover) }
      }

      invariant every name: Text, step: Step {
        if @lists(name, step) {
          (old self).lists(name, step) or step.comes_from(change, name)
        }
      }

      invariant every i in 0..at {
        merge.from[i] == merge.into
          or @has_step(merge.from[i], Handover { on: merge.on, to: merge.into })
      }

      if source == merge.into { continue }
      successors: List<Share> = [Share { department: merge.into, percent: 100 }]
      @add_step(source, Step { on: merge.on, successors }, ends: true)
    }
    :close(close) => @add_step(close.department, Step { on: close.on, successors: [] }, ends: true)
  }
}

fn Chart.add_step(edit self, name: Str, take step: Step, ends: Bool) {
  claim every other: Text, handover: Handover {
    if (old self).has_step(other, handover) { @has_step(other, handover) }
  }

  claim every handover: Handover {
    if succeeds and ends and (old step).makes(handover) { @has_step(name, handover) }
  }

  claim every other: Text, listed: Step {
    if @lists(other, listed) {
      (old self).lists(other, listed) or (other == name and listed == old step)
    }
  }

  edit history = @histories.get(name)
    else fail BadChange { department: name, on: step.on, flaw: :absent(:not_listed) }
  if ends and not (history.ended is some(ended) and ended < step.on) { history.ended = step.on }
  history.steps.push(step)
}

fn Chart.sort_steps(edit self) {
  claim every name: Text, day: Date { @exists(name, day) == (old self).exists(name, day) }
  claim every name: Text, handover: Handover {
    if (old self).has_step(name, handover) { @has_step(name, handover) }
  }

  claim every name: Text, step: Step {
    if @lists(name, step) { (old self).lists(name, step) }
  }

  claim every _, history in @histories { history.is_sorted() }

  for _, edit history in @histories { history.steps.sort_by(step => step.on) }
}

fn Chart.check_steps(self, name: Str, history: History) {
  claim if succeeds and history.is_sorted() { history.is_in_order() }

  for at, step in history.steps {
    on = step.on
    if history.opened is some(opened) and on < opened {
      fail BadChange { department: name, on, flaw: :absent(:not_open_yet) }
    }

    if history.ended is some(ended) and ended < on {
      fail BadChange { department: name, on, flaw: :absent(:ended) }
    }

    if at > 0 and history.steps[at - 1].on == on {
      fail BadChange { department: name, on, flaw: :changed_twice }
    }

    for share in step.successors { @check_successor(share.department, on) }
  }
}

fn Chart.check_successor(self, department: Str, on: Date) {
  if @absence(department, on) is some(absence) {
    fail BadChange { department, on, flaw: :absent(absence) }
  }
}

// Returns none if the department exists on that day.
pub fn Chart.absence(self, department: Str, day: Date) -> Absence? {
  history = @histories.get(department) else return :not_listed
  if history.opened is some(opened) and day < opened { return :not_open_yet }
  if history.ended is some(ended) and ended <= day { return :ended }
  none
}

pub fn Chart.exists(self, department: Str, day: Date) -> Bool { @absence(department, day) is none }

pub fn Chart.opening_day(self, department: Str) -> Date? { (try @histories.get(department)).opened }
