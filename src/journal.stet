// Turns a decision about owners into balanced lines, and picks the month to post them in.
pub module

import json { Json }
import time { YearMonth }
import ./money { Money }
import ./owners { Owner, Portions }

// A positive amount adds to the department's costs or budget, and a negative one takes from it.
pub data Line is Json { department: Text, amount: Money }

pub spec fn owned_by_others(source: Str, portions: [MapEntry<Owner, Money>]) -> Money {
  portions
    .filter(portion => portion.key is :department(name) and name != source)
    .sum(portion => portion.value)
}

proof fn portions_add_up(source: Str, portions: Portions) {
  claim portions.values().sum()
    == owned_by_others(source, portions.entry_list())
      + owners.portion_of(portions, :department(source))
      + owners.unowned_total(portions)

  owners.sum_is_portion(portions, :department(source))
}

// How much the lines add to a department.
pub spec fn net(lines: [Line], name: Text) -> Money {
  lines.filter(line => line.department == name).sum(line => line.amount)
}

// Returns the lines that move each portion from `source` to its owner, or no lines if nothing
// moves. A portion with no owner stays where it is.
pub fn lines_for(source: Str, portions: Portions) -> List<Line> {
  claim result.sum(line => line.amount) == 0
  claim if result.size > 0 { result.size >= 2 and result[0].department == source }
  claim every at in 1..result.size {
    portions.get(:department(result[at].department)) == result[at].amount
  }

  claim every at in 1..result.size { result[at].department != source and result[at].amount != 0 }

  // No owner is left out.
  claim every name: Text {
    if name != source and portions.get(:department(name)) is some(amount) and amount != 0 {
      result.has(Line { department: name, amount })
    }
  }

  claim result.size <= portions.size + 1

  // So `source` gives up just the portions that other departments own.
  claim (result.first()?.amount else 0) == -owned_by_others(source, portions.entry_list())

  // Posting them leaves each department with just its own portion, and `source` with the unowned
  // ones besides.
  claim every name: Text {
    if name != source {
      net(result, name) == owners.portion_of(portions, :department(name))
    }
  }

  claim portions.values().sum() + net(result, source)
    == owners.portion_of(portions, :department(source)) + owners.unowned_total(portions)

  var received = List<Line>()
  for owner, amount in portions {
    invariant received.sum(line => line.amount) + owned_by_others(source, _rest.entry_list())
      == owned_by_others(source, portions.entry_list())
    invariant received.size + _rest.size() <= portions.size
    invariant every line in received { portions.get(:department(line.department)) == line.amount }
    invariant every name: Text {
      is_done = name != source and not _rest.has(:department(name))
      net(received, name)
        == if is_done { owners.portion_of(portions, :department(name)) } else { 0 }
    }

    invariant every name: Text {
      if name != source
          and not _rest.has(:department(name))
          and portions.get(:department(name)) is some(part)
          and part != 0 {
        received.has(Line { department: name, amount: part })
      }
    }

    if owner is :department(department) and department != source and amount != 0 {
      received.push(Line { department, amount })
    }
  }

  proof portions_add_up(source, portions)
  in_order(source, -received.sum(line => line.amount), received)
}

// Says that the lines add up to zero, that the first is for `source`, and that each of the others
// has all that another department gets, which isn't zero.
pub spec fn is_correction(lines: [Line], source: Text) -> Bool {
  lines.sum(line => line.amount) == 0
    and (lines.size == 0 or (lines.size >= 2 and lines[0].department == source))
    and every at in 1..lines.size {
      line = lines[at]
      line.department != source and line.amount != 0 and line.amount == net(lines, line.department)
    }
}

// Says that `posted` and `lines` together leave each department with just its own portion, and
// `source` with the unowned ones besides.
pub spec fn completes(lines: [Line], source: Text, portions: Portions, posted: [Line]) -> Bool {
  every name: Text {
    owned = owners.portion_of(portions, :department(name))
    net(posted, name) + net(lines, name)
      == if name == source {
        owned + owners.unowned_total(portions) - portions.values().sum()
      } else {
        owned
      }
  }
}

// Says that what the lines add to a department is all in one of them.
pub spec fn is_netted(lines: [Line]) -> Bool {
  lines.all(line => line.amount == net(lines, line.department)) and every name: Text {
    net(lines, name) == 0
      or any line in lines { line.department == name and line.amount == net(lines, name) }
  }
}

// Returns the lines that give each owner its portion, when `posted` has already moved some from
// `source`. Returns none if the amounts are too large to add up.
pub fn lines_after(source: Str, portions: Portions, posted: [Line]) -> List<Line>? {
  proved require posted.sum(line => line.amount) == 0
  claim if result is some(lines) {
    is_correction(lines, source) and completes(lines, source, portions, posted)
  }

  claim if result is some(lines) and posted.size > 0 { is_netted(lines) }
  claim if posted.size == 0 { result is some(lines) and lines.size <= portions.size + 1 }

  due = lines_for(source, portions)

  // `difference` would return the same lines, but would slow a first run by a Map for each charge.
  if posted.is_empty() { due } else { difference(source, due, posted) }
}

// Returns the lines that turn the effect of `posted` into that of `due`, or no lines if it's the
// same. Returns none if the amounts are too large to add up.
pub fn difference(source: Str, due: [Line], posted: [Line]) -> List<Line>? {
  proved require due.sum(line => line.amount) == 0 and posted.sum(line => line.amount) == 0
  claim if result is some(lines) { is_correction(lines, source) and is_netted(lines) }
  claim if result is some(lines) {
    every name: Text { net(lines, name) == net(due, name) - net(posted, name) }
  }

  var left = Map<Text, Money>()
  for at, line in due {
    invariant left.values().sum() == due[..at].sum(each_line => each_line.amount)
    invariant every name: Text { (left.get(name) else 0) == net(due[..at], name) }

    left.get_or_insert(line.department, 0) += line.amount
  }

  for at, line in posted {
    invariant left.values().sum() == -posted[..at].sum(each_line => each_line.amount)
    invariant every name: Text {
      (left.get(name) else 0) == net(due, name) - net(posted[..at], name)
    }

    edit amount = left.get_or_insert(line.department, 0)
    amount = try amount.checked_sub(line.amount)
  }

  var others = List<Line>()
  for department, amount in left {
    invariant others.sum(line => line.amount) + _rest.entry_list().sum(entry => entry.value)
      == if _rest.has(source) { 0 } else { -(left.get(source) else 0) }
    invariant every name: Text {
      net(others, name) == if name == source or _rest.has(name) { 0 } else { left.get(name) else 0 }
    }

    invariant every line in others {
      line.department != source and line.amount != 0 and left.get(line.department) == line.amount
    }

    if department != source and amount != 0 { others.push(Line { department, amount }) }
  }

  prove every name: Text {
    net(others, name) == if name == source { 0 } else { left.get(name) else 0 }
  }

  in_order(source, left.get(source) else 0, others)
}

// Returns a line for `source`, even at 0.00, and then the others in order of name. With no others,
// nothing moves, and there are no lines.
fn in_order(source: Str, amount: Money, take others: List<Line>) -> List<Line> {
  claim result.size == if (old others).is_empty() { 0 } else { (old others).size + 1 }
  claim if result.size > 0 { result[0] == Line { department: source, amount } }
  claim every at in 1..result.size { (old others).has(result[at]) }
  claim every line in old others { result.has(line) }
  claim if result.size > 0 {
    result.sum(line => line.amount) == amount + (old others).sum(line => line.amount)
  }

  claim every name: Text {
    net(result, name)
      == net(old others, name) + if name == source and result.size > 0 { amount } else { 0 }
  }

  if others.is_empty() { return [] }
  others.sort_by(line => line.department[..])
  [Line { department: source, amount }] + others
}

pub fn is_balanced(lines: [Line]) -> Bool {
  claim result == (lines.sum(line => line.amount) == 0)

  lines.sum(line => i128(line.amount.units)) == 0
}

// Books close in order, so every month before `first_open` is closed, and no later one is.
pub fn posting_month(month: YearMonth, first_open: YearMonth) -> YearMonth {
  claim result >= first_open
  claim result == if month >= first_open { month } else { first_open }

  if month < first_open { first_open } else { month }
}
