// Makes valid books from a seed. There are few names and days, so that things often coincide.
import random
import time { Date }
import ./budgets { Budget }
import ./chart { Change, Close, Department, Hundredths, Merge, Name, Percent, Split }
import ./mailroom { Books }
import ./money { Money }
import ./moves { Move, Moves }
import ./owners { Charge }
import ./samples { day, month }

const names: List<Name> = ["A", "B", "C", "D", "E", "F"]
const movers: List<Name> = ["x", "y", "z"]

pub fn calendar() -> List<Date> {
  ["01-01", "01-31", "02-01", "02-02", "02-28", "03-01", "03-15", "04-30"].map(text => day(text))
}

fn pick<T: Copy>(edit rng: random.Rng, items: [T]) -> T { items[rng.below(items.size)] }

fn maybe(edit rng: random.Rng, items: [Name]) -> Name? {
  if items.is_empty() or rng.below(3) == 0 { none } else { pick(edit rng, items) }
}

fn random_change(edit rng: random.Rng, on: Date, from: Name, survivors: [Name]) -> Change {
  if not survivors.has(from) {
    if survivors.is_empty() or rng.below(4) == 0 { return :close(Close { on, department: from }) }
    if rng.below(2) == 0 {
      return :merge(Merge { on, from: [from], into: pick(edit rng, survivors) })
    }
  }

  var units = Map<Name, Int>(), left = 10_000
  for _ in 0..1 + rng.below(4) {
    share = pick(edit rng, [0, left / 2, rng.below(left + 1)])
    units.get_or_insert(pick(edit rng, survivors), 0) += share
    left -= share
  }

  units.get_or_insert(if survivors.has(from) { from } else { pick(edit rng, survivors) }, 0) += left
  var into = Map<Name, Percent>()
  for name, share in units { into[name] = Hundredths.units(share) }
  :split(Split { on, from, into })
}

fn add_moves(edit rng: random.Rng, edit all_moves: Moves, on: Date, existing: [Name]) {
  for mover in movers {
    if rng.below(6) > 0 { continue }
    edit moves = all_moves.get_or_insert(mover, [])
    moves.insert(rng.below(moves.size + 1), Move { on, to: maybe(edit rng, existing) })
  }
}

pub fn books_from(seed: u64) -> Books {
  var rng = random.new(seed)
  days = calendar()
  months = ["01", "02", "03", "04"].map(number => month(number))
  var books = Books { first_open_month: pick(edit rng, months), departments: Map() }
  for name in names {
    opened: Date? = if rng.below(3) == 0 { pick(edit rng, days) } else { none }
    books.departments[name] = Department { opened }
  }

  var existing = names.filter(name => books.departments[name].opened is none)
  for on in days {
    existing += names.filter(name => books.departments[name].opened == on)
    survivors = existing.filter(_ => rng.below(8) > 0)
    for name in existing {
      if survivors.has(name) and rng.below(5) > 0 { continue }
      books.changes.push(random_change(edit rng, on, name, survivors))
    }

    existing = survivors
    add_moves(edit rng, edit books.staff, on, existing)
    add_moves(edit rng, edit books.projects, on, existing)
  }

  rng.shuffle(edit books.changes)
  billed = names + ["unlisted"]
  for id in 0..30 {
    books.charges.push(Charge {
      id: "{id}",
      date: pick(edit rng, days),
      department: pick(edit rng, billed),
      amount: Money.units(pick(edit rng, [rng.below(5), rng.below(5000), -rng.below(999)])),
      sender: maybe(edit rng, movers),
      project: maybe(edit rng, movers),
    })
  }

  for department in billed {
    for each_month in months {
      if rng.below(4) == 0 { continue }
      amount = Money.units(rng.below(pick(edit rng, [3, 6000])))
      books.budgets.push(Budget { department, month: each_month, amount })
    }
  }

  books
}
