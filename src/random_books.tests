// Makes books from a seed, which are valid unless their function says otherwise. There are few
// names and days, so that things often coincide.
import random
import time { Date }
import ./budgets { Budget }
import ./chart { Change, Chart, Close, Department, Hundredths, Merge, Name, Percent, Split }
import ./journal { Line }
import ./mailroom { Books, Corrections }
import ./money { Money }
import ./moves { Move, Moves }
import ./owners { Charge }

const names: List<Name> = ["A", "B", "C", "D", "E", "F", "G", "H"]
const movers: List<Name> = ["x", "y", "z"]

// The only days on which anything happens. They cross a year's end and a leap day, and February
// comes twice.
pub const calendar: List<Date> = dates([
  "2027-02-01", "2027-02-28", "2027-12-01", "2027-12-31", "2028-01-01", "2028-01-31",
  "2028-02-01", "2028-02-02", "2028-02-28", "2028-02-29", "2028-03-01", "2028-03-15", "2028-04-30",
])

fn dates(texts: [Str]) -> List<Date> {
  texts.map(text => Date.read(text) else panic("a test's dates are valid"))
}

pub fn pick<T: Copy>(edit rng: random.Rng, items: [T]) -> T { items[rng.below(items.size)] }

fn maybe(edit rng: random.Rng, items: [Name]) -> Name? {
  if items.is_empty() or rng.below(3) == 0 { none } else { pick(edit rng, items) }
}

// Each department in `existing` but not in `survivors` ends, and some of the others have a
// spin-off.
fn random_changes(
  edit rng: random.Rng,
  on: Date,
  existing: [Name],
  survivors: [Name],
) -> List<Change> {
  var changes = List<Change>(), ending = existing.filter(name => not survivors.has(name))
  while ending.pop() is some(from) {
    changes.push(
      if survivors.is_empty() or rng.below(5) == 0 {
        :close(Close { on, department: from })
      } else if rng.below(2) == 0 {
        others = ending.split_off(rng.below(ending.size + 1))
        random_merge(edit rng, on, others + [from], survivors)
      } else {
        random_split(edit rng, on, from, survivors)
      }
    )
  }

  for from in survivors {
    if rng.below(8) == 0 { changes.push(random_split(edit rng, on, from, survivors)) }
  }

  changes
}

fn random_merge(
  edit rng: random.Rng,
  on: Date,
  take from: List<Name>,
  survivors: [Name],
) -> Change {
  into = pick(edit rng, survivors)
  if rng.below(2) == 0 { from.insert(rng.below(from.size + 1), into) }
  :merge(Merge { on, from, into })
}

fn random_split(edit rng: random.Rng, on: Date, from: Name, survivors: [Name]) -> Change {
  var units = Map<Name, Int>(), left = 10_000
  for _ in 0..1 + rng.below(4) {
    share = pick(edit rng, [0, left / 2, rng.below(left + 1)])
    units.get_or_insert(pick(edit rng, survivors), 0) += share
    left -= share
  }

  units.get_or_insert(if survivors.has(from) { from } else { pick(edit rng, survivors) }, 0) += left
  var into = Map<Name, Percent>()
  for name, share in units { into[name] = Hundredths.units(share) }
  :split(Split { on, from, into })
}

fn add_moves(edit rng: random.Rng, edit all_moves: Moves, on: Date, existing: [Name]) {
  for mover in movers {
    if rng.below(6) > 0 { continue }
    edit moves = all_moves.get_or_insert(mover, [])
    moves.insert(rng.below(moves.size + 1), Move { on, to: maybe(edit rng, existing) })
  }
}

// These aren't valid books until `with_default_owner` has dealt with the charges to "unlisted". No
// charge has an owner, and every move is to a department that exists.
fn draft_from(seed: u64) -> Books {
  var rng = random.new(seed)
  months = Set.of(calendar.map(date => date.year_month())).keys()
  var books = Books { first_open_month: pick(edit rng, months), departments: Map() }
  for name in names {
    opened: Date? = if rng.below(3) == 0 { pick(edit rng, calendar) } else { none }
    books.departments[name] = Department { opened }
  }

  var existing = names.filter(name => books.departments[name].opened is none)
  for on in calendar {
    existing += names.filter(name => books.departments[name].opened == on)

    // On most days few departments end, and on some many do.
    odds = pick(edit rng, [3, 30, 30, 30])
    survivors = existing.filter(_ => rng.below(odds) > 0)
    books.changes += random_changes(edit rng, on, existing, survivors)
    existing = survivors
    add_moves(edit rng, edit books.staff, on, existing)
    add_moves(edit rng, edit books.projects, on, existing)
  }

  rng.shuffle(edit books.changes)
  billed = names + ["unlisted"]
  for id in 0..60 {
    books.charges.push(Charge {
      id: "{id}",
      date: pick(edit rng, calendar),
      department: pick(edit rng, billed),
      amount: Money.units(pick(edit rng, [rng.below(5), rng.below(5000), -rng.below(999)])),
      sender: maybe(edit rng, movers),
      project: maybe(edit rng, movers),
    })
  }

  for department in billed {
    for each_month in months {
      if rng.below(4) == 0 { continue }
      amount = Money.units(rng.below(pick(edit rng, [3, 6000])))
      books.budgets.push(Budget { department, month: each_month, amount })
    }
  }

  books
}

// Gives most people and projects one more move, which may be to a department that has ended.
fn add_moves_to_ended(edit rng: random.Rng, edit books: Books) {
  add_one_move_each(edit rng, edit books.staff, books.departments)
  add_one_move_each(edit rng, edit books.projects, books.departments)
}

fn add_one_move_each(edit rng: random.Rng, edit all_moves: Moves, listed: Map<Name, Department>) {
  for _, edit moves in all_moves {
    (on, to) = (pick(edit rng, calendar), pick(edit rng, names))
    has_opened = not (listed[to].opened is some(opened) and on < opened)
    if has_opened and moves.all(move => move.on != on) { moves.push(Move { on, to }) }
  }
}

// Gives about a quarter of the charges an owner that existed on their date, and the others none.
// Half of the books get a default owner, which may exist on only some of the dates.
fn with_random_owners(edit rng: random.Rng, take books: Books) -> Books {
  chart = Chart.new(books.departments, books.changes) catch _ { panic("the changes are valid") }
  for edit charge in books.charges {
    name = pick(edit rng, names)
    charge.owner = if rng.below(3) == 0 and chart.exists(name, charge.date) { name } else { none }
  }

  with_default_owner(books, if rng.below(2) == 0 { pick(edit rng, names) } else { none })
}

// Returns valid books with that default owner. No department may get a charge to an unknown one
// that has no owner, so such a charge loses its sender and project, or else is made 0.00.
pub fn with_default_owner(take books: Books, default_owner: Name?) -> Books {
  for edit charge in books.charges {
    if books.departments.has(charge.department) or charge.owner is not none { continue }
    if default_owner is none {
      (charge.sender, charge.project) = (none, none)
    } else {
      charge.amount = 0
    }
  }

  Books { ..books, default_owner }
}

// There's no owner of either kind, and every move is to a department that exists.
pub fn simple_books_from(seed: u64) -> Books { with_default_owner(draft_from(seed), none) }

// These have some of everything that a first run can meet.
pub fn books_from(seed: u64) -> Books {
  var books = draft_from(seed), rng = random.new(seed +% 1)
  add_moves_to_ended(edit rng, edit books)
  with_random_owners(edit rng, books)
}

// Most charges go by the shares, and all are billed to two departments in February or March. So
// many of them meet at each split.
pub fn crowded_books_from(seed: u64) -> Books {
  var books = draft_from(seed), move_rng = random.new(seed +% 1), rng = random.new(seed +% 2)
  add_moves_to_ended(edit move_rng, edit books)
  days = calendar.filter(date => 2 <= date.month <= 3)
  billed = [pick(edit rng, names), pick(edit rng, names)]
  books.charges.truncate(30)
  for edit charge in books.charges {
    charge.date = pick(edit rng, days)
    charge.department = pick(edit rng, billed)
    charge.project = none
    if rng.below(3) > 0 { charge.sender = none }
  }

  with_random_owners(edit rng, books)
}

// Up to three runs have been posted, each on what was known at the time, and not always faithfully.
pub fn posted_books_from(seed: u64) -> Books {
  var rng = random.new(seed +% 3)
  var books = if rng.below(3) == 0 { books_from(seed) } else { crowded_books_from(seed) }
  for _ in 0..1 + rng.below(3) {
    var run = mailroom.correct(earlier_books(edit rng, books)) catch e { panic("{e}") }
    if rng.below(3) == 0 { mispost(edit rng, edit run) }
    books.posted.push(run)
  }

  books
}

// The books before a move or a charge arrived, or before the whole map was amended. The owners and
// the default owner may differ too.
fn earlier_books(edit rng: random.Rng, take books: Books) -> Books {
  match rng.below(4) {
    0 => _ = books.staff.swap_remove(pick(edit rng, movers))
    1 => books = Books { ..books, staff: Map(), projects: Map() }
    2 => {
      posted = Set.of(books.posted.flat_map(run => run.entries.map(entry => entry.charge)))
      is_adjusted = books.posted.any(run => not run.adjustments.is_empty())
      books.charges.retain(charge => is_adjusted or posted.has(charge.id) or rng.below(5) > 0)
    }
    else => books = Books {
      ..books_from(u64(rng.below(1000))),
      charges: books.charges,
      budgets: books.budgets,
      posted: books.posted,
    }
  }

  with_random_owners(edit rng, books)
}

// Loses some of the run and repeats some, and moves a few cents between any two departments.
fn mispost(edit rng: random.Rng, edit run: Corrections) {
  run.entries = run.entries.flat_map(entry => List.filled(times_posted(edit rng), entry))
  run.budget_transfers =
    run.budget_transfers.flat_map(transfer => List.filled(times_posted(edit rng), transfer))
  run.adjustments =
    run.adjustments.flat_map(adjustment => List.filled(times_posted(edit rng), adjustment))
  for edit entry in run.entries {
    amount = Money.units(rng.below(3))
    entry.lines.push(Line { department: pick(edit rng, names + ["unlisted"]), amount })
    entry.lines.push(Line { department: pick(edit rng, names), amount: -amount })
  }
}

fn times_posted(edit rng: random.Rng) -> Size { pick(edit rng, [0, 1, 1, 1, 2]) }

// Much of one month's mail has no owner, and refunds are nearly as common as charges. Each
// department has one sender, who has its name. A is billed, and may both open and close that month.
// It opens with a spin-off, so that its charges may lose their owner even while it exists.
pub fn ownerless_books_from(seed: u64) -> Books {
  var rng = random.new(seed)
  days = calendar.filter(date => "{date.year_month()}" == "2028-02")
  month = days[0].year_month()
  var books = Books { first_open_month: month, departments: Map() }
  for name in names {
    opened = if name == "A" { pick(edit rng, days) } else { calendar[0] }
    books.departments[name] = Department { opened }
    books.staff[name] = [Move { on: opened, to: name }]
    later = days.filter(date => date > opened)
    if not later.is_empty() and rng.below(8) > 0 {
      books.changes.push(:close(Close { on: pick(edit rng, later), department: name }))
    }
  }

  opened = books.departments["A"].opened else panic("A has an opening day")
  chart = Chart.new(books.departments, books.changes) catch _ { panic("the changes are valid") }
  existing = names.filter(name => chart.exists(name, opened))
  books.changes.push(random_split(edit rng, opened, "A", existing))

  most = pick(edit rng, [5, 5000])
  for id in 0..24 {
    books.charges.push(Charge {
      id: "{id}",
      date: pick(edit rng, days),
      department: "A",
      amount: Money.units(rng.below(2 * most) - most + 1),
      sender: maybe(edit rng, names),
    })
  }

  books.budgets.push(Budget { department: "A", month, amount: Money.units(rng.below(3 * most)) })
  books
}

// Adds one thing with no regard for the rest, so the books may or may not still be valid.
pub fn meddled_books_from(seed: u64) -> Books {
  var books = books_from(seed), rng = random.new(~seed)
  on = pick(edit rng, calendar)
  all_names = names + ["unlisted"]
  (name, other) = (pick(edit rng, all_names), pick(edit rng, all_names))
  match rng.below(9) {
    0 => books.changes.push(:close(Close { on, department: name }))
    1 => books.changes.push(random_split(edit rng, on, name, [other, pick(edit rng, all_names)]))
    2 => {
      from = List.filled_by(rng.below(3), _ => pick(edit rng, all_names))
      books.changes.push(random_merge(edit rng, on, from, [name]))
    }
    3 => add_moves(edit rng, edit books.staff, on, [name])
    4 => add_moves(edit rng, edit books.projects, on, [name])
    5 => books.charges.push(Charge {
      id: "{rng.below(120)}",
      date: on,
      department: name,
      amount: 1,
    })
    6 => books.charges[0].owner = name
    7 => books.default_owner = pick(edit rng, [name, "unlisted"])
    else => books.budgets.push(Budget { department: name, month: on.year_month(), amount: 1 })
  }

  rng.shuffle(edit books.changes)
  books
}

// A few charges were billed to unknown departments, and have been posted as if they had an owner.
// Most have none now, so the books may or may not be valid.
pub fn misspelled_books_from(seed: u64) -> Books {
  var books = crowded_books_from(seed), rng = random.new(seed +% 4)
  owned =
    List.filled_by(books.charges.size, at => at).filter(at => books.charges[at].owner is not none)
  chosen = owned.first_items(1 + rng.below(3))
  for at in chosen { books.charges[at].department = "unlisted {at}" }
  books.posted.push(mailroom.correct(books) catch e { panic("{e}") })
  for at in chosen {
    edit charge = books.charges[at]
    (charge.sender, charge.project) = (maybe(edit rng, movers), maybe(edit rng, ["x", "nobody"]))
    if rng.below(4) > 0 { charge.owner = none }
    if rng.below(4) == 0 { charge.amount = 0 }
  }

  books
}
