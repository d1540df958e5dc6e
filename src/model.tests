// A slow model of the library, which lives through the random books' calendar a day at a time. It
// reads the books directly, and calls none of the library's code. `modeled_run` is its whole
// answer.
import time { Date, YearMonth }
import ./budgets { Budget }
import ./chart { Absence, Name }
import ./journal { Line }
import ./mailroom { Books, Corrections, Entry, Transfer, UnownedBudget, UnownedCharge }
import ./money { Money }
import ./moves { Moves }
import ./owners { Basis, Charge }
import ./random_books { calendar }

// What the changes of one day turn a department into, in hundredths of a percent and by name.
// Returns none if they leave it alone.
pub fn fate(books: Books, name: Str, on: Date) -> List<(Text, Int)>? {
  for change in books.changes {
    match change {
      :split(split) => if split.on == on and split.from == name {
        return split.into.map((to, percent) => (Text(to), percent.units)).sorted()
      }
      :merge(merge) => if merge.on == on and merge.from.has(name) and merge.into != name {
        return [(Text(merge.into), 10_000)]
      }
      :close(close) => if close.on == on and close.department == name { return [] }
    }
  }

  none
}

pub fn ends(books: Books, name: Str, on: Date) -> Bool {
  fate(books, name, on) is some(heirs) and heirs.all(heir => heir.0 != name)
}

pub fn absence(books: Books, name: Str, date: Date) -> Absence? {
  department = books.departments.get(name) else return :not_listed
  if department.opened is some(opened) and date < opened { return :not_open_yet }
  if calendar.any(on => on <= date and ends(books, name, on)) { :ended } else { none }
}

pub fn existed(books: Books, name: Str, date: Date) -> Bool { absence(books, name, date) is none }

// A mover's last known department, and the day on which the trail was lost there, if any.
pub type Place = (Text, Date?)

fn place_after(books: Books, place: Place, on: Date) -> Place {
  (name, lost_on) = place
  if lost_on is not none or not ends(books, name, on) { return place }
  if fate(books, name, on) is some([heir]) { (heir.0, none) } else { (name, on) }
}

// Someone who joins a department that has ended catches up with those who were in it then.
pub fn place_on_joining(books: Books, name: Str, date: Date) -> Place {
  var place: Place = (name, none)
  for on in calendar.filter(on => on <= date) { place = place_after(books, place, on) }
  place
}

pub fn whereabouts(books: Books, all_moves: Moves, mover: Name?, date: Date) -> Place? {
  moves = try all_moves.get(try mover)
  var place: Place? = none
  for on in calendar.filter(on => on <= date) {
    place = place.map(before => place_after(books, before, on))
    for move in moves.filter(move => move.on == on) {
      place = move.to.map(to => place_on_joining(books, to, on))
    }
  }

  place
}

// Rounds each part toward zero, and hands the leftover cents to those who lost the most.
fn divide(cents: Int, weights: [Int]) -> List<Int> {
  total = weights.sum()
  var parts = weights.map(weight => cents * weight / total)
  left = (cents - parts.sum()).abs()
  ranked = List.filled_by(weights.size, at => (-(cents.abs() * weights[at] % total), at)).sorted()
  for (_, at) in ranked[..left] { parts[at] += cents.sign() }
  parts
}

// The parts into which each department's change of one day has divided the earlier charges.
type Divided = Map<(Text, Date), List<List<Int>>>

// Rounds each part toward zero, and hands out the odd cents one at a time, in view of the `earlier`
// parts. The weights add up to 10,000.
fn divide_after(earlier: [List<Int>], cents: Int, weights: [Int]) -> List<Int> {
  var parts = weights.map(weight => cents * weight / 10_000)
  passed = earlier.sum(each_parts => each_parts.sum()) + cents
  var waiting =
    List.filled_by(weights.size, at => at).filter(at => cents * weights[at] % 10_000 != 0)
  while parts.sum() != cents {
    shortfalls = waiting.map(
      at => passed * weights[at] - 10_000 * (earlier.sum(each_parts => each_parts[at]) + parts[at])
    )
    furthest = if cents > 0 { shortfalls.max() } else { shortfalls.min() }
    first = shortfalls.find_where(shortfall => shortfall == furthest) else panic("one is waiting")
    parts[waiting.remove(first)] += cents.sign()
  }

  parts
}

// Returns the cents that each department holds after the changes from `first` to `last`, whether or
// not it exists.
fn by_shares(
  books: Books,
  start: Str,
  cents: Int,
  first: Date?,
  last: Date,
  edit divided: Divided?,
) -> Map<Text, Int> {
  var held = Map.of_pairs([(Text(start), cents)])
  for on in calendar {
    if on > last or (first is some(earliest) and on < earliest) { continue }
    var next = Map<Text, Int>()
    for name, own in held {
      var heirs = fate(books, name, on) else []
      if heirs.is_empty() { heirs.push((name, 10_000)) }
      weights = heirs.map(heir => heir.1)
      var parts = divide(own, weights)
      if weights.size > 1 and edit divided is some(so_far) {
        edit earlier = so_far.get_or_insert((name, on), [])
        parts = divide_after(earlier, own, weights)
        earlier.push(parts)
      }

      for at, part in parts { next.get_or_insert(heirs[at].0, 0) += part }
    }

    held = next
  }

  held
}

// With no tallies, each split rounds the amount by itself.
fn by_shares_alone(books: Books, start: Str, cents: Int, last: Date) -> Map<Text, Int> {
  var divided: Divided? = none
  by_shares(books, start, cents, none, last, edit divided)
}

// Cents by department, and by why it can't own them, if it can't.
pub type Holdings = Map<(Text, Absence?), Int>

fn add_holders(edit holdings: Holdings, books: Books, held: Map<Text, Int>, date: Date) {
  for name, cents in held {
    holdings.get_or_insert((name, absence(books, name, date)), 0) += cents
  }
}

// What decides a charge, and where its cents end up.
pub data Verdict { basis: Basis, holdings: Holdings }

// By the charge's id.
pub type Verdicts = Map<Name, Verdict>

// Takes the charges by date and then by id, and starts afresh in each month.
pub fn verdicts_of(books: Books) -> Verdicts {
  var verdicts: Verdicts = Map(), months = Map<YearMonth, Divided?>()
  for charge in books.charges.sorted_by(charge => (charge.date, charge.id[..])) {
    edit divided = months.get_or_insert(charge.date.year_month(), some(Map()))
    (basis, held) = next_holders(books, charge, edit divided)
    var holdings: Holdings = Map()
    add_holders(edit holdings, books, held, charge.date)
    verdicts[charge.id] = Verdict { basis, holdings }
  }

  verdicts
}

// Returns what decides the charge, and the cents that end up with each department.
fn next_holders(books: Books, charge: Charge, edit divided: Divided?) -> (Basis, Map<Text, Int>) {
  cents = charge.amount.units
  sender = whereabouts(books, books.staff, charge.sender, charge.date)
  project = whereabouts(books, books.projects, charge.project, charge.date)
  if sender is some((name, none)) { return (:sender, Map.of_pairs([(name, cents)])) }
  if project is some((name, none)) { return (:project, Map.of_pairs([(name, cents)])) }

  last_seen = if existed(books, charge.department, charge.date) {
    none
  } else {
    sender else project
  }

  (start, lost_on) = last_seen else (Text(charge.department), none)
  var held = by_shares(books, start, cents, lost_on, charge.date, edit divided)
  ownerless = held.filter((name, _) => not existed(books, name, charge.date)).values().sum()
  heir = books.default_owner.map(name => place_on_joining(books, name, charge.date).0)
  owner = charge.owner.map(name => Text(name)) else heir else return (:shares, held)
  if ownerless == 0 or not existed(books, owner, charge.date) { return (:shares, held) }

  held.retain((name, _) => existed(books, name, charge.date))
  held.get_or_insert(owner, 0) += ownerless
  (if charge.owner is none { :default_owner } else { :owner }, held)
}

// Returns who has which costs against the budget, by name and with owners first. The ownerless
// ones share their net cost.
pub fn needs_of(books: Books, verdicts: Verdicts, budget: Budget) -> List<((Text, Absence?), Int)> {
  var costs: Holdings = Map()
  for charge in books.charges {
    if charge.department == budget.department and charge.date.year_month() == budget.month {
      for holder, cents in verdicts[charge.id].holdings { costs.get_or_insert(holder, 0) += cents }
    }
  }

  var needs = costs
    .filter_map((holder, cents) => if cents > 0 { (holder, cents) } else { none })
    .sorted_by(((holder, _)) => (holder.0[..], holder.1.map(reason => Int(reason)) else -1))
  net = max(costs.filter((holder, _) => holder.1 is not none).values().sum(), 0)
  if net == 0 { return needs.filter(need => need.0.1 is none) }

  weights = needs.map(((holder, cents)) => if holder.1 is none { 0 } else { cents })
  for at, part in divide(net, weights) {
    if weights[at] > 0 { needs[at].1 = part }
  }

  needs
}

// Walks through the budget's days. Each run of them begins when a holder of the budget changes.
pub fn runs_of(books: Books, budget: Budget) -> List<List<Date>> {
  var days = budget.month.first_day().through(budget.month.last_day())
  if books.departments.get(budget.department)?.opened is some(opened) and days.has(opened) {
    days.retain(date => date >= opened)
  }

  var runs: List<List<Date>> = [[days[0]]]
  for at in 1..days.size {
    has_change = calendar.has(days[at])
      and by_shares_alone(books, budget.department, 0, days[at - 1])
        .any((name, _) => fate(books, name, days[at]) is not none)
    if has_change { runs.push([]) }
    runs[runs.size - 1].push(days[at])
  }

  runs
}

fn budget_holdings(books: Books, verdicts: Verdicts, budget: Budget) -> Holdings {
  var holdings: Holdings = Map()
  needs = needs_of(books, verdicts, budget)
  spent = min(needs.sum(need => need.1), budget.amount.units)
  for at, part in divide(spent, needs.map(need => need.1)) { holdings[needs[at].0] = part }

  runs = runs_of(books, budget)
  for at, part in divide(budget.amount.units - spent, runs.map(days => days.size)) {
    date = runs[at][0]
    add_holders(edit holdings, books, by_shares_alone(books, budget.department, part, date), date)
  }

  holdings
}

// Cents by department.
pub type Balances = Map<Text, Int>

// Adds what a first run leaves each department with, where `source` keeps what has no owner.
fn add_rightful(edit balances: Balances, source: Str, holdings: Holdings) {
  for (name, reason), cents in holdings {
    balances.get_or_insert(if reason is none { name[..] } else { source }, 0) += cents
  }
}

// Returns what each department has once the lines are posted on top of `amount` at `source`.
pub fn balances_after(source: Str, amount: Money, lines: [Line]) -> Balances {
  var balances = Map.of_pairs([(Text(source), amount.units)])
  for line in lines {
    balances.get_or_insert(line.department, 0) += line.amount.units
  }

  balances
}

// Returns the lines that take `source`'s amount from where `posted` left it to `rightful`.
fn lines_toward(take rightful: Balances, source: Str, amount: Money, posted: [Line]) -> List<Line> {
  for name, cents in balances_after(source, amount, posted) {
    rightful.get_or_insert(name, 0) -= cents
  }

  if rightful.all((_, cents) => cents == 0) { return [] }
  others = rightful.keys().filter(name => name != source and rightful[name] != 0).sorted()
  ([Text(source)] + others).map(name => Line {
    department: name,
    amount: Money.units(rightful[name]),
  })
}

fn open_month(books: Books, month: YearMonth) -> YearMonth {
  if month < books.first_open_month { books.first_open_month } else { month }
}

fn modeled_entry(books: Books, charge: Charge, verdict: Verdict) -> Entry? {
  posted = books.posted.flat_map(run => run.entries.filter(entry => entry.charge == charge.id))
  (basis, holdings) = (verdict.basis, verdict.holdings)
  var rightful: Balances = Map()
  add_rightful(edit rightful, charge.department, holdings)
  lines =
    lines_toward(rightful, charge.department, charge.amount, posted.flat_map(entry => entry.lines))
  off = lines.filter(line => line.amount != 0)
  is_left = posted.size > 0
    and basis == :shares
    and holdings.all((holder, cents) => holder.1 is none or cents == 0)
    and off.all(
      line => line.amount.units.abs() == 1 and existed(books, line.department, charge.date)
    )
  if off.is_empty() or is_left { return none }
  posted_in = open_month(books, charge.date.year_month())
  Entry { charge: charge.id, date: charge.date, posted_in, basis, lines }
}

pub fn lines_out_of(transfers: [Transfer], source: Str, month: YearMonth) -> List<Line> {
  transfers
    .filter(transfer => transfer.month == month and transfer.lines[0].department == source)
    .flat_map(transfer => transfer.lines)
}

fn modeled_transfer(books: Books, budget: Budget, holdings: Holdings) -> Transfer? {
  (source, month) = (budget.department, budget.month)
  var rightful: Balances = Map()
  add_rightful(edit rightful, source, holdings)
  posted = lines_out_of(books.posted.flat_map(run => run.budget_transfers), source, month)
  lines = lines_toward(rightful, source, budget.amount, posted)
  if lines.is_empty() {
    none
  } else {
    Transfer { month, posted_in: open_month(books, month), lines }
  }
}

// `entries` are the posted and the new ones.
fn modeled_adjustment(
  books: Books,
  verdicts: Verdicts,
  entries: [Entry],
  source: Str,
  month: YearMonth,
) -> Transfer? {
  var rightful: Balances = Map(), billed: Money = 0
  var posted = lines_out_of(books.posted.flat_map(run => run.adjustments), source, month)
  for charge in books.charges {
    if charge.department != source or charge.date.year_month() != month { continue }
    add_rightful(edit rightful, source, verdicts[charge.id].holdings)
    billed += charge.amount
    posted += entries.filter(entry => entry.charge == charge.id).flat_map(entry => entry.lines)
  }

  lines = lines_toward(rightful, source, billed, posted)
  if lines.is_empty() {
    none
  } else {
    Transfer { month, posted_in: open_month(books, month), lines }
  }
}

// Returns the parts that have no owner, by name and then by reason.
fn ownerless_parts(holdings: Holdings) -> List<(Text, Absence, Money)> {
  reasons: List<Absence> = [:not_listed, :not_open_yet, :ended]
  var parts = List<(Text, Absence, Money)>()
  for name in Set.of(holdings.map((holder, _) => holder.0)).keys().sorted() {
    for reason in reasons {
      if holdings.get((name, reason)) is some(cents) and cents != 0 {
        parts.push((name, reason, Money.units(cents)))
      }
    }
  }

  parts
}

// Returns all that a run should, whether or not anything has been posted.
pub fn modeled_run(books: Books) -> Corrections {
  verdicts = verdicts_of(books)
  var run = Corrections {}
  for charge in books.charges {
    verdict = verdicts[charge.id]
    if modeled_entry(books, charge, verdict) is some(entry) { run.entries.push(entry) }
    for (traced_to, reason, amount) in ownerless_parts(verdict.holdings) {
      run.unowned_charges.push(UnownedCharge {
        charge: charge.id,
        date: charge.date,
        billed_to: charge.department,
        amount,
        traced_to,
        reason,
      })
    }
  }

  for budget in books.budgets {
    holdings = budget_holdings(books, verdicts, budget)
    if modeled_transfer(books, budget, holdings) is some(transfer) {
      run.budget_transfers.push(transfer)
    }

    for (traced_to, reason, amount) in ownerless_parts(holdings) {
      run.unowned_budgets.push(UnownedBudget {
        month: budget.month,
        given_to: budget.department,
        amount,
        traced_to,
        reason,
      })
    }
  }

  entries = books.posted.flat_map(earlier => earlier.entries) + run.entries
  billed = Set.of(books.charges.map(charge => (charge.date.year_month(), Text(charge.department))))
  run.adjustments = billed.keys()
    .sorted()
    .filter_map(((month, source)) => modeled_adjustment(books, verdicts, entries, source, month))
  run
}
