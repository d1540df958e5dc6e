// Compares the library with a slow model that lives through the calendar a day at a time. The model
// reads the books directly, and calls none of the library's code.
import time { Date, YearMonth }
import ./budgets { Budget }
import ./chart { Absence, Name }
import ./journal { Line }
import ./mailroom { Books, Corrections, Entry, Transfer, UnownedBudget, UnownedCharge }
import ./money { Money }
import ./moves { Moves }
import ./owners { Basis, Charge }
import ./random_books {
  books_from, books_without_late_moves, calendar, crowded_books_from, leave_unknown_bills_unplaced,
  meddled_books_from, misspelled_books_from, ownerless_books_from, posted_books_from,
}

// What the changes of one day turn a department into, in hundredths of a percent and by name.
// Returns none if they leave it alone.
fn fate(books: Books, name: Str, on: Date) -> List<(Text, Int)>? {
  for change in books.changes {
    match change {
      :split(split) => if split.on == on and split.from == name {
        return split.into.map((to, percent) => (Text(to), percent.units)).sorted()
      }
      :merge(merge) => if merge.on == on and merge.from.has(name) and merge.into != name {
        return [(Text(merge.into), 10_000)]
      }
      :close(close) => if close.on == on and close.department == name { return [] }
    }
  }

  none
}

fn ends(books: Books, name: Str, on: Date) -> Bool {
  fate(books, name, on) is some(heirs) and heirs.all(heir => heir.0 != name)
}

fn absence(books: Books, name: Str, date: Date) -> Absence? {
  department = books.departments.get(name) else return :not_listed
  if department.opened is some(opened) and date < opened { return :not_open_yet }
  if calendar.any(on => on <= date and ends(books, name, on)) { :ended } else { none }
}

fn existed(books: Books, name: Str, date: Date) -> Bool { absence(books, name, date) is none }

// A mover's last known department, and the day on which the trail was lost there, if any.
type Place = (Text, Date?)

fn place_after(books: Books, place: Place, on: Date) -> Place {
  (name, lost_on) = place
  if lost_on is not none or not ends(books, name, on) { return place }
  if fate(books, name, on) is some([heir]) { (heir.0, none) } else { (name, on) }
}

// Someone who joins a department that has ended catches up with those who were in it then.
fn place_on_joining(books: Books, name: Str, date: Date) -> Place {
  var place: Place = (name, none)
  for on in calendar.filter(on => on <= date) { place = place_after(books, place, on) }
  place
}

fn whereabouts(books: Books, all_moves: Moves, mover: Name?, date: Date) -> Place? {
  moves = try all_moves.get(try mover)
  var place: Place? = none
  for on in calendar.filter(on => on <= date) {
    place = place.map(before => place_after(books, before, on))
    for move in moves.filter(move => move.on == on) {
      place = move.to.map(to => place_on_joining(books, to, on))
    }
  }

  place
}

// Rounds each part toward zero, and hands the leftover cents to those who lost the most.
fn divide(cents: Int, weights: [Int]) -> List<Int> {
  total = weights.sum()
  var parts = weights.map(weight => cents * weight / total)
  left = (cents - parts.sum()).abs()
  ranked = List.filled_by(weights.size, at => (-(cents.abs() * weights[at] % total), at)).sorted()
  for (_, at) in ranked[..left] { parts[at] += cents.sign() }
  parts
}

// The parts into which each department's change of one day has divided the earlier charges.
type Divided = Map<(Text, Date), List<List<Int>>>

// Rounds each part toward zero, and hands out the odd cents one at a time, in view of the `earlier`
// parts. The weights add up to 10,000.
fn divide_after(earlier: [List<Int>], cents: Int, weights: [Int]) -> List<Int> {
  var parts = weights.map(weight => cents * weight / 10_000)
  passed = earlier.sum(each_parts => each_parts.sum()) + cents
  var waiting =
    List.filled_by(weights.size, at => at).filter(at => cents * weights[at] % 10_000 != 0)
  while parts.sum() != cents {
    shortfalls = waiting.map(
      at => passed * weights[at] - 10_000 * (earlier.sum(each_parts => each_parts[at]) + parts[at])
    )
    furthest = if cents > 0 { shortfalls.max() } else { shortfalls.min() }
    first = shortfalls.find_where(shortfall => shortfall == furthest) else panic("one is waiting")
    parts[waiting.remove(first)] += cents.sign()
  }

  parts
}

// Returns the cents that each department holds after the changes from `first` to `last`, whether or
// not it exists.
fn by_shares(
  books: Books,
  start: Str,
  cents: Int,
  first: Date?,
  last: Date,
  edit divided: Divided?,
) -> Map<Text, Int> {
  var held = Map.of_pairs([(Text(start), cents)])
  for on in calendar {
    if on > last or (first is some(earliest) and on < earliest) { continue }
    var next = Map<Text, Int>()
    for name, own in held {
      var heirs = fate(books, name, on) else []
      if heirs.is_empty() { heirs.push((name, 10_000)) }
      weights = heirs.map(heir => heir.1)
      var parts = divide(own, weights)
      if weights.size > 1 and edit divided is some(so_far) {
        edit earlier = so_far.get_or_insert((name, on), [])
        parts = divide_after(earlier, own, weights)
        earlier.push(parts)
      }

      for at, part in parts { next.get_or_insert(heirs[at].0, 0) += part }
    }

    held = next
  }

  held
}

// With no tallies, each split rounds the amount by itself.
fn by_shares_alone(books: Books, start: Str, cents: Int, last: Date) -> Map<Text, Int> {
  var divided: Divided? = none
  by_shares(books, start, cents, none, last, edit divided)
}

// Cents by department, and by why it can't own them, if it can't.
type Holdings = Map<(Text, Absence?), Int>

fn add_holders(edit holdings: Holdings, books: Books, held: Map<Text, Int>, date: Date) {
  for name, cents in held {
    holdings.get_or_insert((name, absence(books, name, date)), 0) += cents
  }
}

// What decides a charge, and where its cents end up.
data Verdict { basis: Basis, holdings: Holdings }

// By the charge's id.
type Verdicts = Map<Name, Verdict>

// Takes the charges by date and then by id, and starts afresh in each month.
fn verdicts_of(books: Books) -> Verdicts {
  var verdicts: Verdicts = Map(), months = Map<YearMonth, Divided?>()
  for charge in books.charges.sorted_by(charge => (charge.date, charge.id[..])) {
    edit divided = months.get_or_insert(charge.date.year_month(), some(Map()))
    (basis, held) = next_holders(books, charge, edit divided)
    var holdings: Holdings = Map()
    add_holders(edit holdings, books, held, charge.date)
    verdicts[charge.id] = Verdict { basis, holdings }
  }

  verdicts
}

// Returns what decides the charge, and the cents that end up with each department.
fn next_holders(books: Books, charge: Charge, edit divided: Divided?) -> (Basis, Map<Text, Int>) {
  cents = charge.amount.units
  sender = whereabouts(books, books.staff, charge.sender, charge.date)
  project = whereabouts(books, books.projects, charge.project, charge.date)
  if sender is some((name, none)) { return (:sender, Map.of_pairs([(name, cents)])) }
  if project is some((name, none)) { return (:project, Map.of_pairs([(name, cents)])) }

  last_seen = if existed(books, charge.department, charge.date) {
    none
  } else {
    sender else project
  }

  (start, lost_on) = last_seen else (Text(charge.department), none)
  var held = by_shares(books, start, cents, lost_on, charge.date, edit divided)
  ownerless = held.filter((name, _) => not existed(books, name, charge.date)).values().sum()
  heir = books.default_owner.map(name => place_on_joining(books, name, charge.date).0)
  owner = charge.owner.map(name => Text(name)) else heir else return (:shares, held)
  if ownerless == 0 or not existed(books, owner, charge.date) { return (:shares, held) }

  held.retain((name, _) => existed(books, name, charge.date))
  held.get_or_insert(owner, 0) += ownerless
  (if charge.owner is none { :default_owner } else { :owner }, held)
}

test "every charge and every budget is corrected as the model says" (seed: u64) {
  expect_as_modeled(books_from(seed))
}

// Returns who has which costs against the budget, by name and with owners first. The ownerless
// ones share their net cost.
fn needs_of(books: Books, verdicts: Verdicts, budget: Budget) -> List<((Text, Absence?), Int)> {
  var costs: Holdings = Map()
  for charge in books.charges {
    if charge.department == budget.department and charge.date.year_month() == budget.month {
      for holder, cents in verdicts[charge.id].holdings { costs.get_or_insert(holder, 0) += cents }
    }
  }

  var needs = costs
    .filter_map((holder, cents) => if cents > 0 { (holder, cents) } else { none })
    .sorted_by(((holder, _)) => (holder.0[..], holder.1.map(reason => Int(reason)) else -1))
  net = max(costs.filter((holder, _) => holder.1 is not none).values().sum(), 0)
  if net == 0 { return needs.filter(need => need.0.1 is none) }

  weights = needs.map(((holder, cents)) => if holder.1 is none { 0 } else { cents })
  for at, part in divide(net, weights) {
    if weights[at] > 0 { needs[at].1 = part }
  }

  needs
}

// Walks through the budget's days. Each run of them begins when a holder of the budget changes.
fn runs_of(books: Books, budget: Budget) -> List<List<Date>> {
  var days = budget.month.first_day().through(budget.month.last_day())
  if books.departments.get(budget.department)?.opened is some(opened) and days.has(opened) {
    days.retain(date => date >= opened)
  }

  var runs: List<List<Date>> = [[days[0]]]
  for at in 1..days.size {
    has_change = calendar.has(days[at])
      and by_shares_alone(books, budget.department, 0, days[at - 1])
        .any((name, _) => fate(books, name, days[at]) is not none)
    if has_change { runs.push([]) }
    runs[runs.size - 1].push(days[at])
  }

  runs
}

fn budget_holdings(books: Books, verdicts: Verdicts, budget: Budget) -> Holdings {
  var holdings: Holdings = Map()
  needs = needs_of(books, verdicts, budget)
  spent = min(needs.sum(need => need.1), budget.amount.units)
  for at, part in divide(spent, needs.map(need => need.1)) { holdings[needs[at].0] = part }

  runs = runs_of(books, budget)
  for at, part in divide(budget.amount.units - spent, runs.map(days => days.size)) {
    date = runs[at][0]
    add_holders(edit holdings, books, by_shares_alone(books, budget.department, part, date), date)
  }

  holdings
}

test "charges that meet at the splits, and their budgets, go as the model says" (seed: u64) {
  expect_as_modeled(crowded_books_from(seed))
}

test "the random books reach every kind of budget" {
  var kinds = Set<Text>()
  for seed in 0..20 {
    books = books_from(u64(seed))
    verdicts = verdicts_of(books)
    for budget in books.budgets.filter(budget => budget.amount >= 1) {
      needs = needs_of(books, verdicts, budget)
      runs = runs_of(books, budget)
      if needs.sum(need => need.1) > budget.amount.units {
        if needs.size > 2 { kinds.add("overspent by several owners") }
        if needs.any(need => need.0.1 is not none) { kinds.add("overspent with no owner") }
        continue
      }

      if needs.size > 1 and runs.size > 1 { kinds.add("partly spent, with a change") }
      if runs.size > 2 { kinds.add("several changes") }
      if runs[0][0].day > 1 and runs.size > 1 { kinds.add("opened, and then changed") }
      if runs.any(days => "{days[0]}" == "2028-02-29") { kinds.add("changed on a leap day") }
    }
  }

  expect kinds.size == 6
}

test "the random books reach every kind of outcome" {
  all = List.filled_by(20, seed => mailroom.correct(books_from(u64(seed))))
  entries = all.flat_map(corrections => corrections.entries)
  expect Set.of(entries.map(entry => entry.basis)).size == 5
  expect entries.any(entry => entry.lines.size > 3)
  unowned = all.flat_map(corrections => corrections.unowned_charges)
  expect Set.of(unowned.map(part => part.reason)).size == 3
}

test "the random books have default owners that hadn't opened, and that had ended" {
  var reasons = Set<Absence?>()
  for seed in 0..20 {
    books = books_from(u64(seed))
    name = books.default_owner else continue
    for part in mailroom.correct(books).unowned_charges {
      reasons.add(absence(books, name, part.date))
    }
  }

  expect reasons == Set.of([some(Absence.not_open_yet), some(Absence.ended)])
}

test "the random books have default owners that take charges after one merger, and after several" {
  var merger_counts = Set<Int>()
  for seed in 0..100 {
    books = books_from(u64(seed))
    name = books.default_owner else continue
    verdicts = verdicts_of(books)
    for charge in books.charges.filter(charge => verdicts[charge.id].basis == :default_owner) {
      days = calendar.filter(on => on <= charge.date)
      homes = Set.of([Text(name)] + days.map(on => place_on_joining(books, name, on).0))
      merger_counts.add(homes.size - 1)
    }
  }

  expect merger_counts.has_all(Set.of([0, 1, 2]))
}

test "the random books have late moves to departments that merged, split and closed" {
  var heir_counts = Set<Int>()
  for seed in 0..20 {
    books = books_from(u64(seed))
    for move in books.staff.values().flat_map(moves => moves) {
      to = move.to else continue
      for on in calendar.filter(on => on <= move.on and ends(books, to, on)) {
        if fate(books, to, on) is some(heirs) { heir_counts.add(heirs.size) }
      }
    }
  }

  expect heir_counts.has_all(Set.of([0, 1, 2]))
}

test "the random books have every kind of merger, and changes on the calendar's odd days" {
  changes = List.filled_by(20, seed => books_from(u64(seed))).flat_map(books => books.changes)
  merges = changes.filter_map(change => if change is :merge(merge) { merge } else { none })
  (is_absorber_listed, absorbed) = (each(false, true), each(1, 2, 3))
  expect merges.any(
    merge => merge.from.has(merge.into) == is_absorber_listed
      and merge.from.count(from => from != merge.into) == absorbed
  )
  for date in ["2027-12-31", "2028-01-01", "2028-02-29"] {
    expect merges.any(merge => "{merge.on}" == date)
  }
}

// Returns what each department has once the lines are posted on top of `amount` at `source`.
fn balances_after(source: Str, amount: Money, lines: [Line]) -> Map<Text, Int> {
  var balances = Map.of_pairs([(Text(source), amount.units)])
  for line in lines {
    balances.get_or_insert(line.department, 0) += line.amount.units
  }

  balances
}

fn expect_fair_budget(books: Books, verdicts: Verdicts, corrections: Corrections, budget: Budget) {
  (source, month) = (budget.department, budget.month)
  lines = corrections.budget_transfers
    .filter(transfer => transfer.month == month and transfer.lines[0].department == source)
    .flat_map(transfer => transfer.lines)
  var owned = balances_after(source, budget.amount, lines)
  owned[source] -= corrections.unowned_budgets
    .filter(part => part.month == month and part.given_to == source)
    .sum(part => part.amount.units)

  // Once the listed part is set aside, only departments that existed that month have any.
  days = month.first_day().through(month.last_day())
  for name, cents in owned {
    expect cents == 0 or (cents > 0 and days.any(date => existed(books, name, date)))
  }

  // What has no owner is all under none.
  var costs = Map<Text?, Int>()
  for charge in books.charges {
    if charge.department != source or charge.date.year_month() != month { continue }
    for (name, reason), cents in verdicts[charge.id].holdings {
      costs.get_or_insert(if reason is none { name } else { none }, 0) += cents
    }
  }

  if costs.values().sum(cents => max(cents, 0)) > budget.amount.units { return }
  for owner, cents in costs {
    if owner is some(name) { expect (owned.get(name) else 0) >= cents }
  }
}

fn expect_fair_budgets(books: Books) {
  (verdicts, corrections) = (verdicts_of(books), mailroom.correct(books))
  for budget in books.budgets { expect_fair_budget(books, verdicts, corrections, budget) }
}

test "a budget goes only to departments that existed, and covers the costs that it did" (
  seed: u64,
) {
  books = books_from(seed)
  expect_fair_budgets(books)
}

test "a budget covers its costs with the ownerless ones netted, wherever they're traced" (
  seed: u64,
) {
  books = ownerless_books_from(seed)
  expect_fair_budgets(books)
  expect_as_modeled(books)
}

test "those books often have ownerless costs to net" {
  var mixed = 0, below_zero = 0, divided = 0
  for seed in 0..200 {
    books = ownerless_books_from(u64(seed))
    var costs: Holdings = Map()
    for part in mailroom.correct(books).unowned_charges {
      costs.get_or_insert((part.traced_to, part.reason), 0) += part.amount.units
    }

    totals = costs.values()
    if totals.all(cents => cents >= 0) or totals.all(cents => cents <= 0) { continue }
    mixed += 1
    if totals.sum() < 0 { below_zero += 1 }
    if totals.sum() > 0 and totals.count(cents => cents > 0) > 1 { divided += 1 }
  }

  expect mixed >= 130 and below_zero >= 50 and divided >= 50
}

// D opens and ends in one month, with a charge from before and a refund from after.
test "a budget whose ownerless costs have one name and two reasons" {
  var books = books_without_late_moves(655420)
  leave_unknown_bills_unplaced(edit books)
  expect_fair_budgets(books)
  expect_as_modeled(books)
}

fn is_lost(books: Books, all_moves: Moves, mover: Name?, date: Date) -> Bool {
  whereabouts(books, all_moves, mover, date) is not some((_, none))
}

test "a sender or a project that can't be placed changes nothing, if the billed department existed" (
  seed: u64,
) {
  books = posted_books_from(seed)
  var plain = copy books
  for edit charge in plain.charges {
    if not existed(books, charge.department, charge.date) { continue }
    if is_lost(books, books.staff, charge.sender, charge.date) { charge.sender = none }
    if is_lost(books, books.projects, charge.project, charge.date) { charge.project = none }
  }

  expect mailroom.correct(books) == mailroom.correct(plain)
  expect mailroom.correct(Books { ..books, posted: [] })
    == mailroom.correct(Books { ..plain, posted: [] })
}

test "the order of the input changes nothing but the order of the output" (seed: u64) {
  var books = if each(false, true) { crowded_books_from(seed) } else { books_from(seed) }
  forward = mailroom.correct(books)
  books.changes.reverse()
  books.charges.reverse()
  for _, edit moves in books.staff { moves.reverse() }
  backward = mailroom.correct(books)
  expect backward.entries == forward.entries.reversed()
  expect backward.budget_transfers == forward.budget_transfers
  expect backward.unowned_budgets == forward.unowned_budgets
}

fn are_changes_valid(books: Books) -> Bool {
  var changed = List<(Name, Date)>(), successors = List<(Name, Date)>()
  for change in books.changes {
    match change {
      :split(split) => {
        changed.push((split.from, split.on))
        successors += split.into.map((to, _) => (to, split.on))
      }
      :merge(merge) => {
        changed += merge.from.filter(from => from != merge.into).map(from => (from, merge.on))
        successors.push((merge.into, merge.on))
      }
      :close(close) => changed.push((close.department, close.on))
    }
  }

  for (name, on) in changed {
    if absence(books, name, on) is some(:not_listed | :not_open_yet) { return false }
    if calendar.any(earlier => earlier < on and ends(books, name, earlier)) { return false }
  }

  Set.of(changed).size == changed.size and successors.all(((name, on)) => existed(books, name, on))
}

fn are_moves_valid(books: Books, all_moves: Moves) -> Bool {
  all_moves.all((_, moves) => moves.all(move => {
    if move.to is some(to) and absence(books, to, move.on) is some(:not_listed | :not_open_yet) {
      return false
    }

    moves.all(other => other.on != move.on or other.to == move.to)
  }))
}

// Returns the charges to unknown departments for which the books are refused.
fn misspelled_charges(books: Books) -> List<Charge> {
  verdicts = verdicts_of(books)
  books.charges.filter(
    charge => not books.departments.has(charge.department)
      and charge.owner is none
      and verdicts[charge.id].holdings.any((holder, cents) => holder.1 is none and cents != 0)
  )
}

// This leaves out the two refusals that no random books earn: bad shares, and too large a total.
fn is_valid(books: Books) -> Bool {
  are_changes_valid(books)
    and are_moves_valid(books, books.staff)
    and are_moves_valid(books, books.projects)
    and books.charges.all(
      charge => charge.owner.map(name => existed(books, name, charge.date)) else true
    )
    and (books.default_owner.map(name => books.departments.has(name)) else true)
    and Set.of(books.charges.map(charge => charge.id)).size == books.charges.size
    and Set.of(books.budgets.map(budget => (budget.department, budget.month))).size
      == books.budgets.size
    and misspelled_charges(books).is_empty()
}

test "books are refused just if they contradict themselves" (seed: u64) {
  books = meddled_books_from(seed)
  corrections = mailroom.correct(books) catch _ {
    expect not is_valid(books)
    return
  }

  expect is_valid(books)
  expect corrections == modeled_run(books)
}

// Cents by department.
type Balances = Map<Text, Int>

// Adds what a first run leaves each department with, where `source` keeps what has no owner.
fn add_rightful(edit balances: Balances, source: Str, holdings: Holdings) {
  for (name, reason), cents in holdings {
    balances.get_or_insert(if reason is none { name[..] } else { source }, 0) += cents
  }
}

// Returns the lines that take `source`'s amount from where `posted` left it to `rightful`.
fn lines_toward(take rightful: Balances, source: Str, amount: Money, posted: [Line]) -> List<Line> {
  for name, cents in balances_after(source, amount, posted) {
    rightful.get_or_insert(name, 0) -= cents
  }

  if rightful.all((_, cents) => cents == 0) { return [] }
  others = rightful.keys().filter(name => name != source and rightful[name] != 0).sorted()
  ([Text(source)] + others).map(name => Line {
    department: name,
    amount: Money.units(rightful[name]),
  })
}

fn open_month(books: Books, month: YearMonth) -> YearMonth {
  if month < books.first_open_month { books.first_open_month } else { month }
}

fn modeled_entry(books: Books, charge: Charge, verdict: Verdict) -> Entry? {
  posted = books.posted.flat_map(run => run.entries.filter(entry => entry.charge == charge.id))
  (basis, holdings) = (verdict.basis, verdict.holdings)
  var rightful: Balances = Map()
  add_rightful(edit rightful, charge.department, holdings)
  lines =
    lines_toward(rightful, charge.department, charge.amount, posted.flat_map(entry => entry.lines))
  off = lines.filter(line => line.amount != 0)
  is_left = posted.size > 0
    and basis == :shares
    and holdings.all((holder, cents) => holder.1 is none or cents == 0)
    and off.all(
      line => line.amount.units.abs() == 1 and existed(books, line.department, charge.date)
    )
  if off.is_empty() or is_left { return none }
  posted_in = open_month(books, charge.date.year_month())
  Entry { charge: charge.id, date: charge.date, posted_in, basis, lines }
}

fn lines_out_of(transfers: [Transfer], source: Str, month: YearMonth) -> List<Line> {
  transfers
    .filter(transfer => transfer.month == month and transfer.lines[0].department == source)
    .flat_map(transfer => transfer.lines)
}

fn modeled_transfer(books: Books, budget: Budget, holdings: Holdings) -> Transfer? {
  (source, month) = (budget.department, budget.month)
  var rightful: Balances = Map()
  add_rightful(edit rightful, source, holdings)
  posted = lines_out_of(books.posted.flat_map(run => run.budget_transfers), source, month)
  lines = lines_toward(rightful, source, budget.amount, posted)
  if lines.is_empty() {
    none
  } else {
    Transfer { month, posted_in: open_month(books, month), lines }
  }
}

// `entries` are the posted and the new ones.
fn modeled_adjustment(
  books: Books,
  verdicts: Verdicts,
  entries: [Entry],
  source: Str,
  month: YearMonth,
) -> Transfer? {
  var rightful: Balances = Map(), billed: Money = 0
  var posted = lines_out_of(books.posted.flat_map(run => run.adjustments), source, month)
  for charge in books.charges {
    if charge.department != source or charge.date.year_month() != month { continue }
    add_rightful(edit rightful, source, verdicts[charge.id].holdings)
    billed += charge.amount
    posted += entries.filter(entry => entry.charge == charge.id).flat_map(entry => entry.lines)
  }

  lines = lines_toward(rightful, source, billed, posted)
  if lines.is_empty() {
    none
  } else {
    Transfer { month, posted_in: open_month(books, month), lines }
  }
}

// Returns the parts that have no owner, by name and then by reason.
fn ownerless_parts(holdings: Holdings) -> List<(Text, Absence, Money)> {
  reasons: List<Absence> = [:not_listed, :not_open_yet, :ended]
  var parts = List<(Text, Absence, Money)>()
  for name in Set.of(holdings.map((holder, _) => holder.0)).keys().sorted() {
    for reason in reasons {
      if holdings.get((name, reason)) is some(cents) and cents != 0 {
        parts.push((name, reason, Money.units(cents)))
      }
    }
  }

  parts
}

// Returns all that a run should, whether or not anything has been posted.
fn modeled_run(books: Books) -> Corrections {
  verdicts = verdicts_of(books)
  var run = Corrections {}
  for charge in books.charges {
    verdict = verdicts[charge.id]
    if modeled_entry(books, charge, verdict) is some(entry) { run.entries.push(entry) }
    for (traced_to, reason, amount) in ownerless_parts(verdict.holdings) {
      run.unowned_charges.push(UnownedCharge {
        charge: charge.id,
        date: charge.date,
        billed_to: charge.department,
        amount,
        traced_to,
        reason,
      })
    }
  }

  for budget in books.budgets {
    holdings = budget_holdings(books, verdicts, budget)
    if modeled_transfer(books, budget, holdings) is some(transfer) {
      run.budget_transfers.push(transfer)
    }

    for (traced_to, reason, amount) in ownerless_parts(holdings) {
      run.unowned_budgets.push(UnownedBudget {
        month: budget.month,
        given_to: budget.department,
        amount,
        traced_to,
        reason,
      })
    }
  }

  entries = books.posted.flat_map(earlier => earlier.entries) + run.entries
  billed = Set.of(books.charges.map(charge => (charge.date.year_month(), Text(charge.department))))
  run.adjustments = billed.keys()
    .sorted()
    .filter_map(((month, source)) => modeled_adjustment(books, verdicts, entries, source, month))
  run
}

fn expect_as_modeled(books: Books) { expect mailroom.correct(books) == modeled_run(books) }

test "a run after posting corrects the difference, as the model says" (seed: u64) {
  expect_as_modeled(posted_books_from(seed))
}

test "a charge to an unknown department is refused just if somebody would get any of it" (
  seed: u64,
) {
  books = misspelled_books_from(seed)
  misspelled = misspelled_charges(books)
  corrections = mailroom.correct(books) catch e {
    expect "{e}" == misspelled.first().map(
      charge => "charge {charge.id} was billed to {charge.department}, which isn't among the departments"
    )
    return
  }

  expect misspelled.is_empty()
  expect corrections == modeled_run(books)
}

test "the misspelled books are refused for every reason, and accepted for every reason" {
  var kinds = Set<Text>()
  for seed in 0..100 {
    books = misspelled_books_from(u64(seed))
    unknown = books.charges.filter(charge => not books.departments.has(charge.department))
    refused = misspelled_charges(books)
    if refused.size > 1 { kinds.add("several") }
    if refused.first() is some(charge) {
      kinds.add("refused by {verdicts_of(books)[charge.id].basis.name}")
      continue
    }

    for charge in unknown {
      kinds.add(
        if charge.owner is not none {
          "owned"
        } else if charge.amount == 0 {
          "undone"
        } else {
          "listed"
        }
      )
    }
  }

  expect kinds.size == 8
}

test "the random books that were posted reach every kind of difference" {
  all = List.filled_by(20, seed => posted_books_from(u64(seed)))
  runs = all.map(books => mailroom.correct(books))
  entries = runs.flat_map(run => run.entries)
  expect Set.of(entries.filter(entry => entry.lines[0].amount == 0).map(entry => entry.basis)).size
    == 5
  expect entries.any(entry => entry.lines.all(line => line.amount.units.abs() <= 1))
  expect runs.any(run => run.adjustments.size > 1)
  expect all.any(books => books.posted.any(run => not run.adjustments.is_empty()))
}
