// States plainly which books are refused, and compares that with the library on random books.
import time { Date }
import ./chart { Name }
import ./mailroom { Books, Corrections }
import ./model { absence, ends, existed, modeled_run, verdicts_of }
import ./moves { Moves }
import ./owners { Charge }
import ./random_books { calendar, meddled_books_from, misspelled_books_from }
import ./samples { books_of, budget, charge, close, entry, moves_of, refusal }

fn are_changes_valid(books: Books) -> Bool {
  var changed = List<(Name, Date)>(), successors = List<(Name, Date)>()
  for change in books.changes {
    match change {
      :split(split) => {
        changed.push((split.from, split.on))
        successors += split.into.map((to, _) => (to, split.on))
      }
      :merge(merge) => {
        changed += merge.from.filter(from => from != merge.into).map(from => (from, merge.on))
        successors.push((merge.into, merge.on))
      }
      :close(close) => changed.push((close.department, close.on))
    }
  }

  for (name, on) in changed {
    if absence(books, name, on) is some(:not_listed | :not_open_yet) { return false }
    if calendar.any(earlier => earlier < on and ends(books, name, earlier)) { return false }
  }

  Set.of(changed).size == changed.size and successors.all(((name, on)) => existed(books, name, on))
}

fn are_moves_valid(books: Books, all_moves: Moves) -> Bool {
  all_moves.all((_, moves) => moves.all(move => {
    if move.to is some(to) and absence(books, to, move.on) is some(:not_listed | :not_open_yet) {
      return false
    }

    moves.all(other => other.on != move.on or other.to == move.to)
  }))
}

// Returns the charges to unknown departments for which the books are refused.
pub fn misspelled_charges(books: Books) -> List<Charge> {
  verdicts = verdicts_of(books)
  books.charges.filter(
    charge => not books.departments.has(charge.department)
      and charge.owner is none
      and verdicts[charge.id].holdings.any((holder, cents) => holder.1 is none and cents != 0)
  )
}

// This leaves out the two refusals that no random books earn: bad shares, and too large a total.
fn is_valid(books: Books) -> Bool {
  are_changes_valid(books)
    and are_moves_valid(books, books.staff)
    and are_moves_valid(books, books.projects)
    and books.charges.all(
      charge => charge.owner.map(name => existed(books, name, charge.date)) else true
    )
    and (books.default_owner.map(name => books.departments.has(name)) else true)
    and Set.of(books.charges.map(charge => charge.id)).size == books.charges.size
    and Set.of(books.budgets.map(budget => (budget.department, budget.month))).size
      == books.budgets.size
    and misspelled_charges(books).is_empty()
}

test "books are refused just if they contradict themselves" (seed: u64) {
  books = meddled_books_from(seed)
  corrections = mailroom.correct(books) catch _ {
    expect not is_valid(books)
    return
  }

  expect is_valid(books)
  expect corrections == modeled_run(books)
}

test "a charge to an unknown department is refused just if somebody would get any of it" (
  seed: u64,
) {
  books = misspelled_books_from(seed)
  misspelled = misspelled_charges(books)
  corrections = mailroom.correct(books) catch e {
    expect "{e}" == misspelled.first().map(
      charge => "charge {charge.id} was billed to {charge.department}, which isn't among the departments"
    )
    return
  }

  expect misspelled.is_empty()
  expect corrections == modeled_run(books)
}

// Each mistake that's added comes before all those that the books already have.
test "books with several mistakes get the message for the first kind" {
  var books = books_of([], [charge("c1", "03-10", "Sales", 10)], [budget("Sales", "03", 10)])
  books.posted = [Corrections { entries: [entry("c1", "03-10", [])] }]
  expect refusal(books) == "a posted entry for charge c1 has no lines"
  books.budgets.push(budget("Sales", "03", 20))
  expect refusal(books) == "Sales has two budgets for 2026-03"
  books.charges.push(charge("c2", "03-10", "Slaes", 10, "ann"))
  expect refusal(books) == "charge c2 was billed to Slaes, which isn't among the departments"
  books.default_owner = "Finanse"
  expect refusal(books) == "the default owner Finanse isn't among the departments"
  books.charges.push(charge("c3", "03-10", "Sales", 10, owner: "Digital"))
  expect refusal(books) == "charge c3 can't have that owner: Digital hasn't opened yet"
  books.charges.push(charge("c1", "03-10", "Sales", 10))
  expect refusal(books) == "charge c1 is listed twice"
  books.projects = moves_of([("expo", "03-01", "Digital")])
  expect refusal(books) == "the move of expo on 2026-03-01 can't be made: Digital hasn't opened yet"
  books.staff = moves_of([("bo", "03-01", "Digital")])
  expect refusal(books) == "the move of bo on 2026-03-01 can't be made: Digital hasn't opened yet"
  books.changes = [close("03-01", "Digital")]
  expect refusal(books) == "the change on 2026-03-01 can't be made: Digital hasn't opened yet"
}
