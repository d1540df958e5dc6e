// The library's entry point. Pass `correct` the books, and post what it returns.
pub module

part decision
part posted
part charge_pass
part budget_pass
part adjustments
part records
part rules
part proofs/decision, proofs/costs, proofs/posted
part proofs/charges, proofs/budgets, proofs/totals
part proofs/runs, proofs/reruns, proofs/default_owner

import json { Json }
import time { Date, YearMonth }
import ./budgets { Budget }
import ./chart { Absence, Change, Chart, Department, Name }
import ./journal { Line }
import ./money { Money }
import ./moves { Moves }
import ./owners { Allocation, Basis, Charge, Organization, Owner, Portions }

// `changes` are those that the charges and budgets don't reflect yet. They don't reflect `posted`
// either, which holds the results of earlier runs. `default_owner` takes the parts of charges that
// would have no owner, and goes along with mergers as a person does.
pub data Books is Json {
  first_open_month: YearMonth,
  departments: Map<Name, Department>,
  changes: List<Change> = [],
  staff: Moves = Map(),
  projects: Moves = Map(),
  charges: List<Charge> = [],
  budgets: List<Budget> = [],
  default_owner: Name? = none,
  posted: List<Corrections> = [],
}

// Corrects one charge, as far as its posted entries haven't. `date` is the charge's, and the first
// line is for the billed department, even at 0.00.
pub data Entry is Json {
  charge: Text,
  date: Date,
  posted_in: YearMonth,
  basis: Basis,
  lines: List<Line> = [],
}

// All or part of a charge, which stays with `billed_to` until somebody decides whose it is.
pub data UnownedCharge is Json {
  charge: Text,
  date: Date,
  billed_to: Text,
  amount: Money,
  traced_to: Text,
  reason: Absence,
}

// Moves one month's budget, or as an adjustment, the odd cents of one month's charges. The first
// line is for the department that was given the budget or billed, even at 0.00.
pub data Transfer is Json { month: YearMonth, posted_in: YearMonth, lines: List<Line> = [] }

// All or part of a budget, which stays with `given_to`.
pub data UnownedBudget is Json {
  month: YearMonth,
  given_to: Text,
  amount: Money,
  traced_to: Text,
  reason: Absence,
}

// Adjustments come by month and then by billed department, and the other lists in the order of the
// books' charges or budgets. The lines after a first one are in order of name, and the ownerless
// parts of one amount in order of `traced_to` and then `reason`.
pub data Corrections is Json {
  entries: List<Entry> = [],
  unowned_charges: List<UnownedCharge> = [],
  budget_transfers: List<Transfer> = [],
  unowned_budgets: List<UnownedBudget> = [],
  adjustments: List<Transfer> = [],
}

pub type BadBooks =
  | repeated_charge(Text)
  | repeated_budget(Text, YearMonth)
  | charges_too_large
  | absent_owner(charge: Text, owner: Text, Absence)
  | unknown_default_owner(Text)
  | unknown_billed_department(charge: Text, department: Text)

pub BadBooks is Shown {
  fn text(self) -> Text {
    match self {
      :repeated_charge(id) => "charge {id} is listed twice"
      :repeated_budget(department, month) => "{department} has two budgets for {month}"
      :charges_too_large => "the charges add up to more than {Money.units(Int.max_value())}"
      :absent_owner(id, owner, absence) =>
        "charge {id} can't have that owner: {owner} {absence.message}"
      :unknown_default_owner(name) => "the default owner {name} isn't among the departments"
      :unknown_billed_department(id, department) =>
        "charge {id} was billed to {department}, which isn't among the departments"
    }
  }
}

// Fails with a BadChange, a BadMove, a BadPosting or BadBooks if the books contradict themselves.
// rules.stet explains each term in the claims.
pub fn correct(books: Books) -> Corrections
    fails BadBooks | BadPosting | chart.BadChange | moves.BadMove {
  // All that's posted adds up to zero, in the right month, for departments that existed.
  claim if succeeds {
    result.entries.all(entry => is_sound_entry(books, entry))
      and result.budget_transfers.all(transfer => is_sound_transfer(books, transfer))
      and result.adjustments.all(adjustment => is_sound_adjustment(books, adjustment))
  }

  claim if succeeds {
    every charge in books.charges {
      keeps_charge_rules(books, charge, charge_outcome(books, result, charge.id))
    }
  }

  claim if succeeds {
    every budget in books.budgets {
      is_placed(books, budget, budget_outcome(books, result, budget))
        and keeps_cover(books, result, budget)
    }
  }

  claim if succeeds { is_only_about_charges(result, books.charges) }
  claim if succeeds { is_only_about_budgets(result, books.budgets) }
  claim if succeeds and books.default_owner is some(name) { books.departments.has(name) }
  claim if succeeds {
    decide(books) returns decided and corrects_differences(books, decided, result)
  }

  // The proofs below compare two runs by way of this.
  claim if succeeds {
    decide(books) returns decided and is_run_of(books, decided, result)
  }

  decision = decide(books)
  posted = posted_of(books)
  var odd_cents: LinesByAccount = Map()
  var corrections = correct_charges(books, decision, posted, edit odd_cents)
  corrections.add_budgets(books, decision, posted)
  spec left = odd_cents
  corrections.adjustments = adjustments_for(books, odd_cents, posted)
  proof run_keeps_rules(books, decision, left, corrections)
  corrections
}

// Once everything is posted, each department has just what one first run would give it, of each
// billed department's month of charges and of each budget. As much is listed for each month, too.
pub proof fn ends_as_first_run(books: Books, unposted: Books) {
  require identical(unposted, Books { ..books, posted: [] })
  claim if correct(books) returns again and correct(unposted) returns first {
    every account: Account, owner: Owner {
      cost_of(books, again, account, owner) == cost_of(unposted, first, account, owner)
    }
  }

  claim if correct(books) returns again and correct(unposted) returns first {
    every budget in books.budgets {
      every name: Text {
        budget_outcome(books, again, budget).left_with(budget, name)
          == budget_outcome(unposted, first, budget).left_with(budget, name)
      }
    }
  }

  posted_is_not_decisive(books, unposted)
}

// With a run's output added to `posted`, the next run has nothing to post.
pub proof fn leaves_nothing_to_post(books: Books, next: Books) {
  require identical(next, Books { ..books, posted: next.posted })
  claim if correct(books) returns run
      and next.posted == books.posted + [run]
      and correct(next) returns again {
    again.entries.is_empty() and again.budget_transfers.is_empty() and again.adjustments.is_empty()
  }

  // Both runs make the same decision, and the first has carried it out.
  posted_is_not_decisive(books, next)
  if correct(books) returns run
      and next.posted == books.posted + [run]
      and correct(next) returns again
      and decide(books) returns a
      and decide(next) returns b {
    nothing_is_repeated(books, run, a, next, again, b)
  }
}

// The default owner, followed through its mergers, takes just what a run without it would list, of
// the charges from days on which that leads to a department that existed. Any other charge gets
// exactly the same entry, and has the same parts listed.
pub proof fn default_takes_only_ownerless(books: Books, plain: Books) {
  require identical(plain, Books { ..books, default_owner: none })
  claim if correct(books) returns run and correct(plain) returns without {
    every charge in books.charges {
      follows_default(
        books,
        charge,
        charge_outcome(plain, without, charge.id),
        charge_outcome(books, run, charge.id),
      )
    }
  }

  if correct(books) returns run
      and correct(plain) returns without
      and decide(books) returns a
      and decide(plain) returns b {
    default_comes_last(books, plain)
    run_follows_default(books, run, a, plain, without, b)
  }
}
