// What earlier runs have posted. Every line counts, so a posting that doesn't fit is refused.
part of mailroom

// The department that was billed or given a budget, and the month.
type Account = (Text, YearMonth)
type LinesByAccount = Map<Account, List<Line>>

fn account_of(charge: Charge) -> Account { (charge.department, charge.date.year_month()) }

fn budget_account(budget: Budget) -> Account {
  claim result.0 == budget.department and result.1 == budget.month

  (budget.department, budget.month)
}

// Names something that was posted. One with no lines has no department.
pub type Posting = entry(charge: Text) | transfer(YearMonth, Text?) | adjustment(YearMonth, Text?)

pub table PostingFlaw | message: Str {
  no_lines            | "has no lines"
  unbalanced          | "doesn't add up to zero"
  unknown_charge      | "has no such charge in the books"
  other_date          | "doesn't have that charge's date"
  other_department    | "doesn't start with the department that was billed"
  unknown_budget      | "has no such budget in the books"
  nothing_billed      | "has no charge billed to that department that month"
  too_large           | "has amounts that are too large to add up"
}

pub data BadPosting { posting: Posting, flaw: PostingFlaw }

pub BadPosting is Shown {
  fn text(self) -> Text {
    subject = match @posting {
      :entry(id) => "entry for charge {id}"
      :transfer(month, department) => "transfer for {account_name(month, department)}"
      :adjustment(month, department) => "adjustment for {account_name(month, department)}"
    }

    "a posted {subject} {@flaw.message}"
  }
}

fn account_name(month: YearMonth, department: Text?) -> Text {
  if department is some(name) { "{name} in {month}" } else { "{month}" }
}

// The posted lines of each charge, by its id, of each budget, and of each month's adjustments.
data Posted {
  entries: Map<Text, List<Line>>,
  transfers: LinesByAccount,
  adjustments: LinesByAccount,
}

fn posted_of(books: Books) -> Posted {
  claim if succeeds { result.has_entries_of(books.posted) }
  claim if succeeds { result.has_transfers_of(books.posted) }
  claim if succeeds { result.has_adjustments_of(books.posted) }

  validate_posted(books)
  var posted = Posted { entries: Map(), transfers: Map(), adjustments: Map() }
  for done, run in books.posted {
    invariant posted.has_entries_of(books.posted[..done])
    invariant posted.has_transfers_of(books.posted[..done])
    invariant posted.has_adjustments_of(books.posted[..done])

    add_entries(edit posted.entries, run.entries)
    add_transfers(edit posted.transfers, run.budget_transfers)
    add_transfers(edit posted.adjustments, run.adjustments)
  }

  posted
}

fn add_entries(edit lines: Map<Text, List<Line>>, entries: [Entry]) {
  proved require are_balanced(entries)
  claim every id: Text {
    lines_of_charge(lines, id) == lines_of_charge(old lines, id) + entry_lines(entries, id)
  }

  claim every id: Text {
    lines_of_charge(lines, id).sum(line => line.amount)
      == lines_of_charge(old lines, id).sum(line => line.amount)
  }

  for done, entry in entries {
    invariant every id: Text {
      lines_of_charge(lines, id)
        == lines_of_charge(old lines, id) + entry_lines(entries[..done], id)
    }

    invariant every id: Text {
      lines_of_charge(lines, id).sum(line => line.amount)
        == lines_of_charge(old lines, id).sum(line => line.amount)
    }

    lines.get_or_insert(entry.charge, []).extend(entry.lines)
  }
}

fn add_transfers(edit lines: LinesByAccount, transfers: [Transfer]) {
  proved require are_balanced_transfers(transfers)
  claim every account: Account {
    lines_of(lines, account) == lines_of(old lines, account) + transfer_lines(transfers, account)
  }

  claim every account: Account {
    lines_of(lines, account).sum(line => line.amount)
      == lines_of(old lines, account).sum(line => line.amount)
  }

  for done, transfer in transfers {
    invariant every account: Account {
      lines_of(lines, account)
        == lines_of(old lines, account) + transfer_lines(transfers[..done], account)
    }

    invariant every account: Account {
      lines_of(lines, account).sum(line => line.amount)
        == lines_of(old lines, account).sum(line => line.amount)
    }

    lines.get_or_insert((transfer.lines[0].department, transfer.month), []).extend(transfer.lines)
  }
}

fn validate_posted(books: Books) {
  claim if succeeds {
    every run in books.posted { is_balanced_run(run) }
  }

  if books.posted.is_empty() { return }
  positions = Map.of_pairs(List.filled_by(books.charges.size, at => (books.charges[at].id[..], at)))
  budgeted = Set.of(books.budgets.map(budget_account))
  billed = Set.of(books.charges.map(account_of))
  for run in books.posted {
    for entry in run.entries {
      if flaw_of_entry(entry, books.charges, positions) is some(flaw) {
        fail BadPosting { posting: :entry(entry.charge), flaw }
      }
    }

    for transfer in run.budget_transfers {
      if flaw_of_transfer(transfer, budgeted, :unknown_budget) is some(flaw) {
        fail BadPosting { posting: :transfer(transfer.month, source_of(transfer)), flaw }
      }
    }

    for adjustment in run.adjustments {
      if flaw_of_transfer(adjustment, billed, :nothing_billed) is some(flaw) {
        fail BadPosting { posting: :adjustment(adjustment.month, source_of(adjustment)), flaw }
      }
    }
  }
}

// `positions` says where each id is among the charges.
fn flaw_of_entry(entry: Entry, charges: [Charge], positions: Map<Str, Int>) -> PostingFlaw? {
  first = entry.lines.first() else return :no_lines
  if not journal.is_balanced(entry.lines) { return :unbalanced }
  at = positions.get(entry.charge) else return :unknown_charge
  if entry.date != charges[at].date { return :other_date }
  if first.department != charges[at].department { :other_department } else { none }
}

// The flaw is `if_unknown` if the transfer is for none of the accounts.
fn flaw_of_transfer(
  transfer: Transfer,
  accounts: Set<Account>,
  if_unknown: PostingFlaw,
) -> PostingFlaw? {
  source = source_of(transfer) else return :no_lines
  if not journal.is_balanced(transfer.lines) { return :unbalanced }
  if accounts.has((source, transfer.month)) { none } else { if_unknown }
}

fn source_of(transfer: Transfer) -> Text? { transfer.lines.first()?.department }
