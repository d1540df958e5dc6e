// Ties `Posted` to the runs that it was read from.
part of mailroom

spec fn are_balanced(entries: [Entry]) -> Bool {
  every entry in entries { entry.lines.sum(line => line.amount) == 0 }
}

spec fn are_balanced_transfers(transfers: [Transfer]) -> Bool {
  every transfer in transfers {
    transfer.lines.size > 0 and transfer.lines.sum(line => line.amount) == 0
  }
}

spec fn is_balanced_run(run: Corrections) -> Bool {
  are_balanced(run.entries)
    and are_balanced_transfers(run.budget_transfers)
    and are_balanced_transfers(run.adjustments)
}

spec fn lines_of_charge(lines: Map<Text, List<Line>>, id: Text) -> [Line] { lines.get(id) else [] }

spec fn lines_of(lines: LinesByAccount, account: Account) -> [Line] { lines.get(account) else [] }

spec fn Posted.has_entries_of(self, runs: [Corrections]) -> Bool {
  every id: Text {
    lines = lines_of_charge(@entries, id)
    lines == posted_entries(runs, id) and lines.sum(line => line.amount) == 0
  }
}

spec fn Posted.has_transfers_of(self, runs: [Corrections]) -> Bool {
  every account: Account {
    lines = lines_of(@transfers, account)
    lines == posted_transfers(runs, account) and lines.sum(line => line.amount) == 0
  }
}

spec fn Posted.has_adjustments_of(self, runs: [Corrections]) -> Bool {
  every account: Account {
    lines = lines_of(@adjustments, account)
    lines == posted_adjustments(runs, account) and lines.sum(line => line.amount) == 0
  }
}
