// The terms in which `correct` states its rules. They read the books as they were given.
part of mailroom

spec fn existed(books: Books, department: Text, day: Date) -> Bool {
  chart.existed(books.departments, books.changes, department, day)
}

spec fn existed_in(books: Books, department: Text, month: YearMonth) -> Bool {
  any day: Date {
    day.year_month() == month and existed(books, department, day)
  }
}

spec fn receivers_existed(books: Books, transfer: Transfer) -> Bool {
  every at in 1..transfer.lines.size {
    existed_in(books, transfer.lines[at].department, transfer.month)
  }
}

spec fn owners_existed(books: Books, portions: Portions, month: YearMonth) -> Bool {
  every name: Text {
    if portions.has(:department(name)) { existed_in(books, name, month) }
  }
}

spec fn follows_sender(books: Books, charge: Charge, entries: [Entry]) -> Bool {
  every name: Text {
    if belongs_with_sender(books, charge, name) {
      any entry in entries { moves_whole(entry, charge, name) }
    }
  }
}

// Says that the charge's sender was in `department`, and that some other one was billed.
spec fn belongs_with_sender(books: Books, charge: Charge, department: Text) -> Bool {
  moves.moved_to(books.staff, charge.sender, department, charge.date)
    and existed(books, department, charge.date)
    and department != charge.department
    and charge.amount != 0
}

spec fn moves_whole(entry: Entry, charge: Charge, department: Text) -> Bool {
  entry.charge == charge.id
    and entry.lines.size == 2
    and entry.lines[0].department == charge.department
    and entry.lines[1] == Line { department, amount: charge.amount }
}
