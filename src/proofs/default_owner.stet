// Compares a run that has a default owner with one that hasn't.
part of mailroom

// Says that `before` and `after` come from one allocation, without the default owner and with it.
spec fn is_default_applied(
  books: Books,
  chart: Chart,
  charge: Charge,
  before: Allocation,
  after: Allocation,
) -> Bool {
  any shared: Allocation {
    owners.has_fallen_back(chart, charge, none, shared, before)
      and owners.has_fallen_back(chart, charge, books.default_owner, shared, after)
  }
}

proof fn default_comes_last(books: Books, plain: Books) {
  require identical(plain, Books { ..books, default_owner: none })
  claim if decide(books) returns a and decide(plain) returns b {
    identical(a.organization, b.organization) and every at in 0..books.charges.size {
      is_default_applied(
        books,
        a.organization.chart,
        books.charges[at],
        b.charges[at],
        a.charges[at],
      )
    }
  }
}

proof fn charge_follows_default(
  books: Books,
  plain: Books,
  organization: Organization,
  charge: Charge,
  before: Allocation,
  after: Allocation,
  without: ChargeOutcome,
  outcome: ChargeOutcome,
) {
  require identical(plain, Books { ..books, default_owner: none })
  require is_organization_of(books, organization) and outcome.posted == without.posted
  require owners.is_allocation_of(organization, charge, before)
  require is_default_applied(books, organization.chart, charge, before, after)
  require without.carries_out(plain, charge, before) and outcome.carries_out(books, charge, after)
  claim follows_default(books, charge, without, outcome)

  ownerless_is_listed(plain, charge, before, without)
  ownerless_is_listed(books, charge, after, outcome)
  portions_are_given(plain, charge, before, without)
  portions_are_given(books, charge, after, outcome)
}

proof fn run_follows_default(
  books: Books,
  run: Corrections,
  a: Decision,
  plain: Books,
  without: Corrections,
  b: Decision,
) {
  require identical(plain, Books { ..books, default_owner: none })
  require is_decision_of(plain, b) and identical(a.organization, b.organization)
  require has_entries(books, a, books.charges.size, run)
    and has_entries(plain, b, books.charges.size, without)
  require every at in 0..books.charges.size {
    is_default_applied(books, a.organization.chart, books.charges[at], b.charges[at], a.charges[at])
  }

  claim every charge in books.charges {
    follows_default(
      books,
      charge,
      charge_outcome(plain, without, charge.id),
      charge_outcome(books, run, charge.id),
    )
  }

  prove every at in 0..books.charges.size {
    charge = books.charges[at]
    follows_default(
      books,
      charge,
      charge_outcome(plain, without, charge.id),
      charge_outcome(books, run, charge.id),
    )
  } by {
    charge = books.charges[at]
    charge_follows_default(
      books,
      plain,
      a.organization,
      charge,
      b.charges[at],
      a.charges[at],
      charge_outcome(plain, without, charge.id),
      charge_outcome(books, run, charge.id),
    )
  }
}
