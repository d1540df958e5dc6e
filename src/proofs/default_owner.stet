// Compares a run that has a default owner with one that hasn't.
part of mailroom

spec fn is_default_applied(
  books: Books,
  chart: Chart,
  charge: Charge,
  before: Allocation,
  after: Allocation,
) -> Bool {
  name = books.default_owner else return identical(after, before)
  owners.is_defaulted(chart, charge, name, before, after)
}

proof fn default_comes_last(books: Books, plain: Books) {
  require identical(plain, Books { ..books, default_owner: none })
  claim if decide(books) returns a and decide(plain) returns b {
    identical(a.organization, b.organization) and every at in 0..books.charges.size {
      is_default_applied(
        books,
        a.organization.chart,
        books.charges[at],
        b.charges[at],
        a.charges[at],
      )
    }
  }
}

proof fn charge_follows_default(
  books: Books,
  organization: Organization,
  charge: Charge,
  before: Allocation,
  after: Allocation,
  without: ChargeOutcome,
  outcome: ChargeOutcome,
) {
  require is_organization_of(books, organization) and outcome.posted == without.posted
  require owners.is_allocation_of(organization, charge, before)
  require is_default_applied(books, organization.chart, charge, before, after)
  require without.is_just_enough(organization.chart, charge, before)
    and without.is_written_from(charge, before, books.first_open_month)
  require outcome.is_just_enough(organization.chart, charge, after)
    and outcome.is_written_from(charge, after, books.first_open_month)
  claim follows_default(books, charge, without, outcome)

  prove (without.unowned.size > 0) == owners.has_ownerless(before.portions) by {
    ownerless_is_listed(charge, before, books.first_open_month, without)
  }

  prove (outcome.unowned.size > 0) == owners.has_ownerless(after.portions)

  prove every name: Text {
    if owners.has_ownerless(before.portions) {
      without.left_with(charge, name) == owners.portion_of(before.portions, :department(name))
    }
  }

  prove every name: Text {
    if after.basis != :shares {
      outcome.left_with(charge, name) == owners.portion_of(after.portions, :department(name))
    }
  }
}
