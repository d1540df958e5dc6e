import ./chart { Change }
import ./samples { charge, chart_of, close, merge, moves_of, sales_split, shown_portions }

// Ann goes to South, Bo never gets a new department, and Cy leaves.
fn owners_of(billed: Charge, later_changes: List<Change> = []) -> Text {
  organization = Organization {
    chart: chart_of(later_changes + [sales_split()]),
    staff: moves_of([
      ("ann", "02-01", "South"),
      ("bo", "01-01", "Sales"),
      ("cy", "01-01", "Legal"),
      ("cy", "02-01", none),
    ]),
    projects: moves_of([("expo", "02-01", "North")]),
  }

  allocation = allocate_all(organization, [billed])[0]
  "{allocation.basis.name}: {shown_portions(allocation.portions)}"
}

test "the sender comes first, then the project, then the shares" {
  expect owners_of(charge("1", "02-10", "Sales", 10, "ann", "expo")) == "sender: South 10.00"
  expect owners_of(charge("1", "02-10", "Sales", 10, project: "expo")) == "project: North 10.00"
  expect owners_of(charge("1", "02-10", "Sales", 10)) == "shares: North 6.00, South 4.00"
}

test "a sender who can't be placed is passed over" {
  sender: Name = each("bo", "cy", "stranger")
  expect owners_of(charge("1", "02-10", "Sales", 10, sender, "expo")) == "project: North 10.00"
  expect owners_of(charge("1", "02-10", "Sales", 10, sender)) == "shares: North 6.00, South 4.00"
}

test "a charge from before the reorganization stays" {
  expect owners_of(charge("1", "01-31", "Sales", 10, "ann", "expo")) == "shares: Sales 10.00"
}

test "only a sender who can be placed takes a charge out of a department that didn't change" {
  expect owners_of(charge("1", "02-10", "Legal", 10, "ann")) == "sender: South 10.00"
  expect owners_of(charge("1", "02-10", "Legal", 10, "bo")) == "shares: Legal 10.00"
}

test "a sender is followed through a later merger" {
  expect owners_of(charge("1", "03-01", "Sales", 10, "ann"), [merge("03-01", ["South"], "Legal")])
    == "sender: Legal 10.00"
}

test "what reaches no department has no owner" {
  closure = close("03-01", "South")
  expect owners_of(charge("1", "03-01", "Sales", 10), [closure])
    == "shares: North 6.00, nobody 4.00 (South ended)"
  expect owners_of(charge("1", "03-01", "Sales", 10, "ann"), [closure])
    == "shares: nobody 10.00 (South ended)"
  expect owners_of(charge("1", "01-31", "North", 10)) == "shares: nobody 10.00 (North not_open_yet)"
  expect owners_of(charge("1", "01-31", "Nowhere", 10))
    == "shares: nobody 10.00 (Nowhere not_listed)"
}
