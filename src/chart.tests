import ./samples { chart_of, close, day, merge, sales_split, split }

test "on the day of a split, the old department is gone and the new ones exist" {
  chart = chart_of([sales_split()])
  expect chart.exists("Sales", day("01-31"))
  expect chart.absence("Sales", day("02-01")) == :ended
  expect chart.absence("North", day("01-31")) == :not_open_yet
  expect chart.exists("North", day("02-01"))
  expect chart.absence("sales", day("01-31")) == :not_listed
}

test "a department that's among its own successors carries on" {
  chart = chart_of([
    split("02-01", "Sales", [("Sales", 70), ("North", 30)]),
    merge("02-01", ["Legal", "Audit"], "Legal"),
    close("02-01", "Print"),
  ])
  expect chart.exists("Sales", day("12-31")) and chart.exists("Legal", day("12-31"))
  expect not chart.exists("Audit", day("02-01")) and not chart.exists("Print", day("02-01"))
}

test "shares have to add up to 100" {
  expect chart_of([
    split("02-01", "Sales", [("North", 60), ("South", each(39.99, 40.01))]),
  ]) fails BadChange { department: "Sales", flaw: :bad_shares, .. }
  expect chart_of([split("02-01", "Sales", [])]) fails BadChange { flaw: :bad_shares, .. }
}

test "a department can only change while it exists, and once a day" {
  expect chart_of([close("02-01", "Nowhere")]) fails BadChange { flaw: :absent(:not_listed), .. }
  expect chart_of([close("01-31", "North")]) fails BadChange { flaw: :absent(:not_open_yet), .. }
  expect chart_of([close("03-01", "Sales"), sales_split()]) fails BadChange {
    flaw: :absent(:ended),
    ..,
  }

  expect chart_of([close("02-01", "Sales"), sales_split()]) fails BadChange {
    flaw: :changed_twice,
    ..,
  }
}

test "a successor has to exist on the day of the change" {
  expect chart_of([merge("01-31", ["Legal"], "North")]) fails BadChange {
    department: "North",
    flaw: :absent(:not_open_yet),
    ..,
  }

  expect chart_of([merge("02-01", ["Legal"], "Nowhere")]) fails BadChange {
    department: "Nowhere",
    flaw: :absent(:not_listed),
    ..,
  }

  expect chart_of([
    merge("02-01", ["Legal"], "Audit"),
    merge("02-01", ["Audit"], "Legal"),
  ]) fails BadChange { flaw: :absent(:ended), .. }
}

test "so does that of a merger which absorbs nobody" {
  expect chart_of([merge("01-31", ["Nowhere"], "Nowhere")]) fails BadChange {
    flaw: :absent(:not_listed),
    ..,
  }

  expect chart_of([merge("01-31", [], "North")]) fails BadChange {
    flaw: :absent(:not_open_yet),
    ..,
  }
}

test "absorbing others isn't a change of the absorbing department, even if it's listed" {
  changes = [
    merge("02-01", ["Legal", "Sales"], "Legal"),
    merge("02-01", ["Print", "Legal"], "Legal"),
    split("02-01", "Legal", [("Legal", 50), ("Audit", 50)]),
  ]
  expect held(changes, 10, "02-01") == ["Legal 10.00"]
}

fn held(changes: [Change], amount: Money, on: Str) -> List<Text> {
  var tallies: Tallies = Map()
  holders =
    chart_of(changes).share_out(Position { department: "Sales" }, amount, day(on), edit tallies)
  holders.map((department, part) => "{department} {part}").sorted()
}

test "shares apply from the day of the split" {
  expect held([sales_split()], 10, "01-31") == ["Sales 10.00"]
  expect held([sales_split()], 10, "02-01") == ["North 6.00", "South 4.00"]
}

test "with fresh tallies, the first name gets the tied cent of a charge or a refund" {
  halves = split("02-01", "Sales", [("South", 50), ("North", 50)])
  expect held([halves], 0.55, "02-01") == ["North 0.28", "South 0.27"]
  expect held([halves], -0.55, "02-01") == ["North -0.28", "South -0.27"]
}

test "an amount follows a chain of changes, and stops at a closure" {
  changes = [close("04-01", "South"), merge("03-01", ["North", "Audit"], "Legal"), sales_split()]
  expect held(changes, 10, "02-28") == ["North 6.00", "South 4.00"]
  expect held(changes, 10, "04-01") == ["Legal 6.00", "South 4.00"]
}

test "a successor's change only splits what it held before that day" {
  spin_off = split(each("01-15", "02-01"), "Legal", [("Legal", 50), ("Audit", 50)])
  expect held([merge("02-01", ["Sales"], "Legal"), spin_off], 10, "03-01") == ["Legal 10.00"]

  later = split("02-02", "Legal", [("Legal", 50), ("Audit", 50)])
  expect held([merge("02-01", ["Sales"], "Legal"), later], 10, "03-01")
    == ["Audit 5.00", "Legal 5.00"]
}
