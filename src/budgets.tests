import ./chart { Change, Department }
import ./samples { chart_of, close, day, merge, month, sales_split, shown_portions, split }

// Allocates a budget of 100 that Sales was given for April, which has 30 days.
fn april(changes: [Change], costs: [(Str, Money)] = []) -> Text {
  var owned = Map<Owner, Money>()
  for (name, amount) in costs { owned[:department(name)] = amount }
  budget = Budget { department: "Sales", month: month("04"), amount: 100 }
  shown_portions(allocate(chart_of(changes), budget, owned))
}

test "an unspent budget goes by the shares" {
  expect april([]) == "Sales 100.00"
  expect april([sales_split()]) == "North 60.00, South 40.00"
  expect april([close("04-01", "Sales")]) == "nobody 100.00 (Sales ended)"
  expect april([close("05-01", "Sales")]) == "Sales 100.00"
}

test "the spent part goes with the costs" {
  expect april([sales_split()], [("South", 80)]) == "North 12.00, South 88.00"
  expect april([], [("Sales", 30), ("Legal", 20)]) == "Legal 20.00, Sales 80.00"
}

test "an overspent budget is divided in proportion to the costs" {
  expect april([sales_split()], [("North", 50), ("South", 150)]) == "North 25.00, South 75.00"
  expect april([], [("South", 70), ("North", 70), ("Legal", 70)])
    == "Legal 33.34, North 33.33, South 33.33"
}

test "a refund never makes a budget negative" {
  expect april([sales_split()], [("North", -500), ("South", 50)]) == "North 30.00, South 70.00"
}

test "a change during the month divides the unspent part by days" {
  changes = [
    split("04-07", "Sales", [("North", 50), ("South", 50)]),
    merge("04-19", ["South"], "Legal"),
    close("04-11", "Print"),
  ]
  expect april(changes) == "Legal 20.00, North 40.00, Sales 20.00, South 20.00"
  expect april([close("04-30", "Sales")]) == "Sales 96.67, nobody 3.33 (Sales ended)"
}

test "a department that opens during the month keeps all of that month's budget" {
  chart = Chart.new(Map.of_pairs([(Name("West"), Department { opened: day("04-20") })]), [])
  budget = Budget { department: "West", month: month("04"), amount: 100 }
  expect shown_portions(allocate(chart, budget, Map())) == "West 100.00"
  expect shown_portions(allocate(chart, Budget { ..budget, month: month("03") }, Map()))
    == "nobody 100.00 (West not_open_yet)"
}
