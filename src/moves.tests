import ./chart { Change }
import ./samples { chart_of, close, day, merge, moves_of, sales_split, split }

fn place_of_ann(changes: [Change], all_moves: Moves, on: Str) -> Text? {
  locate(chart_of(changes), all_moves, "ann", day(on))?.department
}

test "the latest move so far counts, in whatever order they're given" {
  ann = moves_of([("ann", "03-01", "Audit"), ("ann", "04-01", none), ("ann", "02-01", "Legal")])
  expect place_of_ann([], ann, "01-31") is none
  expect place_of_ann([], ann, "02-01") == "Legal"
  expect place_of_ann([], ann, "03-31") == "Audit"
  expect place_of_ann([], ann, "04-01") is none
  expect place_of_ann([], moves_of([("bo", "01-01", "Legal")]), "02-01") is none
}

test "a person stays through a spin-off, and goes along with a merger" {
  ann = moves_of([("ann", "01-01", "Sales")])
  changes = [
    split("02-01", "Sales", [("Sales", 10), ("North", 90)]),
    merge("03-01", ["Sales"], "Legal"),
    merge("04-01", ["Legal"], "Audit"),
  ]
  expect place_of_ann(changes, ann, "02-28") == "Sales"
  expect place_of_ann(changes, ann, "03-01") == "Legal"
  expect place_of_ann(changes, ann, "04-01") == "Audit"
}

test "the trail ends at a split or a closure" {
  ann = moves_of([("ann", "01-01", "Sales")])
  expect place_of_ann([each(sales_split(), close("02-01", "Sales"))], ann, "03-01") == "Sales"
}

test "a move has to lead to one department, which has opened by that day" {
  chart = chart_of([sales_split()])
  expect validate(chart, moves_of([("ann", "01-31", "North")])) fails BadMove {
    flaw: :absent("North", :not_open_yet),
    ..,
  }

  expect validate(chart, moves_of([("ann", "02-01", "Nowhere")])) fails BadMove {
    flaw: :absent("Nowhere", :not_listed),
    ..,
  }

  validate(chart, moves_of([("ann", "02-01", "Sales")]))

  expect validate(chart, moves_of([
    ("ann", "02-01", "North"),
    ("ann", "02-01", "South"),
  ])) fails BadMove { flaw: :two_places, .. }
  validate(chart, moves_of([("ann", "02-01", "North"), ("ann", "02-01", "North")]))
}
