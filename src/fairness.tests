// Checks from the output alone that a split is fair, to the cent and over a month.
import random
import time { YearMonth }
import ./chart { Department, Hundredths, Name, Percent, Split }
import ./mailroom { Books }
import ./money { Money }
import ./owners { Charge }
import ./random_books { calendar, pick }

// Returns hundredths of a percent that add up to 100 percent, in runs of equal ones.
fn random_weights(edit rng: random.Rng) -> List<Int> {
  var weights = List<Int>(), left = 10_000
  for _ in 0..1 + rng.below(3) {
    count = 2 + rng.below(4)
    weight = pick(edit rng, [left / count, rng.below(left / count + 1)])
    weights.grow_by(count, weight)
    left -= count * weight
  }

  weights.push(left)
  rng.shuffle(edit weights)
  weights
}

// One department is split, and is billed for a few amounts over and over, in no order.
fn one_split_books(edit rng: random.Rng, weights: [Int]) -> Books {
  var books = Books { first_open_month: calendar[0].year_month(), departments: Map() }
  var into = Map<Name, Percent>()
  for at, weight in weights {
    books.departments["{at}"] = Department {}
    into["{at}"] = Hundredths.units(weight)
  }

  books.departments["old"] = Department {}
  books.changes.push(:split(Split { on: calendar[0], from: "old", into }))
  amounts = [rng.below(5), rng.below(5000), -rng.below(999), rng.below(1 << 54) - (1 << 53)]
  for id in 0..200 {
    amount = Money.units(pick(edit rng, amounts))
    books.charges.push(Charge {
      id: "{id}",
      date: pick(edit rng, calendar),
      department: "old",
      amount,
    })
  }

  rng.shuffle(edit books.charges)
  books
}

test "each part is its exact share rounded, and equal shares pay within a cent a month" (
  seed: u64,
) {
  var rng = random.new(seed)
  weights = random_weights(edit rng)
  var totals = Map<YearMonth, List<Int>>()
  for entry in mailroom.correct(one_split_books(edit rng, weights)).entries {
    edit paid = totals.get_or_insert(entry.date.year_month(), List.filled(weights.size, 0))
    whole = -entry.lines[0].amount.units
    for at, weight in weights {
      part = entry.lines.filter(line => line.department == "{at}").sum(line => line.amount.units)
      expect (i128(part) * 10_000 - i128(whole) * weight).abs() < 10_000
      paid[at] += part
    }
  }

  expect not totals.is_empty()
  for _, paid in totals {
    for j in 0..weights.size {
      for i in 0..j {
        if weights[i] == weights[j] { expect (paid[i] - paid[j]).abs() <= 1 }
      }
    }
  }
}
