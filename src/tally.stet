// Divides the amounts that pass through one split, so that the odd cents even out.
pub module

import ./money { Money }

// A weight is in hundredths of a percent.
const whole = 10_000

// How much has `passed` through a split, and how much of that each successor was `given`.
pub type Tally { weights: List<Int>, passed: Money, given: List<Money> }
  claim @given.size == @weights.size and @weights.all(weight => weight >= 0)

// A tied cent goes to the earlier of the weights.
pub fn Tally.new(take weights: List<Int>) -> Tally {
  require weights.all(weight => weight >= 0) and weights.sum() == whole

  Tally { passed: 0, given: List.filled(weights.size, Money(0)), weights }
}

// A successor whose share was rounded. Those of the lowest `rank` get the odd cents.
data Candidate { at: Int, rank: Int }

// Returns each successor's part of the amount.
pub fn Tally.divide(edit self, amount: Money) -> List<Money> {
  claim result.sum() == amount
  claim every part in result { money.has_sign_of(part, amount) }

  sign = amount.units.sign()
  passed = @passed + amount
  var parts = List<Money>(), candidates = List<Candidate>()
  for at, weight in @weights {
    exact = i128(amount.units) * weight
    part = Money.units(Int(exact / whole))
    parts.push(part)

    // Those furthest short come first, or for a refund, those furthest over.
    if exact % whole != 0 {
      candidates.push(Candidate { at, rank: sign * excess(@given[at] + part, passed, weight) })
    }
  }

  candidates.sort_by_int(candidate => candidate.rank)
  odd_cents = sign * (amount - parts.sum()).units
  for done, candidate in candidates[..odd_cents] {
    invariant parts.sum().units + sign * (odd_cents - done) == amount.units

    parts[candidate.at] += Money.units(sign)
  }

  @passed = passed
  for at, part in parts { @given[at] += part }
  parts
}

// How far `given` is over its exact share of `total`, in ten-thousandths of a cent. It fits an Int,
// since each amount changes it by less than a cent.
fn excess(given: Money, total: Money, weight: Int) -> Int {
  Int(i128(given.units) * whole - i128(total.units) * weight)
}
