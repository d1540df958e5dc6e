// Divides the amounts that pass through one split, so that the odd cents even out.
pub module

import ./money { Money }

// A weight is in hundredths of a percent.
const whole = 10_000

// How much has `passed` through a split, and how much of that each successor was `given`.
pub type Tally { weights: List<Int>, passed: Money, given: List<Money> }
  claim @given.size == @weights.size and @weights.all(weight => weight >= 0)

  // Two successors with the same weight are always within a cent of each other.
  claim every i in 0..@weights.size, j in 0..@weights.size {
    if @weights[i] == @weights[j] { @given[i] - @given[j] <= 0.01 }
  }

// A tied cent goes to the earlier of the weights.
pub fn Tally.new(take weights: List<Int>) -> Tally {
  require weights.all(weight => weight >= 0) and weights.sum() == whole

  Tally { passed: 0, given: List.filled(weights.size, Money(0)), weights }
}

// Returns each successor's part of the amount.
pub fn Tally.divide(edit self, amount: Money) -> List<Money> {
  claim result.size == @weights.size and result.sum() == amount
  claim every part in result { money.has_sign_of(part, amount) }

  // Each part is its exact share, rounded up or down.
  claim every at in 0..result.size { is_share(result[at], amount, @weights[at]) }

  // So the type's claim is about the parts that were really returned.
  claim @weights == old @weights
  claim every at in 0..result.size { @given[at] == (old @given)[at] + result[at] }

  parts = @parts_of(amount)
  @passed += amount
  for at, part in parts { @given[at] += part }
  parts
}

spec fn is_share(part: Money, amount: Money, weight: Int) -> Bool {
  -whole < part.units * whole - amount.units * weight < whole
}

fn Tally.parts_of(self, amount: Money) -> List<Money> {
  claim result.size == @weights.size and result.sum() == amount
  claim every part in result { money.has_sign_of(part, amount) }
  claim every at in 0..result.size { is_share(result[at], amount, @weights[at]) }
  claim every i in 0..result.size, j in 0..result.size {
    if @weights[i] == @weights[j] { @given[i] + result[i] - @given[j] - result[j] <= 0.01 }
  }

  var parts = @weights.map(weight => toward_zero(amount, weight))
  queue = @queue_for(amount, parts)
  sign = amount.units.sign()
  odd_cents = sign * (amount - parts.sum()).units
  spec floors = parts
  for done, next in queue[..odd_cents] {
    invariant parts.sum().units + sign * (odd_cents - done) == amount.units
    invariant parts.size == floors.size and every at in 0..parts.size {
      parts[at].units
        == floors[at].units + if any k in 0..done { queue[k].at == at } { sign } else { 0 }
    }

    parts[next.at] += Money.units(sign)
  }

  parts
}

fn toward_zero(amount: Money, weight: Int) -> Money {
  Money.units(Int(i128(amount.units) * weight / whole))
}

// A successor whose share was rounded.
data Candidate { at: Int, rank: Int }

// Returns the candidates for the odd cents, once they have `parts`. Those furthest short come
// first, or for a refund, those furthest over.
fn Tally.queue_for(self, amount: Money, parts: [Money]) -> List<Candidate> {
  proved require parts.size == @weights.size
  claim every candidate in result { @is_candidate(amount, parts, candidate) }
  claim every at in 0..@weights.size {
    if is_rounded(amount, @weights[at]) {
      any candidate in result { candidate.at == at }
    }
  }

  claim every j in 0..result.size, i in 0..j {
    result[i].at != result[j].at and result[i].rank <= result[j].rank
  }

  var queue = List<Candidate>()
  for at, weight in @weights {
    invariant every candidate in queue {
      candidate.at < at and @is_candidate(amount, parts, candidate)
    }

    invariant every j in 0..queue.size, i in 0..j { queue[i].at != queue[j].at }

    if i128(amount.units) * weight % whole == 0 { continue }
    over = excess(@given[at] + parts[at], @passed + amount, weight)
    queue.push(Candidate { at, rank: if amount < 0 { -over } else { over } })
  }

  queue.sort_by_int(candidate => candidate.rank)
  queue
}

spec fn is_rounded(amount: Money, weight: Int) -> Bool { amount.units * weight % whole != 0 }

spec fn Tally.is_candidate(self, amount: Money, parts: [Money], candidate: Candidate) -> Bool {
  at = candidate.at
  if not (0 <= at < parts.size and parts.size == @weights.size) { return false }
  over = (@given[at] + parts[at]).units * whole - (@passed + amount).units * @weights[at]
  is_rounded(amount, @weights[at]) and candidate.rank == if amount < 0 { -over } else { over }
}

// How far `given` is over its exact share of `total`, in ten-thousandths of a cent. It fits an Int,
// since each amount changes it by less than a cent.
fn excess(given: Money, total: Money, weight: Int) -> Int {
  Int(i128(given.units) * whole - i128(total.units) * weight)
}
