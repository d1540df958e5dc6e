pub module

// All amounts are in one currency. A negative charge is a refund.
pub type Money = Decimal(2)

// Says that a part doesn't turn a charge into a refund, or the other way around.
pub spec fn has_sign_of(part: Money, whole: Money) -> Bool {
  (part <= 0 or whole > 0) and (part >= 0 or whole < 0)
}
