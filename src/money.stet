pub module

// All amounts are in one currency. A negative charge is a refund.
pub type Money = Decimal(2)
