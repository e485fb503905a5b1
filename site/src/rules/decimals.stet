// Money and percentages as people type them, each with the range that its field takes. A plan keeps
// their `units`, such as cents.
pub type Hundredths = Decimal(2)
pub type Thousandths = Decimal(3)

// A price, a minimum spend or the budget.
pub type Dollars = Hundredths where 0 <= it <= 1_000_000, "Enter an amount from 0 to 1,000,000."

pub type PaymentDollars = Hundredths
  where 0 < it <= 1_000_000, "Enter an amount above 0, up to 1,000,000."

pub type ServicePercent = Hundredths where 0 <= it <= 100, "Enter a percentage from 0 to 100."
pub type TaxPercent = Thousandths where 0 <= it <= 100, "Enter a percentage from 0 to 100."
pub type PaymentPercent = Hundredths where 0 < it <= 100, "Enter a percentage above 0, up to 100."
