// Exact amounts of money, in any currency that has two decimal places.

pub type Money = Decimal(2)
pub type Amount = Money where it >= 0, "can't be negative"

// Nine trillion, in pennies. No sound input is refused while its totals stay within this, since
// even the top-up at 99.99% tax then fits in an Amount. Only claims use it.
pub const safe_total = 900_000_000_000_000
