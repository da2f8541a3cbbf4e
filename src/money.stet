// Exact amounts of money, in any currency that has two decimal places.

pub type Money = Decimal(2)
pub type Amount = Money where it >= 0, "can't be negative"
