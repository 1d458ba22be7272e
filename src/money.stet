// Amounts of money, in any currency with at most two decimal places. The limits are far past any
// real market, and are only there so that the arithmetic is exact.

pub type Money = Decimal(2)

// What a gigabyte or a bundle costs us, or what a gigabyte is worth to a customer.
pub type Amount = Money where 0 <= it <= 1_000_000_000

pub type TopUp = Money where 0 < it <= 1_000_000_000

// This is ten times the most that a bundle can be worth, so there's always room to price every
// bundle of a menu out of reach.
pub const max_price: Money = 100_000_000_000_000

pub type Price = Money where 0 < it <= max_price
