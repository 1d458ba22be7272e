// Amounts of money, in any currency with at most two decimal places. The limits are far past any
// real market, and are only there so that the arithmetic is exact.

pub type Money = Decimal(2)

pub const max_amount: Money = 1_000_000_000

// What a gigabyte or a bundle costs us, or what a gigabyte is worth to a customer.
pub type Amount = Money where 0 <= it <= max_amount

pub type TopUp = Money where 0 < it <= max_amount

// This is five times the most that a bundle can be worth, so there's always room to price every
// bundle of a menu out of reach.
pub const max_price: Money = 100_000_000_000_000

pub type Price = Money where 0 < it <= max_price

// The largest whole number of top-ups that's no more than this amount.
pub fn round_down(amount: Money, top_up: TopUp) -> Money {
  require amount >= 0
  claim result.units == amount.units - amount.units % top_up.units
  claim result.units % top_up.units == 0 and result <= amount

  amount - amount % top_up
}

// A sum over many customers, in hundredths. It can be too large for Money.
pub type Total = i128

// Totals that have each been multiplied by a percentage chance, so in ten-thousandths.
pub type Expected = i128

pub fn times(each: Money, customers: Int) -> Total { i128(each.units) * customers }

pub fn format_total(total: Total) -> Text {
  sign = if total < 0 { "-" } else { "" }
  "{sign}{total.abs() / 100}.{Int(total.abs() % 100).zero_pad(2)}".with_commas()
}

// Rounds to a hundredth, with halves away from zero.
pub fn format_expected(expected: Expected) -> Text {
  format_total((expected + if expected < 0 { -50 } else { 50 }) / 100)
}

pub fn format(amount: Money) -> Text { format_total(amount.units) }

expect format(0) == "0.00" and format(-0.05) == "-0.05" and format(-1234.50) == "-1,234.50"
expect format_total(times(max_price, 10_000_000_000)) == "1,000,000,000,000,000,000,000,000.00"
expect format_expected(51_6250) == "51.63" and format_expected(51_6249) == "51.62"
expect format_expected(-50) == "-0.01" and format_expected(-49) == "0.00"
