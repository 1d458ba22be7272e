// How far the price of one of today's sizes may move, up or down.
import ./market { Bundle }
import ./money { Money, Price, TopUp }

pub type Percent = Int where 0 <= it <= 100

// A price, in hundredths, is at most this percentage more or less than today's.
pub spec fn is_near(today: Price, price: Int, max_change: Percent) -> Bool {
  (100 - max_change) * today.units <= 100 * price <= (100 + max_change) * today.units
}

// New sizes aren't limited, and the menu needn't have all of today's.
pub spec fn is_within_limit(menu: [Bundle], todays: [Bundle], max_change: Percent?) -> Bool {
  percent = max_change else return true
  every bundle in menu {
    every today in todays {
      if bundle.gb == today.gb { is_near(today.price, bundle.price.units, percent) }
    }
  }
}

// This rounds down, since the next hundredth would be past the limit.
pub fn largest_move(today: Price, max_change: Percent) -> Money {
  claim every price: Int {
    is_near(today, price, max_change)
      == (today.units - result.units <= price <= today.units + result.units)
  }

  Money.units(today.units * max_change / 100)
}

expect largest_move(10, 10) == 1 and largest_move(9.99, 10) == 0.99 and largest_move(10, 0) == 0
expect largest_move(money.max_price, 100) == money.max_price

pub fn allows(menu: [Bundle], todays: [Bundle], max_change: Percent?) -> Bool {
  claim result == is_within_limit(menu, todays, max_change)

  percent = max_change else return true
  menu.all(bundle => todays.all(today => {
    bundle.gb != today.gb
      or (bundle.price - today.price).abs() <= largest_move(today.price, percent)
  }))
}

// Whether the limit lets this bundle's price go no higher.
pub fn is_capped(bundle: Bundle, todays: [Bundle], max_change: Percent?, top_up: TopUp) -> Bool {
  claim result
    == (max_change is some(percent) and any today in todays {
      today.gb == bundle.gb
        and 100 * (bundle.price.units + top_up.units) > (100 + percent) * today.price.units
    })

  percent = max_change else return false
  todays.any(today => {
    today.gb == bundle.gb
      and bundle.price + top_up > today.price + largest_move(today.price, percent)
  })
}
