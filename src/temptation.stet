// Finds what keeps a price from rising: the first buyers who would leave, and where they'd go.
import ./demand { Choice, Forecast }
import ./market { Bundle, Market }
import ./money { Money, Price, Total }

pub data Departure { group: Size, to: Choice }

pub data Temptation {
  price: Price,  // The lowest price at which the bundle would lose a buyer.
  departures: List<Departure>,
  margin_change: Total,
}

// Every other price stays as it is. Returns none if nobody buys the bundle.
pub fn find(market: Market, menu: [Bundle], forecast: Forecast, at: Size) -> Temptation? {
  price = try breaking_price(market, menu, forecast, at)
  after = demand.forecast(market, repriced(menu, at, price))
  var departures = List<Departure>()
  for group, decision in forecast.decisions {
    to = after.decisions[group].choice
    if to != decision.choice { departures.push(Departure { group, to }) }
  }

  Temptation { price, departures, margin_change: after.margin - forecast.margin }
}

fn breaking_price(market: Market, menu: [Bundle], forecast: Forecast, at: Size) -> Money? {
  out_of_reach = repriced(menu, at, money.max_price)
  var prices = List<Money>()
  for i, group in market.groups {
    if forecast.decisions[i].choice != :ours(at) { continue }
    second_best = demand.choose(market, out_of_reach, group)
    prices.push(demand.walk_away_price(market, menu, at, group, second_best))
  }

  prices.min()
}

pub fn repriced(menu: [Bundle], at: Size, price: Price) -> List<Bundle> {
  var changed = copy menu
  changed[at].price = price
  changed
}
