// Finds what keeps a price from rising: the first buyers who would leave, and where they'd go.
import ./demand { Choice, Forecast, choose, total_margin }
import ./market { Bundle, Group, Market }
import ./money { Money, Price, Total }

pub data Departure { group: Size, to: Choice }

pub data Temptation {
  price: Price,  // The lowest price at which the bundle would lose a buyer.
  departures: List<Departure>,
  margin_change: Total,
}

// The departures are exactly the groups that choose differently from the raised menu, each with its
// new choice, and the change in margin is the real one.
pub spec fn is_truthful(
  market: Market,
  menu: List<Bundle>,
  raised: List<Bundle>,
  found: Temptation,
) -> Bool {
  found.margin_change == total_margin(market, raised) - total_margin(market, menu)
    and every i: Size, to: Choice {
      found.departures.has(Departure { group: i, to })
        == (i < market.groups.size and moves_to(market, menu, raised, market.groups[i], to))
    }
}

spec fn moves_to(
  market: Market,
  menu: List<Bundle>,
  raised: List<Bundle>,
  group: Group,
  to: Choice,
) -> Bool {
  to == choose(market, raised, group).choice and to != choose(market, menu, group).choice
}

// Every other price stays as it is. Returns none if nobody buys the bundle.
pub fn find(market: Market, menu: [Bundle], forecast: Forecast, at: Size) -> Temptation? {
  proved require demand.is_forecast_for(market, menu, forecast) and at < menu.size

  claim if result is some(found) {
    is_truthful(market, menu, repriced(menu, at, found.price), found)
  }

  price = try breaking_price(market, menu, forecast, at)
  after = demand.forecast(market, repriced(menu, at, price))
  var departures = List<Departure>()
  for group, decision in forecast.decisions {
    invariant every i: Size, to: Choice {
      departures.has(Departure { group: i, to })
        == (i < group and to == after.decisions[i].choice and to != forecast.decisions[i].choice)
    }

    to = after.decisions[group].choice
    if to != decision.choice { departures.push(Departure { group, to }) }
  }

  Temptation { price, departures, margin_change: after.margin - forecast.margin }
}

fn breaking_price(market: Market, menu: [Bundle], forecast: Forecast, at: Size) -> Money? {
  out_of_reach = repriced(menu, at, money.max_price)
  var prices = List<Money>()
  for i, group in market.groups {
    if forecast.decisions[i].choice != :ours(at) { continue }
    second_best = choose(market, out_of_reach, group)
    prices.push(demand.walk_away_price(market, menu, at, group, second_best))
  }

  prices.min()
}

pub fn repriced(menu: [Bundle], at: Size, price: Price) -> List<Bundle> {
  var changed = copy menu
  changed[at].price = price
  changed
}
