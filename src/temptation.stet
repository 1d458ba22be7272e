// Finds what keeps a price from rising: the first buyers who would leave, and where they'd go.
import ./demand { Choice, Forecast, choose, total_margin }
import ./market { Bundle, Group, Market }
import ./menu { is_legal }
import ./money { Money, Price, Total }

part proofs/temptation

// Without the bundles that nobody buys, the lowest price at which a group would leave, and where
// it would go. A choice of ours is still a position in the whole menu.
pub data Fallback { price: Price, to: Choice }

pub data Departure {
  group: Size,
  to: Choice,
  fallback: Fallback? = none,  // Only if `to` is a bundle that nobody buys.
}

pub data Temptation {
  price: Price,  // The lowest price at which the bundle would lose a buyer.
  departures: List<Departure>,
  margin_change: Total,
}

// A bundle has a temptation exactly if it sells. That's at the lowest whole number of top-ups above
// its price at which anyone would choose differently.
pub spec fn is_temptation_for(
  market: Market,
  menu: List<Bundle>,
  at: Int,
  found: Temptation?,
) -> Bool {
  if at < 0 or at >= menu.size or menu.size > 1 << 48 { return false }
  temptation = found
    else return every group in market.groups { not is_buyer(market, menu, group, at) }
  temptation.price > menu[at].price
    and temptation.price.units % market.top_up.units == 0
    and changes_nothing_below(market, menu, at, temptation.price)
    and names_only_buyers(market, menu, at, temptation.departures)
    and is_truthful(market, menu, with_price(menu, at, temptation.price), temptation)
    and every departure in temptation.departures {
      has_right_fallback(market, menu, at, temptation.price, departure)
    }
}

spec fn with_price(menu: List<Bundle>, at: Int, price: Price) -> List<Bundle> {
  if at < 0 or at >= menu.size { return menu }
  menu.with_item_at(at, Bundle { gb: menu[at].gb, price })
}

spec fn is_buyer(market: Market, menu: List<Bundle>, group: Group, at: Int) -> Bool {
  choose(market, menu, group).choice is :ours(chosen) and chosen == at
}

// No rise to a whole number of top-ups below this limit changes what any group chooses.
spec fn changes_nothing_below(market: Market, menu: List<Bundle>, at: Int, limit: Money) -> Bool {
  0 <= at < menu.size and every price: Price {
    if menu[at].price <= price < limit and price.units % market.top_up.units == 0 {
      every group in market.groups {
        choose(market, with_price(menu, at, price), group).choice
          == choose(market, menu, group).choice
      }
    }
  }
}

// At least one group is named, none is named twice, and each of them buys this bundle.
spec fn names_only_buyers(
  market: Market,
  menu: List<Bundle>,
  at: Int,
  departures: [Departure],
) -> Bool {
  departures.size > 0
    and (every i in 1..departures.size { departures[i - 1].group < departures[i].group })
    and every departure in departures {
      departure.group < market.groups.size
        and is_buyer(market, menu, market.groups[departure.group], at)
    }
}

// The departures are exactly the groups that choose differently from the raised menu, each with its
// new choice, and the change in margin is the real one.
spec fn is_truthful(
  market: Market,
  menu: List<Bundle>,
  raised: List<Bundle>,
  found: Temptation,
) -> Bool {
  found.margin_change == total_margin(market, raised) - total_margin(market, menu)
    and every i: Size, to: Choice {
      has_departure(found.departures, i, to)
        == (i < market.groups.size and moves_to(market, menu, raised, market.groups[i], to))
    }
}

spec fn has_departure(departures: [Departure], group: Int, to: Choice) -> Bool {
  any departure in departures { departure.group == group and departure.to == to }
}

spec fn moves_to(
  market: Market,
  menu: List<Bundle>,
  raised: List<Bundle>,
  group: Group,
  to: Choice,
) -> Bool {
  to == choose(market, raised, group).choice and to != choose(market, menu, group).choice
}

spec fn sells(market: Market, menu: List<Bundle>, gb: Int) -> Bool {
  any group in market.groups {
    choose(market, menu, group).choice is :ours(at) and menu[at].gb == gb
  }
}

// A group has a fallback exactly if it would go to a bundle that nobody buys. Taking such bundles
// away never makes it leave sooner.
spec fn has_right_fallback(
  market: Market,
  menu: List<Bundle>,
  at: Int,
  raised_to: Price,
  departure: Departure,
) -> Bool {
  if departure.group >= market.groups.size { return false }
  goes_to_unsold =
    departure.to is :ours(to) and to < menu.size and not sells(market, menu, menu[to].gb)
  fallback = departure.fallback else return not goes_to_unsold
  goes_to_unsold
    and fallback.price >= raised_to
    and is_fallback_for(market, menu, at, market.groups[departure.group], fallback)
}

// Without the unsold bundles, the group leaves at the fallback's price, for the offer that it
// names, and stays at every lower whole number of top-ups.
spec fn is_fallback_for(
  market: Market,
  menu: List<Bundle>,
  at: Int,
  group: Group,
  fallback: Fallback,
) -> Bool {
  0 <= at < menu.size <= 1 << 48
    and fallback.price.units % market.top_up.units == 0
    and fallback.to != :ours(at)
    and chooses_among_sold(market, menu, with_price(menu, at, fallback.price), group, fallback.to)
    and every price: Price {
      if price < fallback.price and price.units % market.top_up.units == 0 {
        chooses_among_sold(market, menu, with_price(menu, at, price), group, :ours(at))
      }
    }
}

// The group makes this choice once the bundles that nobody buys from `menu` are taken off `raised`.
spec fn chooses_among_sold(
  market: Market,
  menu: List<Bundle>,
  raised: List<Bundle>,
  group: Group,
  to: Choice,
) -> Bool {
  offered = raised.filter(bundle => sells(market, menu, bundle.gb))
  if offered.size > 1 << 48 { return false }
  choice = choose(market, offered, group).choice
  if choice is :ours(chosen) {
    to is :ours(at) and at < raised.size and raised[at] == offered[chosen]
  } else {
    to == choice
  }
}

// Every other price stays as it is. Returns none if nobody buys the bundle.
pub fn find(market: Market, menu: [Bundle], forecast: Forecast, at: Size) -> Temptation? {
  proved require demand.is_forecast_for(market, menu, forecast) and at < menu.size
  proved require demand.shows_unsold(market, menu, forecast.buyers)
  proved require is_legal(menu, market.top_up)
  claim is_temptation_for(market, menu, at, result)

  price = try breaking_price(market, menu, forecast, at)
  proof first_to_leave(market, menu, at, price)
  after = demand.forecast(market, repriced(menu, at, price))
  var departures = List<Departure>()
  for group, decision in forecast.decisions {
    invariant every i: Size, to: Choice {
      has_departure(departures, i, to)
        == (i < group and to == after.decisions[i].choice and to != forecast.decisions[i].choice)
    }

    to = after.decisions[group].choice
    if to == decision.choice { continue }
    fallback = if to is :ours(other) and forecast.buyers[other] == 0 {
      find_fallback(market, menu, forecast, at, market.groups[group])
    } else {
      none
    }

    departures.push(Departure { group, to, fallback })
  }

  Temptation { price, departures, margin_change: after.margin - forecast.margin }
}

fn breaking_price(market: Market, menu: [Bundle], forecast: Forecast, at: Size) -> Money? {
  proved require demand.is_forecast_for(market, menu, forecast) and at < menu.size
  claim if result is some(price) {
    is_lowest_leaving_price(market, menu, at, price.units)
  } else {
    every group in market.groups { not is_buyer(market, menu, group, at) }
  }

  out_of_reach = repriced(menu, at, money.max_price)
  var prices = List<Money>()
  for i, group in market.groups {
    invariant every price in prices {
      any buyer in market.groups {
        is_buyer(market, menu, buyer, at) and price.units == leaving_price(market, menu, buyer, at)
      }
    }

    invariant every j in 0..i {
      if is_buyer(market, menu, market.groups[j], at) {
        any price in prices {
          price.units == leaving_price(market, menu, market.groups[j], at)
        }
      }
    }

    if forecast.decisions[i].choice != :ours(at) { continue }
    second_best = choose(market, out_of_reach, group)
    prices.push(demand.walk_away_price(market, menu, at, group, second_best))
    prove prices[prices.size - 1].units == leaving_price(market, menu, group, at)
  }

  prices.min()
}

fn find_fallback(
  market: Market,
  menu: [Bundle],
  forecast: Forecast,
  at: Size,
  group: Group,
) -> Fallback {
  proved require demand.shows_unsold(market, menu, forecast.buyers)
    and is_legal(menu, market.top_up)
  proved require at < menu.size and sells(market, menu, menu[at].gb)
  claim is_fallback_for(market, menu, at, group, result)
  claim result.price.units >= leaving_price(market, menu, group, at)

  offered = withdraw_unsold(menu, forecast)
  second_best = choose(market, repriced(offered, at, money.max_price), group)
  price = demand.walk_away_price(market, offered, at, group, second_best)
  proof falls_back(market, menu, offered, at, group, Fallback { price, to: second_best.choice })
  proof leaves_no_sooner(market, menu, offered, at, group)
  Fallback { price, to: second_best.choice }
}

// Prices each bundle that nobody buys out of reach, so that the others keep their positions.
fn withdraw_unsold(menu: [Bundle], forecast: Forecast) -> List<Bundle> {
  List.filled_by(menu.size, at => Bundle {
    gb: menu[at].gb,
    price: if forecast.buyers[at] == 0 { money.max_price } else { menu[at].price },
  })
}

pub fn repriced(menu: [Bundle], at: Size, price: Price) -> List<Bundle> {
  claim result == with_price(menu, at, price)

  var changed = copy menu
  changed[at].price = price
  changed
}
