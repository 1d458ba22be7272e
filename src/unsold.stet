// Gives a sensible price to each of today's bundles that the best menu doesn't sell. Any price that
// keeps its buyers away earns the same, so the search leaves it at an arbitrary one, often huge.
import ./demand { Forecast }
import ./market { Bundle, Market }
import ./menu { is_legal }
import ./money { Money, TopUp }

// Moves each such price as near to today's as it can go without changing what anyone buys.
pub fn settle_prices(market: Market, menu: [Bundle]) -> List<Bundle> {
  proved require is_legal(menu, market.top_up)
  claim if menu == market.bundles { result == menu }

  forecast = demand.forecast(market, menu)
  var settled = copy menu
  for today in market.bundles {
    at = menu.find_where(bundle => bundle.gb == today.gb) else continue
    if forecast.buyers[at] > 0 { continue }
    price = max(today.price, lowest_unsold_price(market, settled, forecast, at))
    settled[at].price = min(price, highest_legal_price(market, menu, forecast, at))
  }

  settled
}

fn lowest_unsold_price(market: Market, menu: [Bundle], forecast: Forecast, at: Size) -> Money {
  proved require at < menu.size
  claim if is_legal(menu, market.top_up)
      and demand.is_forecast_for(market, menu, forecast)
      and every decision in forecast.decisions { decision.choice != :ours(at) } {
    result <= menu[at].price
  }

  var lowest: Money = if at == 0 { market.top_up } else { menu[at - 1].price + market.top_up }
  for i, group in market.groups {
    lowest = max(lowest, demand.walk_away_price(market, menu, at, group, forecast.decisions[i]))
  }

  lowest
}

// Leaves a top-up of room for each larger bundle, as far as the next one that sells.
fn highest_legal_price(market: Market, menu: [Bundle], forecast: Forecast, at: Size) -> Money {
  proved require is_legal(menu, market.top_up)
    and at < menu.size
    and forecast.buyers.size == menu.size
  claim result >= menu[at].price

  gap = forecast.buyers[at..].find_where(buyers => buyers > 0) else return money.max_price
  proof prices_are_a_top_up_apart(menu, market.top_up, at, gap)
  menu[at + gap].price - market.top_up * gap
}

proof fn prices_are_a_top_up_apart(menu: [Bundle], top_up: TopUp, at: Int, gap: Int) {
  require is_legal(menu, top_up), 0 <= at, 0 <= gap, at + gap < menu.size
  claim menu[at].price.units + top_up.units * gap <= menu[at + gap].price.units
  decreases gap

  if gap > 0 { prices_are_a_top_up_apart(menu, top_up, at, gap - 1) }
}
