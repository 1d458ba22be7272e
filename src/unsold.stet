// Gives a sensible price to each of today's bundles that the best menu sells in no scenario. Any
// price that keeps its buyers away earns the same, so the search leaves it at an arbitrary one,
// often huge.
import ./demand { Forecast }
import ./market { Bundle }
import ./menu { is_legal }
import ./money { Money, TopUp }
import ./scenario { Scenario }
import ./study { Outcome, Study }

// Moves each such price as near to today's as it can go without changing what anyone buys.
pub fn settle_prices(study: Study, menu: [Bundle]) -> List<Bundle> {
  proved require is_legal(menu, study.market.top_up)
  claim if menu == study.market.bundles { result == menu }

  outcome = study.outcome(menu)
  var settled = copy menu
  for today in study.market.bundles {
    at = menu.find_where(bundle => bundle.gb == today.gb) else continue
    if outcome.is_sold(at) { continue }
    var price: Money = today.price
    for i, scenario in study.scenarios {
      price = max(price, lowest_unsold_price(scenario, settled, outcome.forecasts[i], at))
    }

    settled[at].price = min(price, highest_legal_price(outcome, study.market.top_up, at))
  }

  settled
}

fn lowest_unsold_price(scenario: Scenario, menu: [Bundle], forecast: Forecast, at: Size) -> Money {
  proved require at < menu.size
  claim if is_legal(menu, scenario.top_up)
      and demand.is_forecast_for(scenario, menu, forecast)
      and every decision in forecast.decisions { decision.choice != :ours(at) } {
    result <= menu[at].price
  }

  var lowest: Money = if at == 0 { scenario.top_up } else { menu[at - 1].price + scenario.top_up }
  for i, group in scenario.groups {
    lowest = max(lowest, demand.walk_away_price(scenario, menu, at, group, forecast.decisions[i]))
  }

  lowest
}

// Leaves a top-up of room for each larger bundle, as far as the next one that sells.
fn highest_legal_price(outcome: Outcome, top_up: TopUp, at: Size) -> Money {
  proved require is_legal(outcome.menu, top_up) and at < outcome.menu.size
  claim result >= outcome.menu[at].price

  for larger in at..outcome.menu.size {
    if not outcome.is_sold(larger) { continue }
    proof prices_are_a_top_up_apart(outcome.menu, top_up, at, larger - at)
    return outcome.menu[larger].price - top_up * (larger - at)
  }

  money.max_price
}

proof fn prices_are_a_top_up_apart(menu: [Bundle], top_up: TopUp, at: Int, gap: Int) {
  require is_legal(menu, top_up), 0 <= at, 0 <= gap, at + gap < menu.size
  claim menu[at].price.units + top_up.units * gap <= menu[at + gap].price.units
  decreases gap

  if gap > 0 { prices_are_a_top_up_apart(menu, top_up, at, gap - 1) }
}
