// Puts together all that the report says.
import ./demand { Forecast, total_margin }
import ./market { Bundle, Market }
import ./menu { find_flaw, is_legal }
import ./search { Scope, is_allowed }
import ./temptation { Temptation }
import ./unsold

// A menu, and what it's predicted to sell.
pub data Outcome { menu: List<Bundle>, forecast: Forecast }

pub data Plan {
  scope: Scope,
  today: Outcome,
  best: Outcome,
  temptations: List<Temptation?>,  // One for each bundle of the best menu.
}

pub fn make(market: Market, scope: Scope) -> Plan {
  proved require is_legal(market.bundles, market.top_up)
  claim is_allowed(market, scope, result.best.menu)
  claim every other: List<Bundle> {
    if is_allowed(market, scope, other) {
      total_margin(market, other) <= result.best.forecast.margin
    }
  }

  claim result.best.forecast.margin >= result.today.forecast.margin
  claim if result.best.forecast.margin > result.today.forecast.margin {
    search.smaller_menus_earn_less(
      market, scope, result.best.menu.size, result.best.forecast.margin,
    )
  }

  // The analyst is never told to change the menu for no gain.
  claim result.best.menu == market.bundles
    or result.best.forecast.margin > result.today.forecast.margin

  // Nor to launch a bundle that nobody would buy.
  claim every bundle in result.best.menu {
    search.has_size(market.bundles, bundle.gb)
      or any group in market.groups { demand.buys(market, result.best.menu, group, bundle) }
  }

  claim result.best.forecast == demand.forecast(market, result.best.menu)
  claim result.today == outcome_of(market, market.bundles)
  claim result.scope == scope

  // Each bundle of the best menu has its own temptation.
  claim result.temptations.size == result.best.menu.size
  claim every at, found in result.temptations {
    temptation.is_temptation_for(market, result.best.menu, at, found)
  }

  found = search.best_menu(market, scope)
  best = outcome_of(market, unsold.settle_prices(market, found.menu))
  if best.forecast.margin != found.margin
      or not is_fair_repricing(market, scope, found.menu, best.menu) {
    panic("settling the unsold bundles' prices changes neither the margin nor what's allowed")
  }

  prove every at in 0..best.menu.size {
    search.has_size(market.bundles, best.menu[at].gb)
      or any group in market.groups { demand.buys(market, best.menu, group, best.menu[at]) }
  } by {
    if best.menu != market.bundles { search.new_bundle_sells(market, scope, best.menu, at) }
  }

  temptations =
    List.filled_by(best.menu.size, at => temptation.find(market, best.menu, best.forecast, at))
  Plan { scope, today: outcome_of(market, market.bundles), best, temptations }
}

fn is_fair_repricing(market: Market, scope: Scope, before: [Bundle], after: [Bundle]) -> Bool {
  claim if result and is_allowed(market, scope, before) { is_allowed(market, scope, after) }

  find_flaw(after, market.top_up) is none
    and after.map(bundle => bundle.gb) == before.map(bundle => bundle.gb)
    and (scope.keep is not :prices or market.bundles.all(today => after.has(today)))
}

fn outcome_of(market: Market, menu: [Bundle]) -> Outcome {
  claim result.menu == menu and result.forecast == demand.forecast(market, menu)

  Outcome { menu, forecast: demand.forecast(market, menu) }
}
