// Puts together all that the report says.
import ./demand { Forecast }
import ./market { Bundle, Market }
import ./menu { is_legal }
import ./search { Scope }
import ./temptation { Temptation }
import ./unsold

// A menu, and what it's predicted to sell.
pub data Outcome { menu: List<Bundle>, forecast: Forecast }

pub data Plan {
  scope: Scope,
  today: Outcome,
  best: Outcome,
  temptations: List<Temptation?>,  // One for each bundle of the best menu.
}

pub fn make(market: Market, scope: Scope) -> Plan {
  proved require is_legal(market.bundles, market.top_up)

  best = outcome_of(market, unsold.settle_prices(market, search.best_menu(market, scope).menu))
  temptations =
    List.filled_by(best.menu.size, at => temptation.find(market, best.menu, best.forecast, at))
  Plan { scope, today: outcome_of(market, market.bundles), best, temptations }
}

fn outcome_of(market: Market, menu: [Bundle]) -> Outcome {
  Outcome { menu, forecast: demand.forecast(market, menu) }
}
