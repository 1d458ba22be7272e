// The ways in which a market may turn out, and what one menu would earn across them.
import ./demand { Forecast, total_margin }
import ./market { Bundle, Group, Market, Variation }
import ./menu { is_legal }
import ./money { Expected, Total }

pub data Scenario {
  name: Text,
  chance: Int where 1 <= it <= 100,
  market: Market,
  todays_margin: Total,
}

pub type Study {
  pub readonly market: Market,             // As it was written.
  pub readonly scenarios: List<Scenario>,  // The estimate, and then those of the file.
}
  claim is_legal(@market.bundles, @market.top_up)
  claim @scenarios.size > 0 and every scenario in @scenarios {
    scenario.market.top_up == @market.top_up
      and scenario.market.groups.size == @market.groups.size
      and scenario.todays_margin == total_margin(scenario.market, @market.bundles)
  }

pub fn Study.new(take market: Market) -> Study {
  proved require is_legal(market.bundles, market.top_up)
  claim result.market == old market
  claim result.scenarios.size == result.market.scenarios.size + 1
  claim result.scenarios[0].name == "Estimate" and result.scenarios[0].market == result.market
  claim result.scenarios[0].chance == 100 - result.market.scenarios.sum(each => each.chance)
  claim every at, variation in result.market.scenarios {
    is_scenario_for(result.market, variation, result.scenarios[at + 1])
  }

  remaining = 100 - market.scenarios.sum(each => each.chance)
  var scenarios: List<Scenario> = [scenario_of("Estimate", remaining, market)]
  for variation in market.scenarios {
    scenarios.push(scenario_of(variation.name, variation.chance, vary(market, variation)))
  }

  Study { market, scenarios }
}

spec fn is_scenario_for(written: Market, variation: Variation, scenario: Scenario) -> Bool {
  varied = scenario.market
  scenario.name == variation.name
    and scenario.chance == variation.chance
    and varied.cost_per_bundle == written.cost_per_bundle
    and varied.cost_per_gb == (variation.cost_per_gb else written.cost_per_gb)
    and varied.rivals == (variation.rivals else written.rivals)
    and varied.groups.size == written.groups.size
    and every at, group in written.groups {
      varied.groups[at] == Group { ..group, values_percent: variation.values_percent }
    }
}

fn vary(market: Market, variation: Variation) -> Market {
  Market {
    ..market,
    cost_per_gb: variation.cost_per_gb else market.cost_per_gb,
    rivals: variation.rivals else market.rivals,
    groups: market.groups.map(group => Group { ..group, values_percent: variation.values_percent }),
    scenarios: [],
  }
}

fn scenario_of(name: Str, chance: Int, take market: Market) -> Scenario {
  todays_margin = demand.forecast(market, market.bundles).margin
  Scenario { name, chance, market, todays_margin }
}

// Whether the file lists any, besides the estimate.
pub fn Study.has_scenarios(self) -> Bool { @scenarios.size > 1 }

pub spec fn expected_margin(study: Study, menu: [Bundle]) -> Int {
  study.scenarios.sum(scenario => scenario.chance * total_margin(scenario.market, menu))
}

// A menu protects a scenario if it earns at least what today's would there.
pub spec fn protects_all(study: Study, menu: [Bundle]) -> Bool {
  every scenario in study.scenarios {
    total_margin(scenario.market, menu) >= total_margin(scenario.market, study.market.bundles)
  }
}

// Whether a search passes over the menus that leave a scenario unprotected.
pub type Protection = enforced | waived

pub spec fn protects_if_enforced(study: Study, protection: Protection, menu: [Bundle]) -> Bool {
  protection is :waived or protects_all(study, menu)
}

pub spec fn is_first_unprotected(study: Study, menu: [Bundle], found: Size?) -> Bool {
  first = found else return protects_all(study, menu)
  first < study.scenarios.size and every at in 0..first + 1 {
    (total_margin(study.scenarios[at].market, menu)
        < total_margin(study.scenarios[at].market, study.market.bundles))
      == (at == first)
  }
}

// A menu, and what it's predicted to sell.
pub data Outcome {
  menu: List<Bundle>,
  forecasts: List<Forecast>,  // One for each scenario.
  expected_margin: Expected,
}

pub spec fn is_outcome_for(study: Study, outcome: Outcome) -> Bool {
  outcome.expected_margin == expected_margin(study, outcome.menu)
    and outcome.forecasts.size == study.scenarios.size
    and every at, scenario in study.scenarios {
      demand.is_forecast_for(scenario.market, outcome.menu, outcome.forecasts[at])
        and demand.shows_unsold(scenario.market, outcome.menu, outcome.forecasts[at].buyers)
    }
}

pub fn Study.outcome(self, take menu: List<Bundle>) -> Outcome {
  claim result.menu == old menu and is_outcome_for(self, result)
  claim every at, scenario in @scenarios {
    result.forecasts[at] == demand.forecast(scenario.market, result.menu)
  }

  var forecasts = List<Forecast>(), expected: Expected = 0
  for scenario in @scenarios {
    forecast = demand.forecast(scenario.market, menu)
    expected += forecast.margin * scenario.chance
    forecasts.push(forecast)
  }

  Outcome { menu, forecasts, expected_margin: expected }
}

// The first scenario in which a menu earns less than today's would, if there's one.
pub fn Study.first_unprotected(self, outcome: Outcome) -> Size? {
  proved require is_outcome_for(self, outcome)
  claim is_first_unprotected(self, outcome.menu, result)

  for at, scenario in @scenarios {
    if outcome.forecasts[at].margin < scenario.todays_margin { return at }
  }

  none
}

pub spec fn has_buyers(outcome: Outcome, at: Int) -> Bool {
  any forecast in outcome.forecasts { 0 <= at < forecast.buyers.size and forecast.buyers[at] != 0 }
}

// Whether anyone buys the bundle at this position, in any scenario.
pub fn Outcome.is_sold(self, at: Size) -> Bool {
  claim result == has_buyers(self, at)

  @forecasts.any(forecast => forecast.buyers[at] != 0)
}
