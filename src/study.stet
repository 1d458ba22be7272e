// The ways in which a market may turn out, and what one menu would earn across them.
import ./demand { Forecast, total_margin }
import ./market { Bundle, Market }
import ./menu { has_rising_sizes, is_legal }
import ./money { Expected, Total }
import ./scenario { Scenario }

pub type Study {
  pub readonly market: Market,               // As it was written.
  pub readonly scenarios: List<Scenario>,    // The estimate, and then those of the file.
  pub readonly todays_margins: List<Total>,  // What today's menu earns in each scenario.
}
  claim is_legal(@market.bundles, @market.top_up)
  claim @todays_margins.size == @scenarios.size > 0 and every at, scenario in @scenarios {
    scenario.top_up == @market.top_up
      and scenario.groups.size == @market.groups.size
      and @todays_margins[at] == total_margin(scenario, @market.bundles)
  }

pub fn Study.new(take market: Market) -> Study {
  proved require is_legal(market.bundles, market.top_up)
  claim result.market == old market
  claim result.scenarios.size == result.market.scenarios.size + 1
  claim scenario.is_estimate_of(result.market, result.scenarios[0])
  claim every at, variation in result.market.scenarios {
    scenario.is_variation_of(result.market, variation, result.scenarios[at + 1])
  }

  var scenarios: List<Scenario> = [scenario.estimate(market)]
  for variation in market.scenarios { scenarios.push(scenario.vary(market, variation)) }
  todays_margins = scenarios.map(each => demand.forecast(each, market.bundles).margin)
  Study { market, scenarios, todays_margins }
}

// The market as it was written.
pub fn Study.estimate(self) -> read Scenario { @scenarios[0] }

// Whether the file lists any, besides the estimate.
pub fn Study.has_scenarios(self) -> Bool { @scenarios.size > 1 }

pub spec fn expected_margin(study: Study, menu: [Bundle]) -> Int {
  study.scenarios.sum(scenario => scenario.chance * total_margin(scenario, menu))
}

pub fn Study.todays_expected_margin(self) -> Expected {
  claim result == expected_margin(self, @market.bundles)

  var expected: Expected = 0
  for at, scenario in @scenarios { expected += @todays_margins[at] * scenario.chance }
  expected
}

// A menu protects a scenario if it earns at least what today's would there.
pub spec fn protects_all(study: Study, menu: [Bundle]) -> Bool {
  every scenario in study.scenarios {
    total_margin(scenario, menu) >= total_margin(scenario, study.market.bundles)
  }
}

// Whether a search passes over the menus that leave a scenario unprotected.
pub type Protection = enforced | waived

pub spec fn protects_if_enforced(study: Study, protection: Protection, menu: [Bundle]) -> Bool {
  protection is :waived or protects_all(study, menu)
}

pub spec fn is_first_unprotected(study: Study, menu: [Bundle], found: Size?) -> Bool {
  first = found else return protects_all(study, menu)
  first < study.scenarios.size and every at in 0..first + 1 {
    (total_margin(study.scenarios[at], menu)
        < total_margin(study.scenarios[at], study.market.bundles))
      == (at == first)
  }
}

// A menu, and what it's predicted to sell.
pub data Outcome {
  menu: List<Bundle>,
  forecasts: List<Forecast>,  // One for each scenario.
  expected_margin: Expected,
}

pub fn Outcome.in_estimate(self) -> read Forecast { @forecasts[0] }

pub spec fn is_outcome_for(study: Study, outcome: Outcome) -> Bool {
  outcome.expected_margin == expected_margin(study, outcome.menu)
    and outcome.forecasts.size == study.scenarios.size
    and every at, scenario in study.scenarios {
      demand.is_forecast_for(scenario, outcome.menu, outcome.forecasts[at])
        and demand.shows_unsold(scenario, outcome.menu, outcome.forecasts[at].buyers)
    }
}

pub fn Study.outcome(self, take menu: List<Bundle>) -> Outcome {
  claim result.menu == old menu and is_outcome_for(self, result)
  claim every at, scenario in @scenarios {
    result.forecasts[at] == demand.forecast(scenario, result.menu)
  }

  var forecasts = List<Forecast>(), expected: Expected = 0
  for scenario in @scenarios {
    forecast = demand.forecast(scenario, menu)
    expected += forecast.margin * scenario.chance
    forecasts.push(forecast)
  }

  Outcome { menu, forecasts, expected_margin: expected }
}

// The first scenario in which a menu earns less than today's would, if there's one.
pub fn Study.first_unprotected(self, outcome: Outcome) -> Size? {
  proved require is_outcome_for(self, outcome)
  claim is_first_unprotected(self, outcome.menu, result)

  for at, todays_margin in @todays_margins {
    if outcome.forecasts[at].margin < todays_margin { return at }
  }

  none
}

// Some group buys the menu's bundle of this size, in some scenario.
pub spec fn is_bought(study: Study, menu: [Bundle], gb: Int) -> Bool {
  any bundle in menu {
    bundle.gb == gb and any scenario in study.scenarios {
      any group in scenario.groups { demand.buys(scenario, menu, group, bundle) }
    }
  }
}

// Whether anyone buys the bundle at this position, in any scenario.
pub fn Outcome.is_sold(self, at: Size) -> Bool {
  claim every study: Study {
    if is_outcome_for(study, self)
        and has_rising_sizes(@menu, bundle => bundle.gb)
        and at < @menu.size {
      result == is_bought(study, @menu, @menu[at].gb)
    }
  }

  @forecasts.any(forecast => forecast.buyers[at] != 0)
}
