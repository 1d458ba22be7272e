import ./market { Rival, Variation }
import ./model
import ./samples { SmallMarket, SmallScenarios, flat_group }

test "a scenario changes only what it names, and the estimate has the remaining chance" {
  zip = Rival { name: "Zip", gb: 5, price: 9 }
  study = Study(Market {
    top_up: 1,
    cost_per_gb: 0.20,
    bundles: [Bundle { gb: 5, price: 10 }],
    rivals: [zip],
    groups: [flat_group("Browsers", 100, per_gb: 2, up_to_gb: 5)],
    scenarios: [
      Variation { name: "Zip leaves", chance: 10, rivals: [] },
      Variation { name: "Dear data", chance: 20, rivals: [], cost_per_gb: 1 },
      Variation { name: "Slump", chance: 30, values_percent: 99 },
    ],
  })

  expect study.scenarios.map(each => "{each.name} {each.chance}").join(", ")
    == "Estimate 40, Zip leaves 10, Dear data 20, Slump 30"
  expect study.todays_margins == [0, 900_00, 500_00, 0]
  expect study.scenarios[3].rivals == [zip]

  today = study.outcome(study.market.bundles)
  expect today.expected_margin == 10 * 900_00 + 20 * 500_00 and today.is_sold(0)
}

test "an outcome agrees with the model" (small: SmallMarket, scenarios: SmallScenarios) {
  market = scenarios.add_to(small.build())
  today = Study(market).outcome(market.bundles)
  expect today.expected_margin == model.expected_margin(market, market.bundles)
  expect today.forecasts.map(forecast => forecast.margin)
    == model.scenarios(market).map(scenario => model.margin(scenario, market.bundles))
  for at, bundle in market.bundles {
    expect today.is_sold(at) == model.sells(market, market.bundles, bundle.gb)
  }
}
