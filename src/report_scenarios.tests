// What the report says of scenarios, and of what protecting them gives up.
import ./audited { report_on }
import ./market { Bundle, Market, Rival, Variation }
import ./samples { flat_group, menu_of, one_bundle, tiered_group, zip }

test "with no scenarios, the price rises to all that the bundle is worth" {
  expect report_on(one_bundle(8, []), add: 0, keep: :sizes).after_estimate() == """
    What keeps each price from rising
      5 GB at 10.00: at 11.00, the margin would fall by 900.00.
        Browsers (100) would buy nothing.

    The best menu earns 900.00, which is 200.00 more than today's.
    """
}

test "lower values in one scenario hold a price down" {
  market = one_bundle(8, [Variation { name: "Tight budgets", chance: 30, values_percent: 90 }])
  expect report_on(market, add: 0, keep: :sizes).after_estimate() == """
    Margin in each scenario
      Scenario       Chance   Today  Best menu    Gain
      Estimate          70%  700.00     800.00  100.00
      Tight budgets     30%  700.00     800.00  100.00
      Expected         100%  700.00     800.00  100.00

    Who buys what in each scenario
      Group     Estimate  Tight budgets
      Browsers  our 5 GB  our 5 GB

    What keeps each price from rising
      5 GB at 9.00: at 10.00, the expected margin would fall by 170.00.
        Tight budgets: Browsers (100) would buy nothing.

    The best menu earns an expected 800.00, which is 100.00 more than today's.
    """
}

test "each price can be held down by different scenarios" {
  orbit = Rival { name: "Orbit", gb: 1, price: 3.50 }
  market = Market {
    top_up: 1,
    cost_per_gb: 0.25,
    bundles: menu_of([(1, 3), (10, 16)]),
    sizes: [3, 5],
    rivals: [zip(5, 10)],
    groups: [
      flat_group("Texters", 4000, per_gb: 4.50, up_to_gb: 1),
      tiered_group("Students", 2500, [(1, 4), (5, 1.75)]),
      tiered_group("Streamers", 900, [(1, 5), (10, 2)]),
    ],
    scenarios: [
      Variation { name: "Tight budgets", chance: 25, values_percent: 95 },
      Variation { name: "Price war", chance: 15, rivals: [zip(5, 9), orbit] },
    ],
  }

  expect report_on(market, add: 1, keep: :sizes).after_estimate() == """
    Margin in each scenario
      Scenario       Chance      Today  Best menu       Gain
      Estimate          60%  30,025.00  48,325.00  18,300.00
      Tight budgets     25%  30,025.00  48,325.00  18,300.00
      Price war         15%  23,150.00  33,325.00  10,175.00
      Expected         100%  28,993.75  46,075.00  17,081.25

    Who buys what in each scenario
      Group      Estimate   Tight budgets  Price war
      Texters    our 1 GB   our 1 GB       Orbit's 1 GB
      Students   our 5 GB   our 5 GB       our 5 GB
      Streamers  our 10 GB  our 10 GB      our 10 GB

    What keeps each price from rising
      1 GB at 4.00: at 5.00, the expected margin would fall by 12,750.00.
        Estimate: Texters (4,000) would buy nothing.
        Tight budgets: Texters (4,000) would buy nothing.
      5 GB at 9.00: at 10.00, the expected margin would fall by 781.25.
        Price war: Students (2,500) would switch to Zip's 5 GB.
      10 GB at 18.00: at 19.00, the expected margin would fall by 1,068.75.
        Tight budgets: Streamers (900) would trade down to our 5 GB.

    The best menu earns an expected 46,075.00, which is 17,081.25 more than today's.
    Letting a scenario earn less than today would add an expected 118.75.
      Price war would earn 8,300.00 less than today.
    """
}

test "a rise that would gain overall isn't allowed if a scenario would earn less than today" {
  market = one_bundle(7, [Variation { name: "Price war", chance: 5, rivals: [zip(5, 8)] }])
  expect report_on(market, add: 0, keep: :sizes).after_estimate() == """
    Margin in each scenario
      Scenario   Chance   Today  Best menu    Gain
      Estimate      95%  600.00     700.00  100.00
      Price war      5%  600.00     700.00  100.00
      Expected     100%  600.00     700.00  100.00

    Who buys what in each scenario
      Group     Estimate  Price war
      Browsers  our 5 GB  our 5 GB

    What keeps each price from rising
      5 GB at 8.00: at 9.00, Price war would earn less than today, which isn't allowed.
        Price war: Browsers (100) would switch to Zip's 5 GB.

    The best menu earns an expected 700.00, which is 100.00 more than today's.
    Letting a scenario earn less than today would add an expected 155.00.
      Price war would earn 600.00 less than today.
    """
}

test "a new bundle need only sell in one scenario" {
  market = Market {
    top_up: 1,
    cost_per_gb: 1.75,
    sizes: [1, 4],
    groups: [tiered_group("Commuters", 100, [(1, 6), (4, 2)])],
    scenarios: [Variation { name: "Slump", chance: 60, values_percent: 75 }],
  }

  expect report_on(market, add: 2, keep: :nothing).after_estimate() == """
    Margin in each scenario
      Scenario  Chance  Today  Best menu    Gain
      Estimate     40%   0.00     300.00  300.00
      Slump        60%   0.00     225.00  225.00
      Expected    100%   0.00     255.00  255.00

    Who buys what in each scenario
      Group      Estimate  Slump
      Commuters  our 4 GB  our 1 GB

    What keeps each price from rising
      1 GB at 4.00: at 5.00, the expected margin would fall by 135.00.
        Slump: Commuters (100) would buy nothing.
      4 GB at 10.00: at 11.00, the expected margin would fall by 30.00.
        Estimate: Commuters (100) would trade down to our 1 GB.

    The best menu earns an expected 255.00, which is 255.00 more than today's.
    """
}

test "what lies behind an unsold bundle is worked out in each scenario, and halves round up" {
  market = Market {
    top_up: 1,
    cost_per_gb: 0.13,
    bundles: menu_of([(1, 2), (5, 8)]),
    groups: [tiered_group("Browsers", 7, [(1, 4), (5, 1.55)])],
    scenarios: [
      Variation { name: "Tight budgets", chance: 50, values_percent: 98, cost_per_gb: 0.12 },
    ],
  }

  expect report_on(market, add: 0, keep: :sizes).after_estimate() == """
    Margin in each scenario
      Scenario       Chance  Today  Best menu  Gain
      Estimate          50%  51.45      58.45  7.00
      Tight budgets     50%  51.80      58.80  7.00
      Expected         100%  51.63      58.63  7.00

    Who buys what in each scenario
      Group     Estimate  Tight budgets
      Browsers  our 5 GB  our 5 GB

    What keeps each price from rising
      1 GB at 3.00: nobody buys it.
      5 GB at 9.00: at 10.00, the expected margin would fall by 38.50.
        Estimate: Browsers (7) would trade down to our 1 GB.
          Without the bundles that nobody buys, at 11.00 they would buy nothing.
        Tight budgets: Browsers (7) would trade down to our 1 GB.
          Without the bundles that nobody buys, at 10.00 they would buy nothing.

    The best menu earns an expected 58.63, which is 7.00 more than today's.
    """
}

test "today's menu stays if any gain would cost a scenario something" {
  market = Market {
    top_up: 1,
    cost_per_gb: 0.50,
    bundles: menu_of([(10, 15)]),
    sizes: [3],
    rivals: [zip(3, 6)],
    groups: [tiered_group("Commuters", 100, [(3, 3), (10, 1)])],
    scenarios: [Variation { name: "Zip leaves", chance: 10, rivals: [] }],
  }

  expect report_on(market, add: 1, keep: :prices).after_estimate() == """
    Margin in each scenario
      Scenario    Chance     Today  Best menu  Gain
      Estimate       90%      0.00       0.00  0.00
      Zip leaves     10%  1,000.00   1,000.00  0.00
      Expected      100%    100.00     100.00  0.00

    Who buys what in each scenario
      Group      Estimate    Zip leaves
      Commuters  Zip's 3 GB  our 10 GB

    What keeps each price from rising
      10 GB kept at 15.00: at 17.00, the expected margin would fall by 100.00.
        Zip leaves: Commuters (100) would buy nothing.

    No allowed menu earns more than today's.
    Letting a scenario earn less than today would add an expected 350.00.
      Zip leaves would earn 550.00 less than today.
    """
}

test "the first scenario that would earn less is named, unless a larger bundle is in the way" {
  var market = one_bundle(8, [
    Variation { name: "War", chance: 1, rivals: [zip(5, 8)] },
    Variation { name: "Slump", chance: 1, values_percent: 80 },
  ])

  expect report_on(market, add: 0, keep: :prices)
    .after_estimate()
    .contains("kept at 8.00: at 9.00, War would earn less than today, which isn't allowed.\n")
  market.bundles.push(Bundle { gb: 6, price: 9 })
  expect report_on(market, add: 0, keep: :prices)
    .after_estimate()
    .contains("kept at 8.00: at 9.00, it would cost as much as 6 GB, which isn't allowed.\n")
}

test "the estimate can be the scenario that would earn less" {
  market = one_bundle(10, [Variation { name: "Boom", chance: 99, values_percent: 200 }])
  expect report_on(market, add: 0, keep: :sizes)
    .after_estimate()
    .contains("at 10.00: at 11.00, Estimate would earn less than today, which isn't allowed.\n")
}

test "a gain too small to print still counts" {
  market = Market {
    top_up: 0.01,
    cost_per_gb: 0,
    groups: [flat_group("Idle", 1, per_gb: 0.01, up_to_gb: 1)],
    rivals: [zip(1, 0)],
    scenarios: [Variation { name: "Zip leaves", chance: 1, rivals: [] }],
  }

  text = report_on(market, add: 1, keep: :sizes).after_estimate()
  expect text.contains("at 0.02, the expected margin would fall by 0.00.\n")
  expect text.ends_with("earns an expected 0.00, which is 0.00 more than today's.")
}

test "the report says what an unlikely scenario costs" {
  market = Market {
    top_up: 1,
    cost_per_gb: 0,
    bundles: menu_of([(10, 20)]),
    groups: [
      flat_group("Heavy", 100, 2, up_to_gb: 10),
      flat_group("Light", 10_000, 2, up_to_gb: 1),
    ],
    scenarios: [Variation { name: "Dear data", chance: 1, cost_per_gb: 2.01 }],
  }

  expect report_on(market, add: 1, keep: :sizes).last_lines() == """
    No allowed menu earns more than today's.
    Letting a scenario earn less than today would add an expected 19,799.00.
      Dear data would earn 100.00 less than today.
    """
}

test "what's given up is within the options, and each scenario that would lose is named" {
  market = Market {
    ..one_bundle(10, [
      Variation { name: "Boom", chance: 90, values_percent: 140 },
      Variation { name: "Price war", chance: 5, rivals: [zip(5, 11)] },
    ]),
    groups: [flat_group("Browsers", 100, 2.20, 5), flat_group("Streamers", 10, 3, 5)],
  }

  expect report_on(market, add: 0, keep: :sizes, max_change: 30).last_lines() == """
    The best menu earns an expected 1,100.00, which is 110.00 more than today's.
    Letting a scenario earn less than today would add an expected 94.00.
      Estimate would earn 870.00 less than today.
      Price war would earn 990.00 less than today.
    """
}

test "a scenario with a higher cost can halve the expected margin" {
  expect report_on(samples.dear_data_market(), add: 1, keep: :sizes).last_lines() == """
    The best menu earns an expected 613,500.00, which is 546,128.00 more than today's.
    Letting a scenario earn less than today would add an expected 627,500.00.
      Dear data would earn 953,960.00 less than today.
    """
  expect report_on(samples.dear_data_market(), add: 2, keep: :sizes).last_lines() == """
    The best menu earns an expected 626,010.00, which is 558,638.00 more than today's.
    Letting a scenario earn less than today would add an expected 625,990.00.
      Dear data would earn 923,960.00 less than today.
    """
}

// A rise from 0.01 to 0.02 gains 0.01 in the estimate, and loses 0.01 in the scenario.
test "a gain that's given up counts if it's too small to print, but not if it's nothing" {
  (chance, lines) = each((49, 3), (50, 1))
  market = Market {
    top_up: 0.01,
    cost_per_gb: 0,
    bundles: menu_of([(1, 0.01)]),
    groups: [flat_group("Idle", 1, per_gb: 0.02, up_to_gb: 1)],
    scenarios: [Variation { name: "Slump", chance, values_percent: 50 }],
  }

  expect report_on(market, add: 0, keep: :sizes).last_lines().lines()
    == [
      "No allowed menu earns more than today's.",
      "Letting a scenario earn less than today would add an expected 0.00.",
      "  Slump would earn 0.01 less than today.",
    ][..lines]
}
