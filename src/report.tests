import ./audited { report_on }
import ./market { Group, Rival, Variation }
import ./money { Amount, Money, Price }
import ./samples { flat_group, menu_of, tiered_group }

fn market_of(groups: [Group], today: [(Int, Money)], cost_per_gb: Amount = 0) -> Market {
  Market { top_up: 1, cost_per_gb, bundles: menu_of(today), groups }
}

fn light(customers: Int) -> Group { flat_group("Light", customers, per_gb: 2, up_to_gb: 3) }
fn heavy(customers: Int) -> Group { flat_group("Heavy", customers, per_gb: 3, up_to_gb: 10) }

test "a bundle that would only undercut the others isn't offered" {
  market = market_of([light(200), heavy(100)], [(10, 30)])
  text = report_on(market, add: 1, keep: :prices).text
  expect text.contains("  10 GB kept at 30.00: at 31.00, the margin would fall by 3,000.00.\n")
  expect text.ends_with("\nNo allowed menu earns more than today's.\n")
}

test "a bundle that's priced out says so, and its buyers are lost" {
  market = market_of([light(1), heavy(100)], [(3, 4), (10, 25)])
  text = report_on(market, add: 0, keep: :sizes).text
  expect text.contains("  Light          1  our 3 GB   nothing       0.00  lost\n")
  expect text.contains("  3 GB at 9.00: nobody buys it.\n")
}

test "a group that moves to a smaller bundle trades down" {
  market = market_of([light(1)], [(10, 6)], cost_per_gb: 0.50)
  text = report_on(market, add: 1, keep: :sizes).text
  expect text.contains("  Light          1  our 10 GB  our 3 GB      0.00  trades down\n")
}

test "a price can be held down by the next bundle's" {
  market = market_of([light(1)], [(3, 4), (10, 5)])
  text = report_on(market, add: 0, keep: :prices).text
  expect text.contains(
    "at 5.00, it would cost as much as 10 GB, which isn't allowed.\n"
      + "    Light (1) would trade up to our 10 GB.\n"
      + "      Without the bundles that nobody buys, at 7.00 they would buy nothing.\n"
  )
}

test "an unsold bundle that was only moved out of the way isn't blamed for a price" {
  market = market_of([light(100)], [(10, 5)], cost_per_gb: 0.50)
  text = report_on(market, add: 1, keep: :sizes).text
  expect text.contains("  10 GB at 7.00: nobody buys it.\n")
  expect text.contains(
    "  3 GB at 6.00: at 7.00, the margin would fall by 450.00.\n"
      + "    Light (100) would buy nothing.\n"
  )
}

test "driving away buyers who are served at a loss would raise the margin" {
  market = market_of([light(5)], [(3, 4)], cost_per_gb: 2)
  text = report_on(market, add: 0, keep: :prices).text
  expect text.contains("  3 GB      4.00  6.00          5  -10.00\n")
  expect text.contains("at 7.00, the margin would rise by 10.00.\n")
}

test "if nothing can be sold at a profit, the menu stays empty" {
  market = market_of([light(5)], [], cost_per_gb: 2)
  expect report_on(market, add: 2, keep: :sizes).text == """
    Today's menu
      Bundle   Price  Cost  Customers  Margin
      Rivals                        0
      Nothing                       5
      Total                         5    0.00

    Best menu
      Bundle   Price  Cost  Customers  Margin
      Rivals                        0
      Nothing                       5
      Total                         5    0.00

    Who buys what
      Group  Customers  Today    Best menu  Surplus
      Light          5  nothing  nothing       0.00

    No allowed menu earns more than today's.

    """
}

fn browsers_market(today: [(Int, Money)]) -> Market {
  Market {
    top_up: 1,
    cost_per_gb: 0,
    bundles: menu_of(today),
    groups: [tiered_group("Browsers", 100, [(1, 4), (5, 1.50)])],
  }
}

test "withdrawing an unsold bundle needn't free the price" {
  market = browsers_market([(1, 2), (5, 8)])
  expect report_on(market, add: 0, keep: :sizes).reasons() == """
    1 GB at 4.00: nobody buys it.
    5 GB at 10.00: at 11.00, the margin would fall by 600.00.
      Browsers (100) would trade down to our 1 GB.
        Without the bundles that nobody buys, at 11.00 they would buy nothing.
    """
}

test "a rival can lie behind an unsold bundle" {
  market = Market {
    top_up: 0.50,
    cost_per_gb: 0.20,
    bundles: menu_of([(1, 2), (5, 7)]),
    rivals: [Rival { name: "Zip", gb: 5, price: 9 }],
    groups: [tiered_group("Browsers", 1500, [(1, 4), (5, 1.50)])],
  }

  expect report_on(market, add: 0, keep: :sizes).reasons() == """
    1 GB at 3.00: nobody buys it.
    5 GB at 9.00: at 9.50, the margin would fall by 7,800.00.
      Browsers (1,500) would trade down to our 1 GB.
        Without the bundles that nobody buys, at 9.50 they would switch to Zip's 5 GB.
    """
}

test "an unsold bundle that's kept can be what holds a price down" {
  market = Market { ..browsers_market([(1, 2), (10, 20)]), sizes: [5] }
  expect report_on(market, add: 1, keep: :prices).reasons() == """
    1 GB kept at 2.00: nobody buys it.
    5 GB at 8.00: at 9.00, the margin would fall by 600.00.
      Browsers (100) would trade down to our 1 GB.
        Without the bundles that nobody buys, at 11.00 they would buy nothing.
    10 GB kept at 20.00: nobody buys it.
    """
}

test "all of the unsold bundles are taken away, and those that sell stay" {
  market = Market {
    top_up: 1,
    cost_per_gb: 0.50,
    bundles: menu_of([(1, 3), (2, 4), (3, 5), (6, 9)]),
    groups: [
      flat_group("Texters", 300, per_gb: 4, up_to_gb: 1),
      tiered_group("Streamers", 100, [(1, 5), (6, 2)]),
    ],
  }

  expect report_on(market, add: 0, keep: :sizes).reasons() == """
    1 GB at 4.00: at 5.00, the margin would fall by 1,050.00.
      Texters (300) would buy nothing.
    2 GB at 6.00: nobody buys it.
    3 GB at 8.00: nobody buys it.
    6 GB at 14.00: at 15.00, the margin would fall by 450.00.
      Streamers (100) would trade down to our 3 GB.
        Without the bundles that nobody buys, at 15.00 they would trade down to our 1 GB.
    """
}

test "the price without the unsold bundles may pass a larger bundle's" {
  market = Market {
    top_up: 1,
    cost_per_gb: 0.50,
    bundles: menu_of([(1, 5), (10, 7)]),
    sizes: [3],
    groups: [flat_group("Commuters", 100, per_gb: 3, up_to_gb: 3)],
  }

  expect report_on(market, add: 1, keep: :prices).reasons() == """
    1 GB kept at 5.00: nobody buys it.
    3 GB at 6.00: at 7.00, the margin would fall by 250.00.
      Commuters (100) would trade up to our 10 GB.
        Without the bundles that nobody buys, at 10.00 they would buy nothing.
    10 GB kept at 7.00: nobody buys it.
    """
}

test "only the group that would go to an unsold bundle gets a line about it" {
  var market = browsers_market([(1, 2), (5, 8)])
  market.groups.push(flat_group("Students", 50, per_gb: 2, up_to_gb: 5))
  expect report_on(market, add: 0, keep: :sizes).reasons() == """
    1 GB at 4.00: nobody buys it.
    5 GB at 10.00: at 11.00, the margin would fall by 1,100.00.
      Browsers (100) would trade down to our 1 GB.
        Without the bundles that nobody buys, at 11.00 they would buy nothing.
      Students (50) would buy nothing.
    """
}

test "an unsold bundle that tempts nobody adds no line" {
  market = browsers_market([(1, 6), (5, 8)])
  expect report_on(market, add: 0, keep: :sizes).reasons() == """
    1 GB at 6.00: nobody buys it.
    5 GB at 10.00: at 11.00, the margin would fall by 1,000.00.
      Browsers (100) would buy nothing.
    """
}

test "each group that's tempted by an unsold bundle gets its own line" {
  market = Market {
    top_up: 1,
    cost_per_gb: 0.75,
    bundles: menu_of([(6, 8), (8, 9)]),
    sizes: [3],
    rivals: [Rival { name: "Zip", gb: 3, price: 8 }],
    groups: [
      flat_group("Commuters", 100, per_gb: 4, up_to_gb: 3),
      flat_group("Streamers", 20, per_gb: 2, up_to_gb: 8),
    ],
  }

  expect report_on(market, add: 1, keep: :prices).reasons() == """
    3 GB at 7.00: at 8.00, the margin would fall by 125.00.
      Commuters (100) would trade up to our 6 GB.
        Without the bundles that nobody buys, at 9.00 they would switch to Zip's 3 GB.
    6 GB kept at 8.00: nobody buys it.
    8 GB kept at 9.00: at 13.00, the margin would rise by 10.00.
      Streamers (20) would trade down to our 6 GB.
        Without the bundles that nobody buys, at 17.00 they would buy nothing.
    """
}

test "a group can fall back on a larger bundle, which wins a tie" {
  market = Market {
    top_up: 1,
    cost_per_gb: 0,
    bundles: menu_of([(2, 3), (3, 4), (4, 5), (10, 8)]),
    groups: [flat_group("Commuters", 100, per_gb: 3, up_to_gb: 3), heavy(10)],
  }

  expect report_on(market, add: 0, keep: :prices).reasons() == """
    2 GB kept at 3.00: nobody buys it.
    3 GB kept at 4.00: at 5.00, it would cost as much as 4 GB, which isn't allowed.
      Commuters (100) would trade up to our 4 GB.
        Without the bundles that nobody buys, at 8.00 they would trade up to our 10 GB.
    4 GB kept at 5.00: nobody buys it.
    10 GB kept at 8.00: at 24.00, the margin would fall by 30.00.
      Heavy (10) would trade down to our 4 GB.
        Without the bundles that nobody buys, at 26.00 they would trade down to our 3 GB.
    """
}

fn one_bundle(price: Price, scenarios: [Variation]) -> Market {
  groups = [flat_group("Browsers", 100, per_gb: 2, up_to_gb: 5)]
  Market { top_up: 1, cost_per_gb: 0.20, bundles: menu_of([(5, price)]), groups, scenarios }
}

fn zip(gb: Int, price: Amount) -> Rival { Rival { name: "Zip", gb, price } }

test "with no scenarios, the price rises to all that the bundle is worth" {
  expect report_on(one_bundle(8, []), add: 0, keep: :sizes).after_estimate() == """
    What keeps each price from rising
      5 GB at 10.00: at 11.00, the margin would fall by 900.00.
        Browsers (100) would buy nothing.

    The best menu earns 900.00, which is 200.00 more than today's.
    """
}

test "lower values in one scenario hold a price down" {
  market = one_bundle(8, [Variation { name: "Tight budgets", chance: 30, values_percent: 90 }])
  expect report_on(market, add: 0, keep: :sizes).after_estimate() == """
    Margin in each scenario
      Scenario       Chance   Today  Best menu    Gain
      Estimate          70%  700.00     800.00  100.00
      Tight budgets     30%  700.00     800.00  100.00
      Expected         100%  700.00     800.00  100.00

    Who buys what in each scenario
      Group     Estimate  Tight budgets
      Browsers  our 5 GB  our 5 GB

    What keeps each price from rising
      5 GB at 9.00: at 10.00, the expected margin would fall by 170.00.
        Tight budgets: Browsers (100) would buy nothing.

    The best menu earns an expected 800.00, which is 100.00 more than today's.
    """
}

test "each price can be held down by different scenarios" {
  orbit = Rival { name: "Orbit", gb: 1, price: 3.50 }
  market = Market {
    top_up: 1,
    cost_per_gb: 0.25,
    bundles: menu_of([(1, 3), (10, 16)]),
    sizes: [3, 5],
    rivals: [zip(5, 10)],
    groups: [
      flat_group("Texters", 4000, per_gb: 4.50, up_to_gb: 1),
      tiered_group("Students", 2500, [(1, 4), (5, 1.75)]),
      tiered_group("Streamers", 900, [(1, 5), (10, 2)]),
    ],
    scenarios: [
      Variation { name: "Tight budgets", chance: 25, values_percent: 95 },
      Variation { name: "Price war", chance: 15, rivals: [zip(5, 9), orbit] },
    ],
  }

  expect report_on(market, add: 1, keep: :sizes).after_estimate() == """
    Margin in each scenario
      Scenario       Chance      Today  Best menu       Gain
      Estimate          60%  30,025.00  48,325.00  18,300.00
      Tight budgets     25%  30,025.00  48,325.00  18,300.00
      Price war         15%  23,150.00  33,325.00  10,175.00
      Expected         100%  28,993.75  46,075.00  17,081.25

    Who buys what in each scenario
      Group      Estimate   Tight budgets  Price war
      Texters    our 1 GB   our 1 GB       Orbit's 1 GB
      Students   our 5 GB   our 5 GB       our 5 GB
      Streamers  our 10 GB  our 10 GB      our 10 GB

    What keeps each price from rising
      1 GB at 4.00: at 5.00, the expected margin would fall by 12,750.00.
        Estimate: Texters (4,000) would buy nothing.
        Tight budgets: Texters (4,000) would buy nothing.
      5 GB at 9.00: at 10.00, the expected margin would fall by 781.25.
        Price war: Students (2,500) would switch to Zip's 5 GB.
      10 GB at 18.00: at 19.00, the expected margin would fall by 1,068.75.
        Tight budgets: Streamers (900) would trade down to our 5 GB.

    The best menu earns an expected 46,075.00, which is 17,081.25 more than today's.
    Letting a scenario earn less than today would add an expected 118.75.
      Price war would earn 8,300.00 less than today.
    """
}

test "a rise that would gain overall isn't allowed if a scenario would earn less than today" {
  market = one_bundle(7, [Variation { name: "Price war", chance: 5, rivals: [zip(5, 8)] }])
  expect report_on(market, add: 0, keep: :sizes).after_estimate() == """
    Margin in each scenario
      Scenario   Chance   Today  Best menu    Gain
      Estimate      95%  600.00     700.00  100.00
      Price war      5%  600.00     700.00  100.00
      Expected     100%  600.00     700.00  100.00

    Who buys what in each scenario
      Group     Estimate  Price war
      Browsers  our 5 GB  our 5 GB

    What keeps each price from rising
      5 GB at 8.00: at 9.00, Price war would earn less than today, which isn't allowed.
        Price war: Browsers (100) would switch to Zip's 5 GB.

    The best menu earns an expected 700.00, which is 100.00 more than today's.
    Letting a scenario earn less than today would add an expected 155.00.
      Price war would earn 600.00 less than today.
    """
}

test "a new bundle need only sell in one scenario" {
  market = Market {
    top_up: 1,
    cost_per_gb: 1.75,
    sizes: [1, 4],
    groups: [tiered_group("Commuters", 100, [(1, 6), (4, 2)])],
    scenarios: [Variation { name: "Slump", chance: 60, values_percent: 75 }],
  }

  expect report_on(market, add: 2, keep: :nothing).after_estimate() == """
    Margin in each scenario
      Scenario  Chance  Today  Best menu    Gain
      Estimate     40%   0.00     300.00  300.00
      Slump        60%   0.00     225.00  225.00
      Expected    100%   0.00     255.00  255.00

    Who buys what in each scenario
      Group      Estimate  Slump
      Commuters  our 4 GB  our 1 GB

    What keeps each price from rising
      1 GB at 4.00: at 5.00, the expected margin would fall by 135.00.
        Slump: Commuters (100) would buy nothing.
      4 GB at 10.00: at 11.00, the expected margin would fall by 30.00.
        Estimate: Commuters (100) would trade down to our 1 GB.

    The best menu earns an expected 255.00, which is 255.00 more than today's.
    """
}

test "what lies behind an unsold bundle is worked out in each scenario, and halves round up" {
  market = Market {
    top_up: 1,
    cost_per_gb: 0.13,
    bundles: menu_of([(1, 2), (5, 8)]),
    groups: [tiered_group("Browsers", 7, [(1, 4), (5, 1.55)])],
    scenarios: [
      Variation { name: "Tight budgets", chance: 50, values_percent: 98, cost_per_gb: 0.12 },
    ],
  }

  expect report_on(market, add: 0, keep: :sizes).after_estimate() == """
    Margin in each scenario
      Scenario       Chance  Today  Best menu  Gain
      Estimate          50%  51.45      58.45  7.00
      Tight budgets     50%  51.80      58.80  7.00
      Expected         100%  51.63      58.63  7.00

    Who buys what in each scenario
      Group     Estimate  Tight budgets
      Browsers  our 5 GB  our 5 GB

    What keeps each price from rising
      1 GB at 3.00: nobody buys it.
      5 GB at 9.00: at 10.00, the expected margin would fall by 38.50.
        Estimate: Browsers (7) would trade down to our 1 GB.
          Without the bundles that nobody buys, at 11.00 they would buy nothing.
        Tight budgets: Browsers (7) would trade down to our 1 GB.
          Without the bundles that nobody buys, at 10.00 they would buy nothing.

    The best menu earns an expected 58.63, which is 7.00 more than today's.
    """
}

test "today's menu stays if any gain would cost a scenario something" {
  market = Market {
    top_up: 1,
    cost_per_gb: 0.50,
    bundles: menu_of([(10, 15)]),
    sizes: [3],
    rivals: [zip(3, 6)],
    groups: [tiered_group("Commuters", 100, [(3, 3), (10, 1)])],
    scenarios: [Variation { name: "Zip leaves", chance: 10, rivals: [] }],
  }

  expect report_on(market, add: 1, keep: :prices).after_estimate() == """
    Margin in each scenario
      Scenario    Chance     Today  Best menu  Gain
      Estimate       90%      0.00       0.00  0.00
      Zip leaves     10%  1,000.00   1,000.00  0.00
      Expected      100%    100.00     100.00  0.00

    Who buys what in each scenario
      Group      Estimate    Zip leaves
      Commuters  Zip's 3 GB  our 10 GB

    What keeps each price from rising
      10 GB kept at 15.00: at 17.00, the expected margin would fall by 100.00.
        Zip leaves: Commuters (100) would buy nothing.

    No allowed menu earns more than today's.
    Letting a scenario earn less than today would add an expected 350.00.
      Zip leaves would earn 550.00 less than today.
    """
}

test "the first scenario that would earn less is named, unless a larger bundle is in the way" {
  var market = one_bundle(8, [
    Variation { name: "War", chance: 1, rivals: [zip(5, 8)] },
    Variation { name: "Slump", chance: 1, values_percent: 80 },
  ])

  expect report_on(market, add: 0, keep: :prices)
    .after_estimate()
    .contains("kept at 8.00: at 9.00, War would earn less than today, which isn't allowed.\n")
  market.bundles.push(Bundle { gb: 6, price: 9 })
  expect report_on(market, add: 0, keep: :prices)
    .after_estimate()
    .contains("kept at 8.00: at 9.00, it would cost as much as 6 GB, which isn't allowed.\n")
}

test "the estimate can be the scenario that would earn less" {
  market = one_bundle(10, [Variation { name: "Boom", chance: 99, values_percent: 200 }])
  expect report_on(market, add: 0, keep: :sizes)
    .after_estimate()
    .contains("at 10.00: at 11.00, Estimate would earn less than today, which isn't allowed.\n")
}

test "a gain too small to print still counts" {
  market = Market {
    top_up: 0.01,
    cost_per_gb: 0,
    groups: [flat_group("Idle", 1, per_gb: 0.01, up_to_gb: 1)],
    rivals: [zip(1, 0)],
    scenarios: [Variation { name: "Zip leaves", chance: 1, rivals: [] }],
  }

  text = report_on(market, add: 1, keep: :sizes).after_estimate()
  expect text.contains("at 0.02, the expected margin would fall by 0.00.\n")
  expect text.ends_with("earns an expected 0.00, which is 0.00 more than today's.")
}

test "the report says what an unlikely scenario costs" {
  market = Market {
    top_up: 1,
    cost_per_gb: 0,
    bundles: menu_of([(10, 20)]),
    groups: [
      flat_group("Heavy", 100, 2, up_to_gb: 10),
      flat_group("Light", 10_000, 2, up_to_gb: 1),
    ],
    scenarios: [Variation { name: "Dear data", chance: 1, cost_per_gb: 2.01 }],
  }

  expect report_on(market, add: 1, keep: :sizes).last_lines() == """
    No allowed menu earns more than today's.
    Letting a scenario earn less than today would add an expected 19,799.00.
      Dear data would earn 100.00 less than today.
    """
}

test "what's given up is within the options, and each scenario that would lose is named" {
  market = Market {
    ..one_bundle(10, [
      Variation { name: "Boom", chance: 90, values_percent: 140 },
      Variation { name: "Price war", chance: 5, rivals: [zip(5, 11)] },
    ]),
    groups: [flat_group("Browsers", 100, 2.20, 5), flat_group("Streamers", 10, 3, 5)],
  }

  expect report_on(market, add: 0, keep: :sizes, max_change: 30).last_lines() == """
    The best menu earns an expected 1,100.00, which is 110.00 more than today's.
    Letting a scenario earn less than today would add an expected 94.00.
      Estimate would earn 870.00 less than today.
      Price war would earn 990.00 less than today.
    """
}

test "a scenario with a higher cost can halve the expected margin" {
  expect report_on(samples.dear_data_market(), add: 1, keep: :sizes).last_lines() == """
    The best menu earns an expected 613,500.00, which is 546,128.00 more than today's.
    Letting a scenario earn less than today would add an expected 627,500.00.
      Dear data would earn 953,960.00 less than today.
    """
  expect report_on(samples.dear_data_market(), add: 2, keep: :sizes).last_lines() == """
    The best menu earns an expected 626,010.00, which is 558,638.00 more than today's.
    Letting a scenario earn less than today would add an expected 625,990.00.
      Dear data would earn 923,960.00 less than today.
    """
}

// A rise from 0.01 to 0.02 gains 0.01 in the estimate, and loses 0.01 in the scenario.
test "a gain that's given up counts if it's too small to print, but not if it's nothing" {
  (chance, lines) = each((49, 3), (50, 1))
  market = Market {
    top_up: 0.01,
    cost_per_gb: 0,
    bundles: menu_of([(1, 0.01)]),
    groups: [flat_group("Idle", 1, per_gb: 0.02, up_to_gb: 1)],
    scenarios: [Variation { name: "Slump", chance, values_percent: 50 }],
  }

  expect report_on(market, add: 0, keep: :sizes).last_lines().lines()
    == [
      "No allowed menu earns more than today's.",
      "Letting a scenario earn less than today would add an expected 0.00.",
      "  Slump would earn 0.01 less than today.",
    ][..lines]
}

// Wherever a name is printed, a direction mark is left out of it, and any other control character
// is replaced.
fn expect_clean_names(market: Market, scope: Scope) {
  (typed, shown) = each(
    ("\u{200e}", ""),
    ("\u{200f}", ""),
    ("\u{61c}", ""),
    ("\u{202e}", "\u{fffd}"),
    ("\n", "\u{fffd}"),
  )

  reports = [typed, shown].map(mark => {
    study = Study(samples.renamed(market, name => "{mark}{name.replace(" ", " {mark}")}{mark}"))
    write(study, plan.make(study, scope))
  })

  expect reports[0] == reports[1]
}

test "a name is cleaned in the same way throughout any report" (
  small: samples.SmallMarket,
  drawn: samples.SmallScenarios,
  scope: samples.SmallScope,
) {
  expect_clean_names(each(small.build(), drawn.add_to(small.build())), scope.build())
}

test "that includes the lines about a scenario that would earn less than today" {
  market = one_bundle(7, [Variation { name: "Price war", chance: 5, rivals: [zip(5, 8)] }])
  expect_clean_names(market, Scope { add: 0, keep: :sizes })
}

// Today 5 GB costs 10.00, and costs us 1.00.
fn five_gb_at_ten(groups: [Group]) -> Market { Market { ..one_bundle(10, []), groups } }

fn keen_browsers() -> Market {
  five_gb_at_ten([flat_group("Browsers", 100, 3, up_to_gb: 5)])
}

test "a price is capped if one more top-up would pass the limit" {
  expect report_on(keen_browsers(), add: 0, keep: :sizes, max_change: each(10, 19)).reasons() == """
    5 GB capped at 11.00: at 16.00, the margin would fall by 1,000.00.
      Browsers (100) would buy nothing.
    """
}

test "a limit too small for a top-up caps today's price" {
  expect report_on(keen_browsers(), add: 0, keep: :sizes, max_change: each(0, 9))
    .reasons()
    .starts_with("5 GB capped at 10.00: at 16.00,")
}

test "a kept price isn't capped" {
  expect report_on(keen_browsers(), add: 0, keep: :prices, max_change: each(0, 10)).reasons() == """
    5 GB kept at 10.00: at 16.00, the margin would fall by 900.00.
      Browsers (100) would buy nothing.
    """
}

test "nor is one that stops short of the limit" {
  market = five_gb_at_ten([flat_group("Browsers", 100, 2.40, up_to_gb: 5)])
  expect report_on(market, add: 0, keep: :sizes, max_change: each(30, 50)).reasons() == """
    5 GB at 12.00: at 13.00, the margin would fall by 1,100.00.
      Browsers (100) would buy nothing.
    """
}

test "nor is one that has fallen as far as it may" {
  market = five_gb_at_ten([
    flat_group("Browsers", 100, 2, up_to_gb: 5),
    flat_group("Students", 100, 1.60, up_to_gb: 5),
    flat_group("Texters", 300, 1.20, up_to_gb: 5),
  ])

  expect report_on(market, add: 0, keep: :sizes, max_change: 20).reasons() == """
    5 GB at 8.00: at 9.00, the margin would fall by 600.00.
      Students (100) would buy nothing.
    """
}

test "today's prices are capped, and a new size's isn't" {
  market = Market {
    top_up: 0.50,
    cost_per_gb: 0.25,
    bundles: menu_of([(1, 5), (10, 15)]),
    sizes: [3, 5],
    rivals: [zip(5, 10)],
    groups: [
      flat_group("Texters", 4000, 6.50, up_to_gb: 1),
      tiered_group("Students", 2500, [(1, 4), (5, 1.75)]),
      tiered_group("Streamers", 900, [(1, 5), (10, 2)]),
    ],
  }

  expect report_on(market, add: 1, keep: :sizes, max_change: 10).reasons() == """
    1 GB capped at 5.50: at 7.00, the margin would fall by 21,000.00.
      Texters (4,000) would buy nothing.
    5 GB at 10.00: at 10.50, the margin would fall by 21,875.00.
      Students (2,500) would switch to Zip's 5 GB.
    10 GB capped at 16.50: at 20.50, the margin would fall by 4,725.00.
      Streamers (900) would trade down to our 5 GB.
    """
}

fn browsers_of_two_bundles() -> Market {
  groups = [tiered_group("Browsers", 100, [(1, 8), (5, 1)])]
  Market { ..five_gb_at_ten(groups), bundles: menu_of([(1, 5), (5, 10)]), sizes: [] }
}

test "a bundle is dropped if the limit won't let it be priced out of the way" {
  expect report_on(browsers_of_two_bundles(), add: 0, keep: :nothing, max_change: 20).reasons()
    == """
      5 GB capped at 12.00: at 13.00, the margin would fall by 1,100.00.
        Browsers (100) would buy nothing.
      """
}

test "if it has to stay, it's capped though nobody buys it" {
  expect report_on(browsers_of_two_bundles(), add: 0, keep: :sizes, max_change: 20).reasons() == """
    1 GB capped at 6.00: nobody buys it.
    5 GB at 10.00: at 11.00, the margin would fall by 320.00.
      Browsers (100) would trade down to our 1 GB.
        Without the bundles that nobody buys, at 13.00 they would buy nothing.
    """
}

test "a capped price can be one whose rise would earn more" {
  market = five_gb_at_ten([
    flat_group("Browsers", 100, 4, up_to_gb: 5),
    flat_group("Students", 1, 3, up_to_gb: 5),
  ])

  expect report_on(market, add: 0, keep: :sizes, max_change: 10).reasons() == """
    5 GB capped at 11.00: at 16.00, the margin would rise by 490.00.
      Students (1) would buy nothing.
    """
}

test "a price is capped across scenarios too" {
  market = Market {
    ..keen_browsers(),
    scenarios: [Variation { name: "Tight budgets", chance: 30, values_percent: 90 }],
  }

  expect report_on(market, add: 0, keep: :sizes, max_change: 20).after_estimate().ends_with("""
    What keeps each price from rising
      5 GB capped at 12.00: at 14.00, the expected margin would fall by 190.00.
        Tight budgets: Browsers (100) would buy nothing.

    The best menu earns an expected 1,100.00, which is 200.00 more than today's.
    """)
}
