// Which prices the report calls capped under --max-change.
import ./audited { report_on }
import ./market { Group, Market, Variation }
import ./samples { flat_group, menu_of, one_bundle, tiered_group, zip }

// Today 5 GB costs 10.00, and costs us 1.00.
fn five_gb_at_ten(groups: [Group]) -> Market { Market { ..one_bundle(10, []), groups } }

fn keen_browsers() -> Market {
  five_gb_at_ten([flat_group("Browsers", 100, 3, up_to_gb: 5)])
}

fn browsers_of_two_bundles() -> Market {
  groups = [tiered_group("Browsers", 100, [(1, 8), (5, 1)])]
  Market { ..five_gb_at_ten(groups), bundles: menu_of([(1, 5), (5, 10)]), sizes: [] }
}

test "a price is capped if one more top-up would pass the limit" {
  expect report_on(keen_browsers(), add: 0, keep: :sizes, max_change: each(10, 19)).reasons() == """
    5 GB capped at 11.00: at 16.00, the margin would fall by 1,000.00.
      Browsers (100) would buy nothing.
    """
}

test "a limit too small for a top-up caps today's price" {
  expect report_on(keen_browsers(), add: 0, keep: :sizes, max_change: each(0, 9))
    .reasons()
    .starts_with("5 GB capped at 10.00: at 16.00,")
}

test "a kept price isn't capped" {
  expect report_on(keen_browsers(), add: 0, keep: :prices, max_change: each(0, 10)).reasons() == """
    5 GB kept at 10.00: at 16.00, the margin would fall by 900.00.
      Browsers (100) would buy nothing.
    """
}

test "a price that stops short of the limit isn't capped" {
  market = five_gb_at_ten([flat_group("Browsers", 100, 2.40, up_to_gb: 5)])
  expect report_on(market, add: 0, keep: :sizes, max_change: each(30, 50)).reasons() == """
    5 GB at 12.00: at 13.00, the margin would fall by 1,100.00.
      Browsers (100) would buy nothing.
    """
}

test "a price that has fallen as far as it may isn't capped" {
  market = five_gb_at_ten([
    flat_group("Browsers", 100, 2, up_to_gb: 5),
    flat_group("Students", 100, 1.60, up_to_gb: 5),
    flat_group("Texters", 300, 1.20, up_to_gb: 5),
  ])

  expect report_on(market, add: 0, keep: :sizes, max_change: 20).reasons() == """
    5 GB at 8.00: at 9.00, the margin would fall by 600.00.
      Students (100) would buy nothing.
    """
}

test "today's prices are capped, and a new size's isn't" {
  market = Market {
    top_up: 0.50,
    cost_per_gb: 0.25,
    bundles: menu_of([(1, 5), (10, 15)]),
    sizes: [3, 5],
    rivals: [zip(5, 10)],
    groups: [
      flat_group("Texters", 4000, 6.50, up_to_gb: 1),
      tiered_group("Students", 2500, [(1, 4), (5, 1.75)]),
      tiered_group("Streamers", 900, [(1, 5), (10, 2)]),
    ],
  }

  expect report_on(market, add: 1, keep: :sizes, max_change: 10).reasons() == """
    1 GB capped at 5.50: at 7.00, the margin would fall by 21,000.00.
      Texters (4,000) would buy nothing.
    5 GB at 10.00: at 10.50, the margin would fall by 21,875.00.
      Students (2,500) would switch to Zip's 5 GB.
    10 GB capped at 16.50: at 20.50, the margin would fall by 4,725.00.
      Streamers (900) would trade down to our 5 GB.
    """
}

test "a bundle is dropped if the limit won't let it be priced out of the way" {
  expect report_on(browsers_of_two_bundles(), add: 0, keep: :nothing, max_change: 20).reasons()
    == """
      5 GB capped at 12.00: at 13.00, the margin would fall by 1,100.00.
        Browsers (100) would buy nothing.
      """
}

test "a bundle that has to stay can be capped though nobody buys it" {
  expect report_on(browsers_of_two_bundles(), add: 0, keep: :sizes, max_change: 20).reasons() == """
    1 GB capped at 6.00: nobody buys it.
    5 GB at 10.00: at 11.00, the margin would fall by 320.00.
      Browsers (100) would trade down to our 1 GB.
        Without the bundles that nobody buys, at 13.00 they would buy nothing.
    """
}

test "a capped price can be one whose rise would earn more" {
  market = five_gb_at_ten([
    flat_group("Browsers", 100, 4, up_to_gb: 5),
    flat_group("Students", 1, 3, up_to_gb: 5),
  ])

  expect report_on(market, add: 0, keep: :sizes, max_change: 10).reasons() == """
    5 GB capped at 11.00: at 16.00, the margin would rise by 490.00.
      Students (1) would buy nothing.
    """
}

test "a price is capped across scenarios too" {
  market = Market {
    ..keen_browsers(),
    scenarios: [Variation { name: "Tight budgets", chance: 30, values_percent: 90 }],
  }

  expect report_on(market, add: 0, keep: :sizes, max_change: 20).after_estimate().ends_with("""
    What keeps each price from rising
      5 GB capped at 12.00: at 14.00, the expected margin would fall by 190.00.
        Tight budgets: Browsers (100) would buy nothing.

    The best menu earns an expected 1,100.00, which is 200.00 more than today's.
    """)
}
