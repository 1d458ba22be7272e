import ./market { Market, Variation }
import ./model
import ./samples { SmallMarket, flat_group, tiered_group }

// Today's menu is left out, so that any sizes have prices that earn as much.
fn best_prices(market: Market, sizes: [Int]) -> Proposal {
  var best = Proposal { menu: [], expected_margin: i128.min_value() }
  study = Study(Market { ..market, bundles: [] })
  improve(edit best, study, :enforced, sizes.map(gb => PriceRange {
    gb,
    low: 0.01,
    high: money.max_price,
  }))

  best
}

// Heavy users would pay 15.00 for 5 GB, but 2 GB at 4.00 leaves them 2.00 better off.
test "the large bundle is discounted just enough to stop heavy users trading down" {
  groups = [flat_group("Light", 100, 2, up_to_gb: 2), flat_group("Heavy", 100, 3, up_to_gb: 5)]
  best = best_prices(Market { top_up: 0.50, cost_per_gb: 0, groups }, [2, 5])
  expect best.menu == [Bundle { gb: 2, price: 4 }, Bundle { gb: 5, price: 13 }]
  expect best.expected_margin == 1_700_0000
}

test "a few light users are given up when serving them would cost more than it earns" {
  groups = [flat_group("Light", 10, 2, up_to_gb: 2), flat_group("Heavy", 100, 3, up_to_gb: 5)]
  best = best_prices(Market { top_up: 0.50, cost_per_gb: 0, groups }, [2, 5])
  expect best.menu[1].price == 15 and best.expected_margin == 1_500_0000
}

test "no prices earn more than the ones that are found" (small: SmallMarket, skipped: samples.Gb) {
  market = small.build()
  sizes = List.filled_by(samples.max_gb, i => i + 1).filter(gb => gb != skipped)
  best = best_prices(market, sizes)
  expect model.is_legal(market, best.menu) and best.menu.map(bundle => bundle.gb) == sizes
  expect best.expected_margin == model.expected_margin(market, best.menu)
  expect model.menus(market, sizes)
    .all(menu => model.expected_margin(market, menu) <= best.expected_margin)
}

// The prices span enough top-ups for the search to cut on gaps, and the last gigabytes are worth
// something between the two scenarios' costs. With ten copies of each group, none matters enough
// for it to split by a purchase instead.
test "the best prices are found when the scenarios' costs favor different bundles" (
  drawn: [(samples.Few, samples.Cents, samples.Few); 3],
  chance: market.Chance,
) {
  groups = drawn.map(((customers, first, rest)) => {
    tiered_group("Group", customers, [(1, Money.units(20 + first)), (3, Money.units(1 + rest))])
  })

  scenarios: List<Variation> = [Variation { name: "Dear data", chance, cost_per_gb: 0.06 }]
  built = Market { top_up: 0.01, cost_per_gb: 0, groups, scenarios }
  best = best_prices(built, [1, 3])
  copied = best_prices(Market { ..built, groups: groups.flat_map(g => List.filled(10, g)) }, [1, 3])
  expect copied.expected_margin == 10 * best.expected_margin
  expect best.expected_margin == model.expected_margin(built, best.menu)
  expect model.menus(built, [1, 3]).all(menu => {
    model.expected_margin(built, menu) <= best.expected_margin
      or model.first_unprotected(built, menu) is not none
  })
}
