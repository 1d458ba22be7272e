import ./market { Rival, Variation }
import ./model
import ./money { Money }
import ./samples { SmallMarket, SmallScenarios, SmallScope, flat_group, tiered_group }

// Today we sell 10 GB to heavy users for all that it's worth to them, and light users buy nothing.
fn two_groups(light_customers: Int) -> Market {
  Market {
    top_up: 1,
    cost_per_gb: 0,
    bundles: [Bundle { gb: 10, price: 30 }],
    groups: [flat_group("Light", light_customers, 2, 3), flat_group("Heavy", 100, 3, 10)],
  }
}

test "a small bundle is added, and the large one is cut to keep its buyers" {
  best = best_menu(Study(two_groups(200)), Scope { add: 1, keep: :sizes })
  expect best.menu == [Bundle { gb: 3, price: 6 }, Bundle { gb: 10, price: 27 }]
}

test "no bundle is added if it would only undercut the others" {
  market = two_groups(40)
  expect best_menu(Study(market), Scope { add: 1, keep: :sizes }).menu == market.bundles
  expect best_menu(Study(two_groups(200)), Scope { add: 1, keep: :prices }).menu == market.bundles
}

test "today's sizes can be given up" {
  market = Market { ..two_groups(1000), cost_per_gb: 1 }
  expect best_menu(Study(market), Scope { add: 0, keep: :nothing }).menu
    == [Bundle { gb: 3, price: 6 }]
}

test "a new bundle has one of the listed sizes" {
  market = Market { ..two_groups(200), sizes: [5, 2, 2] }
  best = best_menu(Study(market), Scope { add: 1, keep: :sizes })
  expect best.menu == [Bundle { gb: 2, price: 4 }, Bundle { gb: 10, price: 28 }]
}

test "with no list, a new bundle may be as large as any group's last tier that's worth anything" {
  groups = [
    flat_group("Light", 1, 2, 3),
    flat_group("Heavy", 100, 3, 10),
    flat_group("Idle", 1, 0, 1),
  ]
  best =
    best_menu(Study(Market { top_up: 1, cost_per_gb: 0, groups }), Scope { add: 1, keep: :sizes })
  expect best.menu == [Bundle { gb: 10, price: 30 }]
}

test "the default sizes end at the last tier that's worth anything, even after one that isn't" {
  groups = [
    tiered_group("Texters", 500, [(1, 4), (9999, 0)]),
    tiered_group("Viewers", 100, [(1, 5), (3, 0), (4, 9), (10_000, 0)]),
  ]

  study = Study(Market { top_up: 1, cost_per_gb: 0.25, groups })
  scope = Scope { add: 2, keep: :sizes }
  expect list_slots(study.market, scope).map(slot => slot.range.gb) == [1, 2, 3, 4]
  expect best_menu(study, scope).menu == [Bundle { gb: 1, price: 4 }, Bundle { gb: 4, price: 13 }]
}

test "if no tier is worth anything, the only sizes are today's and those that are listed" {
  market = Market { ..two_groups(1), groups: [flat_group("Idle", 1, 0, 50)] }
  scope = Scope { add: 1, keep: :nothing }
  expect list_slots(market, scope).map(slot => slot.range.gb) == [10]
  expect list_slots(Market { ..market, sizes: [20] }, scope).map(slot => slot.range.gb) == [10, 20]
}

test "an empty list of sizes allows no new bundle" {
  market = Market { ..two_groups(200), sizes: [] }
  expect best_menu(Study(market), Scope { add: 1, keep: :sizes }).menu == market.bundles
}

test "the sizes that are tried are today's, and those that the model would add" (
  small: SmallMarket,
  keep: Keep,
) {
  market = small.build()
  expected = model.new_sizes(market) + market.bundles.map(bundle => Int(bundle.gb))
  slots = list_slots(market, Scope { add: 0, keep })
  expect Set.of(slots.map(slot => Int(slot.range.gb))) == Set.of(expected)
}

fn a_group_for_each_size(sizes: Int) -> Market {
  groups = List.filled_by(sizes, i => flat_group("Group {i}", 1, 1, sizes))
  Market { top_up: 1, cost_per_gb: 0, groups }
}

test "the sets of sizes are counted without listing them" {
  scope = Scope { add: 2, keep: :sizes }  // None, one or two of nine sizes: 1 + 9 + 36.
  expect has_more_sets_than(Study(two_groups(1)), scope, 45)
  expect not has_more_sets_than(Study(two_groups(1)), scope, 46)

  everything = Scope { add: max_gigabytes, keep: :nothing }
  expect has_more_sets_than(Study(a_group_for_each_size(10)), everything, 1023)
  expect not has_more_sets_than(Study(a_group_for_each_size(10)), everything, 1024)
  expect has_more_sets_than(
    Study(a_group_for_each_size(max_gigabytes)),
    everything,
    u32.max_value(),
  )
}

test "the only sets that count are those whose optional bundles could all sell" (
  small: SmallMarket,
  scenarios: SmallScenarios,
  small_scope: SmallScope,
) {
  market = each(small.build(), scenarios.add_to(small.build()))
  scope = small_scope.build()
  purchases = market.groups.size * model.scenarios(market).size
  var sets: List<List<Int>> = [[]]
  for gb in 1..=samples.max_gb { sets.append(sets.map(sizes => sizes + [gb])) }
  todays = market.bundles.map(bundle => Int(bundle.gb))
  required = if scope.keep is :nothing { List<Int>() } else { todays }
  addable = model.new_sizes(market) + todays
  worth_pricing = sets.count(sizes => {
    sizes.all(gb => addable.has(gb))
      and required.all(gb => sizes.has(gb))
      and sizes.size <= todays.size + scope.add
      and sizes.count(gb => not required.has(gb)) <= purchases
  })

  expect has_more_sets_than(Study(market), scope, u32(worth_pricing - 1))
  expect not has_more_sets_than(Study(market), scope, u32(worth_pricing))
}

test "a long menu for two groups is redesigned at once" {
  market = Market {
    top_up: 1,
    cost_per_gb: 0.30,
    bundles: [1, 2, 3, 5, 10, 20, 30, 50].map(gb => Bundle { gb, price: Money.units(100 * gb) }),
    groups: [flat_group("Light", 1000, 3, 5), flat_group("Heavy", 500, 2, 50)],
  }

  scope = Scope { add: 0, keep: :nothing }
  expect not has_more_sets_than(Study(market), scope, 10_000)
  expect best_menu(Study(market), scope).menu
    == [Bundle { gb: 5, price: 15 }, Bundle { gb: 50, price: 100 }]
}

fn expect_best_of_all(market: Market, scope: Scope) {
  best = best_menu(Study(market), scope)
  expect model.is_legal(market, best.menu) and model.is_in_scope(market, scope, best.menu)
  expect model.first_unprotected(market, best.menu) is none
  expect best.expected_margin == model.expected_margin(market, best.menu)
  is_today_best = model.expected_margin(market, market.bundles) == best.expected_margin
  if is_today_best { expect best.menu == market.bundles }
  for menu in model.menus_in_scope(market, scope, samples.max_gb) {
    margin = model.expected_margin(market, menu)
    if margin < best.expected_margin or model.first_unprotected(market, menu) is not none {
      continue
    }

    expect margin == best.expected_margin
    if not is_today_best { expect menu.size >= best.menu.size }
  }
}

test "no allowed menu earns more, or as much with fewer bundles" (
  small: SmallMarket,
  scope: SmallScope,
) {
  expect_best_of_all(small.build(), scope.build())
}

test "with scenarios, no allowed menu earns more, or as much with fewer bundles" (
  small: SmallMarket,
  scenarios: SmallScenarios,
  scope: SmallScope,
) {
  expect_best_of_all(scenarios.add_to(small.build()), scope.build())
}

test "with a limit, no allowed menu earns more, or as much with fewer bundles" (
  small: SmallMarket,
  scope: SmallScope,
  max_change: Percent,
) {
  expect_best_of_all(small.build(), scope.limited_to(max_change))
}

test "with scenarios and a limit, no allowed menu earns more, or as much with fewer bundles" (
  small: SmallMarket,
  scenarios: SmallScenarios,
  scope: SmallScope,
  max_change: Percent,
) {
  expect_best_of_all(scenarios.add_to(small.build()), scope.limited_to(max_change))
}

// The best price for a bundle of 5 GB, which costs 10.00 today.
fn limited_price(groups: [Group], max_change: Percent) -> Money {
  market = Market { top_up: 1, cost_per_gb: 0, bundles: [Bundle { gb: 5, price: 10 }], groups }
  best_menu(Study(market), Scope { add: 0, keep: :sizes, max_change }).menu[0].price
}

test "a price rises by exactly the limit, or by the whole top-ups within it" {
  groups = [flat_group("Keen", 1, 9, 5)]
  expect [0, 9, 10, 19, 20, 100].map(percent => limited_price(groups, percent))
    == [10, 10, 11, 11, 12, 20]
}

test "a price only falls to win a group if the limit reaches that far" {
  groups = [flat_group("Keen", 1, 2, 5), flat_group("Thrifty", 100, 1.60, 5)]
  expect [0, 19, 20, 100].map(percent => limited_price(groups, percent)) == [10, 10, 8, 8]
}

test "a new size isn't limited, though the limit on an old one can change which is best" {
  scope = Scope { add: 1, keep: :sizes, max_change: 10 }
  expect best_menu(Study(two_groups(200)), scope).menu
    == [Bundle { gb: 3, price: 6 }, Bundle { gb: 10, price: 27 }]
  expect best_menu(Study(two_groups(200)), Scope { ..scope, max_change: 9 }).menu
    == [Bundle { gb: 2, price: 4 }, Bundle { gb: 10, price: 28 }]
}

test "a size can be dropped under a limit, but can't come back at another price" {
  market = Market {
    top_up: 1,
    cost_per_gb: 0,
    bundles: [Bundle { gb: 5, price: 2 }],
    sizes: [4, 5],
    groups: [flat_group("Keen", 1, 9, 5)],
  }

  best = best_menu(Study(market), Scope { add: each(0, 1), keep: :nothing, max_change: 50 })
  expect best.menu == [Bundle { gb: 4, price: 36 }]
}

test "the widest limit stops at the lowest and highest prices that there are" {
  expect prices_near(Bundle { gb: 1, price: money.max_price }, 100)
    == PriceRange { gb: 1, low: 0.01, high: money.max_price }
}

test "an unlikely scenario holds a price down, if a higher one would earn less there than today" {
  market = Market {
    top_up: 1,
    cost_per_gb: 0.20,
    bundles: [Bundle { gb: 5, price: 7 }],
    groups: [flat_group("Browsers", 100, 2, 5)],
    scenarios: [
      Variation { name: "War", chance: 1, rivals: [Rival { name: "Zip", gb: 5, price: 8 }] },
    ],
  }

  best = best_menu(Study(market), Scope { add: 0, keep: :sizes })
  expect best.menu == [Bundle { gb: 5, price: 8 }]
}

test "one group can be worth a new bundle in each scenario" {
  market = Market {
    top_up: 1,
    cost_per_gb: 1.75,
    sizes: [1, 4],
    groups: [tiered_group("Commuters", 100, [(1, 6), (4, 2)])],
    scenarios: [Variation { name: "Slump", chance: 60, values_percent: 75 }],
  }

  best = best_menu(Study(market), Scope { add: 2, keep: :nothing })
  expect best.menu == [Bundle { gb: 1, price: 4 }, Bundle { gb: 4, price: 10 }]
}

// The second gigabyte is worth selling at one cost, and not at the other. Each bundle could win the
// group from the other by a cut of one top-up, and there are ten billion such cuts to make. With 20
// groups, none matters enough for the search to split by its purchase.
test "scenarios that disagree on which bundle to sell don't make the search creep" {
  market = Market {
    top_up: 0.01,
    cost_per_gb: 0,
    groups: List.filled_by(each(1, 20), i => tiered_group("Group {i}", 1, [
      (1, 1_000_000_000),
      (2, 300_000_000),
    ])),
    scenarios: [Variation { name: "Dear data", chance: 40, cost_per_gb: 600_000_000 }],
  }

  best = best_menu(Study(market), Scope { add: 2, keep: :sizes })
  expect best.menu == [Bundle { gb: 2, price: 1_300_000_000 }]
}

test "a higher cost that rules out the menus that earn the most doesn't make the search creep" {
  (add, margin) = each((1, 613_500_0000), (2, 626_010_0000))
  best = best_menu(Study(samples.dear_data_market()), Scope { add, keep: :sizes })
  expect best.expected_margin == margin
}
