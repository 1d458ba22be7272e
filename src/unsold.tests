import ./limit { Percent }
import ./market { Market }
import ./model
import ./samples { SmallMarket, SmallScenarios, SmallScope, flat_group }
import ./search

fn settled_prices(today: [Money], found: [Money]) -> List<Money> {
  bundles = List.filled_by(3, i => Bundle { gb: i + 1, price: today[i] })
  market = Market { top_up: 1, cost_per_gb: 0, bundles, groups: [flat_group("All", 1, 10, 3)] }
  menu = List.filled_by(3, i => Bundle { gb: i + 1, price: found[i] })
  settle_prices(Study(market), menu).map(bundle => Money(bundle.price))
}

test "an unsold bundle goes back to today's price if nobody would buy it there" {
  expect settled_prices([12, 25, 28], found: [28, 29, 30]) == [12, 25, 30]
}

test "an unsold bundle that would sell at today's price is just dear enough to tempt nobody" {
  expect settled_prices([1, 2, 3], found: [19, 20, 9999]) == [10, 20, 31]
}

test "an unsold bundle stays cheaper than the larger bundles" {
  expect settled_prices([40, 50, 60], found: [11, 21, 30]) == [28, 29, 30]
}

// What each group buys, in each scenario.
fn purchases(market: Market, menu: [Bundle]) -> List<model.Offer> {
  model.scenarios(market).flat_map(scenario => {
    scenario.market.groups.map(group => model.purchase(scenario, menu, group))
  })
}

test "settling changes no purchase, and breaks no rule" (
  small: SmallMarket,
  scenarios: SmallScenarios,
  scope: SmallScope,
) {
  market = each(small.build(), scenarios.add_to(small.build()))
  found = search.best_menu(Study(market), scope.build()).menu
  settled = settle_prices(Study(market), found)
  expect model.is_legal(market, settled) and model.is_in_scope(market, scope.build(), settled)
  expect settled.all(bundle => bundle.price < 1)
  if found == market.bundles { expect settled == found }
  expect purchases(market, settled) == purchases(market, found)
}

test "settling takes no price past the limit" (
  small: SmallMarket,
  scenarios: SmallScenarios,
  small_scope: SmallScope,
  max_change: Percent,
) {
  market = each(small.build(), scenarios.add_to(small.build()))
  scope = small_scope.limited_to(max_change)
  found = search.best_menu(Study(market), scope).menu
  expect model.is_in_scope(market, scope, settle_prices(Study(market), found))
  expect_nearest_to_today(market, found)
}

// Tries every other way to price the unsold bundles that keeps the rules and the purchases.
fn expect_nearest_to_today(market: Market, found: [Bundle]) {
  bought = purchases(market, found)
  settled = settle_prices(Study(market), found)
  alternatives = model.menus(market, found.map(bundle => Int(bundle.gb)))
    .filter(menu => { purchases(market, menu) == bought })

  expect alternatives.has(settled)
  for at, bundle in settled {
    today = market.bundles.first_where(each => each.gb == bundle.gb) else continue
    distance = (bundle.price - today.price).abs()
    expect alternatives.all(menu => distance <= (menu[at].price - today.price).abs())
  }
}

test "no unsold bundle of the best menu could be nearer to today's price" (
  small: SmallMarket,
  scope: SmallScope,
) {
  market = small.build()
  expect_nearest_to_today(market, search.best_menu(Study(market), scope.build()).menu)
}

// The search seldom leaves an unsold bundle squeezed under one that sells, but these menus do.
test "no unsold bundle of any menu of today's sizes could be nearer to today's price" (
  small: SmallMarket,
  position: u16,
) {
  market = small.build()
  menus = model.menus(market, market.bundles.map(bundle => Int(bundle.gb)))
  expect_nearest_to_today(market, menus[Int(position) % menus.size])
}

test "with scenarios, no unsold bundle of the best menu could be nearer to today's price" (
  small: SmallMarket,
  scenarios: SmallScenarios,
  scope: SmallScope,
) {
  market = scenarios.add_to(small.build())
  expect_nearest_to_today(market, search.best_menu(Study(market), scope.build()).menu)
}
