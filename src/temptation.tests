import ./market { Market, Rival }
import ./model
import ./samples { SmallMarket, SmallScenarios, SmallScope, flat_group }
import ./search
import ./unsold

fn temptation_at(market: Market, menu: [Bundle], at: Size) -> Temptation? {
  study = Study(market)
  find(study, study.outcome(menu), at)
}

test "light users would stop buying, and heavy users would trade down or go to a rival" {
  groups = [flat_group("Light", 100, 2, up_to_gb: 2), flat_group("Heavy", 10, 3, up_to_gb: 5)]
  var market = Market { top_up: 0.50, cost_per_gb: 0, groups }
  menu = [Bundle { gb: 2, price: 4 }, Bundle { gb: 5, price: 10 }, Bundle { gb: 9, price: 20 }]
  expect temptation_at(market, menu, 0) == Temptation {
    price: 4.50,
    departures: [[Departure { group: 0, to: :nothing }]],
    margin_change: -400_0000,
    unprotected: none,
  }

  expect temptation_at(market, menu, 1) == Temptation {
    price: 13.50,
    departures: [[Departure { group: 1, to: :ours(0) }]],
    margin_change: -60_0000,
    unprotected: none,
  }

  expect temptation_at(market, menu, 2) is none

  market.rivals.push(Rival { name: "Zip", gb: 5, price: 11.20 })
  expect temptation_at(market, menu, 1) == Temptation {
    price: 11.50,
    departures: [[Departure { group: 1, to: :rival(0) }]],
    margin_change: -100_0000,
    unprotected: none,
  }
}

test "a group that's tempted by an unsold bundle falls back on one that sells" {
  groups = [flat_group("Light", 100, 2, up_to_gb: 2), flat_group("Heavy", 10, 3, up_to_gb: 5)]
  market = Market { top_up: 0.50, cost_per_gb: 0, groups }
  menu = [
    Bundle { gb: 1, price: 3 },
    Bundle { gb: 2, price: 4 },
    Bundle { gb: 4, price: 8 },
    Bundle { gb: 5, price: 10 },
    Bundle { gb: 9, price: 12 },
  ]

  expect temptation_at(market, menu, 3) == Temptation {
    price: 11.50,
    departures: [
      [Departure { group: 1, to: :ours(2), fallback: Fallback { price: 13.50, to: :ours(1) } }],
    ],
    margin_change: -20_0000,
    unprotected: none,
  }
}

fn sizes_bought(scenario: model.Scenario, menu: [Bundle]) -> List<(Int, Bool)> {
  scenario.market.groups.map(group => {
    offer = model.purchase(scenario, menu, group)
    (offer.gb, offer.margin is not none)
  })
}

fn size_chosen(market: Market, choice: Choice) -> (Int, Bool) {
  match choice {
    :ours(at) => (market.bundles[at].gb, true)
    :rival(at) => (market.rivals[at].gb, false)
    :nothing => (0, false)
  }
}

fn sizes_bought_in_each(market: Market, menu: [Bundle]) -> List<List<(Int, Bool)>> {
  model.scenarios(market).map(scenario => sizes_bought(scenario, menu))
}

test "raising a price a top-up at a time meets the same temptation" (
  small: SmallMarket,
  drawn: SmallScenarios,
) {
  market = each(small.build(), drawn.add_to(small.build()))
  scenarios = model.scenarios(market)
  before = sizes_bought_in_each(market, market.bundles)
  for at, bundle in market.bundles {
    found = temptation_at(market, market.bundles, at)
    expect (found is not none) == model.sells(market, market.bundles, bundle.gb)
    temptation = found else continue
    var raised = copy market.bundles
    while sizes_bought_in_each(market, raised) == before { raised[at].price += market.top_up }
    expect temptation.price == raised[at].price
    expect temptation.margin_change
      == model.expected_margin(market, raised) - model.expected_margin(market, market.bundles)
    expect temptation.unprotected.map(i => scenarios[i].name)
      == model.first_unprotected(market, raised)

    var after = copy before
    for i, scenario in scenarios {
      for departure in temptation.departures[i] {
        expect before[i][departure.group] == (bundle.gb, true)
        after[i][departure.group] = size_chosen(scenario.market, departure.to)
      }
    }

    expect after == sizes_bought_in_each(market, raised)
  }
}

test "on a menu of just the bundles that sell, a rising price meets the same fallback" (
  small: SmallMarket,
  drawn: SmallScenarios,
) {
  market = each(small.build(), drawn.add_to(small.build()))
  sold = market.bundles.filter(bundle => model.sells(market, market.bundles, bundle.gb))
  for at, bundle in market.bundles {
    temptation = temptation_at(market, market.bundles, at) else continue
    for i, scenario in model.scenarios(market) {
      for departure in temptation.departures[i] {
        (gb, is_ours) = size_chosen(scenario.market, departure.to)
        expect (departure.fallback is not none) == (is_ours and sold.all(each => each.gb != gb))
        fallback = departure.fallback else continue

        var raised = copy sold
        position = sold.find(bundle) else panic("a bundle with a temptation sells")
        raised[position].price = market.top_up
        while sizes_bought(scenario, raised)[departure.group] == (bundle.gb, true) {
          raised[position].price += market.top_up
        }

        expect fallback.price == raised[position].price and fallback.price >= temptation.price
        expect size_chosen(scenario.market, fallback.to)
          == sizes_bought(scenario, raised)[departure.group]
      }
    }
  }
}

test "every free price on the best menu is one top-up from losing a buyer" (
  small: SmallMarket,
  drawn: SmallScenarios,
  small_scope: SmallScope,
) {
  market = each(small.build(), drawn.add_to(small.build()))
  scope = small_scope.build()
  menu = unsold.settle_prices(Study(market), search.best_menu(Study(market), scope).menu)
  for at, bundle in menu {
    if scope.keep is :prices and market.bundles.has(bundle) { continue }
    temptation = temptation_at(market, menu, at) else continue
    expect temptation.price == bundle.price + market.top_up
  }
}
