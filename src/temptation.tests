import ./market { Rival }
import ./model
import ./samples { SmallMarket, SmallScope, flat_group }
import ./search
import ./study { Study }
import ./unsold

fn temptation_at(market: Market, menu: [Bundle], at: Size) -> Temptation? {
  find(market, menu, demand.forecast(market, menu), at)
}

test "light users would stop buying, and heavy users would trade down or go to a rival" {
  groups = [flat_group("Light", 100, 2, up_to_gb: 2), flat_group("Heavy", 10, 3, up_to_gb: 5)]
  var market = Market { top_up: 0.50, cost_per_gb: 0, groups }
  menu = [Bundle { gb: 2, price: 4 }, Bundle { gb: 5, price: 10 }, Bundle { gb: 9, price: 20 }]
  expect temptation_at(market, menu, 0) == Temptation {
    price: 4.50,
    departures: [Departure { group: 0, to: :nothing }],
    margin_change: -400_00,
  }

  expect temptation_at(market, menu, 1) == Temptation {
    price: 13.50,
    departures: [Departure { group: 1, to: :ours(0) }],
    margin_change: -60_00,
  }

  expect temptation_at(market, menu, 2) is none

  market.rivals.push(Rival { name: "Zip", gb: 5, price: 11.20 })
  expect temptation_at(market, menu, 1) == Temptation {
    price: 11.50,
    departures: [Departure { group: 1, to: :rival(0) }],
    margin_change: -100_00,
  }
}

test "a group that's tempted by an unsold bundle falls back on one that sells" {
  groups = [flat_group("Light", 100, 2, up_to_gb: 2), flat_group("Heavy", 10, 3, up_to_gb: 5)]
  market = Market { top_up: 0.50, cost_per_gb: 0, groups }
  menu = [
    Bundle { gb: 1, price: 3 },
    Bundle { gb: 2, price: 4 },
    Bundle { gb: 4, price: 8 },
    Bundle { gb: 5, price: 10 },
    Bundle { gb: 9, price: 12 },
  ]

  expect temptation_at(market, menu, 3) == Temptation {
    price: 11.50,
    departures: [
      Departure { group: 1, to: :ours(2), fallback: Fallback { price: 13.50, to: :ours(1) } },
    ],
    margin_change: -20_00,
  }
}

fn sizes_bought(market: Market, menu: [Bundle]) -> List<(Int, Bool)> {
  market.groups.map(group => {
    offer = model.purchase(market, menu, group)
    (offer.gb, offer.margin is not none)
  })
}

fn size_chosen(market: Market, choice: Choice) -> (Int, Bool) {
  match choice {
    :ours(at) => (market.bundles[at].gb, true)
    :rival(at) => (market.rivals[at].gb, false)
    :nothing => (0, false)
  }
}

test "raising a price a top-up at a time meets the same temptation" (small: SmallMarket) {
  market = small.build()
  before = sizes_bought(market, market.bundles)
  for at, bundle in market.bundles {
    found = temptation_at(market, market.bundles, at)
    expect (found is not none) == before.has((bundle.gb, true))
    temptation = found else continue
    var raised = copy market.bundles
    while sizes_bought(market, raised) == before { raised[at].price += market.top_up }
    expect temptation.price == raised[at].price
    expect temptation.margin_change
      == model.margin(market, raised) - model.margin(market, market.bundles)

    var after = copy before
    for departure in temptation.departures {
      expect before[departure.group] == (bundle.gb, true)
      after[departure.group] = size_chosen(market, departure.to)
    }

    expect after == sizes_bought(market, raised)
  }
}

test "on a menu of just the bundles that sell, a rising price meets the same fallback" (
  small: SmallMarket,
) {
  market = small.build()
  before = sizes_bought(market, market.bundles)
  for at, bundle in market.bundles {
    temptation = temptation_at(market, market.bundles, at) else continue
    for departure in temptation.departures {
      tempting = size_chosen(market, departure.to)
      expect (departure.fallback is not none) == (tempting.1 and not before.has(tempting))
      fallback = departure.fallback else continue

      var sold = market.bundles.filter(each => before.has((each.gb, true)))
      position = sold.find(bundle) else panic("a bundle with a temptation sells")
      sold[position].price = market.top_up
      while sizes_bought(market, sold)[departure.group] == (bundle.gb, true) {
        sold[position].price += market.top_up
      }

      expect fallback.price == sold[position].price and fallback.price >= temptation.price
      expect size_chosen(market, fallback.to) == sizes_bought(market, sold)[departure.group]
    }
  }
}

test "every free price on the best menu is one top-up from losing a buyer" (
  small: SmallMarket,
  small_scope: SmallScope,
) {
  market = small.build()
  scope = small_scope.build()
  menu = unsold.settle_prices(Study(market), search.best_menu(Study(market), scope).menu)
  for at, bundle in menu {
    if scope.keep is :prices and market.bundles.has(bundle) { continue }
    temptation = temptation_at(market, menu, at) else continue
    expect temptation.price == bundle.price + market.top_up
  }
}
