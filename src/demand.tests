import ./market { Market, Rival }
import ./model
import ./samples { SmallMarket, flat_group }

fn choice(menu: [Bundle], rivals: [Rival] = []) -> Choice {
  group = flat_group("Light", 1, per_gb: 2, up_to_gb: 5)
  market = Market { top_up: 1, cost_per_gb: 0, rivals, groups: [group] }
  choose(scenario.estimate(market), menu, group).choice
}

test "a group trades down when the smaller bundle suits it better, but not on a tie" {
  expect choice([Bundle { gb: 2, price: 2 }, Bundle { gb: 5, price: 9 }]) == :ours(0)
  expect choice([Bundle { gb: 2, price: 2 }, Bundle { gb: 5, price: 8 }]) == :ours(1)
}

test "a group leaves for a better rival, but not for an equal one" {
  rivals = [Rival { name: "A", gb: 3, price: 5 }, Rival { name: "B", gb: 4, price: 7 }]
  expect choice([Bundle { gb: 5, price: 10 }], rivals) == :rival(0)
  expect choice([Bundle { gb: 5, price: 9 }], rivals) == :ours(0)
}

test "a group buys nothing if every price is above its value" {
  expect choice([Bundle { gb: 5, price: 11 }]) == :nothing
  expect choice([Bundle { gb: 5, price: 10 }]) == :ours(0)
  expect choice([]) == :nothing
}

test "a forecast agrees with the model" (small: SmallMarket) {
  market = small.build()
  modeled = model.estimate(market)
  found = forecast(scenario.estimate(market), market.bundles)
  expect found.margin == model.margin(modeled, market.bundles)
  for at, group in market.groups {
    offer = model.purchase(modeled, market.bundles, group)
    expect found.decisions[at].surplus.units == model.surplus(modeled, group, offer)
    match found.decisions[at].choice {
      :ours(i) => expect offer.margin is not none and market.bundles[i].gb == offer.gb
      :rival(i) => expect offer.margin is none and market.rivals[i].gb == offer.gb
      :nothing => expect offer.gb == 0
    }
  }

  expect found.with_nothing == market.groups.sum(group => {
    if model.purchase(modeled, market.bundles, group).gb == 0 { group.customers } else { 0 }
  })

  expect found.with_rivals == market.groups.sum(group => {
    offer = model.purchase(modeled, market.bundles, group)
    if offer.margin is none and offer.gb > 0 { group.customers } else { 0 }
  })

  for at, bundle in market.bundles {
    expect found.buyers[at] == market.groups.sum(group => {
      offer = model.purchase(modeled, market.bundles, group)
      if offer.margin is not none and offer.gb == bundle.gb { group.customers } else { 0 }
    })
  }
}
