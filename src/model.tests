// A slow and obvious version of the spec, which calls none of the program's functions.
import ./market { Bundle, Group, Market }
import ./money { Money }
import ./search { Scope }

// Amounts are in hundredths. Our own offers have a margin, and the others have none.
pub data Offer { gb: Int, price: Int, margin: Int?, rival: Text? = none }

// The market has the scenario's own rivals and cost.
pub data Scenario { name: Text, chance: Int, values_percent: Int, market: Market }

pub fn surplus(scenario: Scenario, group: Group, offer: Offer) -> Int {
  var value = 0
  for nth in 1..=offer.gb {
    if group.values.first_where(tier => nth <= tier.up_to_gb) is some(tier) {
      value += tier.per_gb.units
    }
  }

  value * scenario.values_percent / 100 - offer.price
}

pub fn cost(market: Market, gb: Int) -> Int {
  market.cost_per_bundle.units + market.cost_per_gb.units * gb
}

// Lists every offer in the order that breaks ties, and takes the first of the best.
pub fn purchase(scenario: Scenario, menu: [Bundle], group: Group) -> Offer {
  market = scenario.market
  var offers = menu.sorted_by(bundle => -bundle.gb).map(bundle => Offer {
    gb: bundle.gb,
    price: bundle.price.units,
    margin: bundle.price.units - cost(market, bundle.gb),
  })

  for rival in market.rivals {
    offers.push(Offer { gb: rival.gb, price: rival.price.units, margin: none, rival: rival.name })
  }

  offers.push(Offer { gb: 0, price: 0, margin: none })
  offers.first_where(
    offer => offers.all(other => surplus(scenario, group, other) <= surplus(scenario, group, offer))
  ) else panic("one offer is the best")
}

pub fn margin(scenario: Scenario, menu: [Bundle]) -> i128 {
  scenario.market.groups.sum(group => {
    i128(group.customers) * (purchase(scenario, menu, group).margin else 0)
  })
}

pub fn scenarios(market: Market) -> List<Scenario> {
  var found: List<Scenario> = [
    Scenario { name: "Estimate", chance: 100, values_percent: 100, market },
  ]
  for listed in market.scenarios {
    var varied = copy market
    if listed.rivals is some(rivals) { varied.rivals = rivals }
    if listed.cost_per_gb is some(cost_per_gb) { varied.cost_per_gb = cost_per_gb }
    found[0].chance -= listed.chance
    found.push(Scenario {
      name: listed.name,
      chance: listed.chance,
      values_percent: listed.values_percent,
      market: varied,
    })
  }

  found
}

pub fn estimate(market: Market) -> Scenario { scenarios(market)[0] }

// This is in ten-thousandths.
pub fn expected_margin(market: Market, menu: [Bundle]) -> i128 {
  scenarios(market).sum(scenario => margin(scenario, menu) * scenario.chance)
}

// The first scenario in which a menu earns less than today's would.
pub fn first_unprotected(market: Market, menu: [Bundle]) -> Text? {
  for scenario in scenarios(market) {
    if margin(scenario, menu) < margin(scenario, market.bundles) { return scenario.name }
  }

  none
}

pub fn sells(market: Market, menu: [Bundle], gb: Int) -> Bool {
  scenarios(market).any(scenario => scenario.market.groups.any(group => {
    offer = purchase(scenario, menu, group)
    offer.margin is not none and offer.gb == gb
  }))
}

// Every legal menu of these sizes, up to prices at which even the smallest bundle can't sell.
pub fn menus(market: Market, sizes: [Int]) -> List<List<Bundle>> {
  var highest_value = 0
  for scenario in scenarios(market) {
    for group in market.groups {
      for gb in sizes {
        free = Offer { gb, price: 0, margin: none }
        highest_value = max(highest_value, surplus(scenario, group, free))
      }
    }
  }

  step = market.top_up.units
  highest_today = market.bundles.map(bundle => bundle.price.units).max() else 0
  highest = max(highest_value, highest_today) + step * sizes.size
  var found: List<List<Bundle>> = [[]]
  for gb in sizes {
    var longer = List<List<Bundle>>()
    for menu in found {
      for price in (menu.last()?.price.units else 0) + step..=highest by step {
        longer.push(menu + [Bundle { gb, price: Money.units(price) }])
      }
    }

    found = longer
  }

  found
}

pub fn is_legal(market: Market, menu: [Bundle]) -> Bool {
  menu.all(bundle => bundle.price.units % market.top_up.units == 0)
    and menu.all(a => menu.count(b => a.gb == b.gb) == 1)
    and menu.all(a => menu.all(b => a.gb <= b.gb or a.price > b.price))
}

// The sizes that are listed, or else every size up to the highest `up_to_gb` of any tier that's
// worth more than 0.
pub fn new_sizes(market: Market) -> List<Int> {
  if market.sizes is some(listed) { return listed.map(gb => Int(gb)) }
  tiers = market.groups.flat_map(group => group.values.filter(tier => tier.per_gb > 0))
  ends = tiers.map(tier => Int(tier.up_to_gb))
  List.filled_by(ends.max() else 0, i => i + 1)
}

// One of today's sizes may cost at most N% more than it does today, and at most N% less.
pub fn is_within_limit(market: Market, scope: Scope, gb: Int, price: Int) -> Bool {
  percent = scope.max_change else return true
  today = market.bundles.first_where(bundle => bundle.gb == gb)?.price.units else return true
  100 * (price - today) <= percent * today and 100 * (today - price) <= percent * today
}

pub fn is_in_scope(market: Market, scope: Scope, menu: [Bundle]) -> Bool {
  todays_sizes = market.bundles.map(bundle => bundle.gb)
  addable = new_sizes(market)
  keeps_enough = match scope.keep {
    :prices => market.bundles.all(bundle => menu.has(bundle))
    :sizes => todays_sizes.all(gb => menu.any(bundle => bundle.gb == gb))
    :nothing => true
  }

  keeps_enough
    and menu.all(bundle => is_within_limit(market, scope, bundle.gb, bundle.price.units))
    and menu.size <= market.bundles.size + scope.add
    and menu.all(bundle => addable.has(bundle.gb) or todays_sizes.has(bundle.gb))
}

// Every legal menu in scope, out of sizes from 1 to `max_gb`, whether or not it protects the
// scenarios.
pub fn menus_in_scope(market: Market, scope: Scope, max_gb: Int) -> List<List<Bundle>> {
  var size_sets: List<List<Int>> = [[]]
  for gb in 1..=max_gb { size_sets.append(size_sets.map(sizes => sizes + [gb])) }
  size_sets.retain(sizes => sizes.size <= market.bundles.size + scope.add)
  size_sets.flat_map(sizes => menus(market, sizes).filter(menu => is_in_scope(market, scope, menu)))
}
