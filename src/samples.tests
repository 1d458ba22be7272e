// Markets for tests. In a small one the numbers are few and close together, so that ties are
// common.
import ./limit { Percent }
import ./market {
  Bundle, Customers, Gigabytes, Group, Market, Rival, Tier, ValuesPercent, Variation,
}
import ./money { Amount, Money, Price, TopUp }
import ./search { Keep, Scope }

pub const max_gb = 4

pub type Gb = Int where 1 <= it <= max_gb
pub type LargeGb = Gigabytes where it > max_gb
pub type Cents = Int where 0 <= it <= 5
pub type Few = Int where 1 <= it <= 3

pub data SmallGroup {
  customers: Few,
  per_gb: [Cents?; max_gb],  // For each size at which a tier ends, what its gigabytes are worth.
}

pub data SmallMarket {
  top_up: Few,
  cost_per_gb: Cents,
  cost_per_bundle: Cents,
  steps: [Few?; max_gb],  // For each size that's sold today, how many top-ups dearer than the last.
  lists_sizes: Bool,
  is_left_out: [Bool; max_gb],  // Whether each size is missing from that list.
  rivals: [(Gb, Cents)?; 2],
  groups: [SmallGroup?; 5],
}

pub fn SmallMarket.build(self) -> Market {
  var built = Market {
    top_up: Money.units(@top_up),
    cost_per_gb: Money.units(@cost_per_gb / 2),
    cost_per_bundle: Money.units(@cost_per_bundle / 2),
    groups: [],
  }

  if @lists_sizes {
    built.sizes =
      List.filled_by(max_gb, i => Gigabytes(i + 1)).filter(gb => not @is_left_out[gb - 1])
  }

  var price: Money = 0
  for at, step in @steps {
    price += built.top_up * (step else continue)
    built.bundles.push(Bundle { gb: at + 1, price })
  }

  for at, rival in @rivals {
    (gb, cents) = rival else continue
    built.rivals.push(Rival { name: "Rival {at}", gb, price: Money.units(cents + gb) })
  }

  for at, slot in @groups {
    group = slot else continue
    var values = List<Tier>()
    for i, cents in group.per_gb {
      values.push(Tier { up_to_gb: i + 1, per_gb: Money.units(cents else continue) })
    }

    built.groups.push(Group { name: "Group {at}", customers: group.customers, values })
  }

  built
}

pub data SmallVariation {
  chance: Int where 1 <= it <= 49,
  values_percent: ValuesPercent?,
  rivals: [(Gb, Cents)?; 2]?,
  cost_per_gb: Cents?,
}

pub data SmallScenarios { first: SmallVariation, second: SmallVariation? }

pub fn SmallScenarios.add_to(self, market: Market) -> Market {
  var scenarios: List<Variation> = [@first.build("First")]
  if @second is some(second) { scenarios.push(second.build("Second")) }
  Market { ..market, scenarios }
}

fn SmallVariation.build(self, name: Str) -> Variation {
  Variation {
    name,
    chance: @chance,
    values_percent: @values_percent else 100,
    rivals: @rivals.map(drawn => drawn.filter_map(rival => {
      (gb, cents) = try rival
      Rival { name: "{name} rival {cents}", gb, price: Money.units(cents + gb) }
    })),
    cost_per_gb: @cost_per_gb.map(cents => Money.units(cents / 2)),
  }
}

// A market whose amounts and counts can be anything that a file may hold. It has too many menus for
// the model to try.
pub data WideMarket {
  top_up: TopUp,
  cost_per_gb: Amount,
  cost_per_bundle: Amount,
  steps: [Amount?; 6],  // For each size that's sold today, about how much dearer than the last.
  rivals: [(Gb, Amount)?; 2],
  groups: [(Customers, [Amount?; 6]); 4],
}

pub fn WideMarket.build(self) -> Market {
  var built = Market {
    top_up: @top_up,
    cost_per_gb: @cost_per_gb,
    cost_per_bundle: @cost_per_bundle,
    groups: [],
  }

  var price: Money = 0
  for at, step in @steps {
    price += @top_up * ((step else continue).units / @top_up.units + 1)
    built.bundles.push(Bundle { gb: at + 1, price })
  }

  for at, rival in @rivals {
    (gb, amount) = rival else continue
    built.rivals.push(Rival { name: "Rival {at}", gb, price: amount })
  }

  for at, (customers, per_gb) in @groups {
    var values = List<Tier>()
    for i, amount in per_gb {
      values.push(Tier { up_to_gb: i + 1, per_gb: amount else continue })
    }

    built.groups.push(Group { name: "Group {at}", customers, values })
  }

  built
}

pub data WideVariation {
  chance: Int where 1 <= it <= 33,
  values_percent: ValuesPercent?,
  rival: (Gb, Amount)?,
  cost_per_gb: Amount?,
}

pub fn WideVariation.build(self, name: Str) -> Variation {
  Variation {
    name,
    chance: @chance,
    values_percent: @values_percent else 100,
    rivals: @rival.map(((gb, price)) => List.filled(1, Rival { name: "{name} rival", gb, price })),
    cost_per_gb: @cost_per_gb,
  }
}

// Changes the name of every group, rival and scenario.
pub fn renamed(market: Market, rename: fn(Str) -> Text) -> Market {
  var changed = copy market
  for edit group in changed.groups { group.name = rename(group.name) }
  for edit rival in changed.rivals { rival.name = rename(rival.name) }
  changed.scenarios = market.scenarios.map(scenario => Variation {
    ..scenario,
    name: rename(scenario.name),
    rivals: scenario.rivals.map(rivals => rivals.map(rival => Rival {
      ..rival,
      name: rename(rival.name),
    })),
  })

  changed
}

pub data SmallScope { add: Few?, keep: Keep }

pub fn SmallScope.build(self) -> Scope { Scope { add: @add else 0, keep: @keep } }

pub fn SmallScope.limited_to(self, max_change: Percent) -> Scope {
  Scope { ..@build(), max_change }
}

// A group that puts the same value on each gigabyte, up to a limit.
pub fn flat_group(name: Str, customers: Int, per_gb: Money, up_to_gb: Int) -> Group {
  tiered_group(name, customers, [(up_to_gb, per_gb)])
}

// Each tier is the size at which it ends, and what its gigabytes are worth.
pub fn tiered_group(name: Str, customers: Int, tiers: [(Int, Money)]) -> Group {
  Group { name, customers, values: tiers.map(((up_to_gb, per_gb)) => Tier { up_to_gb, per_gb }) }
}

// Each bundle is its size and its price.
pub fn menu_of(prices: [(Int, Money)]) -> List<Bundle> {
  prices.map(((gb, price)) => Bundle { gb, price })
}

pub fn zip(gb: Int, price: Amount) -> Rival { Rival { name: "Zip", gb, price } }

// Today we sell 5 GB at this price. It costs us 1.00, and 100 browsers would each pay 10.00.
pub fn one_bundle(price: Price, scenarios: [Variation]) -> Market {
  groups = [flat_group("Browsers", 100, per_gb: 2, up_to_gb: 5)]
  Market { top_up: 1, cost_per_gb: 0.20, bundles: menu_of([(5, price)]), groups, scenarios }
}

// The menus that earn the most overall sell large bundles, on which Dear data loses money.
pub fn dear_data_market() -> Market {
  Market {
    top_up: 0.01,
    cost_per_gb: 0.50,
    bundles: menu_of([(1, 4.99), (3, 10.99), (5, 15.99), (8, 21.99), (30, 55.99), (50, 80.99)]),
    groups: [
      tiered_group("A", 2000, [(3, 4), (8, 0.90)]),
      tiered_group("B", 20_000, [(10, 2)]),
      tiered_group("C", 40_000, [(3, 3), (50, 0.90)]),
      tiered_group("D", 1000, [(2, 4), (10, 1.90)]),
      tiered_group("E", 2000, [(20, 3)]),
    ],
    scenarios: [
      Variation { name: "Small rival", chance: 20, rivals: [zip(5, 9)] },
      Variation { name: "Dear data", chance: 5, cost_per_gb: 1.50 },
      Variation { name: "Large rival", chance: 10, rivals: [zip(8, 15)] },
    ],
  }
}
