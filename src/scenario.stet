// One way in which the market may turn out, with all that decides what a menu would earn there.
import ./market { BundleAmount, Gigabytes, Group, Market, Rival, ValuesPercent, Variation }
import ./money { Amount, Money, TopUp }

// The report names two rows of its own among the scenarios, so the file's can't have these names.
pub const estimate_name = "Estimate"
pub const expected_name = "Expected"

pub data Scenario {
  name: Text,
  chance: Int where 1 <= it <= 100,
  top_up: TopUp,
  cost_per_gb: Amount,
  cost_per_bundle: Amount,
  rivals: List<Rival>,
  groups: List<Group>,  // As the file has them. `value` says what they'd pay in this scenario.
  values_percent: ValuesPercent,
}

// The market as it was written, which has the chance that the file's scenarios leave.
pub fn estimate(market: Market) -> Scenario {
  claim is_estimate_of(market, result)

  Scenario {
    name: estimate_name,
    chance: 100 - market.scenarios.sum(each => each.chance),
    top_up: market.top_up,
    cost_per_gb: market.cost_per_gb,
    cost_per_bundle: market.cost_per_bundle,
    rivals: market.rivals,
    groups: market.groups,
    values_percent: 100,
  }
}

// One of the file's scenarios.
pub fn vary(market: Market, variation: Variation) -> Scenario {
  claim is_variation_of(market, variation, result)

  Scenario {
    name: variation.name,
    chance: variation.chance,
    top_up: market.top_up,
    cost_per_gb: variation.cost_per_gb else market.cost_per_gb,
    cost_per_bundle: market.cost_per_bundle,
    rivals: variation.rivals else market.rivals,
    groups: market.groups,
    values_percent: variation.values_percent,
  }
}

// What it costs us to supply one bundle.
pub fn Scenario.cost(self, gb: Gigabytes) -> BundleAmount {
  claim never panics
  claim result.units == @cost_per_bundle.units + gb * @cost_per_gb.units

  @cost_per_bundle + @cost_per_gb * gb
}

// What a bundle is worth to one customer of a group.
pub fn Scenario.value(self, group: Group, gb: Gigabytes) -> BundleAmount {
  claim never panics
  claim result.units == market.value_of_first(group.values, gb) * @values_percent / 100

  group.value(gb, @values_percent)
}

pub spec fn is_estimate_of(market: Market, scenario: Scenario) -> Bool {
  has_fixed_parts_of(market, scenario)
    and scenario.name == estimate_name
    and scenario.chance == 100 - market.scenarios.sum(each => each.chance)
    and scenario.cost_per_gb == market.cost_per_gb
    and scenario.rivals == market.rivals
    and scenario.values_percent == 100
}

pub spec fn is_variation_of(market: Market, variation: Variation, scenario: Scenario) -> Bool {
  has_fixed_parts_of(market, scenario)
    and scenario.name == variation.name
    and scenario.chance == variation.chance
    and scenario.cost_per_gb == (variation.cost_per_gb else market.cost_per_gb)
    and scenario.rivals == (variation.rivals else market.rivals)
    and scenario.values_percent == variation.values_percent
}

// No scenario changes these.
spec fn has_fixed_parts_of(market: Market, scenario: Scenario) -> Bool {
  scenario.top_up == market.top_up
    and scenario.cost_per_bundle == market.cost_per_bundle
    and scenario.groups == market.groups
}
