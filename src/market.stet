// What the analyst knows: the customers, the rivals, and our own costs and bundles.
import json { Json }
import ./money { Amount, Money, Price, TopUp }

pub const max_gigabytes = 10_000

pub type Gigabytes = Int where 1 <= it <= max_gigabytes
pub type Customers = Int where 1 <= it <= 10_000_000_000
pub type Name = Text where not it.is_blank(), "can't be blank"
pub type Chance = Int where 1 <= it <= 99
pub type ValuesPercent = Int where 1 <= it <= 200

// The value or the cost of one bundle. The most is the largest size at `money.max_amount` a
// gigabyte, in a scenario that doubles values.
pub type BundleAmount = Money where 0 <= it <= 20_000_000_000_000

pub data Bundle { gb: Gigabytes, price: Price }
pub data Rival { name: Name, gb: Gigabytes, price: Amount }

// Each gigabyte past the previous tier's, as far as `up_to_gb`, is worth `per_gb`.
pub data Tier { up_to_gb: Gigabytes, per_gb: Amount }

pub type Tiers = List<Tier>
  where every i in 1..it.size { it[i - 1].up_to_gb < it[i].up_to_gb },
    "must be in rising order of up_to_gb"

pub data Group { name: Name, customers: Customers, values: Tiers }

// How a scenario differs from the market as written.
pub data Variation {
  name: Name,
  chance: Chance,
  values_percent: ValuesPercent = 100,
  rivals: List<Rival>? = none,
  cost_per_gb: Amount? = none,
}

pub Variation is Json { null_is_none = false }

pub type Variations = List<Variation>
  where it.sum(each => each.chance) <= 99, "must have chances that add up to at most 99"

pub data Market {
  top_up: TopUp,
  cost_per_gb: Amount,
  cost_per_bundle: Amount = 0,
  bundles: List<Bundle> = [],      // Today's menu.
  sizes: List<Gigabytes>? = none,  // The sizes that a new bundle may have.
  rivals: List<Rival> = [],
  groups: List<Group>,
  scenarios: Variations = [],
}

pub Market is Json

// If the analyst lists no sizes, a new bundle may have any size up to the last gigabyte that's
// worth something to some group.
pub fn Market.may_add(self, gb: Gigabytes) -> Bool {
  claim result
    == if @sizes is some(listed) {
      any size in listed { size == gb }
    } else {
      any group in @groups {
        any nth in gb..max_gigabytes + 1 { value_of_nth(group.values, nth) > 0 }
      }
    }

  if @sizes is some(sizes) { return sizes.has(gb) }

  // Each tier sets the value of its own last gigabyte.
  prove every group in @groups {
    every tier in group.values {
      value_of_nth(group.values, tier.up_to_gb) == tier.per_gb.units
    }
  }

  @groups.any(group => group.values.any(tier => gb <= tier.up_to_gb and tier.per_gb > 0))
}

// What one customer's nth gigabyte is worth. Past the last tier, it's worth nothing.
spec fn value_of_nth(tiers: [Tier], nth: Int) -> Int {
  if tiers.first_where(tier => nth <= tier.up_to_gb) is some(tier) { tier.per_gb.units } else { 0 }
}

pub spec fn value_of_first(tiers: [Tier], gb: Int) -> Int {
  if gb <= 0 { 0 } else { value_of_first(tiers, gb - 1) + value_of_nth(tiers, gb) }
}

// What a bundle is worth to one customer, whoever sells it, at a scenario's percentage of the
// file's values. That's taken of the whole bundle's worth, and rounded down.
pub fn Group.value(self, gb: Gigabytes, percent: ValuesPercent) -> BundleAmount {
  claim never panics
  claim result.units == value_of_first(@values, gb) * percent / 100

  var total: Money = 0, counted = 0
  for at, tier in @values {
    invariant counted == if at == 0 { 0 } else { min(gb, @values[at - 1].up_to_gb) }
    invariant 0 <= total.units <= counted * money.max_amount.units
    invariant total.units == value_of_first(@values, counted)

    reach = min(gb, tier.up_to_gb)
    proof add_flat_run(@values, counted, reach, tier.per_gb.units)
    total += tier.per_gb * (reach - counted)
    counted = reach
  }

  prove every nth in counted + 1..gb + 1 { value_of_nth(@values, nth) == 0 }

  // The division would slow a long menu's forecast by a fifth.
  if percent == 100 { return total }
  Money.units(total.units * percent / 100)
}

proof fn add_flat_run(tiers: [Tier], from: Int, to: Int, per_gb: Int) {
  require 0 <= from <= to
  require every nth in from + 1..to + 1 { value_of_nth(tiers, nth) == per_gb }
  claim value_of_first(tiers, to) == value_of_first(tiers, from) + per_gb * (to - from)
  decreases to - from

  if from < to { add_flat_run(tiers, from, to - 1, per_gb) }
}
