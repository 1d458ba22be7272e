// Small markets for tests. The numbers are few and close together, so that ties are common.
import ./market { Bundle, Gigabytes, Group, Market, Rival, Tier }
import ./money { Money }
import ./search { Keep, Scope }

pub const max_gb = 4

pub type Gb = Int where 1 <= it <= max_gb
pub type Cents = Int where 0 <= it <= 5
pub type Few = Int where 1 <= it <= 3

pub data SmallGroup {
  customers: Few,
  per_gb: [Cents?; max_gb],  // For each size at which a tier ends, what its gigabytes are worth.
}

pub data SmallMarket {
  top_up: Few,
  cost_per_gb: Cents,
  cost_per_bundle: Cents,
  steps: [Few?; max_gb],  // For each size that's sold today, how many top-ups dearer than the last.
  lists_sizes: Bool,
  is_left_out: [Bool; max_gb],  // Whether each size is missing from that list.
  rivals: [(Gb, Cents)?; 2],
  groups: [SmallGroup?; 5],
}

pub fn SmallMarket.build(self) -> Market {
  var built = Market {
    top_up: Money.units(@top_up),
    cost_per_gb: Money.units(@cost_per_gb / 2),
    cost_per_bundle: Money.units(@cost_per_bundle / 2),
    groups: [],
  }

  if @lists_sizes {
    built.sizes =
      List.filled_by(max_gb, i => Gigabytes(i + 1)).filter(gb => not @is_left_out[gb - 1])
  }

  var price: Money = 0
  for at, step in @steps {
    price += built.top_up * (step else continue)
    built.bundles.push(Bundle { gb: at + 1, price })
  }

  for at, rival in @rivals {
    (gb, cents) = rival else continue
    built.rivals.push(Rival { name: "Rival {at}", gb, price: Money.units(cents + gb) })
  }

  for at, slot in @groups {
    group = slot else continue
    var values = List<Tier>()
    for i, cents in group.per_gb {
      values.push(Tier { up_to_gb: i + 1, per_gb: Money.units(cents else continue) })
    }

    built.groups.push(Group { name: "Group {at}", customers: group.customers, values })
  }

  built
}

pub data SmallScope { add: Few?, keep: Keep }

pub fn SmallScope.build(self) -> Scope { Scope { add: @add else 0, keep: @keep } }

// A group that puts the same value on each gigabyte, up to a limit.
pub fn flat_group(name: Str, customers: Int, per_gb: Money, up_to_gb: Int) -> Group {
  Group { name, customers, values: [Tier { up_to_gb, per_gb }] }
}
