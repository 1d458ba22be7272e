// What bundles of given sizes are worth to one group, and so the prices at which it buys each.
import ./demand
import ./gaps { Gap, has_gaps }
import ./market { Bundle, BundleAmount, Group }
import ./menu { is_legal }
import ./money { Money, TopUp }
import ./price_ranges { PriceRange, is_narrower, is_within }
import ./scenario { Scenario }

// What the search needs to know about a group, which doesn't depend on our prices.
pub data Appraisal {
  group: read Group,
  values: List<BundleAmount>,  // One for each bundle.
  surplus_elsewhere: Money,
}

pub fn appraise(scenario: Scenario, group: Group, ranges: [PriceRange]) -> Appraisal {
  claim result.group == group and is_appraisal_for(scenario, result, ranges)

  Appraisal {
    group,
    values: ranges.map(range => scenario.value(group, range.gb)),
    surplus_elsewhere: demand.choose_elsewhere(scenario, group).surplus,
  }
}

// Returns the bundle that the group buys at the top prices, if any, and its surplus either way.
pub fn Appraisal.purchase_at_top(self, ranges: [PriceRange]) -> (Size?, Money) {
  claim @has_at_top(ranges, result.0, result.1)

  var bought: Size? = none, surplus = @surplus_elsewhere
  for at, range in ranges {
    if @values[at] - range.high >= surplus {
      bought = at
      surplus = @values[at] - range.high
    }
  }

  (bought, surplus)
}

// The gaps that make the group prefer this bundle to each other one, less those that all prices in
// these ranges have.
pub fn Appraisal.gaps_to_buy(self, at: Size, ranges: [PriceRange], top_up: TopUp) -> List<Gap> {
  claim every menu: List<Bundle> {
    if is_legal(menu, top_up) and is_within(menu, ranges) and @purchase(menu) == at {
      has_gaps(menu, result)
    }
  }

  var needed = List<Gap>()
  for other, range in ranges {
    extra = @values[at] - @values[other] - Money.units(Int(other > at))
    if other == at or extra >= ranges[at].high - range.low { continue }
    most = top_up * extra.units.floor_div(top_up.units)
    needed.push(Gap { from: other, to: at, most })
  }

  needed
}

// The part of each range in which the group would rather go elsewhere. It may be empty.
pub fn Appraisal.out_of_reach(self, ranges: [PriceRange]) -> List<PriceRange> {
  claim is_narrower(result, ranges)
  claim every menu: List<Bundle> {
    if is_within(menu, ranges) and @purchase(menu) < 0 { is_within(menu, result) }
  }

  List.filled_by(ranges.size, at => PriceRange {
    ..ranges[at],
    low: max(ranges[at].low, @values[at] - @surplus_elsewhere + 0.01),
  })
}

pub spec fn is_appraisal_for(
  scenario: Scenario,
  appraisal: Appraisal,
  ranges: [PriceRange],
) -> Bool {
  appraisal.values.size == ranges.size
    and (every at in 0..ranges.size {
      appraisal.values[at] == scenario.value(appraisal.group, ranges[at].gb)
    })
    and is_surplus_elsewhere(scenario, appraisal.group, appraisal.surplus_elsewhere)
}

spec fn is_surplus_elsewhere(scenario: Scenario, group: Group, surplus: Money) -> Bool {
  demand.beats_leaving(scenario, group, surplus.units)
    and not demand.beats_leaving(scenario, group, surplus.units - 1)
}

// The group can have this surplus at the top prices, from the bundle `bought` or else elsewhere.
pub spec fn Appraisal.has_at_top(
  self,
  ranges: [PriceRange],
  bought: Size?,
  surplus: Money,
) -> Bool {
  at = bought else return surplus == @surplus_elsewhere
  at < ranges.size
    and at < @values.size
    and surplus.units == @values[at].units - ranges[at].high.units
    and surplus >= @surplus_elsewhere
}

// The position of the bundle that the group buys from this menu, or -1 if it goes elsewhere.
pub spec fn Appraisal.purchase(self, menu: [Bundle]) -> Int {
  @purchase_among_first(menu, min(menu.size, @values.size))
}

spec fn Appraisal.purchase_among_first(self, menu: [Bundle], count: Int) -> Int {
  decreases count
  claim if 0 <= count <= min(menu.size, @values.size) {
    -1 <= result < count
      and @surplus_from(menu, result) >= @surplus_elsewhere.units
      and every other in 0..count {
        @surplus_from(menu, other) + Int(other > result) <= @surplus_from(menu, result)
      }
  }

  if count <= 0 { return -1 }
  held = @purchase_among_first(menu, count - 1)
  if @surplus_from(menu, count - 1) >= @surplus_from(menu, held) { count - 1 } else { held }
}

spec fn Appraisal.surplus_from(self, menu: [Bundle], at: Int) -> Int {
  if at < 0 or at >= min(menu.size, @values.size) { return @surplus_elsewhere.units }
  @values[at].units - menu[at].price.units
}
