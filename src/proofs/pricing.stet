// Why the search can't miss a better menu.
part of pricing

// The problem has tables for each scenario.
spec fn Problem.is_for(self, ranges: [PriceRange]) -> Bool {
  has_rising_sizes(ranges)
    and @scenarios.size == @study.scenarios.size
    and every at, appraisals in @scenarios {
      appraisals.market == @study.scenarios[at].market and appraisals.is_for(ranges)
    }
}

// The tables describe bundles of these sizes.
spec fn Appraisals.is_for(self, ranges: [PriceRange]) -> Bool {
  has_rising_sizes(ranges)
    and @costs.size == ranges.size
    and (every at in 0..ranges.size { @costs[at] == @market.cost(ranges[at].gb) })
    and @groups.size == @market.groups.size
    and every i, appraisal in @groups {
      appraisal.group == @market.groups[i] and is_appraisal_for(@market, appraisal, ranges)
    }
}

// No price in its range at which the bundle could attract the group earns more than the ceiling.
spec fn Appraisals.caps(
  self,
  ceiling: Money,
  appraisal: Appraisal,
  ranges: [PriceRange],
  gaps: [Gap],
  bought: Size?,
  surplus: Money,
  at: Int,
) -> Bool {
  if at < 0 or at >= min(ranges.size, min(@costs.size, appraisal.values.size)) { return false }
  limit = appraisal.values[at].units - surplus.units - Int(bought is some(held) and at < held)
  price = limit - limit % @market.top_up.units
  limit < ranges[at].low.units
    or price < ranges[at].low.units
    or price - @costs[at].units <= ceiling.units
    or (bought is some(held) and held < ranges.size and any gap in gaps {
      gap.from == at and gap.to == held and -gap.most.units > limit - ranges[held].high.units
    })
}

proof fn rounding_keeps_multiples(multiple: Int, limit: Int, step: Int) {
  require step > 0, 0 <= multiple <= limit, multiple % step == 0
  claim multiple <= limit - limit % step
}

proof fn ceiling_holds(
  appraisals: Appraisals,
  appraisal: Appraisal,
  ranges: [PriceRange],
  gaps: [Gap],
  bought: Size?,
  surplus: Money,
  ceiling: Money,
  menu: List<Bundle>,
) {
  require appraisals.is_for(ranges), is_appraisal_for(appraisals.market, appraisal, ranges)
  require appraisal.has_at_top(ranges, bought, surplus)
  require bought is not none or ceiling >= 0
  require every at in 0..ranges.size {
    appraisals.caps(ceiling, appraisal, ranges, gaps, bought, surplus, at)
  }

  require fits(menu, appraisals.market.top_up, ranges, gaps), menu.size <= 1 << 48
  claim margin_from(appraisals.market, menu, appraisal.group) <= ceiling.units

  market = appraisals.market
  if demand.choose(market, menu, appraisal.group).choice is :ours(at) {
    prove margin_from(market, menu, appraisal.group)
      == menu[at].price.units - appraisals.costs[at].units

    // The bundle beats what the group could have at the top prices, so its price is within the
    // limit that `caps` covers. The prover can also find these steps alone.
    limit = appraisal.values[at].units - surplus.units - Int(bought is some(held) and at < held)
    if bought is some(held) { prove menu[held].price <= ranges[held].high }
    prove menu[at].price.units <= limit
    rounding_keeps_multiples(menu[at].price.units, limit, market.top_up.units)
    prove appraisals.caps(ceiling, appraisal, ranges, gaps, bought, surplus, at)
  } else {
    if bought is some(held) { prove menu[held].price <= ranges[held].high }
    prove bought is none
  }
}

spec fn margin_from_first(market: Market, menu: [Bundle], count: Int) -> Int {
  if count < 0 or count > market.groups.size { return 0 }
  market.groups[..count].sum(group => group.customers * margin_from(market, menu, group))
}

spec fn expected_from_first(study: Study, menu: [Bundle], count: Int) -> Int {
  if count < 0 or count > study.scenarios.size { return 0 }
  study.scenarios[..count].sum(scenario => scenario.chance * total_margin(scenario.market, menu))
}

proof fn halves_cover(
  study: Study,
  protection: Protection,
  whole: [PriceRange],
  cheaper: [PriceRange],
  dearer: [PriceRange],
  gaps: [Gap],
  at: Int,
  margin: Int,
) {
  require 0 <= at < whole.size, cheaper.size == whole.size, dearer.size == whole.size
  require every i in 0..whole.size {
    if i != at { cheaper[i] == whole[i] and dearer[i] == whole[i] }
  }

  require cheaper[at].gb == whole[at].gb, dearer[at].gb == whole[at].gb
  require cheaper[at].low == whole[at].low, dearer[at].high == whole[at].high
  require dearer[at].low.units == cheaper[at].high.units + 1
  require none_earns_more(study, protection, cheaper, gaps, margin),
    none_earns_more(study, protection, dearer, gaps, margin)
  claim none_earns_more(study, protection, whole, gaps, margin)
}
