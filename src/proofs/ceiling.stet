// Why no prices in the ranges can earn more than the ceiling.
part of ceiling

// No price in its range at which the bundle could attract the group earns more than the ceiling.
spec fn ScenarioTable.caps(
  self,
  ceiling: Money,
  appraisal: Appraisal,
  ranges: [PriceRange],
  gaps: [Gap],
  bought: Size?,
  surplus: Money,
  at: Int,
) -> Bool {
  if at < 0 or at >= min(ranges.size, min(@costs.size, appraisal.values.size)) { return false }
  limit = appraisal.values[at].units - surplus.units - Int(bought is some(held) and at < held)
  price = limit - limit % @scenario.top_up.units
  limit < ranges[at].low.units
    or price < ranges[at].low.units
    or price - @costs[at].units <= ceiling.units
    or (bought is some(held) and held < ranges.size and any gap in gaps {
      gap.from == at and gap.to == held and -gap.most.units > limit - ranges[held].high.units
    })
}

proof fn rounding_keeps_multiples(multiple: Int, limit: Int, step: Int) {
  require step > 0, 0 <= multiple <= limit, multiple % step == 0
  claim multiple <= limit - limit % step
}

proof fn ceiling_holds(
  scenario_table: ScenarioTable,
  appraisal: Appraisal,
  ranges: [PriceRange],
  gaps: [Gap],
  bought: Size?,
  surplus: Money,
  ceiling: Money,
  menu: List<Bundle>,
) {
  require scenario_table.is_for(ranges),
    is_appraisal_for(scenario_table.scenario, appraisal, ranges)
  require appraisal.has_at_top(ranges, bought, surplus)
  require bought is not none or ceiling >= 0
  require every at in 0..ranges.size {
    scenario_table.caps(ceiling, appraisal, ranges, gaps, bought, surplus, at)
  }

  require fits(menu, scenario_table.scenario.top_up, ranges, gaps), menu.size <= max_list_size
  claim margin_from(scenario_table.scenario, menu, appraisal.group) <= ceiling.units

  scenario = scenario_table.scenario
  if demand.choose(scenario, menu, appraisal.group).choice is :ours(at) {
    prove margin_from(scenario, menu, appraisal.group)
      == menu[at].price.units - scenario_table.costs[at].units

    // The bundle beats what the group could have at the top prices, so its price is within the
    // limit that `caps` covers. The prover can also find these steps alone.
    limit = appraisal.values[at].units - surplus.units - Int(bought is some(held) and at < held)
    if bought is some(held) { prove menu[held].price <= ranges[held].high }
    prove menu[at].price.units <= limit
    rounding_keeps_multiples(menu[at].price.units, limit, scenario.top_up.units)
    prove scenario_table.caps(ceiling, appraisal, ranges, gaps, bought, surplus, at)
  } else {
    if bought is some(held) { prove menu[held].price <= ranges[held].high }
    prove bought is none
  }
}

spec fn margin_from_first(scenario: Scenario, menu: [Bundle], count: Int) -> Int {
  if count < 0 or count > scenario.groups.size { return 0 }
  scenario.groups[..count].sum(group => group.customers * margin_from(scenario, menu, group))
}

spec fn expected_from_first(study: Study, menu: [Bundle], count: Int) -> Int {
  if count < 0 or count > study.scenarios.size { return 0 }
  study.scenarios[..count].sum(scenario => scenario.chance * total_margin(scenario, menu))
}
