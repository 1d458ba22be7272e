// Works out a ceiling on what any prices in some ranges could earn, and which bundles hold it up.
// The ceiling lets each group have whichever of those prices would earn us the most from it.
import ./appraisal { Appraisal, appraise, is_appraisal_for }
import ./demand { margin_from, total_margin }
import ./gaps { Gap }
import ./market { Bundle, BundleAmount }
import ./menu { has_rising_sizes, max_list_size }
import ./money { Expected, Money, Total }
import ./price_ranges { PriceRange, fits }
import ./scenario { Scenario }
import ./study { Protection, Study, expected_margin, protects_if_enforced }

part proofs/ceiling

// What the search needs to know about a scenario, which doesn't depend on our prices.
pub data ScenarioTable {
  scenario: read Scenario,
  costs: List<BundleAmount>,    // One for each bundle.
  appraisals: List<Appraisal>,  // One for each group.
}

pub fn ScenarioTable.new(scenario: Scenario, ranges: [PriceRange]) -> ScenarioTable {
  proved require has_rising_sizes(ranges, range => range.gb)
  claim result.scenario == scenario and result.is_for(ranges)

  ScenarioTable {
    scenario,
    costs: ranges.map(range => scenario.cost(range.gb)),
    appraisals: scenario.groups.map(group => appraise(scenario, group, ranges)),
  }
}

// What the prices in some ranges can earn, across the scenarios.
pub data Survey {
  margin_at_top: Expected = 0,  // With each price at the top of its range.
  ceiling: Expected = 0,
  top_protects_all: Bool = true,
  may_protect_all: Bool = true,  // False if some scenario's own ceiling is below today's margin.
  upsides: List<Upside>,         // One for each bundle.
}

// One bundle's part of the ceiling, which is what its prospects would add to the top prices'
// margin.
pub data Upside {
  gain: Expected = 0,
  lowest_price: Money = money.max_price,  // Of those that would attract each prospect.
  highest_price: Money = 0,
  gap: Gap? = none,  // One that would win a prospect over from another of our bundles.
  best_prospect: Prospect = Prospect { scenario: 0, group: 0, gain: 0 },
}

// A group that would earn us more if one bundle's price came down far enough to attract it.
pub data Prospect { scenario: Size, group: Size, gain: Expected }

// Returns none if the protection is enforced, and no prices in these ranges can protect some
// scenario.
pub fn survey(
  study: Study,
  protection: Protection,
  tables: [ScenarioTable],
  ranges: [PriceRange],
  gaps: [Gap],
) -> Survey? {
  proved require are_tables_for(study, tables, ranges)
  claim every menu: List<Bundle> {
    if fits(menu, study.market.top_up, ranges, gaps)
        and protects_if_enforced(study, protection, menu) {
      result is some(found) and expected_margin(study, menu) <= found.ceiling
    }
  }

  var found = Survey { upsides: List.filled(ranges.size, Upside {}) }
  for done in 0..tables.size {
    invariant every menu: List<Bundle> {
      if fits(menu, study.market.top_up, ranges, gaps) {
        expected_from_first(study, menu, done) <= found.ceiling
      }
    }

    found.add_scenario(done, tables[done], study.todays_margins[done], ranges, gaps)
    if protection is :enforced and not found.may_protect_all { return none }
  }

  found
}

fn Survey.add_scenario(
  edit self,
  position: Size,
  scenario_table: ScenarioTable,
  todays_margin: Total,
  ranges: [PriceRange],
  gaps: [Gap],
) {
  proved require scenario_table.is_for(ranges)
  claim every menu: List<Bundle> {
    scenario = scenario_table.scenario
    if fits(menu, scenario.top_up, ranges, gaps) {
      margin = total_margin(scenario, menu)
      old @ceiling + scenario.chance * margin <= @ceiling
        and if old @may_protect_all and margin >= todays_margin { @may_protect_all }
    }
  }

  scenario = scenario_table.scenario
  var margin_at_top: Total = 0, ceiling: Total = 0
  for done, appraisal in scenario_table.appraisals {
    invariant every menu: List<Bundle> {
      if fits(menu, scenario.top_up, ranges, gaps) {
        margin_from_first(scenario, menu, done) <= ceiling
      }
    }

    outlook = scenario_table.outlook(appraisal, ranges, gaps)
    customers = appraisal.group.customers
    margin_at_top += money.times(outlook.margin_at_top, customers)
    ceiling += money.times(outlook.ceiling, customers)
    if outlook.lure is some((at, price)) {
      gain = money.times(outlook.ceiling - outlook.margin_at_top, customers * scenario.chance)
      @upsides[at].add(Prospect { scenario: position, group: done, gain }, price)
      if outlook.bought is some(held) {
        @upsides[at].gap = Gap { from: held, to: at, most: price - ranges[held].high }
      }
    }
  }

  @margin_at_top += margin_at_top * scenario.chance
  @ceiling += ceiling * scenario.chance
  if margin_at_top < todays_margin { @top_protects_all = false }
  if ceiling < todays_margin { @may_protect_all = false }
}

fn Upside.add(edit self, prospect: Prospect, price: Money) {
  if prospect.gain > @best_prospect.gain { @best_prospect = prospect }
  @gain += prospect.gain
  @lowest_price = min(@lowest_price, price)
  @highest_price = max(@highest_price, price)
}

// What one customer of a group can earn us.
data Outlook {
  bought: Size?,  // At the top prices.
  margin_at_top: Money,
  ceiling: Money,
  lure: (Size, Money)?,  // The bundle and the price that earn the ceiling, if the top prices don't.
}

// Lower prices can only add to a group's surplus. So it will only move to a bundle whose price
// leaves it at least the surplus that it has at the top prices.
fn ScenarioTable.outlook(self, appraisal: Appraisal, ranges: [PriceRange], gaps: [Gap]) -> Outlook {
  proved require @is_for(ranges) and is_appraisal_for(@scenario, appraisal, ranges)
  claim every menu: List<Bundle> {
    if fits(menu, @scenario.top_up, ranges, gaps) {
      margin_from(@scenario, menu, appraisal.group) <= result.ceiling.units
    }
  }

  (bought, surplus) = appraisal.purchase_at_top(ranges)
  margin_at_top: Money = if bought is some(at) { ranges[at].high - @costs[at] } else { 0 }
  var outlook = Outlook { bought, margin_at_top, ceiling: margin_at_top, lure: none }
  for at, range in ranges {
    // No bundle so far could earn more than the ceiling, at any price that attracts the group.
    invariant every i in 0..at {
      @caps(outlook.ceiling, appraisal, ranges, gaps, bought, surplus, i)
    }

    loses_tie = bought is some(held) and at < held
    limit = appraisal.values[at] - surplus - if loses_tie { Money.units(1) } else { 0 }
    if limit < range.low or limit - @costs[at] <= outlook.ceiling { continue }
    if bought is some(held) and keeps_from(gaps, held, at, limit - ranges[held].high) { continue }
    price = money.round_down(limit, @scenario.top_up)
    if price >= range.low and price - @costs[at] > outlook.ceiling {
      outlook.ceiling = price - @costs[at]
      outlook.lure = (at, price)
    }
  }

  prove every menu: List<Bundle> {
    if fits(menu, @scenario.top_up, ranges, gaps) {
      margin_from(@scenario, menu, appraisal.group) <= outlook.ceiling.units
    }
  } by {
    ceiling_holds(self, appraisal, ranges, gaps, bought, surplus, outlook.ceiling, menu)
  }

  outlook
}

// Whether one of the gaps keeps a group from moving between two bundles, if it would pay at most
// this much extra to move.
fn keeps_from(gaps: [Gap], held: Size, other: Size, extra: Money) -> Bool {
  gaps.any(gap => gap.from == other and gap.to == held and -gap.most > extra)
}

// There's a table for each scenario.
pub spec fn are_tables_for(study: Study, tables: [ScenarioTable], ranges: [PriceRange]) -> Bool {
  has_rising_sizes(ranges, range => range.gb)
    and tables.size == study.scenarios.size
    and every at, each in tables { each.scenario == study.scenarios[at] and each.is_for(ranges) }
}

// The table describes bundles of these sizes.
spec fn ScenarioTable.is_for(self, ranges: [PriceRange]) -> Bool {
  has_rising_sizes(ranges, range => range.gb)
    and @costs.size == ranges.size
    and (every at in 0..ranges.size { @costs[at] == @scenario.cost(ranges[at].gb) })
    and @appraisals.size == @scenario.groups.size
    and every i, appraisal in @appraisals {
      appraisal.group == @scenario.groups[i] and is_appraisal_for(@scenario, appraisal, ranges)
    }
}
