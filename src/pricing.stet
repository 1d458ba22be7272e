// Finds the best prices for bundles whose sizes are given, by branch and bound.
//
// Each bundle has a range of prices left to try. The search tries the top of every range, and works
// out a ceiling on what any prices in those ranges could earn. If the ceiling is above the best
// expected margin so far, it splits those prices into parts and searches each. While the protection
// is enforced, it passes over all prices that leave a scenario unprotected.
import ./appraisal { Appraisal }
import ./ceiling { ScenarioTable, are_tables_for }
import ./gaps { Gap, are_contradictory }
import ./market { Bundle }
import ./menu { has_rising_sizes, is_legal }
import ./money { Expected, Money }
import ./price_ranges { PriceRange, fits, is_within, lower_to_fit, top_menu, with_range }
import ./splits { Split }
import ./study { Protection, Study, expected_margin, protects_if_enforced }

pub data Proposal { menu: List<Bundle>, expected_margin: Expected }

// No menu that fits these ranges and gaps, and protects the scenarios if it has to, has a greater
// expected margin than this.
pub spec fn none_earns_more(
  study: Study,
  protection: Protection,
  ranges: [PriceRange],
  gaps: [Gap],
  margin: Int,
) -> Bool {
  every menu: List<Bundle> {
    if fits(menu, study.market.top_up, ranges, gaps)
        and protects_if_enforced(study, protection, menu) {
      expected_margin(study, menu) <= margin
    }
  }
}

// The menu is legal, protects the scenarios if it has to, and has its true expected margin.
pub spec fn is_sound(study: Study, protection: Protection, proposal: Proposal) -> Bool {
  is_legal(proposal.menu, study.market.top_up)
    and protects_if_enforced(study, protection, proposal.menu)
    and proposal.expected_margin == expected_margin(study, proposal.menu)
}

// Returns none if the menu has to protect the scenarios, and doesn't.
fn propose(study: Study, protection: Protection, take menu: List<Bundle>) -> Proposal? {
  claim if result is some(proposal) {
    proposal.menu == old menu
      and protects_if_enforced(study, protection, proposal.menu)
      and proposal.expected_margin == expected_margin(study, proposal.menu)
  }

  outcome = study.outcome(menu)
  if protection is :enforced and study.first_unprotected(outcome) is not none { return none }
  Proposal { menu: outcome.menu, expected_margin: outcome.expected_margin }
}

type Problem { study: read Study, protection: Protection, tables: List<ScenarioTable> }

// Replaces `best` if any prices in these ranges earn more, and protect the scenarios if they have
// to.
pub fn improve(edit best: Proposal, study: Study, protection: Protection, ranges: [PriceRange]) {
  proved require has_rising_sizes(ranges, range => range.gb)
  claim none_earns_more(study, protection, ranges, [], best.expected_margin)
  claim best == old best or best.expected_margin > old best.expected_margin
  claim best == old best or (is_sound(study, protection, best) and is_within(best.menu, ranges))

  tables = study.scenarios.map(scenario => ScenarioTable(scenario, ranges))
  Problem { study, protection, tables }.explore(edit best, ranges, gaps: [])
}

// No prices with these ranges and gaps earn more than `after`, which is either `before` or a better
// menu from those ranges.
spec fn Problem.has_searched(
  self,
  ranges: [PriceRange],
  gaps: [Gap],
  before: Proposal,
  after: Proposal,
) -> Bool {
  none_earns_more(@study, @protection, ranges, gaps, after.expected_margin)
    and (after == before
      or (after.expected_margin > before.expected_margin
        and is_sound(@study, @protection, after)
        and is_within(after.menu, ranges)))
}

fn Problem.explore(self, edit best: Proposal, given: [PriceRange], gaps: [Gap]) {
  proved require are_tables_for(@study, @tables, given)
  claim @has_searched(given, gaps, old best, best)

  ranges = lower_to_fit(given, gaps, @study.market.top_up) else return
  split = @examine(edit best, ranges, gaps) else return
  match split {
    :by_price(at, price) => @split_by_price(edit best, ranges, gaps, at, price)
    :by_gap(gap) => @split_by_gap(edit best, ranges, gaps, gap)
    :by_purchase(scenario, group) =>
      @split_by_purchase(edit best, ranges, gaps, @tables[scenario].appraisals[group])
  }
}

// Tries the top prices, and returns how to split the ranges, or none if no other prices could do
// better. Keeping this out of `explore` keeps each level of the recursion small.
fn Problem.examine(self, edit best: Proposal, ranges: [PriceRange], gaps: [Gap]) -> Split? {
  proved require are_tables_for(@study, @tables, ranges)

  survey = try ceiling.survey(@study, @protection, @tables, ranges, gaps)
  if (survey.top_protects_all or @protection is :waived)
      and survey.margin_at_top > best.expected_margin {
    top = propose(@study, @protection, top_menu(ranges))
      else panic("the survey and the forecast agree")
    if top.expected_margin != survey.margin_at_top { panic("the survey and the forecast agree") }
    best = top
  }

  if survey.ceiling <= best.expected_margin { return none }
  splits.choose(@tables, ranges, survey)
}

// Searches the prices at which one bundle costs at most this much, and then the rest.
fn Problem.split_by_price(
  self,
  edit best: Proposal,
  ranges: [PriceRange],
  gaps: [Gap],
  at: Size,
  price: Money,
) {
  proved require are_tables_for(@study, @tables, ranges)
  claim @has_searched(ranges, gaps, old best, best)

  if not ranges[at].low <= price < ranges[at].high { panic("a cut leaves prices on both sides") }

  // The cheaper half wins a buyer at once, so searching it first keeps the recursion shallow.
  cheaper = with_range(ranges, at, PriceRange { ..ranges[at], high: price })
  dearer = with_range(ranges, at, PriceRange { ..ranges[at], low: price + 0.01 })
  @explore(edit best, cheaper, gaps)
  @explore(edit best, dearer, gaps)
}

// Searches the prices that have this gap, and then those that don't.
fn Problem.split_by_gap(self, edit best: Proposal, ranges: [PriceRange], gaps: [Gap], gap: Gap) {
  proved require are_tables_for(@study, @tables, ranges)
  claim @has_searched(ranges, gaps, old best, best)

  if max(gap.from, gap.to) >= ranges.size { panic("a gap is between two of the bundles") }
  top_up = @study.market.top_up
  narrower = gaps + [gap]
  if not are_contradictory(narrower, ranges.size, gap.from, top_up) {
    @explore(edit best, ranges, narrower)
  }

  @explore(edit best, ranges, gaps + [gap.opposite(top_up)])
}

// Searches the prices at which a group buys each bundle, and then those at which it buys none.
fn Problem.split_by_purchase(
  self,
  edit best: Proposal,
  ranges: [PriceRange],
  gaps: [Gap],
  buyer: Appraisal,
) {
  proved require are_tables_for(@study, @tables, ranges) and buyer.values.size == ranges.size
  claim @has_searched(ranges, gaps, old best, best)

  top_up = @study.market.top_up
  for at in reverse 0..ranges.size {
    invariant every menu: List<Bundle> {
      if fits(menu, top_up, ranges, gaps)
          and protects_if_enforced(@study, @protection, menu)
          and buyer.purchase(menu) >= at {
        expected_margin(@study, menu) <= best.expected_margin
      }
    }

    high = min(ranges[at].high, buyer.values[at] - buyer.surplus_elsewhere)
    if high < ranges[at].low { continue }
    affordable = with_range(ranges, at, PriceRange { ..ranges[at], high })
    narrower = gaps + buyer.gaps_to_buy(at, affordable, top_up)
    if not are_contradictory(narrower, ranges.size, at, top_up) {
      @explore(edit best, affordable, narrower)
    }
  }

  @explore(edit best, buyer.out_of_reach(ranges), gaps)
}
