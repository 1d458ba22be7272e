// Finds the best prices for bundles whose sizes are given, by branch and bound.
//
// Each bundle has a range of prices left to try. The search tries the top of every range, and works
// out a ceiling on what any prices in those ranges could earn. If the ceiling is above the best
// expected margin so far, and in no protected scenario below today's margin, it cuts one range in
// two and searches both halves. With scenarios, it sometimes splits the prices by what one group
// buys, or on the gap between two of them, instead.
import ./appraisal { Appraisal }
import ./ceiling { ScenarioTable, Survey, are_tables_for }
import ./gaps { Gap, are_contradictory }
import ./market { Bundle }
import ./menu { is_legal }
import ./money { Expected, Money }
import ./price_ranges {
  PriceRange, fits, has_rising_sizes, is_within, lower_to_fit, top_menu, with_range,
}
import ./study { Protection, Study, expected_margin, honors }

part proofs/pricing

// Splitting by a group's purchase makes a branch for each bundle, with a gap to each of the others.
// That's slower than cutting on a menu much longer than this.
const longest_menu_to_split = 64

pub data Proposal { menu: List<Bundle>, expected_margin: Expected }

// No menu that fits these ranges and gaps, and honors the protection, has a greater expected margin
// than this.
pub spec fn none_earns_more(
  study: Study,
  protection: Protection,
  ranges: [PriceRange],
  gaps: [Gap],
  margin: Int,
) -> Bool {
  every menu: List<Bundle> {
    if fits(menu, study.market.top_up, ranges, gaps) and honors(study, protection, menu) {
      expected_margin(study, menu) <= margin
    }
  }
}

// The proposal is a legal menu that honors the protection, with its true expected margin.
pub spec fn is_sound(study: Study, protection: Protection, proposal: Proposal) -> Bool {
  is_legal(proposal.menu, study.market.top_up)
    and honors(study, protection, proposal.menu)
    and proposal.expected_margin == expected_margin(study, proposal.menu)
}

// Returns none if the menu doesn't honor the protection.
fn propose(study: Study, protection: Protection, take menu: List<Bundle>) -> Proposal? {
  claim if result is some(proposal) {
    proposal.menu == old menu
      and honors(study, protection, proposal.menu)
      and proposal.expected_margin == expected_margin(study, proposal.menu)
  }

  outcome = study.outcome(menu)
  if protection is :enforced and study.first_shortfall(outcome) is not none { return none }
  Proposal { menu: outcome.menu, expected_margin: outcome.expected_margin }
}

type Problem { study: read Study, protection: Protection, tables: List<ScenarioTable> }

// Replaces `best` if any prices in these ranges honor the protection and earn more. The ranges go
// from the smallest bundle to the largest.
pub fn improve(edit best: Proposal, study: Study, protection: Protection, ranges: [PriceRange]) {
  proved require has_rising_sizes(ranges)
  claim none_earns_more(study, protection, ranges, [], best.expected_margin)
  claim best == old best or best.expected_margin > old best.expected_margin
  claim best == old best or (is_sound(study, protection, best) and is_within(best.menu, ranges))

  tables = study.scenarios.map(scenario => ScenarioTable(scenario.market, ranges))
  Problem { study, protection, tables }.explore(edit best, ranges, gaps: [])
}

fn Problem.explore(self, edit best: Proposal, given: [PriceRange], gaps: [Gap]) {
  proved require are_tables_for(@study, @tables, given)
  claim none_earns_more(@study, @protection, given, gaps, best.expected_margin)
  claim best == old best or best.expected_margin > old best.expected_margin
  claim best == old best or (is_sound(@study, @protection, best) and is_within(best.menu, given))

  top_up = @study.market.top_up
  ranges = lower_to_fit(given, gaps, top_up) else return
  survey = ceiling.survey(@study, @protection, @tables, ranges, gaps) else return
  if (survey.is_top_safe or @protection is :waived)
      and survey.margin_at_top > best.expected_margin {
    top = propose(@study, @protection, top_menu(ranges))
      else panic("the survey and the forecast agree")
    if top.expected_margin != survey.margin_at_top { panic("the survey and the forecast agree") }
    best = top
  }

  if survey.ceiling <= best.expected_margin { return }

  (at, price) = best_cut(survey)
  if not ranges[at].low <= price < ranges[at].high { panic("a cut leaves prices on both sides") }

  // The ceiling lets a group buy what suits us in each scenario, such as a large bundle where data
  // is cheap and a small one where it's dear. No cut on a single price rules that out.
  if @buyer_to_split_by(survey, at) is some(buyer) {
    @split_by_purchase(edit best, ranges, gaps, buyer)
    return
  }

  // Scenarios can disagree on which of two bundles we'd rather sell. Each would then undercut the
  // other by a sliver, over and over. A cut on the gap between their prices settles that at once.
  if @study.has_scenarios()
      and is_sliver(ranges[at], price)
      and survey.upsides[at].gap is some(gap) {
    if max(gap.from, gap.to) >= ranges.size { panic("a gap is between two of the bundles") }
    narrower = gaps + [gap]
    if not are_contradictory(narrower, ranges.size, gap.from, top_up) {
      @explore(edit best, ranges, narrower)
    }

    @explore(edit best, ranges, gaps + [gap.opposite(top_up)])
    return
  }

  // The cheaper half wins a buyer at once, so searching it first keeps the recursion shallow.
  cheaper = with_range(ranges, at, PriceRange { ..ranges[at], high: price })
  dearer = with_range(ranges, at, PriceRange { ..ranges[at], low: price + 0.01 })
  @explore(edit best, cheaper, gaps)
  @explore(edit best, dearer, gaps)
  proof halves_cover(@study, @protection, ranges, cheaper, dearer, gaps, at, best.expected_margin)
}

// The group that holds this bundle's part of the ceiling up the most, if settling its purchase
// would take a good share off the ceiling. That settles it in every scenario with the same values.
// Any share gives the right answer, but splitting for less slowed markets with many groups.
fn Problem.buyer_to_split_by(self, survey: Survey, at: Size) -> read Appraisal? {
  claim if result is some(buyer) {
    any scenario_table in @tables { scenario_table.appraisals.has(buyer) }
  }

  if not @study.has_scenarios() or survey.upsides.size > longest_menu_to_split { return none }
  leader = survey.upsides[at].best_prospect
  buyer = @tables[leader.scenario].appraisals[leader.group]
  alike = @tables.count(each => {
    each.appraisals[leader.group].group.values_percent == buyer.group.values_percent
  })

  if leader.gain * alike * 4 < survey.ceiling - survey.margin_at_top { return none }
  buyer
}

// Searches the prices at which a group buys each bundle, and then those at which it buys none.
fn Problem.split_by_purchase(
  self,
  edit best: Proposal,
  ranges: [PriceRange],
  gaps: [Gap],
  buyer: Appraisal,
) {
  proved require are_tables_for(@study, @tables, ranges) and buyer.values.size == ranges.size
  claim none_earns_more(@study, @protection, ranges, gaps, best.expected_margin)
  claim best == old best or best.expected_margin > old best.expected_margin
  claim best == old best or (is_sound(@study, @protection, best) and is_within(best.menu, ranges))

  top_up = @study.market.top_up
  for at in reverse 0..ranges.size {
    invariant every menu: List<Bundle> {
      if fits(menu, top_up, ranges, gaps)
          and honors(@study, @protection, menu)
          and buyer.purchase(menu) >= at {
        expected_margin(@study, menu) <= best.expected_margin
      }
    }

    high = min(ranges[at].high, buyer.values[at] - buyer.surplus_elsewhere)
    if high < ranges[at].low { continue }
    affordable = with_range(ranges, at, PriceRange { ..ranges[at], high })
    narrower = gaps + buyer.gaps_to_buy(at, affordable, top_up)
    if not are_contradictory(narrower, ranges.size, at, top_up) {
      @explore(edit best, affordable, narrower)
    }
  }

  @explore(edit best, buyer.out_of_reach(ranges), gaps)
}

// Whether a cut at this price takes little off the top of the range. Any fraction gives the right
// answer, but cutting on gaps all the time took twice as many steps.
fn is_sliver(range: PriceRange, price: Money) -> Bool {
  (range.high - price) * 16 < range.high - range.low
}

// Chooses the bundle that holds the ceiling up the most, and a price amid its prospects. Any cut
// would give the right answer, but this one was several times faster than halving the widest range.
fn best_cut(survey: Survey) -> (Size, Money) {
  at = survey.upsides.find_max_by(each => each.gain) else panic("an empty menu earns its ceiling")
  chosen = survey.upsides[at]
  if chosen.gain == 0 { panic("with no prospects, the top prices earn the ceiling") }
  (at, (chosen.lowest_price + chosen.highest_price).div(2, :down))
}
