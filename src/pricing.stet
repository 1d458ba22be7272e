// Finds the best prices for bundles whose sizes are given, by branch and bound.
//
// Each bundle has a range of prices left to try. The search tries the top of every range, and works
// out a ceiling on what any prices in those ranges could earn. If the ceiling is above the best
// expected margin so far, and in no protected scenario below today's margin, it cuts one range in
// two and searches both halves. With scenarios, it sometimes splits the prices by what one group
// buys, or on the gap between two of them, instead.
import ./appraisal { Appraisal, appraise, is_appraisal_for }
import ./demand { margin_from, total_margin }
import ./gaps { Gap, are_contradictory, has_gaps }
import ./market { Bundle, BundleAmount, Group, Market }
import ./menu { is_legal }
import ./money { Expected, Money, TopUp, Total }
import ./price_ranges {
  PriceRange, fits, has_rising_sizes, is_within, lower_to_fit, top_menu, with_range,
}
import ./study { Protection, Study, expected_margin, honors }

part proofs/pricing

// Splitting by a group's purchase makes a branch for each bundle, with a gap to each of the others.
// That's slower than cutting on a menu much longer than this.
const longest_menu_to_split = 64

pub data Proposal { menu: List<Bundle>, expected_margin: Expected }

// No menu that fits these ranges and gaps, and honors the protection, has a greater expected margin
// than this.
pub spec fn none_earns_more(
  study: Study,
  protection: Protection,
  ranges: [PriceRange],
  gaps: [Gap],
  margin: Int,
) -> Bool {
  every menu: List<Bundle> {
    if fits(menu, study.market.top_up, ranges, gaps) and honors(study, protection, menu) {
      expected_margin(study, menu) <= margin
    }
  }
}

// The proposal is a legal menu that honors the protection, with its true expected margin.
pub spec fn is_sound(study: Study, protection: Protection, proposal: Proposal) -> Bool {
  is_legal(proposal.menu, study.market.top_up)
    and honors(study, protection, proposal.menu)
    and proposal.expected_margin == expected_margin(study, proposal.menu)
}

// Returns none if the menu doesn't honor the protection.
fn propose(study: Study, protection: Protection, take menu: List<Bundle>) -> Proposal? {
  claim if result is some(proposal) {
    proposal.menu == old menu
      and honors(study, protection, proposal.menu)
      and proposal.expected_margin == expected_margin(study, proposal.menu)
  }

  outcome = study.outcome(menu)
  if protection is :enforced and study.first_shortfall(outcome) is not none { return none }
  Proposal { menu: outcome.menu, expected_margin: outcome.expected_margin }
}

// The same for a whole scenario.
type Appraisals { market: read Market, costs: List<BundleAmount>, groups: List<Appraisal> }

type Problem { study: read Study, protection: Protection, scenarios: List<Appraisals> }

// Replaces `best` if any prices in these ranges honor the protection and earn more. The ranges go
// from the smallest bundle to the largest.
pub fn improve(edit best: Proposal, study: Study, protection: Protection, ranges: [PriceRange]) {
  proved require has_rising_sizes(ranges)
  claim none_earns_more(study, protection, ranges, [], best.expected_margin)
  claim best == old best or best.expected_margin > old best.expected_margin
  claim best == old best or (is_sound(study, protection, best) and is_within(best.menu, ranges))

  scenarios = study.scenarios.map(scenario => appraise_all(scenario.market, ranges))
  Problem { study, protection, scenarios }.explore(edit best, ranges, gaps: [])
}

fn appraise_all(market: Market, ranges: [PriceRange]) -> Appraisals {
  proved require has_rising_sizes(ranges)
  claim result.market == market and result.is_for(ranges)

  Appraisals {
    market,
    costs: ranges.map(range => market.cost(range.gb)),
    groups: market.groups.map(group => appraise(market, group, ranges)),
  }
}

fn Problem.explore(self, edit best: Proposal, given: [PriceRange], gaps: [Gap]) {
  proved require @is_for(given)
  claim none_earns_more(@study, @protection, given, gaps, best.expected_margin)
  claim best == old best or best.expected_margin > old best.expected_margin
  claim best == old best or (is_sound(@study, @protection, best) and is_within(best.menu, given))

  top_up = @study.market.top_up
  ranges = lower_to_fit(given, gaps, top_up) else return
  survey = @survey(ranges, gaps) else return
  if survey.is_allowed_at_top and survey.margin_at_top > best.expected_margin {
    top = propose(@study, @protection, top_menu(ranges))
      else panic("the survey and the forecast agree")
    if top.expected_margin != survey.margin_at_top { panic("the survey and the forecast agree") }
    best = top
  }

  if survey.ceiling <= best.expected_margin { return }

  (at, price) = survey.best_cut()
  if not ranges[at].low <= price < ranges[at].high { panic("a cut leaves prices on both sides") }

  // The ceiling lets a group buy what suits us in each scenario, such as a large bundle where data
  // is cheap and a small one where it's dear. No cut on a single price rules that out.
  if @buyer_to_split_by(survey, at) is some(buyer) {
    @split_by_purchase(edit best, ranges, gaps, buyer)
    return
  }

  // Scenarios can disagree on which of two bundles we'd rather sell. Each would then undercut the
  // other by a sliver, over and over. A cut on the gap between their prices settles that at once.
  if @study.has_scenarios()
      and is_sliver(ranges[at], price)
      and survey.prospects[at].gap is some(gap) {
    if max(gap.from, gap.to) >= ranges.size { panic("a gap is between two of the bundles") }
    narrower = gaps + [gap]
    if not are_contradictory(narrower, ranges.size, gap.from, top_up) {
      @explore(edit best, ranges, narrower)
    }

    @explore(edit best, ranges, gaps + [gap.opposite(top_up)])
    return
  }

  // The cheaper half wins a buyer at once, so searching it first keeps the recursion shallow.
  cheaper = with_range(ranges, at, PriceRange { ..ranges[at], high: price })
  dearer = with_range(ranges, at, PriceRange { ..ranges[at], low: price + 0.01 })
  @explore(edit best, cheaper, gaps)
  @explore(edit best, dearer, gaps)
  proof halves_cover(@study, @protection, ranges, cheaper, dearer, gaps, at, best.expected_margin)
}

// The group that holds this bundle's part of the ceiling up the most, if settling its purchase
// would take a good share off the ceiling. That settles it in every scenario with the same values.
// Any share gives the right answer, but splitting for less slowed markets with many groups.
fn Problem.buyer_to_split_by(self, survey: Survey, at: Size) -> read Appraisal? {
  claim if result is some(buyer) {
    any appraisals in @scenarios { appraisals.groups.has(buyer) }
  }

  if not @study.has_scenarios() or survey.prospects.size > longest_menu_to_split { return none }
  leader = survey.prospects[at].leader
  buyer = @scenarios[leader.scenario].groups[leader.group]
  alike = @scenarios.count(each => {
    each.groups[leader.group].group.values_percent == buyer.group.values_percent
  })

  if leader.gain * alike * 4 < survey.ceiling - survey.margin_at_top { return none }
  buyer
}

// Searches the prices at which a group buys each bundle, and then those at which it buys none.
fn Problem.split_by_purchase(
  self,
  edit best: Proposal,
  ranges: [PriceRange],
  gaps: [Gap],
  buyer: Appraisal,
) {
  proved require @is_for(ranges) and buyer.values.size == ranges.size
  claim none_earns_more(@study, @protection, ranges, gaps, best.expected_margin)
  claim best == old best or best.expected_margin > old best.expected_margin
  claim best == old best or (is_sound(@study, @protection, best) and is_within(best.menu, ranges))

  top_up = @study.market.top_up
  for at in reverse 0..ranges.size {
    invariant every menu: List<Bundle> {
      if fits(menu, top_up, ranges, gaps)
          and honors(@study, @protection, menu)
          and buyer.purchase(menu) >= at {
        expected_margin(@study, menu) <= best.expected_margin
      }
    }

    high = min(ranges[at].high, buyer.values[at] - buyer.surplus_elsewhere)
    if high < ranges[at].low { continue }
    affordable = with_range(ranges, at, PriceRange { ..ranges[at], high })
    narrower = gaps + buyer.gaps_to_buy(at, affordable, top_up)
    if not are_contradictory(narrower, ranges.size, at, top_up) {
      @explore(edit best, affordable, narrower)
    }
  }

  @explore(edit best, buyer.out_of_reach(ranges), gaps)
}

// Whether a cut at this price takes little off the top of the range. Any fraction gives the right
// answer, but cutting on gaps all the time took twice as many steps.
fn is_sliver(range: PriceRange, price: Money) -> Bool {
  (range.high - price) * 16 < range.high - range.low
}

// The groups that would earn us more if one bundle's price came down far enough to attract them.
data Prospects {
  gain: Expected = 0,
  lowest_price: Money = money.max_price,
  highest_price: Money = 0,
  gap: Gap? = none,  // One that would win a group over from another of our bundles.
  leader: Prospect = Prospect { scenario: 0, group: 0, gain: 0 },  // The one with the most gain.
}

data Prospect { scenario: Size, group: Size, gain: Expected }

data Survey {
  margin_at_top: Expected = 0,
  is_allowed_at_top: Bool = true,
  ceiling: Expected = 0,
  prospects: List<Prospects>,  // One for each bundle.
}

// Returns none if a protected scenario can't earn today's margin at any prices in these ranges.
fn Problem.survey(self, ranges: [PriceRange], gaps: [Gap]) -> Survey? {
  proved require @is_for(ranges)
  claim every menu: List<Bundle> {
    if fits(menu, @study.market.top_up, ranges, gaps) and honors(@study, @protection, menu) {
      result is some(survey) and expected_margin(@study, menu) <= survey.ceiling
    }
  }

  var survey = Survey { prospects: List.filled(ranges.size, Prospects {}) }
  for done, scenario in @study.scenarios {
    invariant every menu: List<Bundle> {
      if fits(menu, @study.market.top_up, ranges, gaps) {
        expected_from_first(@study, menu, done) <= survey.ceiling
      }
    }

    (at_top, ceiling) =
      @scenarios[done].survey(ranges, gaps, done, scenario.chance, edit survey.prospects)
    if @protection is :enforced {
      if ceiling < scenario.todays_margin { return none }
      if at_top < scenario.todays_margin { survey.is_allowed_at_top = false }
    }

    survey.margin_at_top += at_top * scenario.chance
    survey.ceiling += ceiling * scenario.chance
  }

  survey
}

// Returns one scenario's margin at the top prices and its ceiling, and adds its prospects. The
// ceiling lets each group have whichever prices would earn us the most from it.
fn Appraisals.survey(
  self,
  ranges: [PriceRange],
  gaps: [Gap],
  scenario: Size,
  chance: Int,
  edit prospects: List<Prospects>,
) -> (Total, Total) {
  proved require @is_for(ranges)
  claim every menu: List<Bundle> {
    if fits(menu, @market.top_up, ranges, gaps) { total_margin(@market, menu) <= result.1 }
  }

  var margin_at_top: Total = 0, ceiling: Total = 0
  for done, appraisal in @groups {
    invariant every menu: List<Bundle> {
      if fits(menu, @market.top_up, ranges, gaps) {
        margin_from_first(@market, menu, done) <= ceiling
      }
    }

    outlook = @outlook(appraisal, ranges, gaps)

    margin_at_top += money.times(outlook.margin_at_top, appraisal.group.customers)
    ceiling += money.times(outlook.ceiling, appraisal.group.customers)
    if outlook.lure is some((at, price)) {
      gain =
        money.times(outlook.ceiling - outlook.margin_at_top, appraisal.group.customers * chance)
      prospects[at].add(Prospect { scenario, group: done, gain }, price)
      if outlook.bought is some(held) {
        prospects[at].gap = Gap { from: held, to: at, most: price - ranges[held].high }
      }
    }
  }

  (margin_at_top, ceiling)
}

fn Prospects.add(edit self, prospect: Prospect, price: Money) {
  if prospect.gain > @leader.gain { @leader = prospect }
  @gain += prospect.gain
  @lowest_price = min(@lowest_price, price)
  @highest_price = max(@highest_price, price)
}

// Chooses the bundle that holds the ceiling up the most, and a price amid its prospects. Any cut
// would give the right answer, but this one was several times faster than halving the widest range.
fn Survey.best_cut(self) -> (Size, Money) {
  at = @prospects.find_max_by(each => each.gain) else panic("an empty menu earns its ceiling")
  chosen = @prospects[at]
  if chosen.gain == 0 { panic("with no prospects, the top prices earn the ceiling") }
  (at, (chosen.lowest_price + chosen.highest_price).div(2, :down))
}

// What one customer of a group can earn us.
data Outlook {
  bought: Size?,  // At the top prices.
  margin_at_top: Money,
  ceiling: Money,
  lure: (Size, Money)?,  // The bundle and the price that earn the ceiling, if the top prices don't.
}

// Lower prices can only add to a group's surplus. So it will only move to a bundle whose price
// leaves it at least the surplus that it has at the top prices.
fn Appraisals.outlook(self, appraisal: Appraisal, ranges: [PriceRange], gaps: [Gap]) -> Outlook {
  proved require @is_for(ranges) and is_appraisal_for(@market, appraisal, ranges)
  claim every menu: List<Bundle> {
    if fits(menu, @market.top_up, ranges, gaps) {
      margin_from(@market, menu, appraisal.group) <= result.ceiling.units
    }
  }

  (bought, surplus) = appraisal.purchase_at_top(ranges)
  margin_at_top: Money = if bought is some(at) { ranges[at].high - @costs[at] } else { 0 }
  var outlook = Outlook { bought, margin_at_top, ceiling: margin_at_top, lure: none }
  for at, range in ranges {
    // No bundle so far could earn more than the ceiling, at any price that attracts the group.
    invariant every i in 0..at {
      @caps(outlook.ceiling, appraisal, ranges, gaps, bought, surplus, i)
    }

    loses_tie = bought is some(held) and at < held
    limit = appraisal.values[at] - surplus - if loses_tie { Money.units(1) } else { 0 }
    if limit < range.low or limit - @costs[at] <= outlook.ceiling { continue }
    if bought is some(held) and keeps_from(gaps, held, at, limit - ranges[held].high) { continue }
    price = money.round_down(limit, @market.top_up)
    if price >= range.low and price - @costs[at] > outlook.ceiling {
      outlook.ceiling = price - @costs[at]
      outlook.lure = (at, price)
    }
  }

  prove every menu: List<Bundle> {
    if fits(menu, @market.top_up, ranges, gaps) {
      margin_from(@market, menu, appraisal.group) <= outlook.ceiling.units
    }
  } by {
    ceiling_holds(self, appraisal, ranges, gaps, bought, surplus, outlook.ceiling, menu)
  }

  outlook
}

// Whether one of the gaps keeps a group from moving between two bundles, if it would pay at most
// this much extra to move.
fn keeps_from(gaps: [Gap], held: Size, other: Size, extra: Money) -> Bool {
  gaps.any(gap => gap.from == other and gap.to == held and -gap.most > extra)
}
