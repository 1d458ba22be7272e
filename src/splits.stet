// Chooses how to split the prices that are left to search. Any split gives the right answer, so all
// that's here is for speed, and its thresholds were found by timing.
import ./ceiling { Prospect, ScenarioTable, Survey }
import ./gaps { Gap }
import ./money { Money }
import ./price_ranges { PriceRange }

// Splitting by a group's purchase makes a branch for each bundle, with a gap to each of the others.
// That's slower than splitting by price on a menu much longer than this.
const longest_menu_to_split_by_purchase = 64

// A group's purchase is worth splitting by if it's at least one part in this many of what the
// ceiling adds to the top prices' margin. Splitting for less slowed markets with many groups.
const purchase_share_divisor = 4

// A sliver is less than one part in this many of a range. Splitting by gaps all the time, and not
// just in place of slivers, took twice as many steps.
const sliver_divisor = 16

pub type Split =
  | by_price(at: Size, price: Money)          // Whether one bundle costs at most this much.
  | by_gap(Gap)                               // Whether two bundles' prices have this gap.
  | by_purchase(scenario: Size, group: Size)  // Which bundle one group buys, if any.

// Each way works on the bundle that holds the ceiling up the most. The ordinary one is at a price
// amid that bundle's prospects, which was several times faster than halving the widest range.
pub fn choose(tables: [ScenarioTable], ranges: [PriceRange], survey: Survey) -> Split {
  at = survey.upsides.find_max_by(each => each.gain) else panic("an empty menu earns its ceiling")
  upside = survey.upsides[at]
  if upside.gain == 0 { panic("with no prospects, the top prices earn the ceiling") }
  price = (upside.lowest_price + upside.highest_price).div(2, :down)
  if tables.size == 1 { return :by_price(at, price) }

  // The ceiling lets a group buy what suits us in each scenario, such as a large bundle where data
  // is cheap and a small one where it's dear. No split by a single price rules that out.
  prospect = upside.best_prospect
  if is_purchase_worth_settling(tables, survey, prospect) {
    return :by_purchase(prospect.scenario, prospect.group)
  }

  // Scenarios can disagree on which of two bundles we'd rather sell. Each would then undercut the
  // other by a sliver, over and over. A split by the gap between their prices settles that at once.
  if cuts_off_a_sliver(ranges[at], price) and upside.gap is some(gap) { return :by_gap(gap) }

  :by_price(at, price)
}

// Settling a group's purchase in one scenario settles it in every other with the same values.
fn is_purchase_worth_settling(tables: [ScenarioTable], survey: Survey, prospect: Prospect) -> Bool {
  if survey.upsides.size > longest_menu_to_split_by_purchase { return false }
  values_percent = tables[prospect.scenario].scenario.values_percent
  alike = tables.count(each => each.scenario.values_percent == values_percent)
  prospect.gain * alike * purchase_share_divisor >= survey.ceiling - survey.margin_at_top
}

// Whether a split at this price takes little off the top of the range.
fn cuts_off_a_sliver(range: PriceRange, price: Money) -> Bool {
  (range.high - price) * sliver_divisor < range.high - range.low
}
