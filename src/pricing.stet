// Finds the best prices for bundles whose sizes are given, by branch and bound.
//
// Each bundle has a range of prices left to try. The search tries the top of every range, and works
// out a ceiling on what any prices in those ranges could earn. If the ceiling is above the best
// margin so far, it cuts one range in two and searches both halves.
import ./demand
import ./market { Bundle, BundleAmount, Customers, Gigabytes, Group, Market }
import ./money { Money, Price, TopUp, Total }

pub data PriceRange { gb: Gigabytes, low: Price, high: Price }

pub data Proposal { menu: List<Bundle>, margin: Total }

pub fn propose(market: Market, take menu: List<Bundle>) -> Proposal {
  margin = demand.forecast(market, menu).margin
  Proposal { menu, margin }
}

// What the search needs to know about a group, which doesn't depend on our prices.
type Appraisal {
  customers: Customers,
  values: List<BundleAmount>,  // One for each bundle.
  surplus_elsewhere: Money,
}

type Problem { market: read Market, costs: List<BundleAmount>, appraisals: List<Appraisal> }

// Replaces `best` if any prices in these ranges earn more. The ranges go from the smallest bundle
// to the largest.
pub fn improve(edit best: Proposal, market: Market, ranges: [PriceRange]) {
  problem = Problem {
    market,
    costs: ranges.map(range => market.cost(range.gb)),
    appraisals: market.groups.map(group => appraise(market, group, ranges)),
  }

  problem.explore(edit best, ranges)
}

fn appraise(market: Market, group: Group, ranges: [PriceRange]) -> Appraisal {
  Appraisal {
    customers: group.customers,
    values: ranges.map(range => group.value(range.gb)),
    surplus_elsewhere: demand.choose_elsewhere(market, group).surplus,
  }
}

fn Problem.explore(self, edit best: Proposal, given: [PriceRange]) {
  ranges = lower_to_legal(given, @market.top_up) else return
  survey = @survey(ranges)
  if survey.margin_at_top > best.margin {
    best = propose(@market, ranges.map(range => Bundle { gb: range.gb, price: range.high }))
  }

  if survey.ceiling <= best.margin { return }

  // The cheaper half wins a buyer at once, so searching it first keeps the recursion shallow.
  (at, price) = survey.best_cut()
  @explore(edit best, with_range(ranges, at, PriceRange { ..ranges[at], high: price }))
  @explore(edit best, with_range(ranges, at, PriceRange { ..ranges[at], low: price + 0.01 }))
}

fn with_range(ranges: [PriceRange], at: Size, range: PriceRange) -> List<PriceRange> {
  var changed = copy ranges
  changed[at] = range
  changed
}

// Lowers the tops of the ranges as little as it takes to make them a legal menu. Returns none if
// the ranges hold no legal menu.
fn lower_to_legal(ranges: [PriceRange], top_up: TopUp) -> List<PriceRange>? {
  var lowered = copy ranges, limit = money.max_price
  for at in reverse 0..ranges.size {
    high = money.round_down(min(ranges[at].high, limit), top_up)
    if high < ranges[at].low { return none }
    lowered[at].high = high
    limit = high - 0.01
  }

  lowered
}

// The groups that would earn us more if one bundle's price came down far enough to attract them.
data Prospects { gain: Total = 0, lowest_price: Money = money.max_price, highest_price: Money = 0 }

data Survey {
  margin_at_top: Total,
  ceiling: Total,
  prospects: List<Prospects>,  // One for each bundle.
}

// The ceiling lets each group have whichever prices would earn us the most from it.
fn Problem.survey(self, ranges: [PriceRange]) -> Survey {
  var margin_at_top: Total = 0, ceiling: Total = 0
  var prospects = List.filled(ranges.size, Prospects {})
  for appraisal in @appraisals {
    outlook = @outlook(appraisal, ranges)
    margin_at_top += money.times(outlook.margin_at_top, appraisal.customers)
    ceiling += money.times(outlook.ceiling, appraisal.customers)
    if outlook.lure is some((at, price)) {
      gain = money.times(outlook.ceiling - outlook.margin_at_top, appraisal.customers)
      prospects[at].add(gain, price)
    }
  }

  Survey { margin_at_top, ceiling, prospects }
}

fn Prospects.add(edit self, gain: Total, price: Money) {
  @gain += gain
  @lowest_price = min(@lowest_price, price)
  @highest_price = max(@highest_price, price)
}

// Chooses the bundle that holds the ceiling up the most, and a price amid its prospects. Any cut
// would give the right answer, but this one was several times faster than halving the widest range.
fn Survey.best_cut(self) -> (Size, Money) {
  at = @prospects.find_max_by(each => each.gain) else panic("an empty menu earns its ceiling")
  chosen = @prospects[at]
  if chosen.gain == 0 { panic("with no prospects, the top prices earn the ceiling") }
  (at, (chosen.lowest_price + chosen.highest_price).div(2, :down))
}

// What one customer of a group can earn us.
data Outlook {
  margin_at_top: Money,
  ceiling: Money,
  lure: (Size, Money)?,  // The bundle and the price that earn the ceiling, if the top prices don't.
}

// Lower prices can only add to a group's surplus. So it will only move to a bundle whose price
// leaves it at least the surplus that it has at the top prices.
fn Problem.outlook(self, appraisal: Appraisal, ranges: [PriceRange]) -> Outlook {
  (bought, surplus) = appraisal.purchase_at_top(ranges)
  margin_at_top: Money = if bought is some(at) { ranges[at].high - @costs[at] } else { 0 }
  var outlook = Outlook { margin_at_top, ceiling: margin_at_top, lure: none }
  for at, range in ranges {
    loses_tie = bought is some(held) and at < held
    limit = appraisal.values[at] - surplus - if loses_tie { Money.units(1) } else { 0 }
    if limit < range.low or limit - @costs[at] <= outlook.ceiling { continue }
    price = money.round_down(limit, @market.top_up)
    if price >= range.low and price - @costs[at] > outlook.ceiling {
      outlook.ceiling = price - @costs[at]
      outlook.lure = (at, price)
    }
  }

  outlook
}

// Returns the bundle that the group buys at the top prices, if any, and its surplus either way.
fn Appraisal.purchase_at_top(self, ranges: [PriceRange]) -> (Size?, Money) {
  var bought: Size? = none, surplus = @surplus_elsewhere
  for at, range in ranges {
    if @values[at] - range.high >= surplus {
      bought = at
      surplus = @values[at] - range.high
    }
  }

  (bought, surplus)
}
