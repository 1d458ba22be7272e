// The prices that are left to try for each bundle, and the dearest legal menu among them. A list of
// ranges goes from the smallest bundle to the largest, as a menu does.
import ./gaps { Gap, has_gaps }
import ./market { Bundle, Gigabytes }
import ./menu { has_rising_sizes, is_legal }
import ./money { Price, TopUp }

pub data PriceRange { gb: Gigabytes, low: Price, high: Price }

pub spec fn is_within(menu: [Bundle], ranges: [PriceRange]) -> Bool {
  menu.size == ranges.size and every at in 0..menu.size {
    menu[at].gb == ranges[at].gb and ranges[at].low <= menu[at].price <= ranges[at].high
  }
}

pub spec fn fits(menu: [Bundle], top_up: TopUp, ranges: [PriceRange], gaps: [Gap]) -> Bool {
  is_legal(menu, top_up) and is_within(menu, ranges) and has_gaps(menu, gaps)
}

pub spec fn is_narrower(inner: [PriceRange], outer: [PriceRange]) -> Bool {
  inner.size == outer.size and every at in 0..inner.size {
    inner[at].gb == outer[at].gb
      and inner[at].low >= outer[at].low
      and inner[at].high <= outer[at].high
  }
}

pub spec fn has_legal_tops(ranges: [PriceRange], top_up: TopUp) -> Bool {
  every i in 0..ranges.size {
    ranges[i].low <= ranges[i].high
      and ranges[i].high.units % top_up.units == 0
      and every j in i + 1..ranges.size { ranges[i].high < ranges[j].high }
  }
}

pub fn top_menu(ranges: [PriceRange]) -> List<Bundle> {
  claim result.size == ranges.size
  claim every at, range in ranges { result[at].gb == range.gb and result[at].price == range.high }

  ranges.map(range => Bundle { gb: range.gb, price: range.high })
}

pub fn with_range(ranges: [PriceRange], at: Size, range: PriceRange) -> List<PriceRange> {
  claim result == ranges.with_item_at(at, range)

  var changed = copy ranges
  changed[at] = range
  changed
}

// Lowers the tops of the ranges until they make a legal menu that has these gaps, which mustn't be
// contradictory. Returns none if the ranges hold no such menu.
pub fn lower_to_fit(ranges: [PriceRange], gaps: [Gap], top_up: TopUp) -> List<PriceRange>? {
  proved require has_rising_sizes(ranges, range => range.gb)
  claim if result is some(lowered) {
    is_narrower(lowered, ranges) and has_legal_tops(lowered, top_up)
  }

  claim every menu: List<Bundle> {
    if fits(menu, top_up, ranges, gaps) { result is some(lowered) and is_within(menu, lowered) }
  }

  var lowered = try lower_to_legal(ranges, top_up)
  loop {
    invariant is_narrower(lowered, ranges) and has_legal_tops(lowered, top_up)

    gap = gaps.first_where(each => lowered[each.to].high - lowered[each.from].high > each.most)
      else return lowered
    high = lowered[gap.from].high + gap.most
    if high < lowered[gap.to].low { return none }
    lowered[gap.to].high = high
    lowered = try lower_to_legal(lowered, top_up)
  }
}

// Lowers the tops of the ranges as little as it takes to make them a legal menu. Returns none if
// the ranges hold no legal menu.
fn lower_to_legal(ranges: [PriceRange], top_up: TopUp) -> List<PriceRange>? {
  proved require has_rising_sizes(ranges, range => range.gb)
  claim if result is some(lowered) {
    is_narrower(lowered, ranges) and has_legal_tops(lowered, top_up)
  }

  claim every menu: List<Bundle> {
    if is_legal(menu, top_up) and is_within(menu, ranges) {
      result is some(lowered) and is_within(menu, lowered)
    }
  }

  var lowered = copy ranges, limit = money.max_price
  for at in reverse 0..ranges.size {
    invariant limit == if at == ranges.size { money.max_price } else { lowered[at].high - 0.01 }

    // The tops that are done already make a legal menu.
    invariant every i in at..ranges.size {
      lowered[i].low <= lowered[i].high
        and lowered[i].high.units % top_up.units == 0
        and limit < lowered[i].high
        and every j in i + 1..ranges.size { lowered[i].high < lowered[j].high }
    }

    invariant every menu: List<Bundle> {
      if is_legal(menu, top_up) and is_within(menu, ranges) { is_within(menu, lowered) }
    }

    high = money.round_down(min(ranges[at].high, limit), top_up)

    if high < ranges[at].low { return none }
    lowered[at].high = high
    limit = high - 0.01
  }

  lowered
}
