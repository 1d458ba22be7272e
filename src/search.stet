// Finds the menu with the greatest expected margin, by pricing every set of sizes that the analyst
// allows.
import ./demand { total_margin }
import ./limit { Percent, is_within_limit }
import ./market { Bundle, Gigabytes, Group, Market, max_gigabytes }
import ./menu { has_rising_sizes, is_legal, max_list_size }
import ./money { Price }
import ./price_ranges { PriceRange }
import ./pricing { Proposal }
import ./scenario { Scenario }
import ./study { Protection, Study, expected_margin, is_bought, protects_if_enforced, protects_all }

part proofs/search

// What stays as it is in today's bundles: their sizes and prices, just their sizes, or nothing.
pub type Keep = prices | sizes | nothing

// The analyst's options. The menu may have up to `add` more bundles than today's. The price of one
// of today's sizes may move by up to `max_change`, or by any amount if that's none.
pub data Scope { add: Count, keep: Keep, max_change: Percent? = none }

pub type Count = Int where 0 <= it <= max_gigabytes

// The menus that may be recommended, which are those that README.md calls allowed.
pub spec fn is_allowed(study: Study, scope: Scope, menu: [Bundle]) -> Bool {
  is_in_scope(study.market, scope, menu) and protects_all(study, menu)
}

// The menus that one search chooses among. With the protection enforced, they're the allowed ones.
pub spec fn is_candidate(
  study: Study,
  scope: Scope,
  protection: Protection,
  menu: [Bundle],
) -> Bool {
  is_in_scope(study.market, scope, menu) and protects_if_enforced(study, protection, menu)
}

pub spec fn is_in_scope(market: Market, scope: Scope, menu: [Bundle]) -> Bool {
  is_legal(menu, market.top_up)
    and menu.size <= market.bundles.size + scope.add
    and is_within_limit(menu, market.bundles, scope.max_change)
    and (every bundle in menu {
      market.may_add(bundle.gb) or has_size(market.bundles, bundle.gb)
    })
    and every today in market.bundles {
      match scope.keep {
        :prices => menu.has(today)
        :sizes => has_size(menu, today.gb)
        :nothing => true
      }
    }
}

pub spec fn has_size(menu: [Bundle], gb: Int) -> Bool {
  any bundle in menu { bundle.gb == gb }
}

// Every candidate with fewer bundles than this earns less than this margin.
pub spec fn smaller_menus_earn_less(
  study: Study,
  scope: Scope,
  protection: Protection,
  size: Int,
  margin: Int,
) -> Bool {
  every other: List<Bundle> {
    if is_candidate(study, scope, protection, other) and other.size < size {
      expected_margin(study, other) < margin
    }
  }
}

// A size that the menu has to have, or may have.
data Slot { range: PriceRange, is_required: Bool }

// Today's menu is only given up for a better one, and a menu only grows if that earns more.
pub fn best_menu(study: Study, scope: Scope) -> Proposal {
  claim is_allowed(study, scope, result.menu)
  claim result.expected_margin == expected_margin(study, result.menu)
  claim every other: List<Bundle> {
    if is_allowed(study, scope, other) { expected_margin(study, other) <= result.expected_margin }
  }

  // The analyst is never told to make a change that loses money.
  claim result.expected_margin >= expected_margin(study, study.market.bundles)

  // Nor one that gains nothing, or has more bundles than it needs.
  claim result.menu == study.market.bundles
    or (result.expected_margin > expected_margin(study, study.market.bundles)
      and smaller_menus_earn_less(
        study, scope, :enforced, result.menu.size, result.expected_margin,
      ))

  today = Proposal { menu: study.market.bundles, expected_margin: study.todays_expected_margin() }
  best_from(study, scope, :enforced, today)
}

// Returns `start`, unless a candidate earns more. The more that it earns, the sooner this ends.
pub fn best_from(study: Study, scope: Scope, protection: Protection, start: Proposal) -> Proposal {
  proved require is_candidate(study, scope, protection, start.menu)
    and start.expected_margin == expected_margin(study, start.menu)
  claim is_candidate(study, scope, protection, result.menu)
  claim result.expected_margin == expected_margin(study, result.menu)
  claim every other: List<Bundle> {
    if is_candidate(study, scope, protection, other) {
      expected_margin(study, other) <= result.expected_margin
    }
  }

  claim result == start
    or (result.expected_margin > start.expected_margin
      and smaller_menus_earn_less(
        study, scope, protection, result.menu.size, result.expected_margin,
      ))

  slots = list_slots(study.market, scope)
  prove every other: List<Bundle> {
    if is_candidate(study, scope, protection, other) {
      extends(other, [], slots, other.size - required_count(slots))
    }
  } by {
    menu_in_scope_completes(study.market, scope, slots, other)
  }

  var best = copy start
  var chosen = List<PriceRange>()
  for count in 0..min(free_choices(study, scope, slots), slots.size) + 1 {
    invariant is_candidate(study, scope, protection, best.menu)
      and best.expected_margin == expected_margin(study, best.menu)
    invariant every other: List<Bundle> {
      if is_candidate(study, scope, protection, other)
          and other.size - required_count(slots) < count {
        expected_margin(study, other) <= best.expected_margin
      }
    }

    // Smaller menus are tried first, and only a strict gain replaces the best.
    invariant best == start
      or (best.expected_margin > start.expected_margin
        and smaller_menus_earn_less(study, scope, protection, best.menu.size, best.expected_margin))

    try_sizes(edit best, study, protection, edit chosen, slots, count)
    proof completed_menu_is_in_scope(study.market, scope, slots, best.menu, count)
  }

  // The loop left out the menus with more optional bundles than could sell.
  prove every other: List<Bundle> {
    if is_candidate(study, scope, protection, other) {
      expected_margin(study, other) <= best.expected_margin
    }
  } by {
    longer_menu_earns_no_more(study, scope, protection, slots, other, best.expected_margin)
  }

  best
}

// How many sizes the search chooses at most, beyond those that are required.
fn free_choices(study: Study, scope: Scope, slots: [Slot]) -> Int {
  allowed = study.market.bundles.size + scope.add - slots.count(slot => slot.is_required)
  min(allowed, possible_purchases(study))
}

// Each group buys one bundle in each scenario, so any more bundles than this would go unsold.
fn possible_purchases(study: Study) -> Int { study.market.groups.size * study.scenarios.size }

// Whether `best_menu` would price more sets of sizes than this.
pub fn has_more_sets_than(study: Study, scope: Scope, most: u32) -> Bool {
  slots = list_slots(study.market, scope)
  optional = slots.count(slot => not slot.is_required)
  var total = 0, of_this_count = 1
  for count in 0..=min(free_choices(study, scope, slots), optional) {
    total += of_this_count
    if total > most { return true }
    of_this_count = of_this_count * (optional - count) / (count + 1)
  }

  false
}

fn list_slots(market: Market, scope: Scope) -> List<Slot> {
  claim lists_slots(market, scope, result, max_gigabytes + 1)

  var slots = List<Slot>()
  for gb in 1..max_gigabytes + 1 {
    if slot_for(market, scope, gb) is some(slot) { slots.push(slot) }
  }

  slots
}

fn slot_for(market: Market, scope: Scope, gb: Gigabytes) -> Slot? {
  claim if result is some(slot) { slot.range.gb == gb }

  any_price = PriceRange { gb, low: 0.01, high: money.max_price }
  today = market.bundles.first_where(bundle => bundle.gb == gb) else {
    return if market.may_add(gb) { Slot { range: any_price, is_required: false } } else { none }
  }

  range = if scope.max_change is some(percent) { prices_near(today, percent) } else { any_price }
  match scope.keep {
    :prices => Slot {
      range: PriceRange { gb, low: today.price, high: today.price },
      is_required: true,
    }
    :sizes => Slot { range, is_required: true }
    :nothing => Slot { range, is_required: false }
  }
}

fn prices_near(today: Bundle, max_change: Percent) -> PriceRange {
  claim result.gb == today.gb and every price: Price {
    (result.low <= price <= result.high) == limit.is_near(today.price, price.units, max_change)
  }

  move = limit.largest_move(today.price, max_change)
  PriceRange {
    gb: today.gb,
    low: max(today.price - move, 0.01),
    high: min(today.price + move, money.max_price),
  }
}

// Prices each menu that has the chosen sizes, the required slots, and `count` of the other slots.
fn try_sizes(
  edit best: Proposal,
  study: Study,
  protection: Protection,
  edit chosen: List<PriceRange>,
  slots: [Slot],
  count: Int,
) {
  proved require count >= 0 and is_in_order(chosen, slots)

  // No time is spent on more optional bundles than could sell.
  proved require count <= possible_purchases(study)

  claim chosen == old chosen
    and (best == old best or best.expected_margin > old best.expected_margin)
  claim best == old best
    or (pricing.is_sound(study, protection, best) and extends(best.menu, chosen, slots, count))
  claim every menu: List<Bundle> {
    if is_legal(menu, study.market.top_up)
        and protects_if_enforced(study, protection, menu)
        and extends(menu, chosen, slots, count) {
      expected_margin(study, menu) <= best.expected_margin
    }
  }

  if count > slots.size { return }
  slot = slots.first() else return pricing.improve(edit best, study, protection, chosen)
  if slot.is_required or count > 0 {
    chosen.push(slot.range)
    try_sizes(
      edit best,
      study,
      protection,
      edit chosen,
      slots[1..],
      count - Int(not slot.is_required),
    )
    _ = chosen.pop()
  }

  if not slot.is_required {
    try_sizes(edit best, study, protection, edit chosen, slots[1..], count)
  }
}
