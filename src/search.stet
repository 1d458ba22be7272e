// Finds the menu with the greatest margin, by pricing every set of sizes that the analyst allows.
import ./demand { total_margin }
import ./market { Bundle, Gigabytes, Group, Market, max_gigabytes }
import ./menu { is_legal }
import ./money
import ./pricing { PriceRange, Proposal }

part proofs/search

// What stays as it is in today's bundles: their sizes and prices, just their sizes, or nothing.
pub type Keep = prices | sizes | nothing

// The menu may have up to `add` more bundles than today's.
pub data Scope { add: Count, keep: Keep }

pub type Count = Int where 0 <= it <= max_gigabytes

// The menus that the search chooses among.
pub spec fn is_allowed(market: Market, scope: Scope, menu: [Bundle]) -> Bool {
  is_legal(menu, market.top_up)
    and menu.size <= market.bundles.size + scope.add
    and (every bundle in menu {
      market.may_add(bundle.gb) or has_size(market.bundles, bundle.gb)
    })
    and every today in market.bundles {
      match scope.keep {
        :prices => menu.has(today)
        :sizes => has_size(menu, today.gb)
        :nothing => true
      }
    }
}

pub spec fn has_size(menu: [Bundle], gb: Int) -> Bool {
  any bundle in menu { bundle.gb == gb }
}

// Every allowed menu with fewer bundles than this earns less than this margin.
pub spec fn smaller_menus_earn_less(market: Market, scope: Scope, size: Int, margin: Int) -> Bool {
  every other: List<Bundle> {
    if is_allowed(market, scope, other) and other.size < size {
      total_margin(market, other) < margin
    }
  }
}

// A size that the menu has to have, or may have.
data Slot { range: PriceRange, is_required: Bool }

// Today's menu is only given up for a better one, and a menu only grows if that earns more.
pub fn best_menu(market: Market, scope: Scope) -> Proposal {
  proved require is_legal(market.bundles, market.top_up)
  claim is_allowed(market, scope, result.menu)
  claim result.margin == total_margin(market, result.menu)
  claim every other: List<Bundle> {
    if is_allowed(market, scope, other) { total_margin(market, other) <= result.margin }
  }

  // The analyst is never told to make a change that loses money.
  claim result.margin >= total_margin(market, market.bundles)

  // Nor one that gains nothing, or has more bundles than it needs.
  claim result.menu == market.bundles
    or (result.margin > total_margin(market, market.bundles)
      and smaller_menus_earn_less(market, scope, result.menu.size, result.margin))

  slots = list_slots(market, scope.keep)
  prove every other: List<Bundle> {
    if is_allowed(market, scope, other) {
      extends(other, [], slots, other.size - required_count(slots))
    }
  } by {
    allowed_menu_completes(market, scope, slots, other)
  }

  var best = pricing.propose(market, market.bundles), chosen = List<PriceRange>()
  for count in 0..min(free_choices(market, scope, slots), slots.size) + 1 {
    invariant is_allowed(market, scope, best.menu)
      and best.margin == total_margin(market, best.menu)
    invariant every other: List<Bundle> {
      if is_allowed(market, scope, other) and other.size - required_count(slots) < count {
        total_margin(market, other) <= best.margin
      }
    }

    // Smaller menus are tried first, and only a strict gain replaces the best.
    invariant best.menu == market.bundles
      or (best.margin > total_margin(market, market.bundles)
        and smaller_menus_earn_less(market, scope, best.menu.size, best.margin))

    try_sizes(edit best, market, edit chosen, slots, count)
    proof completed_menu_is_allowed(market, scope, slots, best.menu, count)
  }

  // The loop left out the menus with more optional bundles than groups.
  prove every other: List<Bundle> {
    if is_allowed(market, scope, other) { total_margin(market, other) <= best.margin }
  } by {
    longer_menu_earns_no_more(market, scope, slots, other, best.margin)
  }

  best
}

// How many sizes the search chooses at most, beyond those that are required. Each group buys one
// bundle, so any more than one for each group would go unsold.
fn free_choices(market: Market, scope: Scope, slots: [Slot]) -> Int {
  allowed = market.bundles.size + scope.add - slots.count(slot => slot.is_required)
  min(allowed, market.groups.size)
}

// Whether `best_menu` would price more sets of sizes than this.
pub fn has_more_sets_than(market: Market, scope: Scope, limit: u32) -> Bool {
  slots = list_slots(market, scope.keep)
  optional = slots.count(slot => not slot.is_required)
  var total = 0, of_this_count = 1
  for count in 0..=min(free_choices(market, scope, slots), optional) {
    total += of_this_count
    if total > limit { return true }
    of_this_count = of_this_count * (optional - count) / (count + 1)
  }

  false
}

fn list_slots(market: Market, keep: Keep) -> List<Slot> {
  claim lists_slots(market, keep, result, max_gigabytes + 1)

  var slots = List<Slot>()
  for gb in 1..max_gigabytes + 1 {
    if slot_for(market, keep, gb) is some(slot) { slots.push(slot) }
  }

  slots
}

fn slot_for(market: Market, keep: Keep, gb: Gigabytes) -> Slot? {
  claim if result is some(slot) { slot.range.gb == gb }

  any_price = PriceRange { gb, low: 0.01, high: money.max_price }
  optional = Slot { range: any_price, is_required: false }
  today = market.bundles.first_where(bundle => bundle.gb == gb) else {
    return if market.may_add(gb) { optional } else { none }
  }

  match keep {
    :prices => Slot {
      range: PriceRange { gb, low: today.price, high: today.price },
      is_required: true,
    }
    :sizes => Slot { range: any_price, is_required: true }
    :nothing => optional
  }
}

// Prices each menu that has the chosen sizes, the required slots, and `count` of the other slots.
fn try_sizes(
  edit best: Proposal,
  market: Market,
  edit chosen: List<PriceRange>,
  slots: [Slot],
  count: Int,
) {
  proved require count >= 0 and is_in_order(chosen, slots)

  // No time is spent on more optional bundles than there are groups to buy them.
  proved require count <= market.groups.size

  claim chosen == old chosen and (best == old best or best.margin > old best.margin)
  claim best == old best
    or (pricing.is_sound(market, best) and extends(best.menu, chosen, slots, count))
  claim every menu: List<Bundle> {
    if is_legal(menu, market.top_up) and extends(menu, chosen, slots, count) {
      total_margin(market, menu) <= best.margin
    }
  }

  if count > slots.size { return }
  slot = slots.first() else return pricing.improve(edit best, market, chosen)
  if slot.is_required or count > 0 {
    chosen.push(slot.range)
    try_sizes(edit best, market, edit chosen, slots[1..], count - Int(not slot.is_required))
    _ = chosen.pop()
  }

  if not slot.is_required { try_sizes(edit best, market, edit chosen, slots[1..], count) }
}
