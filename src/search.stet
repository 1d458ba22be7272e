// Finds the menu with the greatest margin, by pricing every set of sizes that the analyst allows.
import ./market { Bundle, Gigabytes, Market, max_gigabytes }
import ./money
import ./pricing { PriceRange, Proposal }

// What stays as it is in today's bundles: their sizes and prices, just their sizes, or nothing.
pub type Keep = prices | sizes | nothing

// The menu may have up to `add` more bundles than today's.
pub data Scope { add: Count, keep: Keep }

pub type Count = Int where 0 <= it <= max_gigabytes

// A size that the menu has to have, or may have.
data Slot { range: PriceRange, is_required: Bool }

// Today's menu is only given up for a better one, and a menu only grows if that earns more.
pub fn best_menu(market: Market, scope: Scope) -> Proposal {
  slots = list_slots(market, scope.keep)
  var best = pricing.propose(market, market.bundles), chosen = List<PriceRange>()
  for count in 0..=min(free_choices(market, scope), slots.size) {
    try_sizes(edit best, market, edit chosen, slots, count)
  }

  best
}

// How many sizes the search may choose, beyond those that are required.
fn free_choices(market: Market, scope: Scope) -> Int {
  if scope.keep is :nothing { market.bundles.size + scope.add } else { scope.add }
}

fn list_slots(market: Market, keep: Keep) -> List<Slot> {
  var slots = List<Slot>()
  for gb in 1..=max_gigabytes {
    if slot_for(market, keep, gb) is some(slot) { slots.push(slot) }
  }

  slots
}

fn slot_for(market: Market, keep: Keep, gb: Gigabytes) -> Slot? {
  any_price = PriceRange { gb, low: 0.01, high: money.max_price }
  optional = Slot { range: any_price, is_required: false }
  today = market.bundles.first_where(bundle => bundle.gb == gb) else {
    return if market.may_add(gb) { optional } else { none }
  }

  match keep {
    :prices => Slot {
      range: PriceRange { gb, low: today.price, high: today.price },
      is_required: true,
    }
    :sizes => Slot { range: any_price, is_required: true }
    :nothing => optional
  }
}

// Prices each menu that has the chosen sizes, the required slots, and `count` of the other slots.
fn try_sizes(
  edit best: Proposal,
  market: Market,
  edit chosen: List<PriceRange>,
  slots: [Slot],
  count: Int,
) {
  if count > slots.size { return }
  slot = slots.first() else return pricing.improve(edit best, market, chosen)
  if slot.is_required or count > 0 {
    chosen.push(slot.range)
    try_sizes(edit best, market, edit chosen, slots[1..], count - Int(not slot.is_required))
    _ = chosen.pop()
  }

  if not slot.is_required { try_sizes(edit best, market, edit chosen, slots[1..], count) }
}
