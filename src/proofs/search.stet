// Why the search only tries allowed sets of sizes, and needn't try any more than it does.
part of search

spec fn holds(range: PriceRange, bundle: Bundle) -> Bool {
  bundle.gb == range.gb and range.low <= bundle.price <= range.high
}

spec fn required_count(slots: [Slot]) -> Int { slots.count(slot => slot.is_required) }

spec fn has_rising_slots(slots: [Slot]) -> Bool {
  every i in 0..slots.size {
    every j in i + 1..slots.size { slots[i].range.gb < slots[j].range.gb }
  }
}

spec fn is_in_order(chosen: [PriceRange], slots: [Slot]) -> Bool {
  pricing.has_rising_sizes(chosen) and has_rising_slots(slots) and every range in chosen {
    every slot in slots { range.gb < slot.range.gb }
  }
}

// These are the slots of all the sizes below `end`.
spec fn lists_slots(market: Market, keep: Keep, slots: [Slot], end: Int) -> Bool {
  has_rising_slots(slots)
    and (every slot in slots {
      slot.range.gb < end and slot_for(market, keep, slot.range.gb) == slot
    })
    and every gb: Gigabytes {
      if gb < end and slot_for(market, keep, gb) is some(slot) { slots.has(slot) }
    }
}

// The bundles from position `from` on fill the required slots and `count` of the others, in order.
spec fn completes(menu: [Bundle], from: Int, slots: [Slot], count: Int) -> Bool {
  decreases slots.size
  claim if result {
    0 <= count <= slots.size and menu.size - from == count + required_count(slots)
  }

  slot = slots.first() else return from == menu.size and count == 0
  fills = 0 <= from < menu.size
    and holds(slot.range, menu[from])
    and completes(menu, from + 1, slots[1..], count - Int(not slot.is_required))
  fills or (not slot.is_required and completes(menu, from, slots[1..], count))
}

spec fn extends(menu: [Bundle], chosen: [PriceRange], slots: [Slot], count: Int) -> Bool {
  chosen.size <= menu.size
    and (every at in 0..chosen.size { holds(chosen[at], menu[at]) })
    and completes(menu, chosen.size, slots, count)
}

// From position `from` on, each bundle has a slot, and each required slot has a bundle.
spec fn pairs_up(menu: [Bundle], from: Int, slots: [Slot]) -> Bool {
  0 <= from <= menu.size
    and (every at in from..menu.size {
      any slot in slots { holds(slot.range, menu[at]) }
    })
    and every slot in slots {
      if slot.is_required {
        any at in from..menu.size { holds(slot.range, menu[at]) }
      }
    }
}

proof fn paired_menu_completes(menu: [Bundle], from: Int, slots: [Slot]) {
  require pairs_up(menu, from, slots), has_rising_slots(slots)
  require every i in 0..menu.size {
    every j in i + 1..menu.size { menu[i].gb < menu[j].gb }
  }

  claim completes(menu, from, slots, menu.size - from - required_count(slots))
  decreases slots.size

  if slots.first() is some(slot) {
    next = if from < menu.size and holds(slot.range, menu[from]) { from + 1 } else { from }
    paired_menu_completes(menu, next, slots[1..])
  }
}

proof fn completed_menu_pairs_up(menu: [Bundle], from: Int, slots: [Slot], count: Int) {
  require from >= 0, completes(menu, from, slots, count)
  claim pairs_up(menu, from, slots)
  decreases slots.size

  if slots.first() is some(slot) {
    if not slot.is_required and completes(menu, from, slots[1..], count) {
      completed_menu_pairs_up(menu, from, slots[1..], count)
    } else {
      completed_menu_pairs_up(menu, from + 1, slots[1..], count - Int(not slot.is_required))
    }
  }
}

proof fn allowed_menu_completes(market: Market, scope: Scope, slots: [Slot], menu: [Bundle]) {
  require is_legal(market.bundles, market.top_up)
  require lists_slots(market, scope.keep, slots, max_gigabytes + 1)
  claim if is_allowed(market, scope, menu) {
    completes(menu, 0, slots, menu.size - required_count(slots))
  }

  if is_allowed(market, scope, menu) { paired_menu_completes(menu, 0, slots) }
}

proof fn completed_menu_is_allowed(
  market: Market,
  scope: Scope,
  slots: [Slot],
  menu: [Bundle],
  count: Int,
) {
  require is_legal(market.bundles, market.top_up), is_legal(menu, market.top_up)
  require lists_slots(market, scope.keep, slots, max_gigabytes + 1)
  require count + required_count(slots) <= market.bundles.size + scope.add
  claim if completes(menu, 0, slots, count) { is_allowed(market, scope, menu) }

  if completes(menu, 0, slots, count) { completed_menu_pairs_up(menu, 0, slots, count) }
}

// A menu with more optional bundles than groups earns the same with one of them left out.
proof fn longer_menu_earns_no_more(
  market: Market,
  scope: Scope,
  slots: [Slot],
  menu: List<Bundle>,
  margin: Int,
) {
  require is_legal(market.bundles, market.top_up), is_allowed(market, scope, menu)
  require lists_slots(market, scope.keep, slots, max_gigabytes + 1), menu.size <= 1 << 48
  require every other: List<Bundle> {
    if is_allowed(market, scope, other)
        and other.size <= required_count(slots) + market.groups.size {
      total_margin(market, other) <= margin
    }
  }

  claim total_margin(market, menu) <= margin
  decreases menu.size

  if menu.size > required_count(slots) + market.groups.size {
    some_bundle_is_spare(market, slots, menu)
    if menu.find_where(bundle => is_spare(market, slots, menu, bundle)) is some(at) {
      unsold_bundle_earns_nothing(market, menu, at)
      longer_menu_earns_no_more(market, scope, slots, menu.without(at), margin)
    }
  }
}

// The bundle isn't required, and nobody buys it.
spec fn is_spare(market: Market, slots: [Slot], menu: [Bundle], bundle: Bundle) -> Bool {
  (every slot in slots { not slot.is_required or slot.range.gb != bundle.gb })
    and every group in market.groups { not demand.buys(market, menu, group, bundle) }
}

spec fn size_bought(market: Market, menu: [Bundle], group: Group) -> Int {
  menu.first_where(bundle => demand.buys(market, menu, group, bundle))?.gb else 0
}

proof fn some_bundle_is_spare(market: Market, slots: [Slot], menu: [Bundle]) {
  require is_legal(menu, market.top_up), menu.size > required_count(slots) + market.groups.size
  claim any bundle in menu { is_spare(market, slots, menu, bundle) }

  required = slots.filter(slot => slot.is_required).map(slot => Int(slot.range.gb))
  bought = market.groups.map(group => size_bought(market, menu, group))
  if every bundle in menu { not is_spare(market, slots, menu, bundle) } {
    pigeonhole(menu, bundle => Int(bundle.gb), required + bought)
  }
}

proof fn unsold_bundle_earns_nothing(market: Market, menu: [Bundle], at: Int) {
  require is_legal(menu, market.top_up), 0 <= at < menu.size <= 1 << 48
  require every group in market.groups { not demand.buys(market, menu, group, menu[at]) }
  claim total_margin(market, menu.without(at)) == total_margin(market, menu)

  prove every group in market.groups {
    demand.margin_from(market, menu.without(at), group) == demand.margin_from(market, menu, group)
  } by {
    if demand.choose(market, menu, group).choice is :ours(chosen) {
      prove menu.without(at).has(menu[chosen])
    }
  }
}

// If no smaller menu earns as much, somebody buys each bundle of a new size.
pub proof fn new_bundle_sells(market: Market, scope: Scope, menu: List<Bundle>, at: Int) {
  require is_allowed(market, scope, menu), 0 <= at < menu.size <= 1 << 48
  require smaller_menus_earn_less(market, scope, menu.size, total_margin(market, menu))
  claim has_size(market.bundles, menu[at].gb)
    or any group in market.groups { demand.buys(market, menu, group, menu[at]) }

  if not has_size(market.bundles, menu[at].gb)
      and every group in market.groups { not demand.buys(market, menu, group, menu[at]) } {
    unsold_bundle_earns_nothing(market, menu, at)
  }
}
