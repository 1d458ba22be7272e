// Why the search only tries allowed sets of sizes, and needn't try any more than it does.
part of search

spec fn holds(range: PriceRange, bundle: Bundle) -> Bool {
  bundle.gb == range.gb and range.low <= bundle.price <= range.high
}

spec fn required_count(slots: [Slot]) -> Int { slots.count(slot => slot.is_required) }

spec fn is_in_order(chosen: [PriceRange], slots: [Slot]) -> Bool {
  has_rising_sizes(chosen, range => range.gb)
    and has_rising_sizes(slots, slot => slot.range.gb)
    and every range in chosen {
      every slot in slots { range.gb < slot.range.gb }
    }
}

// These are the slots of all the sizes below `end`.
spec fn lists_slots(market: Market, scope: Scope, slots: [Slot], end: Int) -> Bool {
  has_rising_sizes(slots, slot => slot.range.gb)
    and (every slot in slots {
      slot.range.gb < end and slot_for(market, scope, slot.range.gb) == slot
    })
    and every gb: Gigabytes {
      if gb < end and slot_for(market, scope, gb) is some(slot) { slots.has(slot) }
    }
}

// The bundles from position `from` on fill the required slots and `count` of the others, in order.
spec fn completes(menu: [Bundle], from: Int, slots: [Slot], count: Int) -> Bool {
  decreases slots.size
  claim if result {
    0 <= count <= slots.size and menu.size - from == count + required_count(slots)
  }

  slot = slots.first() else return from == menu.size and count == 0
  fills = 0 <= from < menu.size
    and holds(slot.range, menu[from])
    and completes(menu, from + 1, slots[1..], count - Int(not slot.is_required))
  fills or (not slot.is_required and completes(menu, from, slots[1..], count))
}

spec fn extends(menu: [Bundle], chosen: [PriceRange], slots: [Slot], count: Int) -> Bool {
  chosen.size <= menu.size
    and (every at in 0..chosen.size { holds(chosen[at], menu[at]) })
    and completes(menu, chosen.size, slots, count)
}

// From position `from` on, each bundle has a slot, and each required slot has a bundle.
spec fn pairs_up(menu: [Bundle], from: Int, slots: [Slot]) -> Bool {
  0 <= from <= menu.size
    and (every at in from..menu.size {
      any slot in slots { holds(slot.range, menu[at]) }
    })
    and every slot in slots {
      if slot.is_required {
        any at in from..menu.size { holds(slot.range, menu[at]) }
      }
    }
}

proof fn paired_menu_completes(menu: [Bundle], from: Int, slots: [Slot]) {
  require pairs_up(menu, from, slots), has_rising_sizes(slots, slot => slot.range.gb)
  require has_rising_sizes(menu, bundle => bundle.gb)
  claim completes(menu, from, slots, menu.size - from - required_count(slots))
  decreases slots.size

  if slots.first() is some(slot) {
    next = if from < menu.size and holds(slot.range, menu[from]) { from + 1 } else { from }
    paired_menu_completes(menu, next, slots[1..])
  }
}

proof fn completed_menu_pairs_up(menu: [Bundle], from: Int, slots: [Slot], count: Int) {
  require from >= 0, completes(menu, from, slots, count)
  claim pairs_up(menu, from, slots)
  decreases slots.size

  if slots.first() is some(slot) {
    if not slot.is_required and completes(menu, from, slots[1..], count) {
      completed_menu_pairs_up(menu, from, slots[1..], count)
    } else {
      completed_menu_pairs_up(menu, from + 1, slots[1..], count - Int(not slot.is_required))
    }
  }
}

proof fn menu_in_scope_completes(market: Market, scope: Scope, slots: [Slot], menu: [Bundle]) {
  require is_legal(market.bundles, market.top_up)
  require lists_slots(market, scope, slots, max_gigabytes + 1)
  claim if is_in_scope(market, scope, menu) {
    completes(menu, 0, slots, menu.size - required_count(slots))
  }

  if is_in_scope(market, scope, menu) { paired_menu_completes(menu, 0, slots) }
}

proof fn completed_menu_is_in_scope(
  market: Market,
  scope: Scope,
  slots: [Slot],
  menu: [Bundle],
  count: Int,
) {
  require is_legal(market.bundles, market.top_up), is_legal(menu, market.top_up)
  require lists_slots(market, scope, slots, max_gigabytes + 1)
  require count + required_count(slots) <= market.bundles.size + scope.add
  claim if completes(menu, 0, slots, count) { is_in_scope(market, scope, menu) }

  if completes(menu, 0, slots, count) { completed_menu_pairs_up(menu, 0, slots, count) }
}

// A menu with more optional bundles than could sell earns the same with one of them left out.
proof fn longer_menu_earns_no_more(
  study: Study,
  scope: Scope,
  protection: Protection,
  slots: [Slot],
  menu: List<Bundle>,
  margin: Int,
) {
  require is_legal(study.market.bundles, study.market.top_up),
    is_candidate(study, scope, protection, menu)
  require lists_slots(study.market, scope, slots, max_gigabytes + 1), menu.size <= max_list_size
  require every other: List<Bundle> {
    if is_candidate(study, scope, protection, other)
        and other.size <= required_count(slots) + possible_purchases(study) {
      expected_margin(study, other) <= margin
    }
  }

  claim expected_margin(study, menu) <= margin
  decreases menu.size

  if menu.size > required_count(slots) + possible_purchases(study) {
    some_bundle_is_spare(study, slots, menu)
    if menu.find_where(bundle => is_spare(study, slots, menu, bundle)) is some(at) {
      unsold_bundle_earns_nothing(study, menu, at)
      longer_menu_earns_no_more(study, scope, protection, slots, menu.without(at), margin)
    }
  }
}

// The bundle isn't required, and nobody buys it.
spec fn is_spare(study: Study, slots: [Slot], menu: [Bundle], bundle: Bundle) -> Bool {
  (every slot in slots { not slot.is_required or slot.range.gb != bundle.gb })
    and not is_bought(study, menu, bundle.gb)
}

spec fn size_bought(scenario: Scenario, menu: [Bundle], group: Group) -> Int {
  menu.first_where(bundle => demand.buys(scenario, menu, group, bundle))?.gb else 0
}

// What each group buys in each of the first `count` scenarios.
spec fn sizes_bought(study: Study, menu: [Bundle], count: Int) -> [Int] {
  decreases count
  claim if 0 <= count <= study.scenarios.size {
    result.size == study.market.groups.size * count and every at in 0..count {
      every group in study.scenarios[at].groups {
        result.has(size_bought(study.scenarios[at], menu, group))
      }
    }
  }

  if count <= 0 or count > study.scenarios.size { return [] }
  scenario = study.scenarios[count - 1]
  sizes_bought(study, menu, count - 1)
    + scenario.groups.map(group => size_bought(scenario, menu, group))
}

proof fn some_bundle_is_spare(study: Study, slots: [Slot], menu: [Bundle]) {
  require is_legal(menu, study.market.top_up)
  require menu.size > required_count(slots) + possible_purchases(study)
  claim any bundle in menu { is_spare(study, slots, menu, bundle) }

  required = slots.filter(slot => slot.is_required).map(slot => Int(slot.range.gb))
  bought = sizes_bought(study, menu, study.scenarios.size)
  if every bundle in menu { not is_spare(study, slots, menu, bundle) } {
    pigeonhole(menu, bundle => Int(bundle.gb), required + bought)
  }
}

proof fn unsold_bundle_earns_nothing(study: Study, menu: [Bundle], at: Int) {
  require is_legal(menu, study.market.top_up), 0 <= at < menu.size <= max_list_size
  require not is_bought(study, menu, menu[at].gb)
  claim expected_margin(study, menu.without(at)) == expected_margin(study, menu)
  claim protects_all(study, menu.without(at)) == protects_all(study, menu)

  prove every scenario in study.scenarios {
    total_margin(scenario, menu.without(at)) == total_margin(scenario, menu)
  } by {
    unsold_bundle_earns_nothing_in(scenario, menu, at)
  }
}

proof fn unsold_bundle_earns_nothing_in(scenario: Scenario, menu: [Bundle], at: Int) {
  require is_legal(menu, scenario.top_up), 0 <= at < menu.size <= max_list_size
  require every group in scenario.groups { not demand.buys(scenario, menu, group, menu[at]) }
  claim total_margin(scenario, menu.without(at)) == total_margin(scenario, menu)

  prove every group in scenario.groups {
    demand.margin_from(scenario, menu.without(at), group)
      == demand.margin_from(scenario, menu, group)
  } by {
    if demand.choose(scenario, menu, group).choice is :ours(chosen) {
      prove menu.without(at).has(menu[chosen])
    }
  }
}

// If no smaller menu earns as much, somebody buys each bundle of a new size.
pub proof fn new_bundle_sells(study: Study, scope: Scope, menu: List<Bundle>, at: Int) {
  require is_allowed(study, scope, menu), 0 <= at < menu.size <= max_list_size
  require smaller_menus_earn_less(study, scope, :enforced, menu.size, expected_margin(study, menu))
  claim has_size(study.market.bundles, menu[at].gb) or is_bought(study, menu, menu[at].gb)

  if not has_size(study.market.bundles, menu[at].gb) and not is_bought(study, menu, menu[at].gb) {
    unsold_bundle_earns_nothing(study, menu, at)
  }
}
