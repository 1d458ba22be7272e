// Why the lowest price at which some buyer walks away is the first at which anything changes, and
// why pricing the unsold bundles out of reach finds what a group would do without them.
part of temptation

// The most that a buyer would pay for the bundle, before it took its second choice.
spec fn most_paid(scenario: Scenario, menu: List<Bundle>, group: Group, at: Int) -> Int {
  if at < 0 or at >= menu.size { return 0 }
  second = choose(scenario, with_price(menu, at, money.max_price), group)
  scenario.value(group, menu[at].gb).units
    - second.surplus.units
    - Int(second.choice is :ours(held) and held > at)
}

// The first whole number of top-ups past that.
spec fn leaving_price(scenario: Scenario, menu: List<Bundle>, group: Group, at: Int) -> Int {
  most = max(most_paid(scenario, menu, group, at), 0)
  most - most % scenario.top_up.units + scenario.top_up.units
}

spec fn is_lowest_leaving_price(
  scenario: Scenario,
  menu: List<Bundle>,
  at: Int,
  price: Int,
) -> Bool {
  (any group in scenario.groups {
    is_buyer(scenario, menu, group, at) and price == leaving_price(scenario, menu, group, at)
  }) and none_leaves_below(scenario, menu, at, price)
}

spec fn none_leaves_below(scenario: Scenario, menu: List<Bundle>, at: Int, price: Int) -> Bool {
  every group in scenario.groups {
    if is_buyer(scenario, menu, group, at) { price <= leaving_price(scenario, menu, group, at) }
  }
}

spec fn is_lowest_in_any(study: Study, menu: List<Bundle>, at: Int, price: Int) -> Bool {
  (any scenario in study.scenarios { is_lowest_leaving_price(scenario, menu, at, price) })
    and every scenario in study.scenarios { none_leaves_below(scenario, menu, at, price) }
}

// Among whole numbers of top-ups, a group buys the bundle at just those below its leaving price.
proof fn buys_below_leaving_price(
  scenario: Scenario,
  menu: List<Bundle>,
  group: Group,
  at: Int,
  price: Price,
) {
  require has_rising_sizes(menu, bundle => bundle.gb), 0 <= at < menu.size <= max_list_size
  require price.units % scenario.top_up.units == 0
  claim is_buyer(scenario, with_price(menu, at, price), group, at)
    == (price.units < leaving_price(scenario, menu, group, at))
  claim leaving_price(scenario, menu, group, at) % scenario.top_up.units == 0
}

// A rise to this price changes no choice but those of the bundle's own buyers.
spec fn moves_only_buyers(scenario: Scenario, menu: List<Bundle>, at: Int, price: Price) -> Bool {
  every group in scenario.groups {
    is_buyer(scenario, menu, group, at)
      or choose(scenario, with_price(menu, at, price), group).choice
        == choose(scenario, menu, group).choice
  }
}

spec fn loses_a_buyer(scenario: Scenario, menu: List<Bundle>, at: Int, price: Price) -> Bool {
  any group in scenario.groups {
    is_buyer(scenario, menu, group, at)
      and not is_buyer(scenario, with_price(menu, at, price), group, at)
  }
}

proof fn first_to_leave(study: Study, menu: List<Bundle>, at: Int, limit: Price) {
  require is_legal(menu, study.market.top_up), 0 <= at < menu.size <= max_list_size
  require is_lowest_in_any(study, menu, at, limit.units)
  claim limit > menu[at].price and limit.units % study.market.top_up.units == 0
  claim any scenario in study.scenarios { loses_a_buyer(scenario, menu, at, limit) }
  claim every scenario in study.scenarios {
    changes_nothing_below(scenario, menu, at, limit)
      and moves_only_buyers(scenario, menu, at, limit)
  }

  prove every scenario in study.scenarios {
    if is_lowest_leaving_price(scenario, menu, at, limit.units) {
      limit > menu[at].price
        and limit.units % study.market.top_up.units == 0
        and loses_a_buyer(scenario, menu, at, limit)
    }
  }

  prove every scenario in study.scenarios {
    changes_nothing_below(scenario, menu, at, limit)
      and moves_only_buyers(scenario, menu, at, limit)
  } by {
    first_to_leave_in(scenario, menu, at, limit)
  }
}

proof fn first_to_leave_in(scenario: Scenario, menu: List<Bundle>, at: Int, limit: Price) {
  require is_legal(menu, scenario.top_up), 0 <= at < menu.size <= max_list_size
  require none_leaves_below(scenario, menu, at, limit.units)
  claim changes_nothing_below(scenario, menu, at, limit)
  claim if limit > menu[at].price and limit.units % scenario.top_up.units == 0 {
    moves_only_buyers(scenario, menu, at, limit)
  }

  claim if is_lowest_leaving_price(scenario, menu, at, limit.units) {
    limit > menu[at].price
      and limit.units % scenario.top_up.units == 0
      and loses_a_buyer(scenario, menu, at, limit)
  }

  // A rise moves only the bundle's own buyers, and each of them at its leaving price.
  prove every price: Price, group: Group {
    if price >= menu[at].price and price.units % scenario.top_up.units == 0 {
      (choose(scenario, with_price(menu, at, price), group).choice
          == choose(scenario, menu, group).choice)
        == (not is_buyer(scenario, menu, group, at)
          or price.units < leaving_price(scenario, menu, group, at))
    }
  } by {
    // This lemma is the reason, though the prover can also find it alone.
    buys_below_leaving_price(scenario, menu, group, at, price)
  }
}

// `offered` is `raised`, with each bundle that nobody buys from `menu` priced out of reach.
spec fn is_withdrawal(
  study: Study,
  menu: List<Bundle>,
  raised: List<Bundle>,
  offered: List<Bundle>,
) -> Bool {
  offered.size == raised.size <= max_list_size and every at in 0..raised.size {
    offered[at].gb == raised[at].gb
      and offered[at].price
        == if is_bought(study, menu, raised[at].gb) { raised[at].price } else { money.max_price }
  }
}

// Pricing a bundle out of reach is the same as taking it off the menu.
proof fn out_of_reach_is_absent(
  study: Study,
  scenario: Scenario,
  menu: List<Bundle>,
  raised: List<Bundle>,
  offered: List<Bundle>,
  group: Group,
) {
  require has_rising_sizes(raised, bundle => bundle.gb), is_withdrawal(study, menu, raised, offered)
  claim chooses_among_sold(
    study,
    scenario,
    menu,
    raised,
    group,
    choose(scenario, offered, group).choice,
  )
}

proof fn falls_back(
  study: Study,
  scenario: Scenario,
  menu: List<Bundle>,
  offered: List<Bundle>,
  at: Int,
  group: Group,
  fallback: Fallback,
) {
  require has_rising_sizes(menu, bundle => bundle.gb), is_withdrawal(study, menu, menu, offered)
  require 0 <= at < menu.size, is_bought(study, menu, menu[at].gb)
  require fallback.price.units == leaving_price(scenario, offered, group, at)
  require fallback.to == choose(scenario, with_price(offered, at, money.max_price), group).choice
  claim is_fallback_for(study, scenario, menu, at, group, fallback)

  prove every price: Price {
    if price.units % scenario.top_up.units == 0 {
      chooses_among_sold(
        study,
        scenario,
        menu,
        with_price(menu, at, price),
        group,
        if price < fallback.price { :ours(at) } else { fallback.to },
      )
    }
  } by {
    // The group stays below its leaving price, and from there on takes its second choice.
    buys_below_leaving_price(scenario, offered, group, at, price)
    out_of_reach_is_absent(
      study,
      scenario,
      menu,
      with_price(menu, at, price),
      with_price(offered, at, price),
      group,
    )
  }
}

// Taking offers away can't give a group a better second choice.
proof fn leaves_no_sooner(
  study: Study,
  scenario: Scenario,
  menu: List<Bundle>,
  offered: List<Bundle>,
  at: Int,
  group: Group,
) {
  require has_rising_sizes(menu, bundle => bundle.gb),
    is_withdrawal(study, menu, menu, offered),
    0 <= at < menu.size
  claim leaving_price(scenario, offered, group, at) >= leaving_price(scenario, menu, group, at)
}
