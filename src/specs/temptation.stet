// What a temptation has to be. `find` claims this, and proofs/temptation.stet says why it holds.
part of temptation

// A bundle has a temptation exactly if it sells. That's at the lowest whole number of top-ups above
// its price at which anyone would choose differently.
pub spec fn is_temptation_for(
  study: Study,
  menu: List<Bundle>,
  at: Int,
  found: Temptation?,
) -> Bool {
  if at < 0 or at >= menu.size or menu.size > max_list_size { return false }
  temptation = found else return not is_bought(study, menu, menu[at].gb)
  raised = with_price(menu, at, temptation.price)
  temptation.price > menu[at].price
    and temptation.price.units % study.market.top_up.units == 0
    and temptation.margin_change == expected_margin(study, raised) - expected_margin(study, menu)
    and is_first_unprotected(study, raised, temptation.unprotected)
    and temptation.departures.size == study.scenarios.size
    and (any departures in temptation.departures { departures.size > 0 })
    and every i, scenario in study.scenarios {
      changes_nothing_below(scenario, menu, at, temptation.price)
        and are_departures_for(
          study,
          scenario,
          menu,
          at,
          temptation.price,
          temptation.departures[i],
        )
    }
}

// These are the groups of one scenario that would leave at this price.
spec fn are_departures_for(
  study: Study,
  scenario: Scenario,
  menu: List<Bundle>,
  at: Int,
  price: Price,
  departures: [Departure],
) -> Bool {
  names_only_buyers(scenario, menu, at, departures)
    and is_truthful(scenario, menu, with_price(menu, at, price), departures)
    and every departure in departures {
      has_right_fallback(study, scenario, menu, at, price, departure)
    }
}

spec fn with_price(menu: List<Bundle>, at: Int, price: Price) -> List<Bundle> {
  if at < 0 or at >= menu.size { return menu }
  menu.with_item_at(at, Bundle { gb: menu[at].gb, price })
}

spec fn is_buyer(scenario: Scenario, menu: List<Bundle>, group: Group, at: Int) -> Bool {
  choose(scenario, menu, group).choice is :ours(chosen) and chosen == at
}

// No rise to a whole number of top-ups below this limit changes what any group chooses.
spec fn changes_nothing_below(
  scenario: Scenario,
  menu: List<Bundle>,
  at: Int,
  limit: Money,
) -> Bool {
  0 <= at < menu.size and every price: Price {
    if menu[at].price <= price < limit and price.units % scenario.top_up.units == 0 {
      every group in scenario.groups {
        choose(scenario, with_price(menu, at, price), group).choice
          == choose(scenario, menu, group).choice
      }
    }
  }
}

// No group is named twice, and each of them buys this bundle.
spec fn names_only_buyers(
  scenario: Scenario,
  menu: List<Bundle>,
  at: Int,
  departures: [Departure],
) -> Bool {
  (every i in 1..departures.size { departures[i - 1].group < departures[i].group })
    and every departure in departures {
      departure.group < scenario.groups.size
        and is_buyer(scenario, menu, scenario.groups[departure.group], at)
    }
}

// The departures are exactly the groups that choose differently from the raised menu, each with its
// new choice.
spec fn is_truthful(
  scenario: Scenario,
  menu: List<Bundle>,
  raised: List<Bundle>,
  departures: [Departure],
) -> Bool {
  every i: Size, to: Choice {
    has_departure(departures, i, to)
      == (i < scenario.groups.size and moves_to(scenario, menu, raised, scenario.groups[i], to))
  }
}

spec fn has_departure(departures: [Departure], group: Int, to: Choice) -> Bool {
  any departure in departures { departure.group == group and departure.to == to }
}

spec fn moves_to(
  scenario: Scenario,
  menu: List<Bundle>,
  raised: List<Bundle>,
  group: Group,
  to: Choice,
) -> Bool {
  to == choose(scenario, raised, group).choice and to != choose(scenario, menu, group).choice
}

// A group has a fallback exactly if it would go to a bundle that nobody buys. Taking such bundles
// away never makes it leave sooner.
spec fn has_right_fallback(
  study: Study,
  scenario: Scenario,
  menu: List<Bundle>,
  at: Int,
  raised_to: Price,
  departure: Departure,
) -> Bool {
  if departure.group >= scenario.groups.size { return false }
  goes_to_unsold =
    departure.to is :ours(to) and to < menu.size and not is_bought(study, menu, menu[to].gb)
  fallback = departure.fallback else return not goes_to_unsold
  goes_to_unsold
    and fallback.price >= raised_to
    and is_fallback_for(study, scenario, menu, at, scenario.groups[departure.group], fallback)
}

// Without the unsold bundles, the group leaves at the fallback's price, for the offer that it
// names, and stays at every lower whole number of top-ups.
spec fn is_fallback_for(
  study: Study,
  scenario: Scenario,
  menu: List<Bundle>,
  at: Int,
  group: Group,
  fallback: Fallback,
) -> Bool {
  0 <= at < menu.size <= max_list_size
    and fallback.price.units % scenario.top_up.units == 0
    and fallback.to != :ours(at)
    and chooses_among_sold(
      study,
      scenario,
      menu,
      with_price(menu, at, fallback.price),
      group,
      fallback.to,
    )
    and every price: Price {
      if price < fallback.price and price.units % scenario.top_up.units == 0 {
        chooses_among_sold(study, scenario, menu, with_price(menu, at, price), group, :ours(at))
      }
    }
}

// The group makes this choice once the bundles that nobody buys from `menu` are taken off `raised`.
spec fn chooses_among_sold(
  study: Study,
  scenario: Scenario,
  menu: List<Bundle>,
  raised: List<Bundle>,
  group: Group,
  to: Choice,
) -> Bool {
  offered = raised.filter(bundle => is_bought(study, menu, bundle.gb))
  if offered.size > max_list_size { return false }
  choice = choose(scenario, offered, group).choice
  if choice is :ours(chosen) {
    to is :ours(at) and at < raised.size and raised[at] == offered[chosen]
  } else {
    to == choice
  }
}
