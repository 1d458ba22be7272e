// Finds what keeps a price from rising: the first buyers who would leave, and where they'd go.
import ./demand { Choice, Forecast, choose }
import ./market { Bundle, Group }
import ./menu { has_rising_sizes, is_legal, max_list_size }
import ./money { Expected, Money, Price }
import ./scenario { Scenario }
import ./study { Outcome, Study, expected_margin, is_bought, is_first_unprotected, is_outcome_for }

part proofs/temptation

// Without the bundles that nobody buys, the lowest price at which a group would leave, and where
// it would go. A choice of ours is still a position in the whole menu.
pub data Fallback { price: Price, to: Choice }

pub data Departure {
  group: Size,
  to: Choice,
  fallback: Fallback? = none,  // Only if `to` is a bundle that nobody buys.
}

pub data Temptation {
  price: Price,  // The lowest price at which the bundle would lose a buyer, in any scenario.
  departures: List<List<Departure>>,  // For each scenario.
  margin_change: Expected,
  unprotected: Size?,  // The first scenario that would then earn less than today.
}

// A bundle has a temptation exactly if it sells. That's at the lowest whole number of top-ups above
// its price at which anyone would choose differently.
pub spec fn is_temptation_for(
  study: Study,
  menu: List<Bundle>,
  at: Int,
  found: Temptation?,
) -> Bool {
  if at < 0 or at >= menu.size or menu.size > max_list_size { return false }
  temptation = found else return not is_bought(study, menu, menu[at].gb)
  raised = with_price(menu, at, temptation.price)
  temptation.price > menu[at].price
    and temptation.price.units % study.market.top_up.units == 0
    and temptation.margin_change == expected_margin(study, raised) - expected_margin(study, menu)
    and is_first_unprotected(study, raised, temptation.unprotected)
    and temptation.departures.size == study.scenarios.size
    and (any departures in temptation.departures { departures.size > 0 })
    and every i, scenario in study.scenarios {
      changes_nothing_below(scenario, menu, at, temptation.price)
        and are_departures_for(
          study,
          scenario,
          menu,
          at,
          temptation.price,
          temptation.departures[i],
        )
    }
}

// These are the groups of one scenario that would leave at this price.
spec fn are_departures_for(
  study: Study,
  scenario: Scenario,
  menu: List<Bundle>,
  at: Int,
  price: Price,
  departures: [Departure],
) -> Bool {
  names_only_buyers(scenario, menu, at, departures)
    and is_truthful(scenario, menu, with_price(menu, at, price), departures)
    and every departure in departures {
      has_right_fallback(study, scenario, menu, at, price, departure)
    }
}

spec fn with_price(menu: List<Bundle>, at: Int, price: Price) -> List<Bundle> {
  if at < 0 or at >= menu.size { return menu }
  menu.with_item_at(at, Bundle { gb: menu[at].gb, price })
}

spec fn is_buyer(scenario: Scenario, menu: List<Bundle>, group: Group, at: Int) -> Bool {
  choose(scenario, menu, group).choice is :ours(chosen) and chosen == at
}

// No rise to a whole number of top-ups below this limit changes what any group chooses.
spec fn changes_nothing_below(
  scenario: Scenario,
  menu: List<Bundle>,
  at: Int,
  limit: Money,
) -> Bool {
  0 <= at < menu.size and every price: Price {
    if menu[at].price <= price < limit and price.units % scenario.top_up.units == 0 {
      every group in scenario.groups {
        choose(scenario, with_price(menu, at, price), group).choice
          == choose(scenario, menu, group).choice
      }
    }
  }
}

// No group is named twice, and each of them buys this bundle.
spec fn names_only_buyers(
  scenario: Scenario,
  menu: List<Bundle>,
  at: Int,
  departures: [Departure],
) -> Bool {
  (every i in 1..departures.size { departures[i - 1].group < departures[i].group })
    and every departure in departures {
      departure.group < scenario.groups.size
        and is_buyer(scenario, menu, scenario.groups[departure.group], at)
    }
}

// The departures are exactly the groups that choose differently from the raised menu, each with its
// new choice.
spec fn is_truthful(
  scenario: Scenario,
  menu: List<Bundle>,
  raised: List<Bundle>,
  departures: [Departure],
) -> Bool {
  every i: Size, to: Choice {
    has_departure(departures, i, to)
      == (i < scenario.groups.size and moves_to(scenario, menu, raised, scenario.groups[i], to))
  }
}

spec fn has_departure(departures: [Departure], group: Int, to: Choice) -> Bool {
  any departure in departures { departure.group == group and departure.to == to }
}

spec fn moves_to(
  scenario: Scenario,
  menu: List<Bundle>,
  raised: List<Bundle>,
  group: Group,
  to: Choice,
) -> Bool {
  to == choose(scenario, raised, group).choice and to != choose(scenario, menu, group).choice
}

// A group has a fallback exactly if it would go to a bundle that nobody buys. Taking such bundles
// away never makes it leave sooner.
spec fn has_right_fallback(
  study: Study,
  scenario: Scenario,
  menu: List<Bundle>,
  at: Int,
  raised_to: Price,
  departure: Departure,
) -> Bool {
  if departure.group >= scenario.groups.size { return false }
  goes_to_unsold =
    departure.to is :ours(to) and to < menu.size and not is_bought(study, menu, menu[to].gb)
  fallback = departure.fallback else return not goes_to_unsold
  goes_to_unsold
    and fallback.price >= raised_to
    and is_fallback_for(study, scenario, menu, at, scenario.groups[departure.group], fallback)
}

// Without the unsold bundles, the group leaves at the fallback's price, for the offer that it
// names, and stays at every lower whole number of top-ups.
spec fn is_fallback_for(
  study: Study,
  scenario: Scenario,
  menu: List<Bundle>,
  at: Int,
  group: Group,
  fallback: Fallback,
) -> Bool {
  0 <= at < menu.size <= max_list_size
    and fallback.price.units % scenario.top_up.units == 0
    and fallback.to != :ours(at)
    and chooses_among_sold(
      study,
      scenario,
      menu,
      with_price(menu, at, fallback.price),
      group,
      fallback.to,
    )
    and every price: Price {
      if price < fallback.price and price.units % scenario.top_up.units == 0 {
        chooses_among_sold(study, scenario, menu, with_price(menu, at, price), group, :ours(at))
      }
    }
}

// The group makes this choice once the bundles that nobody buys from `menu` are taken off `raised`.
spec fn chooses_among_sold(
  study: Study,
  scenario: Scenario,
  menu: List<Bundle>,
  raised: List<Bundle>,
  group: Group,
  to: Choice,
) -> Bool {
  offered = raised.filter(bundle => is_bought(study, menu, bundle.gb))
  if offered.size > max_list_size { return false }
  choice = choose(scenario, offered, group).choice
  if choice is :ours(chosen) {
    to is :ours(at) and at < raised.size and raised[at] == offered[chosen]
  } else {
    to == choice
  }
}

// Every other price stays as it is. Returns none if nobody buys the bundle.
pub fn find(study: Study, outcome: Outcome, at: Size) -> Temptation? {
  proved require is_outcome_for(study, outcome) and at < outcome.menu.size
  proved require is_legal(outcome.menu, study.market.top_up)
  claim is_temptation_for(study, outcome.menu, at, result)

  price = try lowest_breaking_price(study, outcome, at)
  proof first_to_leave(study, outcome.menu, at, price)
  raised = study.outcome(repriced(outcome.menu, at, price))
  Temptation {
    price,
    departures: List.filled_by(
      study.scenarios.size,
      i => list_departures(study, i, outcome, raised, at),
    ),
    margin_change: raised.expected_margin - outcome.expected_margin,
    unprotected: study.first_unprotected(raised),
  }
}

// The groups of one scenario that choose differently once the price has been raised.
fn list_departures(
  study: Study,
  position: Size,
  outcome: Outcome,
  raised: Outcome,
  at: Size,
) -> List<Departure> {
  proved require is_outcome_for(study, outcome) and is_outcome_for(study, raised)
  proved require is_legal(outcome.menu, study.market.top_up) and position < study.scenarios.size
  proved require at < outcome.menu.size == raised.menu.size
    and raised.menu == with_price(outcome.menu, at, raised.menu[at].price)
    and is_lowest_in_any(study, outcome.menu, at, raised.menu[at].price.units)
  claim are_departures_for(
    study,
    study.scenarios[position],
    outcome.menu,
    at,
    raised.menu[at].price,
    result,
  )

  scenario = study.scenarios[position]
  before = outcome.forecasts[position].decisions
  after = raised.forecasts[position].decisions
  proof first_to_leave(study, outcome.menu, at, raised.menu[at].price)
  var departures = List<Departure>()
  for group, decision in before {
    invariant every i: Size, to: Choice {
      has_departure(departures, i, to)
        == (i < group and to == after[i].choice and to != before[i].choice)
    }

    invariant names_only_buyers(scenario, outcome.menu, at, departures)

    to = after[group].choice
    if to == decision.choice { continue }
    prove is_buyer(scenario, outcome.menu, scenario.groups[group], at)
    fallback = if to is :ours(other) and not outcome.is_sold(other) {
      find_fallback(study, scenario, outcome, at, scenario.groups[group])
    } else {
      none
    }

    departure = Departure { group, to, fallback }
    prove has_right_fallback(study, scenario, outcome.menu, at, raised.menu[at].price, departure)

    departures.push(departure)
  }

  departures
}

fn lowest_breaking_price(study: Study, outcome: Outcome, at: Size) -> Money? {
  proved require is_outcome_for(study, outcome) and at < outcome.menu.size
  proved require is_legal(outcome.menu, study.market.top_up)
  claim if result is some(price) {
    is_lowest_in_any(study, outcome.menu, at, price.units)
  } else {
    not is_bought(study, outcome.menu, outcome.menu[at].gb)
  }

  var lowest: Money? = none
  for i, scenario in study.scenarios {
    price = breaking_price(scenario, outcome.menu, outcome.forecasts[i], at) else continue
    lowest = min(price, lowest else price)
  }

  lowest
}

fn breaking_price(scenario: Scenario, menu: [Bundle], forecast: Forecast, at: Size) -> Money? {
  proved require demand.is_forecast_for(scenario, menu, forecast) and at < menu.size
  claim if result is some(price) {
    is_lowest_leaving_price(scenario, menu, at, price.units)
  } else {
    every group in scenario.groups { not is_buyer(scenario, menu, group, at) }
  }

  out_of_reach = repriced(menu, at, money.max_price)
  var prices = List<Money>()
  for i, group in scenario.groups {
    invariant every price in prices {
      any buyer in scenario.groups {
        is_buyer(scenario, menu, buyer, at)
          and price.units == leaving_price(scenario, menu, buyer, at)
      }
    }

    invariant every j in 0..i {
      if is_buyer(scenario, menu, scenario.groups[j], at) {
        any price in prices {
          price.units == leaving_price(scenario, menu, scenario.groups[j], at)
        }
      }
    }

    if forecast.decisions[i].choice != :ours(at) { continue }
    second_best = choose(scenario, out_of_reach, group)
    prices.push(demand.walk_away_price(scenario, menu, at, group, second_best))
    prove prices[prices.size - 1].units == leaving_price(scenario, menu, group, at)
  }

  prices.min()
}

fn find_fallback(
  study: Study,
  scenario: Scenario,
  outcome: Outcome,
  at: Size,
  group: Group,
) -> Fallback {
  proved require is_outcome_for(study, outcome) and is_legal(outcome.menu, scenario.top_up)
  proved require at < outcome.menu.size and is_bought(study, outcome.menu, outcome.menu[at].gb)
  claim is_fallback_for(study, scenario, outcome.menu, at, group, result)
  claim result.price.units >= leaving_price(scenario, outcome.menu, group, at)

  offered = withdraw_unsold(outcome)
  second_best = choose(scenario, repriced(offered, at, money.max_price), group)
  price = demand.walk_away_price(scenario, offered, at, group, second_best)
  fallback = Fallback { price, to: second_best.choice }
  proof falls_back(study, scenario, outcome.menu, offered, at, group, fallback)
  proof leaves_no_sooner(study, scenario, outcome.menu, offered, at, group)
  fallback
}

// Prices each bundle that nobody buys out of reach, so that the others keep their positions.
fn withdraw_unsold(outcome: Outcome) -> List<Bundle> {
  List.filled_by(outcome.menu.size, at => Bundle {
    gb: outcome.menu[at].gb,
    price: if outcome.is_sold(at) { outcome.menu[at].price } else { money.max_price },
  })
}

pub fn repriced(menu: [Bundle], at: Size, price: Price) -> List<Bundle> {
  claim result == with_price(menu, at, price)

  var changed = copy menu
  changed[at].price = price
  changed
}
