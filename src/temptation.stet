// Finds what keeps a price from rising: the first buyers who would leave, and where they'd go.
import ./demand { Choice, Forecast, choose }
import ./market { Bundle, Group }
import ./menu { has_rising_sizes, is_legal, max_list_size }
import ./money { Expected, Money, Price }
import ./scenario { Scenario }
import ./study { Outcome, Study, expected_margin, is_bought, is_first_unprotected, is_outcome_for }

part specs/temptation, proofs/temptation

// Without the bundles that nobody buys, the lowest price at which a group would leave, and where
// it would go. A choice of ours is still a position in the whole menu.
pub data Fallback { price: Price, to: Choice }

pub data Departure {
  group: Size,
  to: Choice,
  fallback: Fallback? = none,  // Only if `to` is a bundle that nobody buys.
}

pub data Temptation {
  price: Price,  // The lowest price at which the bundle would lose a buyer, in any scenario.
  departures: List<List<Departure>>,  // For each scenario.
  margin_change: Expected,
  unprotected: Size?,  // The first scenario that would then earn less than today.
}

// Every other price stays as it is. Returns none if nobody buys the bundle.
pub fn find(study: Study, outcome: Outcome, at: Size) -> Temptation? {
  proved require is_outcome_for(study, outcome) and at < outcome.menu.size
  proved require is_legal(outcome.menu, study.market.top_up)
  claim is_temptation_for(study, outcome.menu, at, result)

  price = try lowest_breaking_price(study, outcome, at)
  proof first_to_leave(study, outcome.menu, at, price)
  raised = study.outcome(repriced(outcome.menu, at, price))
  Temptation {
    price,
    departures: List.filled_by(
      study.scenarios.size,
      i => list_departures(study, i, outcome, raised, at),
    ),
    margin_change: raised.expected_margin - outcome.expected_margin,
    unprotected: study.first_unprotected(raised),
  }
}

// The groups of one scenario that choose differently once the price has been raised.
fn list_departures(
  study: Study,
  position: Size,
  outcome: Outcome,
  raised: Outcome,
  at: Size,
) -> List<Departure> {
  proved require is_outcome_for(study, outcome) and is_outcome_for(study, raised)
  proved require is_legal(outcome.menu, study.market.top_up) and position < study.scenarios.size
  proved require at < outcome.menu.size == raised.menu.size
    and raised.menu == with_price(outcome.menu, at, raised.menu[at].price)
    and is_lowest_in_any(study, outcome.menu, at, raised.menu[at].price.units)
  claim are_departures_for(
    study,
    study.scenarios[position],
    outcome.menu,
    at,
    raised.menu[at].price,
    result,
  )

  scenario = study.scenarios[position]
  before = outcome.forecasts[position].decisions
  after = raised.forecasts[position].decisions
  proof first_to_leave(study, outcome.menu, at, raised.menu[at].price)
  var departures = List<Departure>()
  for group, decision in before {
    invariant every i: Size, to: Choice {
      has_departure(departures, i, to)
        == (i < group and to == after[i].choice and to != before[i].choice)
    }

    invariant names_only_buyers(scenario, outcome.menu, at, departures)

    to = after[group].choice
    if to == decision.choice { continue }
    fallback = if to is :ours(other) and not outcome.is_sold(other) {
      find_fallback(study, scenario, outcome, at, scenario.groups[group])
    } else {
      none
    }

    departure = Departure { group, to, fallback }
    prove has_right_fallback(study, scenario, outcome.menu, at, raised.menu[at].price, departure)

    departures.push(departure)
  }

  departures
}

fn lowest_breaking_price(study: Study, outcome: Outcome, at: Size) -> Money? {
  proved require is_outcome_for(study, outcome) and at < outcome.menu.size
  proved require is_legal(outcome.menu, study.market.top_up)
  claim if result is some(price) {
    is_lowest_in_any(study, outcome.menu, at, price.units)
  } else {
    not is_bought(study, outcome.menu, outcome.menu[at].gb)
  }

  var lowest: Money? = none
  for i, scenario in study.scenarios {
    price = breaking_price(scenario, outcome.menu, outcome.forecasts[i], at) else continue
    lowest = min(price, lowest else price)
  }

  lowest
}

fn breaking_price(scenario: Scenario, menu: [Bundle], forecast: Forecast, at: Size) -> Money? {
  proved require demand.is_forecast_for(scenario, menu, forecast) and at < menu.size
  claim if result is some(price) {
    is_lowest_leaving_price(scenario, menu, at, price.units)
  } else {
    every group in scenario.groups { not is_buyer(scenario, menu, group, at) }
  }

  out_of_reach = repriced(menu, at, money.max_price)
  var prices = List<Money>()
  for i, group in scenario.groups {
    invariant every price in prices {
      any buyer in scenario.groups {
        is_buyer(scenario, menu, buyer, at)
          and price.units == leaving_price(scenario, menu, buyer, at)
      }
    }

    invariant every j in 0..i {
      if is_buyer(scenario, menu, scenario.groups[j], at) {
        any price in prices {
          price.units == leaving_price(scenario, menu, scenario.groups[j], at)
        }
      }
    }

    if forecast.decisions[i].choice != :ours(at) { continue }
    second_best = choose(scenario, out_of_reach, group)
    prices.push(demand.walk_away_price(scenario, menu, at, group, second_best))
    prove prices[prices.size - 1].units == leaving_price(scenario, menu, group, at)
  }

  prices.min()
}

fn find_fallback(
  study: Study,
  scenario: Scenario,
  outcome: Outcome,
  at: Size,
  group: Group,
) -> Fallback {
  proved require is_outcome_for(study, outcome) and is_legal(outcome.menu, scenario.top_up)
  proved require at < outcome.menu.size and is_bought(study, outcome.menu, outcome.menu[at].gb)
  claim is_fallback_for(study, scenario, outcome.menu, at, group, result)
  claim result.price.units >= leaving_price(scenario, outcome.menu, group, at)

  offered = withdraw_unsold(outcome)
  second_best = choose(scenario, repriced(offered, at, money.max_price), group)
  price = demand.walk_away_price(scenario, offered, at, group, second_best)
  fallback = Fallback { price, to: second_best.choice }
  proof falls_back(study, scenario, outcome.menu, offered, at, group, fallback)
  proof leaves_no_sooner(study, scenario, outcome.menu, offered, at, group)
  fallback
}

// Prices each bundle that nobody buys out of reach, so that the others keep their positions.
fn withdraw_unsold(outcome: Outcome) -> List<Bundle> {
  List.filled_by(outcome.menu.size, at => Bundle {
    gb: outcome.menu[at].gb,
    price: if outcome.is_sold(at) { outcome.menu[at].price } else { money.max_price },
  })
}

fn repriced(menu: [Bundle], at: Size, price: Price) -> List<Bundle> {
  claim result == with_price(menu, at, price)

  var changed = copy menu
  changed[at].price = price
  changed
}
