// Predicts what each group buys from a menu, and the margin that this earns.
import ./market { Bundle, Group }
import ./menu { max_list_size }
import ./money { Money, Total }
import ./scenario { Scenario }

// A position in the menu, a position among the rivals, or no purchase.
pub type Choice = ours(Size) | rival(Size) | nothing

// A choice, and how much better off it leaves one customer than buying nothing would.
pub data Decision { choice: Choice, surplus: Money }

pub spec fn surplus_from(
  scenario: Scenario,
  group: Group,
  gb: market.Gigabytes,
  price: Money,
) -> Int {
  scenario.value(group, gb).units - price.units
}

// Neither a rival's offer nor buying nothing leaves the group with more than this surplus.
pub spec fn beats_leaving(scenario: Scenario, group: Group, surplus: Int) -> Bool {
  surplus >= 0 and every rival in scenario.rivals {
    surplus_from(scenario, group, rival.gb, rival.price) <= surplus
  }
}

// The rule of choice: a group buys the bundle that leaves it best off. A tie goes to us, and then
// to the larger bundle.
pub spec fn buys(scenario: Scenario, menu: [Bundle], group: Group, bundle: Bundle) -> Bool {
  surplus = surplus_from(scenario, group, bundle.gb, bundle.price)
  beats_leaving(scenario, group, surplus) and every other in menu {
    surplus_from(scenario, group, other.gb, other.price) + Int(other.gb > bundle.gb) <= surplus
  }
}

// What we earn from one customer of a group, in hundredths.
pub spec fn margin_from(scenario: Scenario, menu: [Bundle], group: Group) -> Int {
  bundle = menu.first_where(each => buys(scenario, menu, group, each)) else return 0
  bundle.price.units - scenario.cost(bundle.gb).units
}

pub spec fn total_margin(scenario: Scenario, menu: [Bundle]) -> Int {
  scenario.groups.sum(group => group.customers * margin_from(scenario, menu, group))
}

// A tie among rivals goes to the one that's listed first, and buying nothing loses every tie.
spec fn breaks_ties_elsewhere(scenario: Scenario, group: Group, decision: Decision) -> Bool {
  every at, rival in scenario.rivals {
    if decision.choice is :nothing or (decision.choice is :rival(chosen) and at < chosen) {
      surplus_from(scenario, group, rival.gb, rival.price) < decision.surplus.units
    }
  }
}

// What a group would do if we sold nothing.
pub fn choose_elsewhere(scenario: Scenario, group: Group) -> Decision {
  claim beats_leaving(scenario, group, result.surplus.units)
  claim breaks_ties_elsewhere(scenario, group, result)
  claim match result.choice {
    :ours(_) => false
    :rival(at) => at < scenario.rivals.size
      and result.surplus.units
        == surplus_from(scenario, group, scenario.rivals[at].gb, scenario.rivals[at].price)
    :nothing => result.surplus == 0
  }

  var best = Decision { choice: :nothing, surplus: 0 }
  for at, rival in reverse scenario.rivals {
    surplus = scenario.value(group, rival.gb) - rival.price
    if surplus >= best.surplus { best = Decision { choice: :rival(at), surplus } }
  }

  best
}

pub fn choose(scenario: Scenario, menu: [Bundle], group: Group) -> Decision {
  // No other offer, nor buying nothing, would leave the group better off.
  claim beats_leaving(scenario, group, result.surplus.units)
  claim every bundle in menu {
    surplus_from(scenario, group, bundle.gb, bundle.price) <= result.surplus.units
  }

  // The choice is a real offer, and the surplus is what it gives.
  claim match result.choice {
    :ours(at) => at < menu.size
      and result.surplus.units == surplus_from(scenario, group, menu[at].gb, menu[at].price)
    :rival(at) => at < scenario.rivals.size
      and result.surplus.units
        == surplus_from(scenario, group, scenario.rivals[at].gb, scenario.rivals[at].price)
    :nothing => result.surplus == 0
  }

  // Ties go by the rule of choice.
  claim breaks_ties_elsewhere(scenario, group, result)
  claim if result.choice is :ours(at) {
    buys(scenario, menu, group, menu[at])
  } else {
    every bundle in menu {
      not beats_leaving(scenario, group, surplus_from(scenario, group, bundle.gb, bundle.price))
    }
  }

  var best = choose_elsewhere(scenario, group)
  for at, bundle in menu {
    surplus = scenario.value(group, bundle.gb) - bundle.price
    wins_tie = if best.choice is :ours(held) { bundle.gb > menu[held].gb } else { true }
    if surplus > best.surplus or (surplus == best.surplus and wins_tie) {
      best = Decision { choice: :ours(at), surplus }
    }
  }

  best
}

// The lowest whole number of top-ups at which a group would pass over the bundle at this position,
// if its best other choice were `other`.
pub fn walk_away_price(
  scenario: Scenario,
  menu: [Bundle],
  at: Size,
  group: Group,
  other: Decision,
) -> Money {
  loses_tie = other.choice is :ours(held) and held > at
  most = scenario.value(group, menu[at].gb) - other.surplus - Money.units(Int(loses_tie))
  money.round_down(max(most, 0), scenario.top_up) + scenario.top_up
}

pub data Forecast {
  decisions: List<Decision>,  // One for each group.
  buyers: List<Int>,          // How many customers buy each bundle.
  with_rivals: Int,
  with_nothing: Int,
  margin: Total,
}

spec fn customers_with_rivals(scenario: Scenario, menu: [Bundle], groups: [Group]) -> Int {
  groups.sum(group => if choose(scenario, menu, group).choice is :rival(_) {
    group.customers
  } else {
    0
  })
}

spec fn customers_choosing(
  scenario: Scenario,
  menu: [Bundle],
  groups: [Group],
  choice: Choice,
) -> Int {
  groups.sum(group => if choose(scenario, menu, group).choice == choice {
    group.customers
  } else {
    0
  })
}

pub spec fn is_forecast_for(scenario: Scenario, menu: [Bundle], forecast: Forecast) -> Bool {
  menu.size <= max_list_size
    and forecast.margin == total_margin(scenario, menu)
    and forecast.decisions.size == scenario.groups.size
    and every at, group in scenario.groups {
      forecast.decisions[at] == choose(scenario, menu, group)
    }
}

// A bundle's count of buyers is zero exactly if no group chooses it.
pub spec fn shows_unsold(scenario: Scenario, menu: [Bundle], buyers: [Int]) -> Bool {
  buyers.size == menu.size <= max_list_size and every at in 0..menu.size {
    (buyers[at] == 0)
      == every group in scenario.groups { choose(scenario, menu, group).choice != :ours(at) }
  }
}

pub fn forecast(scenario: Scenario, menu: [Bundle]) -> Forecast {
  claim is_forecast_for(scenario, menu, result)
  claim shows_unsold(scenario, menu, result.buyers)

  // Every customer is counted exactly once, and under the offer that their group chose.
  claim every at in 0..menu.size {
    result.buyers[at] == customers_choosing(scenario, menu, scenario.groups, :ours(at))
  }

  claim result.with_rivals == customers_with_rivals(scenario, menu, scenario.groups)
  claim result.with_nothing == customers_choosing(scenario, menu, scenario.groups, :nothing)
  claim result.buyers.sum() + result.with_rivals + result.with_nothing
    == scenario.groups.sum(group => group.customers)

  var decisions = List<Decision>(), buyers = List.filled(menu.size, 0)
  var with_rivals = 0, with_nothing = 0, margin: Total = 0
  for done, group in scenario.groups {
    invariant margin
      == scenario.groups[..done].sum(each => each.customers * margin_from(scenario, menu, each))

    decision = choose(scenario, menu, group)
    prove margin_from(scenario, menu, group)
      == if decision.choice is :ours(at) {
        menu[at].price.units - scenario.cost(menu[at].gb).units
      } else {
        0
      }

    decisions.push(decision)
    match decision.choice {
      :ours(at) => {
        buyers[at] += group.customers
        margin += money.times(menu[at].price - scenario.cost(menu[at].gb), group.customers)
      }
      :rival(_) => with_rivals += group.customers
      :nothing => with_nothing += group.customers
    }
  }

  Forecast { decisions, buyers, with_rivals, with_nothing, margin }
}
