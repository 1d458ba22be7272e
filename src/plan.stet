// Puts together all that the report says.
import ./limit
import ./market { Bundle, Market }
import ./menu { find_flaw, is_legal }
import ./pricing { Proposal }
import ./search { Scope, is_allowed, is_in_scope }
import ./study { Outcome, Study, expected_margin, is_bought, is_outcome_for }
import ./temptation { Temptation }
import ./unsold

pub data Plan {
  scope: Scope,
  today: Outcome,
  best: Outcome,
  temptations: List<Temptation?>,  // One for each bundle of the best menu.
  given_up: Outcome?,  // A menu that would earn more, if a scenario could earn less than today.
}

pub fn make(study: Study, scope: Scope) -> Plan {
  // The plan is for these options, and has each menu's true outcome.
  claim result.scope == scope
  claim result.today == study.outcome(study.market.bundles)
  claim result.best == study.outcome(result.best.menu)

  // The best menu is allowed, and no allowed menu earns more.
  claim is_allowed(study, scope, result.best.menu)
  claim every other: List<Bundle> {
    if is_allowed(study, scope, other) {
      expected_margin(study, other) <= result.best.expected_margin
    }
  }

  // So no price that the analyst has to get approved moves by more than the limit.
  claim every bundle in result.best.menu {
    every today in study.market.bundles {
      if bundle.gb == today.gb and scope.max_change is some(percent) {
        100 * (bundle.price.units - today.price.units).abs() <= percent * today.price.units
      }
    }
  }

  // And in no scenario does the report show the analyst earning less than today.
  claim every at in 0..study.scenarios.size {
    result.best.forecasts[at].margin >= result.today.forecasts[at].margin
  }

  // The analyst is never told to change the menu for no gain, to have more bundles than the gain
  // needs, or to launch one that nobody would buy.
  claim result.best.menu == study.market.bundles
    or result.best.expected_margin > result.today.expected_margin
  claim if result.best.expected_margin > result.today.expected_margin {
    search.smaller_menus_earn_less(
      study, scope, :enforced, result.best.menu.size, result.best.expected_margin,
    )
  }

  claim every at, bundle in result.best.menu {
    search.has_size(study.market.bundles, bundle.gb)
      or is_bought(study, result.best.menu, bundle.gb)
  } by {
    if result.best.menu != study.market.bundles {
      search.new_bundle_sells(study, scope, result.best.menu, at)
    }
  }

  // Each bundle of the best menu has its own temptation.
  claim result.temptations.size == result.best.menu.size
  claim every at, found in result.temptations {
    temptation.is_temptation_for(study, result.best.menu, at, found)
  }

  // Whatever protecting the scenarios costs, the analyst is shown all of it.
  claim is_given_up_for(study, scope, result.best.expected_margin, result.given_up)

  found = search.best_menu(study, scope)
  best = settle_and_check(study, scope, found)
  temptations = List.filled_by(best.menu.size, at => temptation.find(study, best, at))
  given_up = find_given_up(study, scope, found)
  Plan { scope, today: study.outcome(study.market.bundles), best, temptations, given_up }
}

// Settles the prices of the bundles that nobody buys. It isn't proved that this does no harm, so
// that's checked on every run.
fn settle_and_check(study: Study, scope: Scope, found: Proposal) -> Outcome {
  proved require is_allowed(study, scope, found.menu)
  claim is_outcome_for(study, result) and is_allowed(study, scope, result.menu)
  claim result.expected_margin == found.expected_margin and result.menu.size == found.menu.size
  claim if found.menu == study.market.bundles { result.menu == found.menu }

  settled = study.outcome(unsold.settle_prices(study, found.menu))
  if settled.expected_margin != found.expected_margin
      or study.first_unprotected(settled) is not none
      or not stays_in_scope(study.market, scope, found.menu, settled.menu) {
    panic("settling the unsold bundles' prices changes neither the margin nor what's allowed")
  }

  settled
}

// Whether a menu that was in scope still has the same sizes, at prices that are legal and that
// `--keep` and `--max-change` allow.
fn stays_in_scope(market: Market, scope: Scope, before: [Bundle], after: [Bundle]) -> Bool {
  claim if result and is_in_scope(market, scope, before) { is_in_scope(market, scope, after) }

  find_flaw(after, market.top_up) is none
    and after.map(bundle => bundle.gb) == before.map(bundle => bundle.gb)
    and (scope.keep is not :prices or market.bundles.all(today => after.has(today)))
    and limit.allows(after, market.bundles, scope.max_change)
}

fn find_given_up(study: Study, scope: Scope, best: Proposal) -> Outcome? {
  proved require is_allowed(study, scope, best.menu)
    and best.expected_margin == expected_margin(study, best.menu)
    and best.expected_margin >= expected_margin(study, study.market.bundles)
  proved require every other: List<Bundle> {
    if is_allowed(study, scope, other) { expected_margin(study, other) <= best.expected_margin }
  }

  claim is_given_up_for(study, scope, best.expected_margin, result)

  // With only the estimate, a menu that earns more than today's protects it.
  if not study.has_scenarios() { return none }
  found = search.best_from(study, scope, :waived, best)
  if found.expected_margin > best.expected_margin { study.outcome(found.menu) } else { none }
}

// There's an outcome exactly if some menu in scope has a greater expected margin than this, whether
// or not it protects the scenarios. It's then that of one with the greatest.
spec fn is_given_up_for(study: Study, scope: Scope, margin: Int, found: Outcome?) -> Bool {
  (if found is some(outcome) {
    is_in_scope(study.market, scope, outcome.menu)
      and is_outcome_for(study, outcome)
      and outcome.expected_margin > margin
  })
    and every other: List<Bundle> {
      if is_in_scope(study.market, scope, other) {
        expected_margin(study, other)
          <= if found is some(outcome) { outcome.expected_margin } else { margin }
      }
    }
}
