// Limits on the differences between a menu's prices. They decide which of two bundles a group
// prefers, however high or low both prices are.
import ./market { Bundle }
import ./menu { is_legal }
import ./money { Money, TopUp }

// The bundle at position `to` costs at most this much more than the one at `from`. A negative
// amount means that it costs less.
pub data Gap { from: Size, to: Size, most: Money }

pub spec fn has_gap(menu: [Bundle], gap: Gap) -> Bool {
  gap.from < menu.size
    and gap.to < menu.size
    and menu[gap.to].price.units - menu[gap.from].price.units <= gap.most.units
}

pub spec fn has_gaps(menu: [Bundle], gaps: [Gap]) -> Bool {
  every gap in gaps { has_gap(menu, gap) }
}

// The gap of just those menus that don't have this one.
pub fn Gap.opposite(self, top_up: TopUp) -> Gap {
  require @most % top_up == 0
  claim every menu: List<Bundle> {
    if is_legal(menu, top_up) and @from < menu.size and @to < menu.size {
      has_gap(menu, result) != has_gap(menu, self)
    }
  }

  Gap { from: @to, to: @from, most: -@most - top_up }
}

// Whether the gaps and the order of prices would make the bundle at `start` cost less than itself.
// This is Bellman-Ford, so it only ends if every contradiction among them involves that bundle.
pub fn are_contradictory(gaps: [Gap], bundles: Size, start: Size, top_up: TopUp) -> Bool {
  claim every menu: List<Bundle> {
    if result and menu.size == bundles and is_legal(menu, top_up) { not has_gaps(menu, gaps) }
  }

  // The most that each bundle can cost above the one at `start`.
  var most = List.filled(bundles, money.max_price)
  most[start] = 0
  while most[start] >= 0 {
    invariant bounds_prices(most, gaps, bundles, start, top_up)

    before = copy most
    for gap in gaps { most[gap.to] = min(most[gap.to], most[gap.from] + gap.most) }
    for at in reverse 1..bundles { most[at - 1] = min(most[at - 1], most[at] - top_up) }
    if most == before { return false }
  }

  true
}

spec fn bounds_prices(
  most: [Money],
  gaps: [Gap],
  bundles: Size,
  start: Size,
  top_up: TopUp,
) -> Bool {
  start < bundles == most.size and every menu: List<Bundle> {
    if menu.size == bundles and is_legal(menu, top_up) and has_gaps(menu, gaps) {
      every at in 0..bundles {
        menu[at].price.units - menu[start].price.units <= most[at].units
      }
    }
  }
}
