// The report's line about what a group would do without the bundles that nobody buys.
import ./audited { report_on }
import ./market { Market }
import ./money { Money }
import ./samples { flat_group, menu_of, tiered_group, zip }

fn browsers_market(today: [(Int, Money)]) -> Market {
  Market {
    top_up: 1,
    cost_per_gb: 0,
    bundles: menu_of(today),
    groups: [tiered_group("Browsers", 100, [(1, 4), (5, 1.50)])],
  }
}

test "withdrawing an unsold bundle needn't free the price" {
  market = browsers_market([(1, 2), (5, 8)])
  expect report_on(market, add: 0, keep: :sizes).reasons() == """
    1 GB at 4.00: nobody buys it.
    5 GB at 10.00: at 11.00, the margin would fall by 600.00.
      Browsers (100) would trade down to our 1 GB.
        Without the bundles that nobody buys, at 11.00 they would buy nothing.
    """
}

test "a rival can lie behind an unsold bundle" {
  market = Market {
    top_up: 0.50,
    cost_per_gb: 0.20,
    bundles: menu_of([(1, 2), (5, 7)]),
    rivals: [zip(5, 9)],
    groups: [tiered_group("Browsers", 1500, [(1, 4), (5, 1.50)])],
  }

  expect report_on(market, add: 0, keep: :sizes).reasons() == """
    1 GB at 3.00: nobody buys it.
    5 GB at 9.00: at 9.50, the margin would fall by 7,800.00.
      Browsers (1,500) would trade down to our 1 GB.
        Without the bundles that nobody buys, at 9.50 they would switch to Zip's 5 GB.
    """
}

test "an unsold bundle that's kept can be what holds a price down" {
  market = Market { ..browsers_market([(1, 2), (10, 20)]), sizes: [5] }
  expect report_on(market, add: 1, keep: :prices).reasons() == """
    1 GB kept at 2.00: nobody buys it.
    5 GB at 8.00: at 9.00, the margin would fall by 600.00.
      Browsers (100) would trade down to our 1 GB.
        Without the bundles that nobody buys, at 11.00 they would buy nothing.
    10 GB kept at 20.00: nobody buys it.
    """
}

test "all of the unsold bundles are taken away, and those that sell stay" {
  market = Market {
    top_up: 1,
    cost_per_gb: 0.50,
    bundles: menu_of([(1, 3), (2, 4), (3, 5), (6, 9)]),
    groups: [
      flat_group("Texters", 300, per_gb: 4, up_to_gb: 1),
      tiered_group("Streamers", 100, [(1, 5), (6, 2)]),
    ],
  }

  expect report_on(market, add: 0, keep: :sizes).reasons() == """
    1 GB at 4.00: at 5.00, the margin would fall by 1,050.00.
      Texters (300) would buy nothing.
    2 GB at 6.00: nobody buys it.
    3 GB at 8.00: nobody buys it.
    6 GB at 14.00: at 15.00, the margin would fall by 450.00.
      Streamers (100) would trade down to our 3 GB.
        Without the bundles that nobody buys, at 15.00 they would trade down to our 1 GB.
    """
}

test "the price without the unsold bundles may pass a larger bundle's" {
  market = Market {
    top_up: 1,
    cost_per_gb: 0.50,
    bundles: menu_of([(1, 5), (10, 7)]),
    sizes: [3],
    groups: [flat_group("Commuters", 100, per_gb: 3, up_to_gb: 3)],
  }

  expect report_on(market, add: 1, keep: :prices).reasons() == """
    1 GB kept at 5.00: nobody buys it.
    3 GB at 6.00: at 7.00, the margin would fall by 250.00.
      Commuters (100) would trade up to our 10 GB.
        Without the bundles that nobody buys, at 10.00 they would buy nothing.
    10 GB kept at 7.00: nobody buys it.
    """
}

test "only the group that would go to an unsold bundle gets a line about it" {
  var market = browsers_market([(1, 2), (5, 8)])
  market.groups.push(flat_group("Students", 50, per_gb: 2, up_to_gb: 5))
  expect report_on(market, add: 0, keep: :sizes).reasons() == """
    1 GB at 4.00: nobody buys it.
    5 GB at 10.00: at 11.00, the margin would fall by 1,100.00.
      Browsers (100) would trade down to our 1 GB.
        Without the bundles that nobody buys, at 11.00 they would buy nothing.
      Students (50) would buy nothing.
    """
}

test "an unsold bundle that tempts nobody adds no line" {
  market = browsers_market([(1, 6), (5, 8)])
  expect report_on(market, add: 0, keep: :sizes).reasons() == """
    1 GB at 6.00: nobody buys it.
    5 GB at 10.00: at 11.00, the margin would fall by 1,000.00.
      Browsers (100) would buy nothing.
    """
}

test "each group that's tempted by an unsold bundle gets its own line" {
  market = Market {
    top_up: 1,
    cost_per_gb: 0.75,
    bundles: menu_of([(6, 8), (8, 9)]),
    sizes: [3],
    rivals: [zip(3, 8)],
    groups: [
      flat_group("Commuters", 100, per_gb: 4, up_to_gb: 3),
      flat_group("Streamers", 20, per_gb: 2, up_to_gb: 8),
    ],
  }

  expect report_on(market, add: 1, keep: :prices).reasons() == """
    3 GB at 7.00: at 8.00, the margin would fall by 125.00.
      Commuters (100) would trade up to our 6 GB.
        Without the bundles that nobody buys, at 9.00 they would switch to Zip's 3 GB.
    6 GB kept at 8.00: nobody buys it.
    8 GB kept at 9.00: at 13.00, the margin would rise by 10.00.
      Streamers (20) would trade down to our 6 GB.
        Without the bundles that nobody buys, at 17.00 they would buy nothing.
    """
}

test "a group can fall back on a larger bundle, which wins a tie" {
  market = Market {
    top_up: 1,
    cost_per_gb: 0,
    bundles: menu_of([(2, 3), (3, 4), (4, 5), (10, 8)]),
    groups: [
      flat_group("Commuters", 100, per_gb: 3, up_to_gb: 3),
      flat_group("Heavy", 10, per_gb: 3, up_to_gb: 10),
    ],
  }

  expect report_on(market, add: 0, keep: :prices).reasons() == """
    2 GB kept at 3.00: nobody buys it.
    3 GB kept at 4.00: at 5.00, it would cost as much as 4 GB, which isn't allowed.
      Commuters (100) would trade up to our 4 GB.
        Without the bundles that nobody buys, at 8.00 they would trade up to our 10 GB.
    4 GB kept at 5.00: nobody buys it.
    10 GB kept at 8.00: at 24.00, the margin would fall by 30.00.
      Heavy (10) would trade down to our 4 GB.
        Without the bundles that nobody buys, at 26.00 they would trade down to our 3 GB.
    """
}
