// The report's wording in the plainest markets, and its cleaning of names. The other report_*.tests
// files each cover one feature.
import ./audited { report_on }
import ./market { Group, Variation }
import ./money { Amount, Money }
import ./samples { flat_group, menu_of, one_bundle, zip }

fn market_of(groups: [Group], today: [(Int, Money)], cost_per_gb: Amount = 0) -> Market {
  Market { top_up: 1, cost_per_gb, bundles: menu_of(today), groups }
}

fn light(customers: Int) -> Group { flat_group("Light", customers, per_gb: 2, up_to_gb: 3) }
fn heavy(customers: Int) -> Group { flat_group("Heavy", customers, per_gb: 3, up_to_gb: 10) }

// Wherever a name is printed, a direction mark is left out of it, and any other control character
// is replaced.
fn expect_clean_names(market: Market, scope: Scope) {
  (typed, shown) = each(
    ("\u{200e}", ""),
    ("\u{200f}", ""),
    ("\u{61c}", ""),
    ("\u{202e}", "\u{fffd}"),
    ("\n", "\u{fffd}"),
  )

  reports = [typed, shown].map(mark => {
    study = Study(samples.renamed(market, name => "{mark}{name.replace(" ", " {mark}")}{mark}"))
    write(study, plan.make(study, scope))
  })

  expect reports[0] == reports[1]
}

test "a bundle that would only undercut the others isn't offered" {
  market = market_of([light(200), heavy(100)], [(10, 30)])
  text = report_on(market, add: 1, keep: :prices).text
  expect text.contains("  10 GB kept at 30.00: at 31.00, the margin would fall by 3,000.00.\n")
  expect text.ends_with("\nNo allowed menu earns more than today's.\n")
}

test "a bundle that's priced out says so, and its buyers are lost" {
  market = market_of([light(1), heavy(100)], [(3, 4), (10, 25)])
  text = report_on(market, add: 0, keep: :sizes).text
  expect text.contains("  Light          1  our 3 GB   nothing       0.00  lost\n")
  expect text.contains("  3 GB at 9.00: nobody buys it.\n")
}

test "a group that moves to a smaller bundle trades down" {
  market = market_of([light(1)], [(10, 6)], cost_per_gb: 0.50)
  text = report_on(market, add: 1, keep: :sizes).text
  expect text.contains("  Light          1  our 10 GB  our 3 GB      0.00  trades down\n")
}

test "a price can be held down by the next bundle's" {
  market = market_of([light(1)], [(3, 4), (10, 5)])
  text = report_on(market, add: 0, keep: :prices).text
  expect text.contains(
    "at 5.00, it would cost as much as 10 GB, which isn't allowed.\n"
      + "    Light (1) would trade up to our 10 GB.\n"
      + "      Without the bundles that nobody buys, at 7.00 they would buy nothing.\n"
  )
}

test "an unsold bundle that was only moved out of the way isn't blamed for a price" {
  market = market_of([light(100)], [(10, 5)], cost_per_gb: 0.50)
  text = report_on(market, add: 1, keep: :sizes).text
  expect text.contains("  10 GB at 7.00: nobody buys it.\n")
  expect text.contains(
    "  3 GB at 6.00: at 7.00, the margin would fall by 450.00.\n"
      + "    Light (100) would buy nothing.\n"
  )
}

test "driving away buyers who are served at a loss would raise the margin" {
  market = market_of([light(5)], [(3, 4)], cost_per_gb: 2)
  text = report_on(market, add: 0, keep: :prices).text
  expect text.contains("  3 GB      4.00  6.00          5  -10.00\n")
  expect text.contains("at 7.00, the margin would rise by 10.00.\n")
}

test "if nothing can be sold at a profit, the menu stays empty" {
  market = market_of([light(5)], [], cost_per_gb: 2)
  expect report_on(market, add: 2, keep: :sizes).text == """
    Today's menu
      Bundle   Price  Cost  Customers  Margin
      Rivals                        0
      Nothing                       5
      Total                         5    0.00

    Best menu
      Bundle   Price  Cost  Customers  Margin
      Rivals                        0
      Nothing                       5
      Total                         5    0.00

    Who buys what
      Group  Customers  Today    Best menu  Surplus
      Light          5  nothing  nothing       0.00

    No allowed menu earns more than today's.

    """
}

test "a name is cleaned in the same way throughout any report" (
  small: samples.SmallMarket,
  drawn: samples.SmallScenarios,
  scope: samples.SmallScope,
) {
  expect_clean_names(each(small.build(), drawn.add_to(small.build())), scope.build())
}

test "a name is cleaned in the lines about a scenario that would earn less than today" {
  market = one_bundle(7, [Variation { name: "Price war", chance: 5, rivals: [zip(5, 8)] }])
  expect_clean_names(market, Scope { add: 0, keep: :sizes })
}
