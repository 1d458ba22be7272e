import ./market { Group }
import ./samples { flat_group }
import ./search { Keep, Scope }

fn report_on(
  groups: [Group],
  today: [Bundle],
  add: Int,
  keep: Keep,
  cost: money.Amount = 0,
) -> Text {
  market = Market { top_up: 1, cost_per_gb: cost, bundles: today, groups }
  write(market, plan.make(market, Scope { add, keep }))
}

fn light(customers: Int) -> Group { flat_group("Light", customers, per_gb: 2, up_to_gb: 3) }
fn heavy(customers: Int) -> Group { flat_group("Heavy", customers, per_gb: 3, up_to_gb: 10) }

test "a bundle that would only undercut the others isn't offered" {
  text = report_on([light(200), heavy(100)], [Bundle { gb: 10, price: 30 }], add: 1, keep: :prices)
  expect text.contains("  10 GB kept at 30.00: at 31.00, the margin would fall by 3,000.00.\n")
  expect text.ends_with("\nNo allowed menu earns more than today's.\n")
}

test "a bundle that's priced out says so, and its buyers are lost" {
  today = [Bundle { gb: 3, price: 4 }, Bundle { gb: 10, price: 25 }]
  text = report_on([light(1), heavy(100)], today, add: 0, keep: :sizes)
  expect text.contains("  Light          1  our 3 GB   nothing       0.00  lost\n")
  expect text.contains("  3 GB at 9.00: nobody buys it.\n")
}

test "a group that moves to a smaller bundle trades down" {
  text = report_on([light(1)], [Bundle { gb: 10, price: 6 }], add: 1, keep: :sizes, cost: 0.50)
  expect text.contains("  Light          1  our 10 GB  our 3 GB      0.00  trades down\n")
}

test "a price can be held down by the next bundle's" {
  today = [Bundle { gb: 3, price: 4 }, Bundle { gb: 10, price: 5 }]
  text = report_on([light(1)], today, add: 0, keep: :prices)
  expect text.contains(
    "at 5.00, it would cost as much as 10 GB, which isn't allowed.\n"
      + "    Light (1) would trade up to our 10 GB.\n"
      + "      Without the bundles that nobody buys, at 7.00 they would buy nothing.\n"
  )
}

test "an unsold bundle that was only moved out of the way isn't blamed for a price" {
  text = report_on([light(100)], [Bundle { gb: 10, price: 5 }], add: 1, keep: :sizes, cost: 0.50)
  expect text.contains("  10 GB at 7.00: nobody buys it.\n")
  expect text.contains(
    "  3 GB at 6.00: at 7.00, the margin would fall by 450.00.\n"
      + "    Light (100) would buy nothing.\n"
  )
}

test "driving away buyers who are served at a loss would raise the margin" {
  text = report_on([light(5)], [Bundle { gb: 3, price: 4 }], add: 0, keep: :prices, cost: 2)
  expect text.contains("  3 GB      4.00  6.00          5  -10.00\n")
  expect text.contains("at 7.00, the margin would rise by 10.00.\n")
}

test "if nothing can be sold at a profit, the menu stays empty" {
  expect report_on([light(5)], [], add: 2, keep: :sizes, cost: 2) == """
    Today's menu
      Bundle   Price  Cost  Customers  Margin
      Rivals                        0
      Nothing                       5
      Total                         5    0.00

    Best menu
      Bundle   Price  Cost  Customers  Margin
      Rivals                        0
      Nothing                       5
      Total                         5    0.00

    Who buys what
      Group  Customers  Today    Best menu  Surplus
      Light          5  nothing  nothing       0.00

    No allowed menu earns more than today's.

    """
}
