import ./samples { tiered_group }

test "a bundle's cost has a fixed part, and a part for each gigabyte" {
  market = Market { top_up: 1, cost_per_gb: 0.25, cost_per_bundle: 0.40, groups: [] }
  expect estimate(market).cost(10) == 2.90
}

test "a percentage is taken of a bundle's whole worth, and rounded down" {
  group = tiered_group("Browsers", 1, [(1, 4), (5, 1.55)])
  market = Market { top_up: 1, cost_per_gb: 0, groups: [group] }
  slump = vary(market, Variation { name: "Slump", chance: 1, values_percent: 98 })
  expect slump.value(group, 1) == 3.92 and slump.value(group, 5) == 9.99
}
