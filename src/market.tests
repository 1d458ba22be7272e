test "each tier values the gigabytes that it covers, and later ones are worth nothing" {
  values: Tiers = [Tier { up_to_gb: 2, per_gb: 3 }, Tier { up_to_gb: 5, per_gb: 0.50 }]
  group = Group { name: "Light", customers: 1, values }
  expect group.value(1) == 3 and group.value(2) == 6 and group.value(3) == 6.50
  expect group.value(5) == 7.50 and group.value(max_gigabytes) == 7.50
}

test "a bundle's cost has a fixed part, and a part for each gigabyte" {
  market = Market { top_up: 1, cost_per_gb: 0.25, cost_per_bundle: 0.40, groups: [] }
  expect market.cost(10) == 2.90
}

test "a percentage is taken of a bundle's whole worth, and rounded down" {
  values: Tiers = [Tier { up_to_gb: 1, per_gb: 4 }, Tier { up_to_gb: 5, per_gb: 1.55 }]
  group = Group { name: "Browsers", customers: 1, values, values_percent: 98 }
  expect group.value(1) == 3.92 and group.value(5) == 9.99
}
