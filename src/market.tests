test "each tier values the gigabytes that it covers, and later ones are worth nothing" {
  values: Tiers = [Tier { up_to_gb: 2, per_gb: 3 }, Tier { up_to_gb: 5, per_gb: 0.50 }]
  group = Group { name: "Light", customers: 1, values }
  expect group.value(1) == 3 and group.value(2) == 6 and group.value(3) == 6.50
  expect group.value(5) == 7.50 and group.value(max_gigabytes) == 7.50
}
