import ./samples { tiered_group }

test "each tier values the gigabytes that it covers, and later ones are worth nothing" {
  group = tiered_group("Light", 1, [(2, 3), (5, 0.50)])
  expect group.value(1, 100) == 3 and group.value(2, 100) == 6 and group.value(3, 100) == 6.50
  expect group.value(5, 100) == 7.50 and group.value(max_gigabytes, 100) == 7.50
}
