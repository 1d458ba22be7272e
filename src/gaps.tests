test "a gap and its opposite are a top-up apart, and contradict each other" {
  gap = Gap { from: 0, to: 1, most: 3 }
  expect gap.opposite(0.50) == Gap { from: 1, to: 0, most: -3.50 }
  expect are_contradictory([gap, gap.opposite(0.50)], bundles: 2, start: 1, top_up: 0.50)
  expect not are_contradictory([gap, Gap { from: 1, to: 0, most: -3 }], 2, start: 1, top_up: 0.50)
}

test "a gap has to leave a top-up for each bundle that it spans" {
  expect are_contradictory([Gap { from: 0, to: 3, most: 2 }], bundles: 4, start: 0, top_up: 1)
  expect not are_contradictory([Gap { from: 0, to: 3, most: 3 }], bundles: 4, start: 0, top_up: 1)
}

test "a contradiction can run through several gaps" {
  gaps = [Gap { from: 1, to: 2, most: 5 }, Gap { from: 0, to: 1, most: 5 }]
  expect are_contradictory(gaps + [Gap { from: 2, to: 0, most: -11 }], 3, start: 2, top_up: 1)
  expect not are_contradictory(gaps + [Gap { from: 2, to: 0, most: -10 }], 3, start: 2, top_up: 1)
}
