test "a menu is within the limit if each of today's sizes that it has is" {
  todays = [Bundle { gb: 1, price: 5 }, Bundle { gb: 5, price: 10 }]
  expect allows([Bundle { gb: 2, price: 1 }, Bundle { gb: 5, price: each(9, 11) }], todays, 10)

  too_far = [Bundle { gb: 1, price: 5 }, Bundle { gb: 5, price: each(8.99, 11.01) }]
  expect not allows(too_far, todays, 10) and allows(too_far, todays, none)
}
