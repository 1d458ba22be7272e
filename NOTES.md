# Notes

## Rules that must always hold
Rules 1, 3, 6 and 7 hold in each scenario. Here and below, "nobody buys" means nobody in any.

1. No group is assigned a bundle when another offer, or buying nothing, would leave it better off.
2. Every price is a whole multiple of the smallest top-up, and a larger bundle always costs more.
3. Every customer is counted exactly once.
4. The printed menu is allowed, and no allowed menu has a greater expected margin, compared exactly.
   An allowed menu follows rule 2 and the options. With `--max-change`, no price of one of today's
   sizes moves by more than the limit, whether or not anybody buys it.
5. An allowed menu also protects every scenario: in none does it earn less than today's would there.
   When that gives up any expected margin, the report says exactly how much.
6. The temptation that's named for a price is what those customers would really do if it rose.
7. A group that would go to a bundle that nobody buys, and no other group, gets a line that says what
   it would really do without such bundles. At no lower price than that line's would it leave.
8. Adding a last tier that's worth nothing never changes the report.

## Other rules
- "Without undercutting" is measured by the total margin: a new bundle is added only if it earns
  more than the others lose to it. Customers may trade down, and today's prices may fall.
- Of the best menus with the fewest bundles, any may be printed. If several tie in the second
  search, the lines about the scenarios that would lose are for any one of them.
- A large bundle may be priced above a few small ones, or below its cost. No bundle is free, even
  with `--max-change 100`.
- A bundle that has to stay but is best not sold gets the price nearest to today's at which nobody
  buys it and the menu's rules hold.
- With `--keep nothing`, today's sizes may still be used, even if `sizes` leaves them out.
- The limit of `--max-change` is exact, and is never rounded outward to a top-up. With top-ups of
  1.00, both 10% and 15% let a bundle at 10.00 cost from 9.00 to 11.00.
- A price at that limit is "capped" even if nobody buys the bundle, if the price is still today's, or
  if something else also holds it down. With `--keep prices` it's "kept", and never "capped".
- A file is refused if it has no groups or an unknown field, or if two groups' names differ only in
  case or in the spaces around them. A null in a scenario is refused too, since it could mean
  either "no rivals" or "the same rivals".
- A temptation gives the change in expected margin, unless the rise wouldn't lose any and isn't
  allowed. Then it says why: first that the bundle would cost as much as the next larger one, or
  else the first scenario that would earn less than today, which may be Estimate. The limit of
  `--max-change` is never the reason that's given, so a capped price's temptation may be at a price
  beyond the limit, and its margin may "rise".
- Rule 7's line takes every unsold bundle off the best menu, even one that `--keep` holds. It keeps
  the other prices, and has the values and rivals of the scenario in the line above it. Its price is a
  whole number of top-ups, and is given even if it reaches a larger bundle's.
- Each expected amount is rounded from its exact value, with halves away from zero, so the printed
  ones may not add up to the cent.
- Wording goes by exact amounts, so an expected margin can "fall by 0.00", the best menu can
  earn "0.00 more than today's", and letting a scenario earn less can "add an expected 0.00". No
  amount is printed as -0.00.
- The warning about 100,000 sets of sizes counts each set once, and leaves out any with more optional
  bundles than there are groups times scenarios, counting Estimate. The 10 seconds before "still
  searching" are for both searches together.
