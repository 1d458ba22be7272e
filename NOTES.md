# Notes

## Open questions
- Should a file be refused if two names differ only in the marks U+200E, U+200F and U+061C, or if a
  name has nothing else? It's accepted, so the report can show two groups with the same name, a
  second "Estimate", or a blank name.

## Rules that must always hold
Rules 1, 4, 6, 7 and 8 hold in each scenario. Here and below, "nobody buys" means nobody in any.

1. No group is assigned a bundle when another offer, or buying nothing, would leave it better off.
2. Every price is a whole multiple of the smallest top-up.
3. A larger bundle always costs more.
4. Every customer is counted exactly once.
5. No allowed menu has a greater expected margin than the one that's printed, compared exactly.
6. The temptation that's named for a price is what those customers would really do if it rose.
7. No group is said to go to a bundle that nobody buys without a line beneath it that says what it
   would do without such bundles.
8. That line is what the group would really do without them, and at no lower price would it leave.
9. In no scenario does the printed menu earn less than today's would there. A menu that would isn't
   allowed.
10. With `--max-change`, no price of one of today's sizes moves by more than the limit, whether or
    not anybody buys it. A menu on which one would isn't allowed, so rule 5 is about the others.
11. When rule 9 gives up any expected margin, the report says exactly how much.
12. Adding a last tier that's worth nothing never changes the report.

## Other rules
- A customer buys at most one offer, so a large bundle may be priced above a few small ones.
- Sizes are whole gigabytes.
- "Without undercutting" is measured by the total margin: a new bundle is added only if it earns
  more than the others lose to it. Customers may trade down, and today's prices may fall.
- A group's ties go to us, then to the larger bundle, then to the first rival listed, and last to
  nothing.
- Of menus with the same expected margin, today's is preferred, and then one with the fewest
  bundles. Among those, any may be printed.
- A bundle that has to stay but is best not sold gets the price nearest to today's at which nobody
  buys it and the menu's rules hold.
- No bundle is free, even with `--max-change 100`. One may be sold below its cost, if that's part of
  the best menu.
- The limit of `--max-change` is exact, and is never rounded outward to a top-up. With top-ups of
  1.00, 15% lets a bundle at 10.00 cost from 9.00 to 11.00.
- A price is "capped" exactly if one more top-up would pass that limit. That's so even if nobody buys
  the bundle, if the price is still today's, or if something else also holds it down. With
  `--keep prices` it's "kept", and never "capped".
- With `--keep nothing`, today's sizes may still be used, even if `sizes` leaves them out.
- A file is refused if today's menu breaks rule 2 or 3, if it has no groups or an unknown field, or
  if two groups' names differ only in case or in the spaces around them.
- Scenarios' names are compared in the same way, with each other and with "Estimate" and "Expected".
  A null in a scenario is refused, since it could mean either "no rivals" or "the same rivals".
- A temptation gives the change in expected margin, unless the rise wouldn't lose any and isn't
  allowed. Then it says why: first that the bundle would cost as much as the next larger one, or
  else the first scenario that would earn less than today, which may be Estimate. The limit of
  `--max-change` is never the reason that's given, so a capped price's margin may "rise".
- Wording goes by exact amounts, so an expected margin can "fall by 0.00", the best menu can
  earn "0.00 more than today's", and letting a scenario earn less can "add an expected 0.00". No
  amount is printed as -0.00.
- A bundle that nobody buys counts as a temptation. Each group that would go to one gets rule 7's
  line, and no other group does.
  - The line is worked out on the best menu less all of the bundles that nobody buys on it, whether
    or not `--keep` holds them. The other prices stay as they are, and the values and rivals are
    those of the scenario in the line above.
  - Its price is the lowest whole number of top-ups at which the group would stop buying the bundle
    in the heading. It's given even if it reaches the price of a larger bundle.
- The search is exact, and has no time limit. One of more than 100,000 sets of sizes warns on
  standard error, and then runs to its end. It skips, and doesn't count, any set with more optional
  bundles than there are groups times scenarios, counting Estimate. The second search, for rule
  11, isn't counted either. The 10 seconds before "still searching" are for both searches together.
