# Notes

## Open questions
None.

## Rules that must always hold
1. No group is assigned a bundle when another offer, or buying nothing, would leave it better off.
2. Every price is a whole multiple of the smallest top-up.
3. A larger bundle always costs more.
4. Every customer is counted exactly once.
5. No menu that the analyst allowed earns more than the one that's printed. So it never earns less
   than today's.
6. The temptation that's named for a price is what those customers would really do if it rose.
7. No group is said to go to a bundle that nobody buys without a line beneath it that says what it
   would do without such bundles.
8. That line is what the group would really do without them, and at no lower price would it leave.

## Other rules
- A customer buys at most one offer, so a large bundle may be priced above a few small ones.
- Sizes are whole gigabytes.
- "Without undercutting" is measured by the total margin: a new bundle is added only if it earns
  more than the others lose to it. Customers may trade down, and today's prices may fall.
- A group's ties go to us, then to the larger bundle, then to the first rival listed, and last to
  nothing.
- Of menus that earn the same, today's is preferred, and then one with the fewest bundles. Among
  those, any may be printed.
- A bundle that has to stay but is best not sold gets the price nearest to today's at which nobody
  buys it and the menu's rules hold.
- No bundle is free. One may be sold below its cost, if that's part of the best menu.
- With `--keep nothing`, today's sizes may still be used, even if `sizes` leaves them out.
- A file is refused if today's menu breaks rule 2 or 3, if it has no groups or an unknown field, or
  if two groups' names differ only in case or in the spaces around them.
- A temptation gives the change in margin, unless the rise wouldn't lose any and would make the
  bundle cost as much as the next larger one. Then it says that this isn't allowed.
- A bundle that nobody buys counts as a temptation. Each group that would go to one gets rule 7's
  line, and no other group does.
  - The line is worked out on the best menu less all of the bundles that nobody buys on it, whether
    or not `--keep` holds them. The other prices and the rivals stay as they are.
  - Its price is the lowest whole number of top-ups at which the group would stop buying the bundle
    in the heading. It's given even if it reaches the price of a larger bundle.
- The search is exact, and has no time limit. One of more than 100,000 sets of sizes warns on
  standard error, and then runs to its end. It skips, and doesn't count, any set with more optional
  bundles than there are groups.
