# Notes

## Open questions
- **What does "without undercutting its others" ask for?** It's read as an aim, which the total
  margin measures: a new bundle is added only if it earns more than the others lose to it. It isn't
  read as a ban on any customer trading down, or on lowering one of today's prices.
- **What does a group do when two offers leave it equally well off?** The spec allows either. Here
  it takes our bundle before a rival's offer, a larger bundle of ours before a smaller one, the
  rival that's listed first before a later one, and any offer before nothing. The best prices often
  sit exactly on such a tie, so an analyst who doubts it should shade the values down.
- **Are bundles under a gigabyte needed?** The spec values data by the gigabyte, so sizes are whole
  gigabytes.

## Rules that must always hold
1. No group is assigned a bundle when another offer, or buying nothing, would leave it better off.
2. Every price is a whole multiple of the smallest top-up.
3. A larger bundle always costs more.
4. Every customer is counted exactly once.
5. No menu that the analyst allowed earns more than the one that's printed. So it never earns less
   than today's.
6. The temptation that's named for a price is what those customers would really do if it rose.

## Other rules
- Of menus that earn the same, today's is preferred, and then one with the fewest bundles.
- A bundle that has to stay but is best not sold gets the price nearest to today's at which nobody
  buys it and the menu's rules hold.
- No bundle is free. One may be sold below its cost, if that's part of the best menu.
- With `--keep nothing`, today's sizes may still be used, even if `sizes` leaves them out.
- A file is refused if today's menu breaks rule 2 or 3, if it has no groups or an unknown field, or
  if two groups' names differ only in case or in the spaces around them.
- A search of more than 100,000 sets of sizes warns on standard error, and then runs to its end.
