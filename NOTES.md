# Notes

## Open questions
- **Can a customer buy a small bundle several times?** Here each buys at most one offer, so a large
  bundle may be priced above a few small ones. With 200 customers who value 3 GB at 2.00 each and
  100 who value 10 GB at 3.00 each, and no costs, it advises 3 GB at 6.00 and 10 GB at 27.00, to
  earn 3,900.00. If the 100 bought three small bundles, it would earn 3,000.00, which 10 GB at 30.00
  earns alone. The alternative is to count each combination of bundles as an offer.
- **What does "without undercutting its others" ask for?** It's read as an aim, which the total
  margin measures: a new bundle is added only if it earns more than the others lose to it. It isn't
  read as a ban on any customer trading down, or on lowering one of today's prices.
- **What does a group do when two offers leave it equally well off?** The spec allows either. Here
  it takes our bundle before a rival's offer, a larger bundle of ours before a smaller one, the
  rival that's listed first before a later one, and any offer before nothing. The best prices often
  sit exactly on such a tie, so an analyst who doubts it should shade the values down.
- **Which of two menus with the same margin and number of bundles is better?** Unless one is
  today's, the first that's found is printed, though the other may serve more customers or change
  less. With 100 customers who'd pay 10.00 for 1 GB and 100 who'd pay 5.00 for 2 GB, and no costs,
  it sells 1 GB to half of them, where 2 GB at 5.00 would earn as much from all of them. The
  alternative is to prefer the most customers, or the fewest changes.
- **Should a bundle that nobody buys count as a temptation?** It does, since that's where buyers
  would go on the printed menu. But its price is often only just high enough to keep them away, and
  raising it wouldn't free the other price: they'd go to their next choice. The alternative is to
  name that next choice, or to price such a bundle well out of reach.
- **Is an exact answer worth any wait?** The search always runs to its end. With 50 sizes,
  `--keep nothing` for 8 groups and 6 bundles has over 100 million sets to price, and warns.
  Repricing 15 bundles for 30 groups took two minutes, with no warning. The alternative is a time
  limit, after which it prints the best menu so far and says that it may not be the best.
- **Are bundles under a gigabyte needed?** The spec values data by the gigabyte, so sizes are whole
  gigabytes.

## Rules that must always hold
1. No group is assigned a bundle when another offer, or buying nothing, would leave it better off.
2. Every price is a whole multiple of the smallest top-up.
3. A larger bundle always costs more.
4. Every customer is counted exactly once.
5. No menu that the analyst allowed earns more than the one that's printed. So it never earns less
   than today's.
6. The temptation that's named for a price is what those customers would really do if it rose.

## Other rules
- Of menus that earn the same, today's is preferred, and then one with the fewest bundles.
- A bundle that has to stay but is best not sold gets the price nearest to today's at which nobody
  buys it and the menu's rules hold.
- No bundle is free. One may be sold below its cost, if that's part of the best menu.
- With `--keep nothing`, today's sizes may still be used, even if `sizes` leaves them out.
- A file is refused if today's menu breaks rule 2 or 3, if it has no groups or an unknown field, or
  if two groups' names differ only in case or in the spaces around them.
- A temptation gives the change in margin, unless the rise wouldn't lose any and would make the
  bundle cost as much as the next larger one. Then it says that this isn't allowed.
- A search of more than 100,000 sets of sizes warns on standard error, and then runs to its end.
  It skips, and doesn't count, any set with more optional bundles than there are groups.
