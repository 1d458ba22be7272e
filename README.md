# bundles
Prices a menu of prepaid data bundles for the highest margin, allowing for customers who trade down, go to a rival or buy nothing. Build it with `stet build -o tmp/bundles`.

    tmp/bundles examples/market.json                         # add a bundle, and reprice the others
    tmp/bundles examples/market.json --keep prices           # add a bundle, and leave the others alone
    tmp/bundles examples/market.json --add 2 --keep nothing  # redesign the menu, with up to two more
    tmp/bundles examples/market.json --max-change 10         # move today's prices by at most 10%
    tmp/bundles examples/scenarios.json                      # price for three scenarios at once

`--add N` is how many more bundles than today's the menu may have (1 by default). `--keep` is what stays as it is in today's bundles: `prices` (and sizes), `sizes` (the default) or `nothing`. The first command prints today's menu, and then:

```text
Best menu
  Bundle   Price  Cost  Customers      Margin
  2 GB      7.00  1.00     40,000  240,000.00
  8 GB     14.00  2.80     43,000  481,600.00  new
  20 GB    30.00  6.40      9,000  212,400.00  was 26.00
  Rivals                        0
  Nothing                  12,000
  Total                   104,000  934,000.00

Who buys what
  Group         Customers  Today       Best menu  Surplus
  Texters          40,000  our 2 GB    our 2 GB      0.20
  Students         25,000  Zip's 6 GB  our 8 GB      1.50  won
  Commuters        18,000  our 2 GB    our 8 GB      3.20  trades up
  Streamers         9,000  our 20 GB   our 20 GB    10.00
  Spare phones     12,000  nothing     nothing       0.00

What keeps each price from rising
  2 GB at 7.00: at 7.50, the margin would fall by 240,000.00.
    Texters (40,000) would buy nothing.
  8 GB at 14.00: at 14.50, the margin would fall by 81,100.00.
    Commuters (18,000) would trade down to our 2 GB.
  20 GB at 30.00: at 30.50, the margin would fall by 212,400.00.
    Streamers (9,000) would switch to Orbit's 30 GB.

The best menu earns 934,000.00, which is 409,600.00 more than today's.
```

A group's surplus is what its purchase is worth to one customer, less the price. Each temptation is at the lowest price that would lose a buyer, with the other prices unchanged.

If a group would go to a bundle that nobody buys, one more line says what lies behind that:

```text
  5 GB at 10.00: at 11.00, the margin would fall by 600.00.
    Browsers (100) would trade down to our 1 GB.
      Without the bundles that nobody buys, at 11.00 they would buy nothing.
```

It takes all of the unsold bundles off the best menu, even those that `--keep` holds, and gives the lowest price at which that group would then leave, and where it would go. The same price as in the heading means that the unsold bundles aren't what holds that group's price down. A higher one means that they are, though other groups may leave sooner, and the price is given even if it reaches a larger bundle's.

The exit code is 0 for a report, 2 for a wrong option or file, and 3 if the output couldn't be written.

## Limiting how far prices move
With `--max-change N`, a size that's on today's menu may cost at most N% more than it does today, and at most N% less. N is a whole number from 0 to 100, and exactly N% is allowed, so with `--max-change 10` a bundle at 10.00 may cost from 9.00 to 11.00. The best menu is then the best of those within the limit, with or without scenarios.
- New sizes aren't limited.
- With `--keep nothing`, today's bundles may still be dropped. The limit applies to each of today's sizes that's on the menu.
- With `--keep prices`, the option changes nothing.

If one more top-up would take a price past the limit, its line says "capped at". The rest is worked out as usual, even at a price beyond the limit. With `--max-change 10`, the example's 20 GB bundle, at 26.00 today, has:

```text
  20 GB capped at 28.50: at 30.50, the margin would fall by 198,900.00.
    Streamers (9,000) would switch to Orbit's 30 GB.
```

## The market file
It's JSON, as in [examples/market.json](examples/market.json). Pass `-` to read standard input.

| Field | Meaning |
|-|-|
| `top_up` | The smallest top-up. Every price of ours, today's included, is a multiple of it. |
| `cost_per_gb` | What each gigabyte in a bundle costs us, whether or not it's used. |
| `cost_per_bundle` | Optional. What each sale costs us besides. |
| `bundles` | Optional. Today's menu, with `gb` and `price` for each bundle. |
| `sizes` | Optional. The sizes that a new bundle may have, such as `[1, 3, 5, 10]`. By default, every size up to the highest `up_to_gb` of any tier that's worth more than 0, or none if no tier is. |
| `rivals` | Optional. Rival offers, each with `name`, `gb` and `price`. |
| `groups` | Customer groups, each with `name`, `customers` and `values`. |
| `scenarios` | Optional. Other ways that the market may turn out, as [below](#scenarios). |

`values` says what each extra gigabyte is worth to one customer. With `[{"up_to_gb": 2, "per_gb": 3.60}, {"up_to_gb": 4, "per_gb": 0.50}]`, the first two are worth 3.60 each, the next two 0.50 each, and any more nothing. A customer buys at most one offer, and values a rival's gigabyte as much as ours. On a tie they take our bundle, and the larger of two.

The report leaves the invisible direction marks U+200E, U+200F and U+061C out of the names of groups, rivals and scenarios, and prints any other control character in them as "�". Names that differ only in those marks, or hold nothing else, are accepted, so they print alike or blank.

Sizes are whole gigabytes, up to 10,000. Amounts have at most two decimal places, and go up to a billion (our own prices to 10^14). A group has from 1 to ten billion customers.

## Scenarios
Values are estimates, and a menu that's best for one guess can do badly if that's a little off. To price for several guesses at once, list `scenarios`, as [examples/scenarios.json](examples/scenarios.json) does. Each is a variation of the market:

| Field | Meaning |
|-|-|
| `name` | Its own name, ignoring case and surrounding spaces. It can't be "Estimate" or "Expected". |
| `chance` | A whole percentage, at least 1. Together they come to at most 99. |
| `values_percent` | Optional, whole, from 1 to 200. Each offer's worth to each group becomes this percentage of it, rounded down to 0.01. |
| `rivals` | Optional. Replaces the whole list, even if it's empty. |
| `cost_per_gb` | Optional. Replaces ours. |

The market as written is the first scenario, "Estimate", and has the remaining chance. One menu serves them all. It's only allowed if, in each scenario, it earns at least what today's menu would earn there. The best has the greatest expected margin, which is its margin in each scenario, weighted by chance. The report's first three sections show Estimate, and for the example it goes on:

```text
Margin in each scenario
  Scenario       Chance       Today   Best menu        Gain
  Estimate          60%  524,400.00  862,000.00  337,600.00
  Tight budgets     25%  284,400.00  862,000.00  577,600.00
  Price war         15%  416,400.00  862,000.00  445,600.00
  Expected         100%  448,200.00  862,000.00  413,800.00

Who buys what in each scenario
  Group         Estimate   Tight budgets  Price war
  Texters       our 2 GB   our 2 GB       our 2 GB
  Students      our 8 GB   our 8 GB       our 8 GB
  Commuters     our 8 GB   our 8 GB       our 8 GB
  Streamers     our 20 GB  our 20 GB      our 20 GB
  Spare phones  nothing    nothing        nothing

What keeps each price from rising
  2 GB at 6.50: at 7.00, the expected margin would fall by 40,000.00.
    Tight budgets: Texters (40,000) would buy nothing.
  8 GB at 13.00: at 13.50, the expected margin would fall by 30,790.00.
    Tight budgets: Commuters (18,000) would trade down to our 2 GB.
    Price war: Commuters (18,000) would switch to Zip's 6 GB.
  20 GB at 29.00: at 29.50, the expected margin would fall by 26,685.00.
    Price war: Streamers (9,000) would switch to Orbit's 30 GB.

The best menu earns an expected 862,000.00, which is 413,800.00 more than today's.
```

A temptation is at the lowest price that would lose a buyer in any scenario. If that rise wouldn't lower the expected margin, but a scenario would earn less than today, the line names the first such scenario. "Nobody buys" means nobody in any scenario, so a new bundle may have no customers in Estimate. Each expected amount is rounded from its exact value, with halves away from zero, so the printed ones may not add up to the cent.

Protecting every scenario can be costly, since even an unlikely one can rule a menu out. So the program also finds the menu with the greatest expected margin when scenarios may earn less than today, with all other rules and options unchanged. If that's greater than the best menu's, the report ends with the difference, and with each scenario in which that other menu would earn less than today's:

```text
No allowed menu earns more than today's.
Letting a scenario earn less than today would add an expected 19,799.00.
  Dear data would earn 100.00 less than today.
```

That menu isn't printed. If several tie, the scenarios' lines are for any one of them.

## How long it takes
The search is exact, so its time grows steeply with `--add`, and also with the number of groups and of bundles to reprice. With `--keep nothing`, each of today's bundles counts like an added one, up to one for each group in each scenario. If it's slow, list fewer `sizes` or lower `--add`. A tight `--max-change` often helps too. These were timed with 50 sizes:

| Groups | Bundles today | `--add` | `--keep` | Time |
|-:|-:|-:|-|-:|
| 20 | 4 | 1 | sizes | 0.1 s |
| 20 | 4 | 3 | sizes | 6 s |
| 30 | 10 | 1 | sizes | 3 s |
| 30 | 15 | 1 | sizes | 2 min |
| 1,000 | 3 | 1 | sizes | 15 s |
| 3 | 8 | 1 | nothing | 0.02 s |
| 5 | 8 | 1 | nothing | 14 s |
| 8 | 6 | 1 | nothing | stopped after 150 s |

Each scenario slows the search about as much as listing all of the groups again would. That's more than in proportion, and much more on a long menu. A market with scenarios is also searched a second time, to see what protecting them gives up. That usually takes about as long as the first search, but can take several times as long. With few groups, scenarios also raise the number of new bundles that could sell, so a high `--add` or `--keep nothing` has more sets of sizes to try. These are the middle times of five other markets, with 50 sizes and `--keep sizes`, by how many scenarios the file lists. The slowest of the five took up to four times as long:

| Groups | Bundles today | `--add` | None | 2 | 9 | 99 |
|-:|-:|-:|-:|-:|-:|-:|
| 20 | 4 | 1 | 0.02 s | 0.1 s | 0.7 s | 8 s |
| 20 | 4 | 2 | 0.2 s | 2 s | 22 s | not timed |
| 30 | 10 | 1 | 0.5 s | 5 s | not timed | not timed |

Times vary widely among markets of the same size:
- With five groups, six bundles, top-ups of 0.01 and two to four scenarios, one of which at least doubles the cost, `--add 2` typically takes 0.1 s. The slowest of 500 such markets took 2.5 s.
- Groups that are much alike, or scenarios that only change values, can make a long menu very slow. [test/slow_market.json](test/slow_market.json) has only seven groups, 11 bundles, 100 sizes and two such scenarios, and takes about 2 minutes. Without the scenarios it takes 0.1 s.

A search that has run for 10 seconds prints one line on standard error, which says that it's still searching and how to speed it up, and then runs to its end. That's left out if the run began with a warning that it has over 100,000 sets of sizes to price.

## What's proved
These hold for every market, whenever the program gives an answer. A market without scenarios has just one, Estimate. The proofs start once the file and the options have been read, and stop before the results are put into words.

**Who buys what**, in each scenario:
- Values, costs, rivals, chances and the sizes that a new bundle may have are as the tables of fields say.
- No group is assigned an offer when another single offer, or buying nothing, would leave it better off. Buying several bundles isn't considered. Ties go as NOTES.md says.
- Every customer is counted exactly once, under what their group chose: one of our bundles, the rivals or nothing.
- A menu's total margin is what its buyers pay, less what their bundles cost us.

**The best menu:**
- It's an *allowed* menu, though part of that is checked on every run, as below. That means:
  - Its prices are whole multiples of the top-up, and a larger bundle always costs more.
  - It stays within `--add`, `--keep` and `sizes`.
  - With `--max-change`, each of today's sizes that's on it costs within that percentage of today's price.
  - In no scenario does it earn less than today's menu would there.
- No allowed menu has a greater expected margin, compared exactly.
- It only differs from today's menu if its expected margin is greater, and then no allowed menu with fewer bundles earns as much. Any tie that remains may go either way.
- Somebody buys each bundle of a new size, in at least one scenario.

**What protecting the scenarios gives up:**
- Another menu is found exactly if the expected margin could be greater were scenarios allowed to earn less than today. That menu follows all of the other rules, none that follows them has a greater expected margin, and its margin in each scenario is right.

**What keeps each price from rising:**
- A bundle has a temptation exactly if somebody buys it. That's at the lowest higher price, in whole top-ups, at which any group would choose differently in any scenario, with the other prices unchanged.
- The groups that it names are exactly those that would leave the bundle at that price, each once in each scenario. Their new choices, the change in expected margin and the first scenario that would earn less than today are right.
- A group gets a second price and choice exactly if it would go to a bundle that nobody buys. With all such bundles off the menu, that's the lowest price, in whole top-ups, at which it would leave, and that's where it would go. It's never below the temptation's price.

The report is given those results, for the market that was read and the options that were given.

**Checked on every run.** The program stops, and prints no report, if either of these fails:
- The menu earns at least what today's would in each scenario.
- After the search, each bundle that nobody buys has its price moved back toward today's. That leaves the menu allowed, and its expected margin the same.

**Only tested:**
- That the program gives an answer: it doesn't fail those checks, crash or run for ever. It's run on drawn markets of up to six sizes with any amounts and up to three scenarios, and on a few large ones. Nothing is proved about how long it takes, but 60 drawn markets in which a scenario raises the cost each have to end within 10 seconds.
- The report's text, and the figures that are only worked out for it: each bundle's own margin, the gains and losses, and the rounding of expected amounts. That includes which reason a temptation gives, which prices are called capped, and that the line about unsold bundles is printed where it's due. Each drawn market's report is read back, and checked against a slow model. For small markets, the model also tries every menu, and only those have the lines about what's given up checked.
- That moving an unsold bundle's price changes no purchase, and ends as near to today's price as it can. For small markets, it's compared with every other price.
- Reading the file and the options, the exit codes, and the two warnings about a slow search.
