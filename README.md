# bundles
This command prices a menu of prepaid mobile data bundles for the highest margin. It's for an analyst who wants to add a bundle without undercutting the others.

You describe today's menu, any rival offers, and what each extra gigabyte is worth to each group of customers. It predicts whether each group would buy one of our bundles, go to a rival or buy nothing. Then it searches sizes and prices, and prints the best menu, who buys what, and the temptation that keeps each price from rising.

## Pricing a small market
In [examples/small.json](examples/small.json), we sell 10 GB for 30.00. Heavy users buy it, but light users only want 3 GB, so they buy nothing.

```json
{
  "top_up": 1.00,
  "cost_per_gb": 0.50,
  "bundles": [{"gb": 10, "price": 30.00}],
  "groups": [
    {"name": "Light", "customers": 300, "values": [{"up_to_gb": 3, "per_gb": 2.00}]},
    {"name": "Heavy", "customers": 100, "values": [{"up_to_gb": 10, "per_gb": 3.00}]}
  ]
}
```

Build the program, and run it on that file:

```sh
stet build -o tmp/bundles
tmp/bundles examples/small.json
```

It prints this report:

```text
Today's menu
  Bundle   Price  Cost  Customers    Margin
  10 GB    30.00  5.00        100  2,500.00
  Rivals                        0
  Nothing                     300
  Total                       400  2,500.00

Best menu
  Bundle   Price  Cost  Customers    Margin
  3 GB      6.00  1.50        300  1,350.00  new
  10 GB    27.00  5.00        100  2,200.00  was 30.00
  Rivals                        0
  Nothing                       0
  Total                       400  3,550.00

Who buys what
  Group  Customers  Today      Best menu  Surplus
  Light        300  nothing    our 3 GB      0.00  won
  Heavy        100  our 10 GB  our 10 GB     3.00

What keeps each price from rising
  3 GB at 6.00: at 7.00, the margin would fall by 1,350.00.
    Light (300) would buy nothing.
  10 GB at 27.00: at 28.00, the margin would fall by 1,750.00.
    Heavy (100) would trade down to our 3 GB.

The best menu earns 3,550.00, which is 1,050.00 more than today's.
```

The best menu wins the light users with a new 3 GB bundle, and cuts the 10 GB one to 27.00 so that the heavy users don't trade down. A group's *surplus* is what its purchase is worth to one customer, less the price. Each *temptation* is at the lowest price that would lose a buyer, with the other prices unchanged.

If a group would go to a bundle that nobody buys, one more line says at what price it would leave without all such bundles, and where it would go. If that's above the temptation's price, the unsold bundles are what holds that group's price down.

[examples/market.json](examples/market.json) is a fuller market with rivals, and [examples/market.txt](examples/market.txt) is its report.

## Options
Run `tmp/bundles FILE` with any of these options. A FILE of `-` reads standard input.

| Option | Meaning |
|-|-|
| `--add N` | The menu may have up to N more bundles than today's. The default is 1. |
| `--keep prices` | Today's bundles keep their sizes and their prices. |
| `--keep sizes` | Today's bundles keep their sizes, but may be repriced. This is the default. |
| `--keep nothing` | Today's bundles may be repriced, dropped or replaced. |
| `--max-change N` | Each of today's sizes that's on the menu costs at most N% more or less than it does today. N is a whole number from 0 to 100. New sizes aren't limited. |

The report calls a price "capped" if one more top-up would take it past `--max-change`.

The exit code is 0 for a report, 2 for a wrong option or file, and 3 if the output couldn't be written.

## The market file
The file is JSON, with these fields:

| Field | Meaning |
|-|-|
| `top_up` | The smallest top-up. Every price of ours, today's included, is a multiple of it. |
| `cost_per_gb` | What each gigabyte in a bundle costs us, whether or not it's used. |
| `cost_per_bundle` | Optional. What each sale costs us besides. |
| `bundles` | Optional. Today's menu, with `gb` and `price` for each bundle. A larger bundle has to cost more. |
| `sizes` | Optional. The sizes that a new bundle may have, such as `[1, 3, 5, 10]`. By default, it may have any size up to the last gigabyte that's worth something to some group. |
| `rivals` | Optional. Rival offers, each with `name`, `gb` and `price`. |
| `groups` | Customer groups, each with `name`, `customers` and `values`. |
| `scenarios` | Optional. Other ways that the market may turn out, as [below](#scenarios). |

`values` says what each extra gigabyte is worth to one customer. With `[{"up_to_gb": 2, "per_gb": 3.60}, {"up_to_gb": 4, "per_gb": 0.50}]`, the first two are worth 3.60 each, the next two 0.50 each, and any more nothing.

A customer buys at most one offer, and values a rival's gigabyte as much as ours. A tie goes to us, then to the larger bundle, then to the first rival listed, and last to buying nothing.

Sizes are whole gigabytes, up to 10,000. Amounts have at most two decimal places, and go up to a billion (our own prices to 10^14). A group has from 1 to ten billion customers.

The report leaves the invisible direction marks U+200E, U+200F and U+061C out of names, and prints any other control character as "�". Names that differ only in those marks, or hold nothing else, are accepted, so they print alike or blank.

## Scenarios
Values are estimates, and a menu that's best for one guess can do badly if that's a little off. To price for several guesses at once, list `scenarios`, each with these fields:

| Field | Meaning |
|-|-|
| `name` | Its own name, ignoring case and surrounding spaces. It can't be "Estimate" or "Expected". |
| `chance` | A whole percentage, at least 1. Together they come to at most 99. |
| `values_percent` | Optional, whole, from 1 to 200. Each offer's worth to each group becomes this percentage of it, rounded down to 0.01. |
| `rivals` | Optional. It replaces the whole list, even if it's empty. |
| `cost_per_gb` | Optional. It replaces ours. |

The market as written is the first scenario, "Estimate", and has the remaining chance. One menu serves them all, and it has to *protect* each of them, by earning at least what today's menu would there. The best has the greatest *expected margin*, which is its margin in each scenario, weighted by chance.

The report's first three sections show Estimate. Two more give the margins and the purchases in each scenario, as [examples/scenarios.txt](examples/scenarios.txt) does for [examples/scenarios.json](examples/scenarios.json). A temptation is then at the lowest price that would lose a buyer in any scenario, and "nobody buys" means nobody in any.

Even an unlikely scenario can rule a menu out. So the program searches again with only the protection waived. If that finds a greater expected margin, the report ends with the difference, and with each scenario that would lose by it:

```text
No allowed menu earns more than today's.
Letting a scenario earn less than today would add an expected 19,799.00.
  Dear data would earn 100.00 less than today.
```

## How long it takes
The search is exact and has no time limit. Its time grows steeply with `--add`, and also with the number of groups, scenarios and bundles to reprice. If it's slow, list fewer `sizes`, lower `--add` or set a tight `--max-change`. These are typical times with 50 sizes:

| Groups | Bundles today | Scenarios | Options | Time |
|-:|-:|-:|-|-:|
| 20 | 4 | 0 | | under 0.1 s |
| 20 | 4 | 0 | `--add 3` | 6 s |
| 30 | 10 | 0 | | 0.5 to 3 s |
| 30 | 15 | 0 | | 2 min |
| 1,000 | 3 | 0 | | 15 s |
| 5 | 8 | 0 | `--keep nothing` | 14 s |
| 8 | 6 | 0 | `--keep nothing` | over 150 s |
| 20 | 4 | 9 | | 0.7 s |
| 20 | 4 | 99 | | 8 s |
| 20 | 4 | 2 | `--add 2` | 2 s |
| 20 | 4 | 9 | `--add 2` | 22 s |

Each scenario slows the search about as much as listing all of the groups again would. The second search usually takes about as long as the first, but can take several times as long. Times vary widely among markets of the same size: [test/slow_market.json](test/slow_market.json) has only seven groups, 11 bundles and two scenarios, and takes about 2 minutes.

A slow search prints one line on standard error, and runs to its end. That comes at the start if there are over 100,000 sets of sizes to price, or else after 10 seconds.

## What's proved
The proofs hold for every market, whenever the program gives an answer. They start once the file and the options have been read, and stop where the results are handed to the report to be put into words.

- **Who buys what.** In each scenario, values, costs, rivals, chances and the sizes that a new bundle may have are as the tables above say. No group is assigned an offer when another single offer, or buying nothing, would leave it better off, and ties go as above. Every customer is counted exactly once, under what their group chose. A menu's margin is what its buyers pay, less what their bundles cost us.
- **The best menu.** A menu is *allowed* if its prices are whole multiples of the top-up, a larger bundle always costs more, it keeps to the options and `sizes`, and it protects every scenario. The printed menu is allowed, though that rests partly on the checks below. No allowed menu has a greater expected margin, compared exactly.
- **No needless change.** The menu only differs from today's if its expected margin is greater, and then no allowed menu with fewer bundles earns as much. Somebody buys each bundle of a new size.
- **What protection gives up.** The second search finds a menu exactly if waiving the protection permits a greater expected margin. That menu has the greatest such margin, and its margin in each scenario is right.
- **The temptations.** A bundle has one exactly if somebody buys it, at the lowest higher price, in whole top-ups, at which any group would choose differently. It names exactly the groups that would leave. Their new choices, the change in expected margin and the first scenario that would earn less than today are right.
- **Unsold bundles.** A group gets a second price and choice exactly if it would go to a bundle that nobody buys. Without all such bundles, that's the lowest price at which it would leave, and where it would go. It's never below the temptation's price.

## What's checked on every run
The program stops, and prints no report, if either of these checks fails:
- The best menu protects every scenario.
- After the search, each unsold bundle's price is moved back toward today's. That leaves the menu allowed, and its expected margin the same.

## What's only tested
- The program gives an answer, and doesn't fail those checks, crash or run for ever. It's run on drawn markets of up to six sizes and three scenarios, and on a few large ones. Sixty drawn markets in which a scenario raises the cost each have to end within 10 seconds.
- The report's text is right, as are the figures that are only worked out for it: each bundle's own margin, the gains and losses, and the rounding. That includes which reason a temptation gives, which prices are called capped, and which lines are printed. Drawn markets' reports are read back and checked against a slow model. Only for small markets does the model try every menu, and check the lines about what protection gives up.
- Moving an unsold bundle's price changes no purchase, and ends as near to today's price as it can.
- The file and the options are read correctly, the exit codes are right, and a slow search warns.
