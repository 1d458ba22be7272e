# Reviews

## 2027-01-08, at 1707ebf
One bug, which is about time. I found no wrong answer and no panic.

**Tried:**
- About 99,000 small drawn markets with many ties, scenarios, each `--keep` and `--max-change`,
  against a separate model. It checked the menu's rules, unsold prices, every temptation and the last
  line, and for about 23,000 markets it tried every menu. All agreed.
- About 400,000 larger markets, for panics and time, with up to 8 groups, 9 scenarios and `--add 3`.
  Those that passed 8 s were stopped, and the worst were run again for longer.
- Odd options, numbers and names, repeated fields, a byte order mark, a file that's cut short, doubled,
  nested or reached through a link, a full disk, and the report piped back in. Each was read correctly
  or refused with a reason.

### Bug 1: one scenario with a higher cost turns an instant search into minutes
**Input:** five groups, six bundles and three scenarios, in `slow.json`:

```json
{"top_up": 0.01, "cost_per_gb": 0.50,
 "bundles": [{"gb": 1, "price": 4.99}, {"gb": 3, "price": 10.99}, {"gb": 5, "price": 15.99},
             {"gb": 8, "price": 21.99}, {"gb": 30, "price": 55.99}, {"gb": 50, "price": 80.99}],
 "groups": [
  {"name": "A", "customers": 2000, "values": [{"up_to_gb": 3, "per_gb": 4.00}, {"up_to_gb": 8, "per_gb": 0.90}]},
  {"name": "B", "customers": 20000, "values": [{"up_to_gb": 10, "per_gb": 2.00}]},
  {"name": "C", "customers": 40000, "values": [{"up_to_gb": 3, "per_gb": 3.00}, {"up_to_gb": 50, "per_gb": 0.90}]},
  {"name": "D", "customers": 1000, "values": [{"up_to_gb": 2, "per_gb": 4.00}, {"up_to_gb": 10, "per_gb": 1.90}]},
  {"name": "E", "customers": 2000, "values": [{"up_to_gb": 20, "per_gb": 3.00}]}],
 "scenarios": [
  {"name": "Small rival", "chance": 20, "rivals": [{"name": "Zip", "gb": 5, "price": 9.00}]},
  {"name": "Dear data", "chance": 5, "cost_per_gb": 1.50},
  {"name": "Large rival", "chance": 10, "rivals": [{"name": "Zip", "gb": 8, "price": 15.00}]}]}
```

**Right answer:** a report within seconds. README.md says that each scenario slows the search "about
as much as listing all of the groups again would", and gives 3 s for 20 groups, 2 scenarios and
`--add 2`. This market, with its groups listed four times and no scenarios, takes 0.01 s.

**What it did:**

| Market | No options | `--add 2` |
|-|-:|-:|
| As above | 40 s | stopped after 570 s, with no output and no warning |
| Without "Dear data" | under 0.01 s | 0.01 s |
| No scenarios, and the groups listed four times | under 0.01 s | 0.01 s |
| "Dear data" costs 1.00 | 0.01 s | not timed |
| "Dear data" costs 1.25 | 45 s | not timed |
| `top_up` of 1.00, and today's prices rounded to it | 0.07 s | not timed |

The 40 s run ends with an expected margin of 613,500.00. Most markets are fast, and I found this one
by looking for slow ones. But three others of its size, each with two to four scenarios of which one
at least doubles the cost, took 15 to 41 s, and over six minutes with `--add 2`.

### For the owner to decide
README.md or NOTES.md allows each of these, but they could hurt an analyst.

1. **Customers never buy two bundles, so a margin can be overstated.** Take no costs, top-ups of 1.00,
   1,000 customers who value 1 GB at 2.00, and 100 who value each of 10 GB at 5.00. `--add 2` gives 1 GB
   at 2.00 and 10 GB at 47.00, earning 6,700.00. Ten 1 GB bundles cost 20.00, and if the 100 bought
   those it would earn 4,000.00. Should the report warn when small bundles undercut a large one?
2. **`--keep nothing` gets around `--max-change`.** Take no costs, 5 GB at 10.00 today, and one group
   that values each of 5 GB at 4.00. `--max-change 0 --keep nothing --add 0` replaces it with 4 GB at
   16.00. Customers pay 60% more for less, and the report says "new" and "trades down". Should a
   replacement be limited or pointed out?
3. **A new bundle can be launched below its cost, with no remark.** Take a cost of 2.00 a gigabyte,
   top-ups of 1.00, 10 GB at 10.00 today, and one group that values the first 2 GB at 5.00 each and the
   next 8 at 1.00. `--max-change 10` adds 2 GB at 2.00, which costs 4.00, to draw them off a greater
   loss. Only the negative margins show it. Should the report say so in words?
4. **A long search can be silent.** There's no time limit or sign of progress, and the warning only
   counts sets of sizes. So a run like bug 1's can't be told from a hang, and stopping it gives no
   menu. Should the warning go by the time that has passed?
