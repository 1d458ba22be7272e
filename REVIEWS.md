# Reviews

## 2027-01-08, at 1707ebf
One bug, which is about time. I found no wrong answer and no panic.

**Tried:**
- About 99,000 small drawn markets with many ties, scenarios, each `--keep` and `--max-change`,
  against a separate model. It checked the menu's rules, unsold prices, every temptation and the last
  line, and for about 23,000 markets it tried every menu. All agreed.
- About 400,000 larger markets, for panics and time, with up to 8 groups, 9 scenarios and `--add 3`.
  Those that passed 8 s were stopped, and the worst were run again for longer.
- Odd options, numbers and names, repeated fields, a byte order mark, a file that's cut short, doubled,
  nested or reached through a link, a full disk, and the report piped back in. Each was read correctly
  or refused with a reason.

### Bug 1: one scenario with a higher cost turns an instant search into minutes
**Input:** five groups, six bundles and three scenarios, in `slow.json`:

```json
{"top_up": 0.01, "cost_per_gb": 0.50,
 "bundles": [{"gb": 1, "price": 4.99}, {"gb": 3, "price": 10.99}, {"gb": 5, "price": 15.99},
             {"gb": 8, "price": 21.99}, {"gb": 30, "price": 55.99}, {"gb": 50, "price": 80.99}],
 "groups": [
  {"name": "A", "customers": 2000, "values": [{"up_to_gb": 3, "per_gb": 4.00}, {"up_to_gb": 8, "per_gb": 0.90}]},
  {"name": "B", "customers": 20000, "values": [{"up_to_gb": 10, "per_gb": 2.00}]},
  {"name": "C", "customers": 40000, "values": [{"up_to_gb": 3, "per_gb": 3.00}, {"up_to_gb": 50, "per_gb": 0.90}]},
  {"name": "D", "customers": 1000, "values": [{"up_to_gb": 2, "per_gb": 4.00}, {"up_to_gb": 10, "per_gb": 1.90}]},
  {"name": "E", "customers": 2000, "values": [{"up_to_gb": 20, "per_gb": 3.00}]}],
 "scenarios": [
  {"name": "Small rival", "chance": 20, "rivals": [{"name": "Zip", "gb": 5, "price": 9.00}]},
  {"name": "Dear data", "chance": 5, "cost_per_gb": 1.50},
  {"name": "Large rival", "chance": 10, "rivals": [{"name": "Zip", "gb": 8, "price": 15.00}]}]}
```

**Right answer:** a report within seconds. README.md says that each scenario slows the search "about
as much as listing all of the groups again would", and gives 3 s for 20 groups, 2 scenarios and
`--add 2`. This market, with its groups listed four times and no scenarios, takes 0.01 s.

**What it did:**

| Market | No options | `--add 2` |
|-|-:|-:|
| As above | 40 s | stopped after 570 s, with no output and no warning |
| Without "Dear data" | under 0.01 s | 0.01 s |
| No scenarios, and the groups listed four times | under 0.01 s | 0.01 s |
| "Dear data" costs 1.00 | 0.01 s | not timed |
| "Dear data" costs 1.25 | 45 s | not timed |
| `top_up` of 1.00, and today's prices rounded to it | 0.07 s | not timed |

The 40 s run ends with an expected margin of 613,500.00. Most markets are fast, and I found this one
by looking for slow ones. But three others of its size, each with two to four scenarios of which one
at least doubles the cost, took 15 to 41 s, and over six minutes with `--add 2`.

### For the owner to decide
README.md or NOTES.md allows each of these, but they could hurt an analyst.

1. **Customers never buy two bundles, so a margin can be overstated.** Take no costs, top-ups of 1.00,
   1,000 customers who value 1 GB at 2.00, and 100 who value each of 10 GB at 5.00. `--add 2` gives 1 GB
   at 2.00 and 10 GB at 47.00, earning 6,700.00. Ten 1 GB bundles cost 20.00, and if the 100 bought
   those it would earn 4,000.00. Should the report warn when small bundles undercut a large one?
2. **`--keep nothing` gets around `--max-change`.** Take no costs, 5 GB at 10.00 today, and one group
   that values each of 5 GB at 4.00. `--max-change 0 --keep nothing --add 0` replaces it with 4 GB at
   16.00. Customers pay 60% more for less, and the report says "new" and "trades down". Should a
   replacement be limited or pointed out?
3. **A new bundle can be launched below its cost, with no remark.** Take a cost of 2.00 a gigabyte,
   top-ups of 1.00, 10 GB at 10.00 today, and one group that values the first 2 GB at 5.00 each and the
   next 8 at 1.00. `--max-change 10` adds 2 GB at 2.00, which costs 4.00, to draw them off a greater
   loss. Only the negative margins show it. Should the report say so in words?
4. **A long search can be silent.** There's no time limit or sign of progress, and the warning only
   counts sets of sizes. So a run like bug 1's can't be told from a hang, and stopping it gives no
   menu. Should the warning go by the time that has passed?

## 2027-01-08, at 21f447b
No new bug. The code hasn't changed since the review above, so its bug 1 is still open. Whoever fixes
that should also try the market in point 5 below.

**Tried,** where that review didn't look:
- About 500,000 drawn markets, for panics and time. They had currencies with large amounts and fine
  top-ups, menus of up to 16 bundles, and menus that lose money today. None panicked. Seventeen were
  stopped at 3 or 5 s. I ran 16 of those again, and each ended within 31 s.
- About 90,000 changes to two slow markets, looking for a search deep enough to overflow the stack.
  None did, and memory stayed under 3 MB.
- One group for each customer. 10,000 groups took 5 s, and 100,000 took 17 s with `--add 0`.
- Options before the file or given twice (the last wins), a named pipe, input that stalls, closed
  standard streams, a file name that isn't UTF-8, UTF-16 and CRLF.
- Numbers as a spreadsheet might write them, nulls, an empty `sizes`, a field repeated through an
  escape, and `values_percent` inside a group. Each was read correctly or refused with a reason.
- Names in Hebrew, Persian and Chinese. There's one blemish: an invisible right-to-left mark (U+200F)
  prints as U+FFFD in a rival's name and in a temptation's lines, but not in a table's group names.

### For the owner to decide
README.md or NOTES.md allows each of these. They're numbered on from those above.

5. **Scenarios that only change values can also take minutes, with no warning.** Bug 1's higher cost
   isn't needed. This market has seven groups, 11 bundles and 100 sizes:

   ```json
   {"top_up": 0.50, "cost_per_gb": 0.20,
    "bundles": [{"gb": 3, "price": 4.50}, {"gb": 4, "price": 5.50}, {"gb": 5, "price": 6.00},
                {"gb": 15, "price": 12.00}, {"gb": 25, "price": 17.00}, {"gb": 30, "price": 19.00},
                {"gb": 35, "price": 20.50}, {"gb": 40, "price": 22.50}, {"gb": 50, "price": 26.00},
                {"gb": 60, "price": 29.00}, {"gb": 100, "price": 39.50}],
    "groups": [
     {"name": "A", "customers": 40000, "values": [
       {"up_to_gb": 2, "per_gb": 4.90}, {"up_to_gb": 5, "per_gb": 1.30}, {"up_to_gb": 15, "per_gb": 0.50}]},
     {"name": "B", "customers": 20000, "values": [
       {"up_to_gb": 1, "per_gb": 2.60}, {"up_to_gb": 10, "per_gb": 2.00}, {"up_to_gb": 20, "per_gb": 1.50}]},
     {"name": "C", "customers": 20000, "values": [
       {"up_to_gb": 2, "per_gb": 2.20}, {"up_to_gb": 3, "per_gb": 1.20}, {"up_to_gb": 100, "per_gb": 0.60}]},
     {"name": "D", "customers": 20000, "values": [
       {"up_to_gb": 1, "per_gb": 5.90}, {"up_to_gb": 50, "per_gb": 2.80}, {"up_to_gb": 100, "per_gb": 0.50}]},
     {"name": "E", "customers": 20000, "values": [
       {"up_to_gb": 50, "per_gb": 4.20}, {"up_to_gb": 100, "per_gb": 1.00}]},
     {"name": "F", "customers": 100000, "values": [
       {"up_to_gb": 3, "per_gb": 2.50}, {"up_to_gb": 20, "per_gb": 0.60}]},
     {"name": "G", "customers": 2000, "values": [
       {"up_to_gb": 3, "per_gb": 4.00}, {"up_to_gb": 20, "per_gb": 3.00}, {"up_to_gb": 30, "per_gb": 0.80}]}],
    "scenarios": [{"name": "Low", "chance": 30, "values_percent": 90},
                  {"name": "High", "chance": 20, "values_percent": 120}]}
   ```

   | Market | Time |
   |-|-:|
   | As above, with no options | 141 s |
   | With `sizes` from 1 to 50 | 50 s |
   | Without "High" | 28 s |
   | No scenarios | 0.3 s |
   | No scenarios, and each group listed three times | 0.7 s |
   | No scenarios, and each group split 50:30:20, at 100%, 90% and 120% of its values | 137 s |
   | With a `top_up` of 0.01, a `cost_per_gb` of 0.80, and today's prices up to 0.25 different | stopped after 540 s |

   I don't count it as a bug. README.md warns that long menus are slow, and the scenarios do cost about
   as much as the split groups. It's also rare: of 200 drawn markets with seven groups split three ways
   and 10 bundles, the slowest took 6 s. But README.md's 40 s for 30 groups, 10 bundles and 2 scenarios
   would lead an analyst to expect much less. Should the cure for bug 1 cover this too?
6. **An unlikely scenario can block a large gain, and the report doesn't say so.** Take no costs, top-ups
   of 1.00, 10 GB at 20.00 today, 100 customers who value each of 10 GB at 2.00, and 10,000 who value
   1 GB at 2.00. The best menu adds 1 GB at 2.00, and earns 22,000.00 against today's 2,000.00. Now list
   a scenario with a `chance` of 1 and a `cost_per_gb` of 2.01. That menu would earn 100.00 less than
   today's there, so an expected gain of 19,799.00 is given up. The report says only "No allowed menu
   earns more than today's", and no line names that scenario as the reason. Should it?
7. **A tier that's worth nothing still adds sizes to search.** An analyst may write "and any more is
   worthless" as `{"up_to_gb": 9999, "per_gb": 0}`, which changes no value. Add that to the Streamers in
   examples/market.json, and `--add 2` goes from under 0.01 s to over 400 s, when I stopped it. It does
   warn, and advises listing fewer `sizes`. Should the default sizes end at the last tier with a value?
