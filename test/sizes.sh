#!/bin/sh
# Runs the built program, $PROGRAM, on large markets and on the largest numbers that it accepts.
set -eu

expect_line() {
  grep -qF -- "$1" out || { echo "expected '$1', but got:"; tail -n 20 out; exit 1; }
}

# The largest amounts, sizes and groups. 10,000 GB is worth 10^13, and costs 10^9 + 100.
cat > largest.json <<END
{"top_up": 0.01, "cost_per_gb": 0.01, "cost_per_bundle": 1000000000,
 "bundles": [{"gb": 1, "price": 100000000000000}],
 "groups": [
  {"name": "A", "customers": 10000000000, "values": [{"up_to_gb": 10000, "per_gb": 1000000000}]},
  {"name": "B", "customers": 10000000000, "values": [{"up_to_gb": 10000, "per_gb": 1000000000}]}]}
END
"$PROGRAM" largest.json > out
expect_line "earns 199,979,999,998,000,000,000,000.00,"

# A larger bundle only sells if the 1 GB one may fall from the highest price to a tenth of it.
"$PROGRAM" largest.json --max-change 100 > out
expect_line "earns 199,979,999,998,000,000,000,000.00,"
"$PROGRAM" largest.json --max-change 89 > out
expect_line "No allowed menu earns more than today's."

# The longest menu, with a bundle of every size. Each gigabyte costs 1 and is worth 3.
awk 'BEGIN {
  printf "{\"top_up\": 1, \"cost_per_gb\": 1, \"bundles\": ["
  for (gb = 1; gb <= 10000; gb++) printf "%s{\"gb\": %d, \"price\": %d}", (gb > 1 ? "," : ""), gb, gb
  print "], \"groups\": [{\"name\": \"A\", \"customers\": 5,"
  print "\"values\": [{\"up_to_gb\": 10000, \"per_gb\": 3}]}]}"
}' > longest.json
"$PROGRAM" longest.json > out
expect_line "earns 100,000.00,"
"$PROGRAM" longest.json --max-change 10 > out
expect_line "10000 GB capped at 11,000.00:"
expect_line "earns 5,000.00,"

# The longest menu again, at the largest values. A hundred groups buy the largest bundle, and would
# each trade down to one of the 9,999 that nobody buys.
awk 'BEGIN {
  printf "{\"top_up\": 0.01, \"cost_per_gb\": 0, \"bundles\": ["
  for (gb = 1; gb <= 10000; gb++) printf "%s{\"gb\": %d, \"price\": %d}", (gb > 1 ? "," : ""), gb, gb
  print "], \"groups\": ["
  for (i = 0; i < 100; i++) {
    printf "%s{\"name\": \"Group %d\", \"customers\": 10000000000,", (i ? "," : ""), i
    print "\"values\": [{\"up_to_gb\": 10000, \"per_gb\": 1000000000}]}"
  }
  print "]}"
}' > unsold.json
"$PROGRAM" unsold.json --add 0 --keep prices > out
[ "$(grep -cF "nobody buys, at 10,000,000,000,000.01 they would buy nothing." out)" = 100 ]

# A hundred varied groups, with five bundles today and about 45 sizes for a sixth.
awk 'BEGIN {
  printf "{\"top_up\": 0.5, \"cost_per_gb\": 0.25, \"bundles\": ["
  for (i = 0; i < 5; i++) printf "%s{\"gb\": %d, \"price\": %d}", (i ? "," : ""), 2 + 4 * i, 5 + 4 * i
  print "], \"rivals\": [{\"name\": \"Zip\", \"gb\": 25, \"price\": 30}], \"groups\": ["
  for (i = 0; i < 100; i++) {
    cents = 100 + (i * 137) % 400
    printf "%s{\"name\": \"Group %d\", \"customers\": 1000, \"values\": [", (i ? "," : ""), i
    printf "{\"up_to_gb\": %d, \"per_gb\": %.2f},", 1 + i % 8, cents / 100
    printf "{\"up_to_gb\": %d, \"per_gb\": %.2f}]}\n", 9 + (i * 17) % 42, int(cents / (2 + i % 3)) / 100
  }
  print "]}"
}' > many.json
"$PROGRAM" many.json > out
grep -Eq '^  Total +100,000 ' out
expect_line "The best menu earns"

# Three groups, and so three of 100 sizes, make 166,751 sets, which is enough for a warning. The
# answer still comes.
cat > wide.json <<END
{"top_up": 1, "cost_per_gb": 1,
 "groups": [{"name": "A", "customers": 1, "values": [{"up_to_gb": 100, "per_gb": 3}]},
            {"name": "B", "customers": 1, "values": [{"up_to_gb": 100, "per_gb": 3}]},
            {"name": "C", "customers": 1, "values": [{"up_to_gb": 100, "per_gb": 3}]}]}
END
"$PROGRAM" wide.json --add 3 > out 2> err
expect_line "earns 600.00,"
grep -qF "over 100,000 sets of sizes" err

# The most scenarios, at the largest amounts. 10,000 GB is worth 10^13 in the estimate, and twice
# that in the others, which each have their own cost. It's best to sell only in those.
awk 'BEGIN {
  printf "{\"top_up\": 0.01, \"cost_per_gb\": 0, \"sizes\": [1, 9999, 10000], \"groups\": ["
  printf "{\"name\": \"A\", \"customers\": 10000000000,"
  print "\"values\": [{\"up_to_gb\": 10000, \"per_gb\": 1000000000}]}], \"scenarios\": ["
  for (i = 1; i <= 99; i++) {
    printf "%s{\"name\": \"Scenario %d\", \"chance\": 1,", (i > 1 ? "," : ""), i
    printf "\"values_percent\": 200, \"cost_per_gb\": %d}\n", i
  }
  print "]}"
}' > scenarios.json
"$PROGRAM" scenarios.json > out
expect_line "earns an expected 197,999,995,050,000,000,000,000.00,"
