#!/bin/sh
# Runs the built program, $PROGRAM, on drawn markets that are small enough to be quick. Each has
# five groups, six bundles, the finest top-up, and two to four scenarios, of which the first at
# least doubles the cost.
set -eu

draw_market() {
  awk -v seed="$1" '
    # This is not rand(), so that every awk draws the same markets.
    function between(low, high) {
      seed = seed * 48271 % 2147483647
      return low + seed % (high - low + 1)
    }

    BEGIN {
      seed *= 1000003
      cost = between(20, 80)
      printf "{\"top_up\": 0.01, \"cost_per_gb\": %.2f, \"bundles\": [", cost / 100
      for (i = 0; i < 6; i++) {
        extra = between(1, 1 + i * i)
        gb += extra
        price += 1 + extra * between(1, 3)
        printf "%s{\"gb\": %d, \"price\": %.2f}", (i ? "," : ""), gb, price - 0.01
      }

      print "], \"groups\": ["
      for (i = 0; i < 5; i++) {
        printf "%s{\"name\": \"Group %d\", ", (i ? "," : ""), i
        printf "\"customers\": %d, \"values\": [", 1000 * 2 ^ between(0, 5)
        printf "{\"up_to_gb\": %d, ", between(1, 7)
        printf "\"per_gb\": %.2f}, ", between(20, 50) / 10
        printf "{\"up_to_gb\": %d, ", between(8, 50)
        printf "\"per_gb\": %.2f}]}\n", between(5, 20) / 10
      }

      printf "], \"scenarios\": [{\"name\": \"Dear data\", \"chance\": %d, ", between(1, 20)
      printf "\"cost_per_gb\": %.2f}\n", cost * between(2, 5) / 100
      for (i = between(1, 3); i > 0; i--) {
        printf ", {\"name\": \"Rival %d\", \"chance\": %d, ", i, between(1, 20)
        gb = between(2, 20)
        printf "\"rivals\": [{\"name\": \"Zip\", \"gb\": %d, ", gb
        printf "\"price\": %d}]}\n", gb + between(2, 10)
      }

      print "]}"
    }'
}

for seed in $(seq 1 60); do
  draw_market "$seed" > market.json
  timeout 10 "$PROGRAM" market.json --add 2 > out || {
    echo "market $seed got no report within 10 seconds:"
    cat market.json
    exit 1
  }
done
