#!/bin/sh
# Lets a search of about two minutes run to its end. Set PROGRAM to the built program, and run this
# by hand, since it's too slow for `stet test --scripts`.
set -eu

said=$("$PROGRAM" "$(dirname "$0")/../test/slow_market.json" 2>&1)
[ "$(echo "$said" | grep -c "still searching")" -eq 1 ]
echo "$said" | grep -F "The best menu earns an expected 6,340,000.00,"
