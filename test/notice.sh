#!/bin/sh
# Starts the built program, $PROGRAM, on searches that take minutes for different reasons. Each has
# to say so exactly once, by soon after 10 seconds. slow/notice.sh lets one run to its end.
set -eu

pids=
trap 'kill $pids' EXIT

# Starts a search in the background, with its output in NAME.out and NAME.err. It runs under `nice`,
# since it keeps a core busy until it's killed, and speed.sh may be timing its own runs meanwhile.
start() {
  name=$1
  shift
  nice "$PROGRAM" "$@" > "$name.out" 2> "$name.err" &
  pids="$pids $!"
}

expect_said() {
  [ "$(wc -l < "$1.err")" -eq "$2" ] && [ "$(grep -c -- "$3" "$1.err")" -eq "$2" ] || {
    echo "expected $2 lines with '$3' from the run named $1, but got:"
    cat "$1.err"
    exit 1
  }
}

# Varied groups, with bundles of 1 GB and up today, and as many sizes as are asked for.
write_market() {
  awk -v groups="$1" -v bundles="$2" -v sizes="$3" 'BEGIN {
    printf "{\"top_up\": 0.01, \"cost_per_gb\": 0.25, \"bundles\": ["
    for (gb = 1; gb <= bundles; gb++) {
      printf "%s{\"gb\": %d, \"price\": %d}", (gb > 1 ? "," : ""), gb, gb
    }
    print "], \"groups\": ["
    for (i = 0; i < groups; i++) {
      printf "%s{\"name\": \"Group %d\", \"customers\": 1000, \"values\": [", (i ? "," : ""), i
      printf "{\"up_to_gb\": %d, \"per_gb\": %.2f}]}\n", 1 + i * 7 % sizes, 1 + i * 137 % 400 / 100
    }
    print "]}"
  }'
}

write_market 2000 30 30 > one_set.json
write_market 20 0 1000 > many_sets.json
start scenarios "$(dirname "$0")/slow_market.json"
start one_set one_set.json --add 0
start many_sets many_sets.json --add 5

sleep 7
expect_said scenarios 0 "still searching"
expect_said one_set 0 "still searching"

sleep 8
expect_said scenarios 1 "still searching"
expect_said one_set 1 "still searching"
expect_said many_sets 1 "sets of sizes, which may be slow"
