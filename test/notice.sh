#!/bin/sh
# Starts the built program, $PROGRAM, on a search that takes minutes, and reads what it has said
# before and after 10 seconds. slow/notice.sh lets it run to its end.
set -eu

pids=
trap 'kill $pids' EXIT

# The name is for the file that gets standard error. Other scripts' times come first.
start() {
  name=$1
  shift
  nice "$PROGRAM" "$@" > "$name.out" 2> "$name.err" &
  pids="$pids $!"
}

expect_said() {
  [ "$(wc -l < "$1.err")" -eq "$2" ] && [ "$(grep -c -- "$3" "$1.err")" -eq "$2" ] || {
    echo "expected $2 lines with '$3' from the run named $1, but got:"
    cat "$1.err"
    exit 1
  }
}

start scenarios "$(dirname "$0")/slow_market.json"

sleep 7
expect_said scenarios 0 "still searching"

sleep 8
expect_said scenarios 1 "still searching"
