#!/bin/sh
# Checks every room of the nights against the plain model in nights.tests: its par, its flaws and
# Dawn's lure. Run it from the project's top after changing how rooms are invented.
set -e

# A third of a night's rooms, in batches that stay within the steps that `stet eval` allows.
check_third() {
  for first in $(seq "$2" 303 $(($2 + 3332))); do
    stet eval -v --for 10m site/src/nights.tests \
      "List.filled_by(303, n => $first + n).filter(n => broken_rule(:$1, n) is not none)"
  done
}

for night in dusk midnight dawn; do
  broken=$(for start in 1 3334 6667; do check_third "$night" "$start" & done; wait)
  [ "$(echo "$broken" | grep -c '=> \[\]$')" = 33 ] || { echo "$broken"; exit 1; }
done
echo "All 29,997 rooms of the nights keep their rules."
