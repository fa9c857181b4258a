#!/bin/sh
# Tries each thing as the favorite in every room, against the plain model in nights.tests. Run it
# from the project's top after changing how rooms are invented, or which favorites are allowed.
set -e

# A third of an evening's rooms, in batches that stay within the steps that `stet eval` allows.
check_third() {
  for first in $(seq "$2" 303 $(($2 + 3332))); do
    stet eval -v --for 10m site/src/nights.tests \
      "List.filled_by(303, n => $first + n).filter(n => broken_favorite_rule(:$1, n) is not none)"
  done
}

for evening in monday tuesday wednesday thursday friday saturday sunday dusk midnight dawn; do
  broken=$(for start in 1 3334 6667; do check_third "$evening" "$start" & done; wait)
  [ "$(echo "$broken" | grep -c '=> \[\]$')" = 33 ] || { echo "$broken"; exit 1; }
done
echo "All 99,990 rooms keep their rules with any favorite."
