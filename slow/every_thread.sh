#!/bin/sh
# Checks that every thread in every room can be followed, and touches only its own two beads. Run it
# from the project's top after changing how beads are laid out or threads are routed.
set -e

# A third of an evening's rooms, in batches that stay within the steps that `stet eval` allows.
check_third() {
  for first in $(seq "$2" 303 $(($2 + 3332))); do
    stet eval -v --for 10m site/src/threads.stet \
      "List.filled_by(303, n => $first + n).flat_map(n => faults_in(:$1, n))"
  done
}

for evening in monday tuesday wednesday thursday friday saturday sunday dusk midnight dawn; do
  faults=$(for start in 1 3334 6667; do check_third "$evening" "$start" & done; wait)
  [ "$(echo "$faults" | grep -c '=> \[\]$')" = 33 ] || { echo "$faults"; exit 1; }
done
echo "The threads of all 99,990 rooms are clear."
