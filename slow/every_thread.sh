#!/bin/sh
# Checks that every thread in every room can be followed, and touches only its own two beads. Run it
# from the project's top after changing how beads are laid out or threads are routed.
set -e
for evening in monday tuesday wednesday thursday friday saturday sunday; do
  faults=$(
    for first in $(seq 1 1111 9999); do
      stet eval -v --for 30m site/src/threads.stet \
        "List.filled_by(1111, n => $first + n).flat_map(n => faults_in(:$evening, n))" &
    done
    wait
  )
  [ "$(echo "$faults" | grep -c '=> \[\]$')" = 9 ] || { echo "$faults"; exit 1; }
done
echo "The threads of all 69,993 rooms are clear."
