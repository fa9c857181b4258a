#!/bin/sh
# Deals every room that the page can open, and compares their fingerprints with every_room.txt. That
# shows that dealing always ends, and that each address still opens the room that it always has. Run
# it from the project's top after changing how rooms are invented, or the version of Stet.
set -e
. slow/check_rooms.sh

for evening in $week $nights; do
  # All 9,999 at once would take more steps than `stet eval` allows.
  for first in $(seq 1 1111 9999); do
    stet eval --for 5m site/src/dealer.stet "fingerprint(:$evening, $first, 1111)" | grep '=>'
  done
done | diff slow/every_room.txt -
echo "All 99,990 rooms are as they were."
