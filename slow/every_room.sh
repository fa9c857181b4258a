#!/bin/sh
# Deals every room that the page can open. Dealing tries again until a draft passes its check, so
# this shows that it always ends. Run it from the project's top after changing a recipe.
set -e
for evening in monday tuesday wednesday thursday friday saturday sunday; do
  # All 9,999 at once would take more steps than `stet eval` allows.
  for first in $(seq 1 1111 9999); do
    stet eval --for 5m site/src/dealer.stet \
      "List.filled_by(1111, n => deal(:$evening, $first + n)).count(room => room.plan.size > 0)" \
      | grep '=> 1111$'
  done
done
