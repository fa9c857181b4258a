#!/bin/sh
# Tries each thing as the favorite in every room, against the model in favorite.tests. Run it from
# the project's top after changing how rooms are invented, or which favorites are allowed.
set -e
. slow/check_rooms.sh

check_rooms site/src/favorite.stet 'filter(n => broken_favorite_rule(:%s, n) is not none)' \
  $week $nights
echo "All 99,990 rooms keep their rules with any favorite."
