#!/bin/sh
# Checks every room of the nights against the model in nights.tests: its par, its flaws and Dawn's
# lure. Run it from the project's top after changing how rooms are invented.
set -e
. slow/check_rooms.sh

check_rooms site/src/nights.tests 'filter(n => broken_rule(:%s, n) is not none)' $nights
echo "All 29,997 rooms of the nights keep their rules."
