#!/bin/sh
# Checks that every thread in every room can be followed, and touches only its own two beads. Run it
# from the project's top after changing how beads are laid out or threads are routed.
set -e
. slow/check_rooms.sh

check_rooms site/src/threads.stet 'flat_map(n => faults_in(:%s, n))' $week $nights
echo "The threads of all 99,990 rooms are clear."
