# What the other scripts here share. They read it in, so it isn't run by itself.

week="monday tuesday wednesday thursday friday saturday sunday"
nights="dusk midnight dawn"

# check_rooms FILE CALL EVENING...
# Stops the script if anything is wrong in any room of these evenings. CALL is made on a list of
# room numbers, with an evening in place of its %s, and gives a list of what's wrong.
check_rooms() {
  file=$1 call=$2
  shift 2
  for evening in "$@"; do
    found=$(for start in 1 3334 6667; do check_third "$evening" "$start" & done; wait)
    [ "$(echo "$found" | grep -c '=> \[\]$')" = 33 ] || { echo "$found"; exit 1; }
  done
}

# A third of an evening's rooms, in batches that stay within the steps that `stet eval` allows.
check_third() {
  for first in $(seq "$2" 303 $(($2 + 3332))); do
    stet eval -v --for 10m "$file" "List.filled_by(303, n => $first + n).$(printf "$call" "$1")"
  done
}
