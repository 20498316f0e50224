#!/bin/sh
# Times the islands alone, and then beside two loops of `status`. It needs a quiet machine, so it
# isn't among the scripts in test/, which run side by side. Run it in an empty folder, with PROGRAM set.
set -eu
. "$(dirname "$0")/../test/run_islands.sh"

# Takes the number of loops, and sets `taken` to the milliseconds that the islands need.
time_run() {
  rm -f world
  "$PROGRAM" new plan world
  touch polling
  for _ in $(seq "$1"); do
    while [ -e polling ]; do timeout 5 "$PROGRAM" status world > /dev/null || touch unanswered; done &
  done

  began=$(date +%s%3N)
  run_islands plan 60
  taken=$(($(date +%s%3N) - began))
  rm polling
  wait
}

# Takes the number of islands in a chain, their room and the seasons.
compare() {
  awk -v count="$1" -v room="$2" -v seasons="$3" 'BEGIN {
    print "seed 1\nstorms 0\nseasons", seasons
    for (i = 0; i < count; i++) print "island I" i, room, room / 2
    for (i = 1; i < count; i++) print "route I" (i - 1), "I" i, 100
  }' > plan
  time_run 0
  alone=$taken
  time_run 2
  echo "$1 islands with room for $2: $alone ms alone, and $taken ms when polled"
  test ! -e unanswered
  test "$taken" -le $((3 * alone))
}

trap 'rm -f polling; wait' EXIT
compare 6 10000 160
compare 20 100000 10
compare 6 100 2000
compare 300 100 20
