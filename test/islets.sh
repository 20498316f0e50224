#!/bin/sh
# Starts a hundred islets without their mainland. They crowd its region, but each says just one thing.
set -eu

awk 'BEGIN {
  print "seed 1\nseasons 160\nisland Main 100000 100000"
  for (i = 0; i < 100; i++) print "island I" i, 40, 20 "\nroute Main I" i, 200 + i
}' > plan
"$PROGRAM" new plan world

processes=""
trap 'kill $processes' EXIT
: > messages
for i in $(seq 0 99); do
  "$PROGRAM" run world "I$i" 2>> messages &
  processes="$processes $!"
  echo "I$i: waiting for Main, which isn't running" >> expected
done

timeout 120 sh -c 'until [ "$(wc -l < messages)" -ge 100 ]; do sleep 0.2; done'
sleep 5
sort -o expected expected
sort messages | diff expected -
