#!/bin/sh
# Copies another world over a paused island's with the real cp, which empties the file and leaves holes.
set -eu

printf 'seed 1\nseasons 100000\nstorms 0\nisland Holm 200 100\n' > one
printf 'seed 2\nseasons 100\nstorms 0\nisland Holm 200 100\n' > two
"$PROGRAM" new two fresh

for _ in $(seq 12); do
  rm -f world
  "$PROGRAM" new one world
  : > seasons
  "$PROGRAM" run world Holm -v > seasons 2> message &
  trap 'kill -KILL $!' EXIT
  timeout 60 sh -c 'until [ -s seasons ]; do sleep 0.01; done'
  kill -STOP $!
  cp fresh world
  kill -CONT $!
  if wait $!; then exit 1; fi
  trap - EXIT
  grep -q 'overwritten or cut short' message

  cp fresh untouched
  for command in 'status %s' 'run %s Holm' 'voles %s' 'check %s'; do
    "$PROGRAM" $(printf "$command" untouched) > expected
    if "$PROGRAM" $(printf "$command" world) > answer 2> message; then
      cmp answer expected
    else
      test $? -eq 1
    fi
  done
done
