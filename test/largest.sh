#!/bin/sh
# Runs the largest islands, the most unequal islands, and the most islands that a plan allows.
set -eu
. "$(dirname "$0")/run_islands.sh"

run_plan() {
  rm -f world
  "$PROGRAM" new plan world
  run_islands plan 600
  "$PROGRAM" check world | grep -q 'each in exactly one place'
  "$PROGRAM" chart world | grep -q 'The vole survived'
}

# Every vole leaves at once, and the islands fill up again while they're at sea.
cat > plan <<END
seed 1
seasons 4
survival 100
fertility 100
wanderlust 100
range 40000000
island A 100000 100000
island B 100000 100000
island C 100000 100000
route A B 1
route B C 1
route C A 1
END
run_plan

# So they do if it's the largest release that fills them, in every season.
for island in A B C; do
  for season in 1 2 3 4; do echo "release $island $season 100000"; done
done >> plan
run_plan
"$PROGRAM" chart world | grep -q 'with 300,000 voles'

# All of the largest island's voles swim for the smallest, whose journal has to record them.
cat > plan <<END
seed 1
seasons 1
survival 100
wanderlust 100
range 40000000
island Huge 100000 100000
island Tiny 1 0
route Huge Tiny 1
END
run_plan
"$PROGRAM" chart world --format csv | grep -qx 'Tiny,1,1,0,0,0,1,0,99999'

awk 'BEGIN {
  print "seed 1\nseasons 1"
  for (i = 0; i < 1000; i++) print "island I" i, 20, 10
  for (i = 1; i < 1000; i++) print "route I" (i - 1), "I" i, 100
}' > plan
run_plan
