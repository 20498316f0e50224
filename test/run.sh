#!/bin/sh
# Runs each command of the built program, $PROGRAM, in an empty folder.
set -eu

cat > plan <<END
seed 3
seasons 40
island A 60 30
island B 20 0
route A B 200
END

"$PROGRAM" new plan world
if "$PROGRAM" new plan world 2> err; then exit 1; fi
grep -q exists err

"$PROGRAM" run world A > a.out &
"$PROGRAM" run world B > b.out
wait $!
grep -q 'A: finished season 40' a.out
grep -q 'B: finished season 40' b.out

test "$("$PROGRAM" status world | grep -c ' 40/40 .* finished$')" -eq 2
"$PROGRAM" life world A-1 | grep -qx 'season 0: released on A, female'
"$PROGRAM" chart world --format svg | python3 -c 'import sys, xml.dom.minidom as d; d.parse(sys.stdin)'

# These three count the same voles.
alive=$("$PROGRAM" voles world | sed 1d | wc -l)
"$PROGRAM" check world | grep -q " = $alive alive, each in exactly one place$"
"$PROGRAM" forecast plan --runs 1 --format csv | grep -qx ",3,,$alive,[12]"
