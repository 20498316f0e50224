#!/bin/sh
# Replays a forecast's runs as real worlds, and runs the largest forecasts.
set -eu
. "$(dirname "$0")/run_islands.sh"

cat > plan <<END
seed 7
seasons 40
island Hamar 160 90
island Linga 50 20
island Holm 36 12
island Stack 30 0
route Hamar Linga 300
route Hamar Holm 300
route Linga Holm 350
route Stack Holm 250
END

"$PROGRAM" forecast plan --runs 3 --floor 100 --losses --format csv > runs
test "$(ls | tr '\n' ' ')" = "plan runs "
STET_CORES=1 "$PROGRAM" forecast plan --runs 3 --floor 100 --losses --format csv | cmp - runs

# Takes what the run is without, its seed, and a pattern for the lines to strike out.
replay() {
  grep -v "$3" plan | sed "s/^seed .*/seed $2/" > one
  rm -f world
  "$PROGRAM" new one world
  run_islands one 120

  ending=$("$PROGRAM" chart world --format csv | awk -F, '
    NR > 1 { voles[$2] += $3; occupied[$2] += ($3 > 0) }
    END {
      for (season = 40; season >= 0; season--) if (voles[season] < 100) lost = season
      print lost "," voles[40] "," occupied[40]
    }')
  grep -qx "$1,$2,$ending" runs
}

replay "" 8 '^#'
replay "island Linga" 9 Linga
replay "route Hamar Holm" 7 'route Hamar Holm'

# With releases too. Without Linga, the later islands' releases move up the plan with them.
printf 'release Stack 40 9\nrelease Linga 8 30\nrelease Holm 12 100000\n' >> plan
"$PROGRAM" forecast plan --runs 3 --floor 100 --losses --format csv > runs
replay "" 8 '^#'
replay "island Linga" 9 Linga

# Each of these takes a few seconds at most.
forecast() { timeout 60 "$PROGRAM" forecast plan "$@" > out; }

sed -i '/^release/d; s/^seasons .*/seasons 160/' plan
forecast --runs 1000
grep -q '^Seeds: 7 to 1006$' out

printf 'seed 1\nseasons 8\nisland A 10 4\nisland B 10 0\nroute A B 100\n' > plan
forecast --runs 100000 --losses --format csv
test "$(wc -l < out)" -eq 400001

printf 'seed 1\nseasons 100000\nstorms 0\nisland A 300 150\n' > plan
forecast --runs 2
grep -q '^Lasted to season 100000: 2 of 2' out

printf 'seed 1\nseasons 8\nisland A 100000 100000\nisland B 100000 0\nroute A B 1\n' > plan
forecast --runs 4
grep -q '^B  *100.0%  *0  *4  *4$' out

# The largest release in each of the most seasons.
printf 'seed 1\nseasons 100000\nsurvival 0\nisland A 10 0\n' > plan
seq 100000 | sed 's/.*/release A & 100000/' >> plan
forecast --runs 2 --format csv
grep -qx ',2,,10,1' out

# The most islands, and each a neighbor of the first hundred.
awk 'BEGIN {
  print "seed 1\nseasons 1"
  for (i = 0; i < 1000; i++) print "island I" i, 20, 10
  for (i = 0; i < 1000; i++) for (j = 0; j < i && j < 100; j++) print "route I" j, "I" i, 100
}' > plan
forecast --runs 2
test "$(grep -c '^I[0-9]' out)" -eq 1000
