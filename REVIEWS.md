# Reviews

## 2027-01-06, of 53ceddf (releases)

Two bugs, and neither is in releases.

### Bugs, worst first

**1. An island spoils a world that's copied over its file, and `run` then tells a wrong story.**

    printf 'seed 1\nseasons 2000\nstorms 0\nisland Holm 200 100\n' > one.txt
    sed 's/^seed 1/seed 2/' one.txt > two.txt
    islands new one.txt w; islands new two.txt fresh
    islands run w Holm & sleep 0.05
    kill -STOP $!; sleep 0.05; cp fresh w; kill -CONT $!; wait
    islands status w; islands run w Holm; islands run fresh Holm

- Right: NOTES.md has the island stop when another plan overwrites its file. `w` is then a world with
  seed 2, so by rule 5 it ends as `fresh` does, with 121 voles. Failing that, it should be refused.
- Seen: the island stops with "has been overwritten", but `w` is no longer what was copied. `status`
  shows it at about season 300 in place of 0, with voles that were never born in it (rule 2). `run`
  then exits with 0 and no warning, as in "finished season 2000 with 127 voles", and `voles` lists
  the wrong voles. Only `check`, `chart` and `life` say that it's damaged.
- It happened in 30 of 30 tries, and in 20 of 30 without the pause.
- Restoring a backup of the same plan does harm too. With the six islands of examples/chain.txt paused
  after 0.1 s, copy a new or a finished world over theirs, and let them go on. In 17 of 24 tries the
  world was then refused as damaged, and couldn't be run on. README.md allows a copy to be made while
  all are paused, and doesn't warn against putting one back then.

**2. A forecast of many islands takes minutes, far out of proportion to its voles and routes.**

    awk -v n=1000 'BEGIN { print "seed 1\nseasons 160"
      for (i = 0; i < n; i++) print "island I" i, 40, 20
      for (i = 0; i < n; i++) for (d = 1; d <= 10; d++) print "route I" i, "I" (i + d) % n, 100 * d
    }' > ring.txt
    islands forecast ring.txt

- Right: about 35 s at most, on four cores. With n=100 it takes 3.5 s, and this has ten times the
  islands, routes and voles, with the same 20 neighbors each. README.md allows 1,000 islands, and its
  limits don't mention forecasts.
- Seen: 123 s, or 8 minutes of processor time, for the default 100 runs. With n=300 it takes 16 s.

### For the owner to decide

These are all as README.md or NOTES.md says, but could hurt a user.

- **A reintroduction is always forecast as hopeless.** With `seed 1`, `seasons 8`, `island Holm 50 0`
  and `release Holm 1 20`, the forecast says "0 of 100, or 0.0%" above a table in which Holm is 100.0%
  occupied. Every run is lost in season 0, and no floor can be lower. Before such a world is run, its
  chart says "The vole died out everywhere in season 0." Should a run only be lost once it has had voles?
- **A release is cut short without a word.** `release Holm 1 40` on an island with room for 10 and 9
  survivors puts out one vole. Neither `new`, `run -v` nor a forecast says so. An ecologist who compares
  releases of 40 and 400 may conclude that more voles don't help. Should the shortfall be shown?
- **A spoiled state can go unnoticed.** With one bit changed in a lone island's latest state, a finished
  world went back to season 1999 of 2000, and `check` passed. `run` then gave the right ending again.
- **README.md's limits are as it says.** An island with room for 100,000 and 100 neighbors took 7 s a
  season, `new` refused the 100 large islands, and two million releases took 88 MB in a process.

### Tried, with nothing found

- 747 random plans with releases, run by real processes that were paused, read and killed. `check`
  passed, the CSV added up, and no island was over its room. The verdict and the forecast agreed with
  the CSV, an island's loss with the plan less its lines, and earlier seasons with the plan less its
  releases.
- The same plans without releases, begun and killed under the build from before releases, and finished
  under this one. The stories and the forecasts were the same.
- `release` lines at each limit, doubled, out of order and malformed. Names such as `release`, `help`,
  `A-1`, `a,"b`, `<&>` and `島`, in `life`, the CSV and the SVG. A plan through a pipe, and closed or full
  output.
- A world that's cut short, renamed, removed, shared through a link, or copied while paused and run on.
  475 single changed bits in half-run worlds: `check` refused the file or accounted for every vole.
- `check` while 300 islands ran, and the messages about missing neighbors.

Power cuts and failed syncs weren't tried.
