# Reviews

## 2027-01-06, of 53ceddf (releases)

Two bugs, and neither is in releases.

### Bugs, worst first

**1. An island spoils a world that's copied over its file, and `run` then tells a wrong story.**

    printf 'seed 1\nseasons 2000\nstorms 0\nisland Holm 200 100\n' > one.txt
    sed 's/^seed 1/seed 2/' one.txt > two.txt
    islands new one.txt w; islands new two.txt fresh
    islands run w Holm & sleep 0.05
    kill -STOP $!; sleep 0.05; cp fresh w; kill -CONT $!; wait
    islands status w; islands run w Holm; islands run fresh Holm

- Right: NOTES.md has the island stop when another plan overwrites its file. `w` is then a world with
  seed 2, so by rule 5 it ends as `fresh` does, with 121 voles. Failing that, it should be refused.
- Seen: the island stops with "has been overwritten", but `w` is no longer what was copied. `status`
  shows it at about season 300 in place of 0, with voles that were never born in it (rule 2). `run`
  then exits with 0 and no warning, as in "finished season 2000 with 127 voles", and `voles` lists
  the wrong voles. Only `check`, `chart` and `life` say that it's damaged.
- It happened in 30 of 30 tries, and in 20 of 30 without the pause.
- Restoring a backup of the same plan does harm too. With the six islands of examples/chain.txt paused
  after 0.1 s, copy a new or a finished world over theirs, and let them go on. In 17 of 24 tries the
  world was then refused as damaged, and couldn't be run on. README.md allows a copy to be made while
  all are paused, and doesn't warn against putting one back then.

**2. A forecast of many islands takes minutes, far out of proportion to its voles and routes.**

    awk -v n=1000 'BEGIN { print "seed 1\nseasons 160"
      for (i = 0; i < n; i++) print "island I" i, 40, 20
      for (i = 0; i < n; i++) for (d = 1; d <= 10; d++) print "route I" i, "I" (i + d) % n, 100 * d
    }' > ring.txt
    islands forecast ring.txt

- Right: about 35 s at most, on four cores. With n=100 it takes 3.5 s, and this has ten times the
  islands, routes and voles, with the same 20 neighbors each. README.md allows 1,000 islands, and its
  limits don't mention forecasts.
- Seen: 123 s, or 8 minutes of processor time, for the default 100 runs. With n=300 it takes 16 s.

### For the owner to decide

These are all as README.md or NOTES.md says, but could hurt a user.

- **A reintroduction is always forecast as hopeless.** With `seed 1`, `seasons 8`, `island Holm 50 0`
  and `release Holm 1 20`, the forecast says "0 of 100, or 0.0%" above a table in which Holm is 100.0%
  occupied. Every run is lost in season 0, and no floor can be lower. Before such a world is run, its
  chart says "The vole died out everywhere in season 0." Should a run only be lost once it has had voles?
- **A release is cut short without a word.** `release Holm 1 40` on an island with room for 10 and 9
  survivors puts out one vole. Neither `new`, `run -v` nor a forecast says so. An ecologist who compares
  releases of 40 and 400 may conclude that more voles don't help. Should the shortfall be shown?
- **A spoiled state can go unnoticed.** With one bit changed in a lone island's latest state, a finished
  world went back to season 1999 of 2000, and `check` passed. `run` then gave the right ending again.
- **README.md's limits are as it says.** An island with room for 100,000 and 100 neighbors took 7 s a
  season, `new` refused the 100 large islands, and two million releases took 88 MB in a process.

### Tried, with nothing found

- 747 random plans with releases, run by real processes that were paused, read and killed. `check`
  passed, the CSV added up, and no island was over its room. The verdict and the forecast agreed with
  the CSV, an island's loss with the plan less its lines, and earlier seasons with the plan less its
  releases.
- The same plans without releases, begun and killed under the build from before releases, and finished
  under this one. The stories and the forecasts were the same.
- `release` lines at each limit, doubled, out of order and malformed. Names such as `release`, `help`,
  `A-1`, `a,"b`, `<&>` and `島`, in `life`, the CSV and the SVG. A plan through a pipe, and closed or full
  output.
- A world that's cut short, renamed, removed, shared through a link, or copied while paused and run on.
  475 single changed bits in half-run worlds: `check` refused the file or accounted for every vole.
- `check` while 300 islands ran, and the messages about missing neighbors.

Power cuts and failed syncs weren't tried.

## 2027-01-06, of d939bd7 (the same code, where the review above didn't look)

Five more bugs. None loses a vole or changes a story. Times are on four cores.

### Bugs, worst first

**1. Calling `status` over and over all but stops the islands.**

    awk 'BEGIN { print "seed 1\nseasons 160\nstorms 0"
      for (i = 0; i < 6; i++) print "island I" i, 10000, 5000
      for (i = 1; i < 6; i++) print "route I" (i - 1), "I" i, 100 }' > big.txt
    islands new big.txt w
    timeout 120 sh -c 'while islands status w > /dev/null; do :; done' &
    time (for i in 0 1 2 3 4 5; do islands run w I$i & done; wait)

- Right: not far above the 7 s that it takes with no reader. README.md says that `status` works while
  islands run, and NOTES.md that it keeps them out "for a moment". A script may well poll it.
- Seen: 96 s. With two such loops, the islands were at season 23 of 160 after 120 s.
- Twenty islands with room for 100,000, half full, take 8 s for 10 seasons. One loop made that 149 s.
  With two, they were at seasons 1 to 3 after 300 s. One loop with `sleep 0.1` made it 20 s, and with
  `sleep 2` it did no harm.

**2. A default forecast of a mainland with many islets takes minutes.**

    awk -v n=999 'BEGIN { print "seed 1\nseasons 160\nisland Main 100000 100000"
      for (i = 0; i < n; i++) print "island I" i, 40, 20 "\nroute Main I" i, 200 + i }' > hub.txt
    islands forecast hub.txt

- Right: about 40 s at most. The same islands in a chain, with as many routes, take 33 s, and end with
  about 50,000 voles to this plan's 59,000. With n=1 it takes 8 s.
- Seen: 137 s, or 9 minutes of processor time. It has a tenth of the routes of the earlier review's
  bug 2, so try both plans after mending either.

**3. Islands that wait for the same missing neighbor keep changing their reason.** Make hub.txt as
above with n=100, and start all but Main:

    islands new hub.txt w
    for i in $(seq 0 99); do timeout 60 islands run w I$i & done 2> messages; wait

- Right: about 100 lines, with each island's last being "waiting for Main, which isn't running". That's
  rule 4, and NOTES.md has an island speak again "only if the reason changes". Main is missing throughout.
- Seen: 1,813 lines in the minute. Each island alternates that message with "waiting for its turn at
  Main's region, which others keep busy", which doesn't say to start Main. In another try, that was the
  last word of 11 of the 100, and with n=999 of 806. With n=10 it didn't happen.

**4. An island doesn't name a dead neighbor while a paused one has its region locked.** The plan has
`seed 1`, `seasons 100000`, `storms 0`, islands A, B and C with `50 20`, `route A B 100` and
`route A C 200`. Run all three, and after 0.1 s pause B and kill C.

- Right: A's message ends with ", and for C, which isn't running". NOTES.md says that a wait "also names
  each other neighbor that isn't running and has yet to land this season's migrants" (and see rule 4).
- Seen, in 3 of 60 tries: for over 6 s, only "A: waiting for B, which is paused or slow and has A's
  region locked". A named C once B had been killed too.

**5. Three commands exit with 101 if their output is on a full disk.** Run `islands check w > /dev/full`
on a sound world, or likewise `life` or `run`.

- Right: exit 1, as README.md says of a failure. `status` and `chart` do, with "islands: standard
  output: the disk is full".
- Seen: exit 101, and "The program couldn't write its standard output."

### For the owner to decide

- **`run` doesn't notice that a world's history is gone.** In 404 of 1,000 worlds that had lost writes
  as after a failed sync, every island ran to the end and exited with 0. The living voles were right, but
  `chart` and `check` refused the world. NOTES.md allows that, but a long run can be wasted. Should `run`
  read its journal when it starts?

### Tried, with nothing found

- 1,000 power cuts, rebuilt from a trace of four real processes, keeping a random choice of the 512-byte
  sectors written since the last sync. Each passed `check`, and ran on to the same voles and CSV.
- The 1,000 failed syncs above, made in the same way. Each told the same story or was refused.
- 200 errors injected into a real island's syncs, writes, reads and locks, and seven signals other than
  KILL and STOP. There was no panic, and a restart always gave the same story.
- The example's forecast over 10,000 seeds, beside a model in Python with dice of its own. The chance of
  lasting, and each island's occupancy and extinctions, agreed.
- Every reader on ten million voles (5 s at most, though `voles` takes 2.4 GB), `check`, `life` and the
  charts on 100,000 seasons, and worlds with a hub of 999 neighbors or 200 islands that are all neighbors.
- Six `new`s at once, a folder, `-` or a dangling link as the world, `run` with its standard streams
  closed or appended to the world, odd paces, CRLF, and names with joiners, Hebrew, `]]>` or U+FFFF.
