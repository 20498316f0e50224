# Islands in one file

Can a chain of islands keep a rare vole alive? This Linux program helps an ecologist to find out. You
describe the islands and the distances between them in a plan, and it simulates individually numbered
voles, season by season.

Each island is run by its own process. The processes trade migrants through one shared file, called a
world, under byte-range locks. You can pause or kill any of them, and the same seed still tells the same
story. [What's proved](#whats-proved) and [what's only tested](#whats-only-tested) are at the end.

## Running it

From this folder, build the program, make a world from the example's plan, run its six islands and chart
what happened:

    stet release -o out/islands
    out/islands new examples/chain.txt chain.world
    for island in Hamar Linga Holm Skerry Stack Farray; do
      out/islands run chain.world $island &
    done
    wait
    out/islands chart chain.world

The build can take a few minutes, since it runs the proofs and the tests. Each island then prints a line
such as `Holm: finished season 160 with 21 voles`. The chart has a row for each island, and ends like this:

    Farray: died out in 14, recolonized in 66, died out in 68, recolonized in 75, died out in 76, recolonized in 82
    The vole survived to season 160, with 99 voles on 6 of 6 islands.

You can also save the chart as a picture, follow one vole, and account for them all:

    out/islands chart chain.world --format svg > chain.svg
    out/islands life chain.world Holm-30
    out/islands check chain.world

The last two commands print this:

    season 2: born on Holm, female
    season 3: left Holm for Skerry
    season 3: found no room on Skerry, and died
    10468 born - 10369 dead = 99 alive, each in exactly one place

To watch a new world as it runs, add `--pace 100ms` to each `run`, and call `status` meanwhile. Pause an
island with `kill -STOP` and `kill -CONT`, or kill it in any way and `run` it again. After a second, its
neighbors print a line such as `Holm: waiting for Skerry, which isn't running`.

| Command | What it does |
|-|-|
| `new PLAN WORLD` | Creates the shared file. It never replaces one |
| `run WORLD ISLAND` | Runs one island from where it left off. `--pace` rests after each season, and `-v` prints each |
| `status WORLD` | Shows how far each island has got, and whom it's waiting for |
| `voles WORLD` | Lists every living vole and where it is |
| `life WORLD VOLE` | Tells one vole's birth, travels and death |
| `check WORLD` | Follows every vole from its birth, and fails if one is lost or doubled |
| `chart WORLD` | Charts extinctions and recolonizations. `--format` is `text`, `svg` or `csv` |
| `forecast PLAN` | Plays the plan with many seeds, and gives the chance that the vole lasts |

The five from `status` to `chart` only read, and work while islands are running, paused or dead. A
failure exits with 1, and a wrong command line with 2.

## The plan

A plan is a text file such as [examples/chain.txt](examples/chain.txt). `#` begins a comment.

| Line | Meaning | Default |
|-|-|-|
| `seed N` | Decides every chance | |
| `seasons N` | How long to run, up to 100,000. Season 1 is a spring | |
| `island NAME ROOM VOLES` | An island with room for up to 100,000, and its founders. There can be 1,000 | |
| `route NAME NAME METERS` | Two islands, named above, that voles can swim between | |
| `release NAME SEASON VOLES` | Puts 1 to 100,000 captive-bred voles on an island named above, in a season from 1 to the last. One for each island and season, in any order | |
| `survival PERCENT` | A vole's chance of surviving a season. It's 0.85 of that in winter | 80 |
| `storms PERCENT` | The chance that an island's winter is a storm, when it's only 0.15 of that | 15 |
| `fertility PERCENT` | A female's chance of a litter, times the share of the island that's free | 80 |
| `wanderlust PERCENT` | A vole's chance of leaving, times the share of the island that's taken | 20 |
| `range METERS` | The swim that half of the migrants survive | 400 |

A season has deaths, births, departures, any release and arrivals, in that order. No vole outlives
eight seasons. A litter has 2 to 5 pups, needs a male on the island, and never comes in winter. A
neighbor that's twice as far is chosen half as often. Migrants land from the nearest neighbor first,
and each one's chance of settling is the share of the island that's still free. The others die.

Like founders, released voles are newborn, and female and male by turns, beginning with a female. They
take the island's next numbers, and are ordinary voles from then on. `life` says "released on", and
`check` and the chart's CSV count them as born. **Only as many are put out as the island has room
for** after that season's departures. The rest stay in captivity, and aren't counted anywhere. A
release on an empty island colonizes or recolonizes it, and the chart's verdict passes over an
extinction everywhere that a release has since undone. In a plan with releases and no founders, the
verdict is like "No voles by season 0. The first release is in season 1." until every island has
finished the season of that release.

## Forecasts

One seed is one anecdote. A forecast plays the plan once for each of many seeds, the plan's own and
those that follow it. It needs no world, writes no file, and uses every core. This takes a few seconds:

    out/islands forecast examples/chain.txt --runs 1000 --floor 50 --losses

Its report begins like this, and goes on to tables of the seasons, the islands and the losses:

    Seeds: 7 to 1006
    Floor: 50
    Lasted to season 160: 476 of 1000, or 47.6% (95% interval 44.5% to 50.7%)
    Lost soonest: seed 409, in season 4

| Option | Meaning | Default |
|-|-|-|
| `--runs N` | How many seeds to play, up to 100,000 | 100 |
| `--floor N` | A run is lost in the first season that ends with fewer voles than this on all the islands together. It stays lost even if they recover or more are released | 1 |
| `--losses` | Also plays the seeds without each island and each route, one at a time. Each is the plan with that line struck out, and an island takes its routes and releases with it. A release has no row of its own | |
| `--format` | `text`, or `csv` for a row for each run: what it's without, its seed, the season it was lost in, and the voles and occupied islands at the last season | `text` |

In a plan with releases and no founders, the floor counts from the season of the earliest release,
that season included. Every other plan counts from season 0.

LOW and HIGH are a chance's 95% Wilson score interval. The table of islands covers every season of
every run, lost or not:

| Column | Meaning |
|-|-|
| OCCUPIED | The share of seasons, from season 1, that ended with a vole there |
| DIED OUT | Extinctions, as in the chart |
| COLONIZED | Colonizations and recolonizations, as in the chart. A lone arrival counts |
| BRED | Those after which a pup was born there, up to and including the season in which it next died out. A released vole isn't a pup |

**A loss can seem to help by chance.** Striking out an island gives the later ones new dice, so even
the loss of one that doesn't matter changes each seed's story. Compare the intervals, and not single
seeds or small differences in the chance.

**A loss can also seem to help because its count begins later.** It's judged as the plan with those
lines struck out. If that takes away all the founders, or a reintroduction's earliest release, the floor
only counts from the earliest release that's left, and every run lasts until then.

To replay a run as a world, put its seed in a copy of the plan:

    sed 's/^seed .*/seed 18/' examples/chain.txt > replay.txt
    out/islands new replay.txt replay.world
    for island in Hamar Linga Holm Skerry Stack Farray; do
      out/islands run replay.world $island &
    done
    wait
    out/islands chart replay.world

For a run with a loss, also delete that line from the copy, and an island's routes and releases with
it. Leave the other lines in their order, since an island's dice go by its place in the plan.

## Copying a world

The file is sparse: `ls` shows room for the worst case, and `du` what's used. Only copy it while no island
is running or all are paused. Otherwise two neighbors may disagree about their crossings in the copy, and
it's then refused as damaged. Every command refuses a file that has been cut short.

End every island's process before you copy anything over its world. Pausing isn't enough, since an
island may still finish its step in the copy. If it does, each command either answers as it would for
an untouched copy, or refuses the world and exits with 1. Copy it again to mend that. A copy of the
same plan may be found further on, in its own true story.

## Limits

- A forecast of many islands with many routes can take minutes. A ring of 1,000 with 20 neighbors each
  takes about two.
- `run`, `life` and `check` exit with 101 if their output is on a full disk.
- Nothing says when a release is cut short, even if its line asks for more than the island's whole room.
- `run` doesn't notice a damaged history, which `check` refuses.
- A spoiled latest state can take a lone island back a season unnoticed. Running it again gives the
  right ending.
- A `new` that's killed leaves a file that every command refuses. Remove it by hand.
- An island that's run by an earlier build, one whose worlds begin with `islands 1` or `islands 2`, can
  still spoil a copy without warning. Those worlds are protected once this build runs their islands.
- If a backup has been run on by just one crossing, and is copied over islands that are making another
  from the same point, it may be found with theirs in its place. That's still its own true story.
- Each crossing reloads and rewrites all of both islands' voles. So in a world, an island with room
  for 100,000 and 100 neighbors takes about six seconds a season.
- A world file has room for the worst case, and `new` fails if the file system allows no file that
  large. So on ext4 it refuses 100 islands that are all neighbors, with room for 10,000 and 10,000
  seasons, though they'd use far less.
- Each island's process holds all of the plan's releases. Two million of them take about 90 MB.

## How it works

Each island's region has two checksummed slots for its state, and a journal (src/layout.stet). To
land a neighbor's migrants, an island locks both regions, the lower first. One write to its own
region decides the crossing, and a second clears the sender's list. If the process dies in between,
that list no longer counts, and the sender clears it itself (src/island.stet).

Each state and journal entry is sealed with a digest of its world's plan, and each state names the one
before it. That's how a stray write is told from one that was cut short (src/identity.stet).

An island that can't go on sleeps and tries again (src/waiting.stet), so it's free to say whom it's
waiting for (src/wait_reasons.stet).

A command that only reads takes no lock, and looks for a lull between saves. If it finds none for a
quarter of a second, it keeps the islands out while it copies their states (src/snapshot.stet). So
`status` can be polled. slow/polling.sh times that.

## What's proved

`stet prove --thorough` proves these for every plan and seed. Each proof stops somewhere, and the next
section says where, under the same headings.

**All the islands together.** These hold after any number of saves in any order, and so also when a
process has died halfway through a crossing (src/runs.stet). They assume that a load returns the latest
save, and that nothing else writes to the file. A release counts as a birth here.

- A vole that has been born and hasn't died is in exactly one place, and any other is in none. No
  two voles, living or dead, share a number. No island is over its room.
- Until every island has finished, at least one has a step that it needn't wait for. Islands never
  wait for each other's progress in a ring, or for an island that has finished.
- The list behind `voles` and `check` has each living vole once, at its place, and no other.
- `new` and `run` make only the saves that these rules cover, given the states that they load
  (src/moves.stet).

**Locking, saving and reading**

- A running island only saves a region that it has locked. A step locks at most two regions, its own
  and one other, the lower first. It keeps neither if it can't get both, or once it's over.
- In a crossing, the sender's list is only cleared after the receiver's change has been saved.
- A save writes its journal entry, then syncs, and then writes its state. No two regions overlap. An
  island syncs before it exits as finished.
- Each write stays inside its own part of its island's region. That's checked on every write, and the
  island stops if a state or a journal entry doesn't fit.
- A command that only reads starts again if any state's size or checksum changed while it read.
- Such a command refuses a file in which two neighbors disagree about their crossings, and no run
  leaves them like that.

**Waiting**

- Whoever holds the locks, the reasons that are chosen for a wait include each neighbor that was found to
  be missing, and call no other island missing.

**One season on one island** (src/ecology.stet)

- No vole is left alive eight seasons after the season recorded for its birth.
- Pups never come in winter, need a male at the start of the season, and number at most five for each
  female then.
- A release puts out as many voles as the plan asks for, or fewer only if they fill the island. There
  are none in a season without a release. They're newborn, female and male by turns, numbered after
  the season's pups, and none of them leaves in that season.
- Each island, season and landing has a different number from which to draw its dice.

**Charts**

- Each journal entry has the island's season and population after that step. A chart takes a season's
  population from the last entry that it has read for it.
- Its extinctions, colonizations and recolonizations are exactly those in the populations.
- The vole only counts as having died out everywhere if every island is empty in the latest season.
  It died out in the first season of that unbroken stretch without voles.

**Forecasts**

- With the same plan and seeds, the number of runs that lasted never rises with a later season or a
  higher floor.
- Each seed is played once, and its run is lost in the first season that counts in which the voles are
  below the floor. Of the runs that were lost soonest, the one with the lowest seed is picked.
- A chance is rounded with halves up, lies within its interval, and only shows as 0.0% for none and
  100.0% for all.
- Once it has read the plan, a forecast opens no file.

**Plans**

- The parser allows two islands one route at most.

## What's only tested

`stet test --thorough --scripts` runs the tests. Each module's are beside it. Those in src/main.tests and
src/end_to_end/ run whole commands on a simulated machine, and the scripts in test/ run real processes.
Anything that isn't listed above is at most tested, and these are the main such things.

**All the islands together**

- Whole runs end, and a seed tells the same story every time. Tests compare runs with a plain model in
  one process, which shares no logic with the program (src/model.tests). They try random schedules, a
  simulated kill, power cut or failed write at each file operation, and real processes under SIGKILL
  and SIGSTOP.
- A seed tells the story that it did in earlier builds, and older worlds open and run on. Tests pin one
  seed's story and one new world's bytes, and finish a half-run world of each older format.
- A release changes nothing in an earlier season. Tests play random plans with and without one.

**Locking, saving and reading**

- A load returns the latest save, and a save that's cut short has no effect.
- A lock covers the right bytes, and the kernel's locks keep other islands out.
- A region has room for the worst case, even beside a much larger island or with releases.
- A reader sees all the islands at one moment, is prompt, and leaves them free most of the time.
- A spoiled file that a reader accepts still has every vole, and a file that's cut short is refused.
- An island stops if it loses its file, though it may finish a save first.
- A world that's copied over a running one tells its own story or is refused. Tests copy at each file
  operation of a crossing and of a reader, and over real processes.

**Waiting**

- An island finds the neighbors that are missing and the holder of a lock. It gives the right main reason,
  at the right time and in the right words.

**One season on one island**

- Voles die, breed, leave and settle at the rates that the plan gives.
- A pup's parents survive the season's deaths.
- Each island applies the proved rules with the right season and the right dice, and records the right
  season for a pup's birth.

**Charts**

- A chart reads the journals correctly, and finds the latest season that every island has finished.
- The verdict, the drawings and the other commands' reports show what was found.

**Forecasts**

- A run, with or without a loss, tells the story that the islands' processes do. It takes their own steps,
  in one fixed order (src/lockstep.stet). Tests compare it with the plain model and with simulated and
  real processes, a loss with the plan's text less those lines, and the table of islands with the chart's
  extinctions and colonizations.
- A forecast counts the voles correctly, finds the season from which the floor counts, and plays each loss
  with the same seeds and floor.
- The interval is Wilson's, and each number is in the right place in the text and the CSV.

**Plans**

- The parser reads each line as described above, and refuses a bad one.
