# Islands in one file

Can a chain of islands keep a rare vole alive? This Linux program simulates individually numbered
voles, season by season. Each island is its own process, and they trade migrants through one shared
file under byte-range locks. Pause or kill any of them: the same seed still tells the same story.

## Running it

Build it with `stet release -o out/islands`. Then:

    out/islands new examples/chain.txt chain.world
    for island in Hamar Linga Holm Skerry Stack Farray; do
      out/islands run chain.world $island --pace 100ms &
    done
    out/islands status chain.world
    wait
    out/islands chart chain.world
    out/islands chart chain.world --format svg > chain.svg
    out/islands life chain.world Holm-30
    out/islands check chain.world

Pause an island with `kill -STOP` and `kill -CONT`, or kill it in any way and `run` it again. After a
second, its neighbors print a line such as `Holm: waiting for Skerry, which isn't running`.

| Command | What it does |
|-|-|
| `new PLAN WORLD` | Creates the shared file. It never replaces one |
| `run WORLD ISLAND` | Runs one island from where it left off. `--pace` rests after each season, and `-v` prints each |
| `status WORLD` | Shows how far each island has got, and whom it's waiting for |
| `voles WORLD` | Lists every living vole and where it is |
| `life WORLD VOLE` | Tells one vole's birth, travels and death |
| `check WORLD` | Follows every vole from its birth, and fails if one is lost or doubled |
| `chart WORLD` | Charts extinctions and recolonizations. `--format` is `text`, `svg` or `csv` |

The last five only read, and work while islands are running, paused or dead. A failure exits with 1,
and a wrong command line with 2.

## The plan

A plan is a text file such as [examples/chain.txt](examples/chain.txt). `#` begins a comment.

| Line | Meaning | Default |
|-|-|-|
| `seed N` | Decides every chance | |
| `seasons N` | How long to run, up to 100,000. Season 1 is a spring | |
| `island NAME ROOM VOLES` | An island with room for up to 100,000, and its founders. There can be 1,000 | |
| `route NAME NAME METERS` | Two islands, named above, that voles can swim between | |
| `survival PERCENT` | A vole's chance of surviving a season. It's 0.85 of that in winter | 80 |
| `storms PERCENT` | The chance that an island's winter is a storm, when it's only 0.15 of that | 15 |
| `fertility PERCENT` | A female's chance of a litter, times the share of the island that's free | 80 |
| `wanderlust PERCENT` | A vole's chance of leaving, times the share of the island that's taken | 20 |
| `range METERS` | The swim that half of the migrants survive | 400 |

A season has deaths, births, departures and arrivals, in that order. No vole outlives eight seasons.
A litter has 2 to 5 pups, needs a male on the island, and never comes in winter. A neighbor that's
twice as far is chosen half as often. Migrants land from the nearest neighbor first, and each one's
chance of settling is the share of the island that's still free. The others die.

## How it works

Each island's region has two checksummed slots for its state, and a journal (src/layout.stet). To
land a neighbor's migrants, an island locks both regions, the lower first. One write to its own
region decides the crossing, and a second clears the sender's list. If the process dies in between,
that list no longer counts, and the sender clears it itself (src/island.stet).

The file is sparse: `ls` shows room for the worst case, and `du` what's used.

## What's proved

- A season's deaths, births and departures, and each of a crossing's two changes, lose no vole and
  double none. Each pup gets its island's next serial. No island goes over its room.
- In a crossing, the sender's list is only cleared after the receiver's change has been saved.
- A running island only saves a region that it has locked. A step locks just its own two regions, the
  lower first, and keeps neither if it can't get both, or once it's over.
- Islands never wait for each other's progress in a ring, or for an island that has finished.

Those are about single steps. The rest is only tested:

- That whole runs keep every vole in one place, end, and tell the same story as a plain model in one
  process. Tests try random schedules, a simulated kill, power cut or failed write at each file
  operation, and real processes under SIGKILL and SIGSTOP.
- The file's format and its recovery, which bytes a lock covers, and the messages about waiting.
- The population model's rates, the plan's parser, the reports and the charts.

That a state or a journal entry fits its part of the file is checked on every write.
