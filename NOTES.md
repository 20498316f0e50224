# Notes

## Rules that must always hold
1. Every living vole is in exactly one place, even if a process dies halfway through a crossing.
2. No vole appears or vanishes without a record of its birth or its death, and no two share a number.
   A release counts as a birth.
3. Islands never deadlock, and a crossing holds up no crossing between two other islands.
4. An island waits for as long as it takes, and names each missing neighbor that it needs, whoever holds
   the locks. It says why it's waiting after a second, and again only if the reason changes.
   - A neighbor is missing if it isn't running. It's needed until it has landed the migrants of this
     season or, between two seasons, of the next. After that it isn't named until the season has ended,
     so an island may name a paused neighbor and not a dead one.
   - A wait for a lock names a holder, which may be a reader, that has had it at every try for half a
     second. But a wait for a missing neighbor's region names the neighbor, and no holder.
   - With no holder to name, the island names the neighbor that it needs next, if that one is missing or
     has been found behind. Otherwise it says that others keep the region busy.
   - If none is missing, a neighbor that's behind is allowed the island's own `--pace` on top of the second.
   - The island stops waiting, and refuses the world, if a missing neighbor could never go on because of
     damage.
5. The same plan and seed tell the same story, however the processes are scheduled, paused or killed, and
   in every build. Each run of a forecast, with or without a loss, tells exactly that story too.
6. An island never holds more voles than it has room for.
7. With the same plan and seeds, the number of runs that lasted never rises with a later season or a
   higher floor.
8. A release changes nothing in any earlier season.
9. No command passes off another world's voles as this one's.
10. A world of any earlier format opens and runs on. A build that only knows earlier formats refuses a
    new world, and an older one that this build has run on.

## Other rules

### Running
- A second process for an island that's running tries for a second, and then exits with 1.
- A power cut is survived like a kill. A failed sync isn't, since the kernel may have dropped any
  island's writes: the island stops, and advises a new world from the same plan. If the old one is
  run on anyway, it tells the same story or is refused as damaged.
- An island stops at its next turn if its file has been removed, cut short, or overwritten by a world
  with another plan. Renaming the file does no harm.
- The world file needs a local file system. Locks and caches on a network's aren't supported.

### Plans
- A `release` line may come above the `seasons` line. If it's then past the last season, it's the
  release's line that's refused, once the other lines have been read.

### Charts
- An island dies out when a season ends with no vole on it, so not if a release replaces its last vole
  in the same season. It's recolonized when a later season ends with any, even a lone male. One that
  began empty is "colonized" the first time.
- A chart shows only the seasons that an island has finished, and its verdict stops at the slowest
  island. If no vole is left by then, the verdict gives the season since which there has been none,
  even if a release is still to come, unless that's the first release of a plan with no founders.
- In the CSV, season 0 counts the founders as born. A migrant that finds no room is "turned away". It
  counts for the island that it was swimming to, and so does one that drowns.

### Forecasts
- A forecast whose seeds would pass 9,223,372,036,854,775,807 exits with 1, and prints nothing.
- It gives the chance of lasting to each quarter of the seasons, rounded up, without repeats.
- Its counts have no commas. All its percentages, even the ends of an interval, have one decimal and are
  rounded as README.md says of a chance.
- The table of losses has the fewest lasted first. Ties keep islands before routes, each in the plan's
  order, which is also the CSV's order. A route's ends are named in the order of its line.
- Without its only island, a plan is lost in season 0, and ends with no voles and no islands.
