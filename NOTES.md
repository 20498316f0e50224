# Notes

## Open questions
- Is a dead neighbor "needed" once it has landed this season's migrants? Here it isn't, in any wait,
  so an island can still name only a paused neighbor, and the dead one when the season has ended.
- If a paused process has a missing neighbor's region locked, should the wait name both? Here it says
  only that the neighbor isn't running, since an islet is to say "nothing more while that holds".

## Rules that must always hold
1. Every living vole is in exactly one place, even if a process dies halfway through a crossing.
2. No vole appears or vanishes without a record of its birth or its death, and no two share a number.
   A release counts as a birth.
3. Islands never deadlock, and a crossing holds up no crossing between two other islands.
4. An island that needs a neighbor that isn't running names it, whoever holds the locks.
5. The same seed tells the same story, however the processes are scheduled, paused or killed.
6. An island never holds more voles than it has room for.
7. Each run of a forecast, with or without a loss, tells exactly the story that the islands' own
   processes tell for that plan and seed.
8. With the same plan and seeds, the number of runs that lasted never rises with a later season or a
   higher floor.
9. Every seed tells the same story as it did in earlier builds, and their worlds still open and run on.
10. A release changes nothing in any earlier season.
11. No command passes off another world's voles as this one's.

## Other rules
- A migrant that finds no room dies, and is recorded as turned away. It doesn't swim home.
- An island is extinct when a season ends with no vole on it, and recolonized when a later one ends
  with any, even a lone male.
- A power cut is survived like a kill. A failed sync isn't, since the kernel may have dropped any
  island's writes: the island stops, and advises a new world from the same plan. If the old one is
  run on anyway, it tells the same story or is refused as damaged.
- An island waits for as long as it takes. It says why after a second, and again only if the reason
  changes. For a neighbor that's running, it allows its own `--pace` on top of that second.
- Every wait, even one for a lock, also names each other neighbor that isn't running and has yet to
  land this season's migrants. Between two seasons, that's the season which is about to begin.
- A wait for a lock only names a holder that has had it at every try for half a second. Otherwise it
  says that others keep the region busy, unless the neighbor that it needs next isn't running or has
  been found behind. Then it names that neighbor, as if there were no lock.
- A wait for the region of a missing neighbor names the neighbor and no holder, until it's started.
- A command that only reads takes no lock, unless it finds no lull between saves for a quarter of a
  second. Then it keeps the islands out while it copies their states. If it's paused just then, they
  wait, and say that it's a reader.
- A second process for an island that's running tries for a second, and then exits with 1.
- A chart shows only the seasons that an island has finished. Its verdict stops at the slowest island.
- If no vole is left by then, the verdict gives the season since which there has been none, even if a
  release is still to come, unless it's the first release of a plan with no founders.
- Nothing warns that a release was cut short, even if its line asks for more than the whole room.
- An island that loses its last vole and has a release in the same season hasn't died out.
- A `release` line may come above the `seasons` line. If it's then past the last season, it's the
  release's line that's refused, once the other lines have been read.
- An island that began empty is "colonized" the first time, and not "recolonized".
- In the CSV, season 0 counts the founders as born. Migrants that drown or are turned away count
  for the island that they were swimming to.
- A file that has been cut short is refused by every command. So is a reading in which two neighbors
  disagree about their crossings, as they may in a copy that was made while the islands ran.
- An island stops at its next turn if its file has been removed, cut short, or overwritten by a world
  with another plan. Renaming the file does no harm.
- `new` fails if the worst case for the plan is larger than the file system allows a file to be.
- An island stops waiting, and refuses the world too, if its neighbor is missing and could never go on
  because of damage.
- An earlier build refuses a world that's made now, and an older one once this build has run it on.
- The world file needs a local file system. Locks and caches on a network's aren't supported.
- A forecast whose seeds would pass 9,223,372,036,854,775,807 exits with 1, and prints nothing.
- A forecast gives the chance of lasting to each quarter of the seasons, rounded up, without repeats.
  Of the runs that were lost soonest, it names the lowest seed.
- A forecast's percentages have one decimal, with halves rounded up. Only exactly none shows as 0.0%,
  and only exactly all as 100.0%. That goes for the ends of an interval too. Its counts have no commas.
- The table of losses has the fewest lasted first. Ties keep islands before routes, each in the plan's
  order, which is also the CSV's order. A route's ends are named in the order of its line.
- Without its only island, a plan is lost in season 0, and ends with no voles and no islands.
