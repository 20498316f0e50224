# Notes

## Open questions
- The spec doesn't say what becomes of a migrant that finds no room. Here it dies, and is recorded
  as turned away. It doesn't swim home.
- The spec doesn't say what counts as a recolonization. Here an island is extinct when a season
  ends with no vole on it, and recolonized when a later one ends with any, even a lone male.
- The spec gives no speed. Each crossing reloads and rewrites all of both islands' voles, so an island
  with room for 100,000 and 100 neighbors takes about six seconds a season. Saving only what changes
  would be faster, and needs a new file format.
- The spec gives no sizes. The file has room for the worst case, so on ext4 `new` refuses 100 islands
  that are all neighbors, with room for 10,000 and 10,000 seasons, though they'd use far less. Journals
  that grow as needed would lift that, and need a new file format too.
- A `new` that's killed leaves a file that every command refuses, and that has to be removed by hand.
  Should a second `new` replace it? Here it doesn't, since it might be a damaged world.

## Rules that must always hold
1. Every living vole is in exactly one place, even if a process dies halfway through a crossing.
2. No vole appears or vanishes without a record of its birth or its death, and no two share a number.
3. Islands never deadlock, and a crossing holds up no crossing between two other islands.
4. An island that must wait for a missing neighbor says which one.
5. The same seed tells the same story, however the processes are scheduled, paused or killed.
6. An island never holds more voles than it has room for.

## Other rules
- A power cut is survived like a kill. A failed sync isn't, since the kernel may have dropped any
  island's writes: the island stops, and advises a new world from the same plan. If the old one is
  run on anyway, it tells the same story or is refused as damaged.
- An island waits for as long as it takes. It says why after a second, and again only if the reason
  changes. For a neighbor that's running, it allows its own `--pace` on top of that second.
- A wait also names each other neighbor that isn't running and has yet to land this season's migrants.
- A wait for a lock only names a holder that has had it at every try for half a second. Otherwise it
  says that others keep the region busy.
- A command that only reads keeps the islands out for a moment. If it's paused just then, they wait,
  and say that it's a reader.
- A second process for an island that's running tries for a second, and then exits with 1.
- A chart shows only the seasons that an island has finished. Its verdict stops at the slowest island.
- An island that began empty is "colonized" the first time, and not "recolonized".
- In the CSV, season 0 counts the founders as born. Migrants that drown or are turned away count
  for the island that they were swimming to.
- A file that has been cut short is refused by every command. So is a reading in which two neighbors
  disagree about their crossings, as they may in a copy that was made while the islands ran.
- An island stops at its next turn if its file has been removed, cut short, or overwritten by a world
  with another plan. Renaming the file does no harm.
- `new` fails if the worst case for the plan is larger than the file system allows a file to be.
- The world file needs a local file system. Locks and caches on a network's aren't supported.
