# Notes

## Open questions
- The spec doesn't say what becomes of a migrant that finds no room. Here it dies, and is recorded
  as turned away. It doesn't swim home.
- The spec doesn't say what counts as a recolonization. Here an island is extinct when a season
  ends with no vole on it, and recolonized when a later one ends with any, even a lone male.

## Rules that must always hold
1. Every living vole is in exactly one place, even if a process dies halfway through a crossing.
2. No vole appears or vanishes without a record of its birth or its death, and no two share a number.
3. Islands never deadlock, and a crossing holds up no crossing between two other islands.
4. An island that must wait for a missing neighbor says which one.
5. The same seed tells the same story, however the processes are scheduled, paused or killed.
6. An island never holds more voles than it has room for.

## Other rules
- A power cut is survived like a kill. A failed sync isn't, since the kernel may have dropped any
  island's writes: the island stops, and advises a new world from the same plan. If the old one is
  run on anyway, it tells the same story or is refused as damaged.
