// The byte-range locks on the world file. The kernel drops a process's locks when it dies, so none
// is ever left stale.
import system
import ./plan { IslandId }
import ./world { World }

// Another process has locked this island's region.
pub data Busy { region: IslandId }

// Runs `work` with the regions of an island and of its partner locked, which may be the same. Every
// process locks the lower region first. If the second is busy it gives the first back, so that
// nobody is held up by a process that is itself only waiting.
pub fn with_regions<T: Owned, E>(
  world: World,
  id: IslandId,
  partner: IslandId,
  work: fn() -> T fails E,
) -> T {
  (low, high) = (min(id, partner), max(id, partner))
  if not try_lock_region(world, low) { fail Busy { region: low } }
  if high != low and not try_lock_region(world, high) {
    unlock_region(world, low)
    fail Busy { region: high }
  }

  // A failure here ends the process, which frees the locks.
  outcome = work()
  if high != low { unlock_region(world, high) }
  unlock_region(world, low)
  outcome
}

fn try_lock_region(world: World, id: IslandId) -> Bool {
  region = world.regions[id]
  try_lock(world, region.start, region.name_tags, :exclusive)
}

fn unlock_region(world: World, id: IslandId) {
  region = world.regions[id]
  if not try_lock(world, region.start, region.presence, :unlock) {
    panic("an unlock is never busy")
  }
}

// Marks the island as running until this process ends. Returns false if another process has.
pub fn try_attend(world: World, id: IslandId) -> Bool {
  presence = world.regions[id].presence
  try_lock(world, presence, presence + 1, :exclusive)
}

fn try_lock(world: World, start: Int, end: Int, mode: system.Lock) -> Bool {
  match Disk.lock(world.file.handle, start, end - start, mode) {
    :done => true
    :failed(:busy) => false
    :failed(reason) => fail world.file.error(reason)
  }
}
