// The byte-range locks on the world file. The kernel drops a process's locks when it dies, so none
// is ever left stale.
import system
import ./plan { IslandId }
import ./world { World }

// Another process has locked this island's region.
pub data Busy { region: IslandId }

// Locks the regions of an island and of its partner, which may be the same.
pub fn lock_pair(world: World, id: IslandId, partner: IslandId) {
  // Every process locks the lower region first.
  claim before try_lock_region(_, next, _) {
    every try_lock_region(_, earlier, _) returned _ { earlier < next }
  }

  // It locks no other region, so it holds up no crossing between two other islands.
  claim before try_lock_region(_, region, _) { region == id or region == partner }

  claim if succeeds {
    try_lock_region(_, id, _) returned true
      and try_lock_region(_, partner, _) returned true
      and unlock_region never called
  }

  // If the second is busy it gives the first back, so nobody waits while holding a lock.
  claim if fails Busy(_) {
    after try_lock_region(_, region, _) returned true { unlock_region(_, region) returned _ }
  }

  (low, high) = (min(id, partner), max(id, partner))
  if not try_lock_region(world, low, id) { fail Busy { region: low } }
  if high != low and not try_lock_region(world, high, id) {
    unlock_region(world, low)
    fail Busy { region: high }
  }
}

pub fn unlock_pair(world: World, id: IslandId, partner: IslandId) {
  claim if succeeds {
    unlock_region(_, id) returned _ and unlock_region(_, partner) returned _
  }

  if partner != id { unlock_region(world, partner) }
  unlock_region(world, id)
}

// The lock runs on past the data, as far as its holder's name tag. So the one call that takes the
// lock also says who has it, even if the holder is paused the moment after.
fn try_lock_region(world: World, id: IslandId, holder: IslandId) -> Bool {
  region = world.regions[id]
  try_lock(world, region.start, region.name_tags + holder + 1, :exclusive)
}

pub type Holder = island(IslandId) | reader

// Returns the other process that has this region locked. It takes several calls to find out, so the
// answer may be wrong if the lock changes hands meanwhile.
pub fn holder(world: World, id: IslandId) -> Holder? {
  // The locked tags come first, so this searches for how many there are.
  var low = 0, high = world.plan.sites.size
  while low < high {
    middle = (low + high) / 2
    if is_locked(world, world.regions[id].name_tags + middle) {
      low = middle + 1
    } else {
      high = middle
    }
  }

  if low > 0 { return :island(low - 1) }
  if is_locked(world, world.regions[id].start) { :reader } else { none }
}

// Readers share a region with each other, and keep islands out of it.
pub fn try_lock_to_read(world: World, id: IslandId) -> Bool {
  region = world.regions[id]
  try_lock(world, region.start, region.name_tags, :shared)
}

pub fn unlock_region(world: World, id: IslandId) {
  region = world.regions[id]
  if not try_lock(world, region.start, region.presence, :unlock) {
    panic("an unlock is never busy")
  }
}

// Marks the island as running until this process ends. Returns false if another process has.
pub fn try_attend(world: World, id: IslandId) -> Bool {
  presence = world.regions[id].presence
  try_lock(world, presence, presence + 1, :exclusive)
}

// Whether another process is running this island. It may be paused.
pub fn is_attended(world: World, id: IslandId) -> Bool {
  is_locked(world, world.regions[id].presence)
}

fn is_locked(world: World, at: Int) -> Bool {
  match Disk.is_locked(world.file.handle, at, 1) {
    :locked => true
    :unlocked => false
    :failed(reason) => fail world.file.error(reason)
  }
}

fn try_lock(world: World, start: Int, end: Int, mode: system.Lock) -> Bool {
  match Disk.lock(world.file.handle, start, end - start, mode) {
    :done => true
    :failed(:busy) => false
    :failed(reason) => fail world.file.error(reason)
  }
}
