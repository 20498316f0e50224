// Reads all the islands as they were at one moment, even while they run. It never waits for a lock,
// because a paused island may hold one, and that's just when the ecologist wants to look.
import ./ecology { Vole }
import ./frame
import ./locks
import ./plan { IslandId }
import ./waiting
import ./world { Saved, Unreadable, World }

pub data Snapshot { regions: List<Saved> }

pub type Place = on(IslandId) | swimming(from: IslandId, to: IslandId)

// It's the unchanged stamps that show a reading to be whole. The locks only make sure that running
// islands come to a stop, so that there is such a reading.
pub fn Snapshot.read(world: World) -> Snapshot {
  count = world.plan.sites.size
  loop {
    for id in 0..count { _ = locks.try_lock_to_read(world, id) }
    if try_read(world) is some(snapshot) {
      for id in 0..count { locks.unlock_region(world, id) }
      return snapshot
    }

    waiting.sleep(1ms)
  }
}

// Returns none if an island was saved during the reading.
fn try_read(world: World) -> Snapshot? {
  // A reading is only accepted if the stamps were the same before its first load and after its
  // last.
  claim before World.load(_, _) { stamps returned _ }
  claim if succeeds and result is not none {
    after World.load(_, _) returned _ { stamps returned _ } and every stamps(_) returned first {
      every stamps(_) returned second { first == second }
    }
  }

  before = stamps(world)
  var regions = List<Saved>()
  for id in 0..world.plan.sites.size {
    saved = world.load(id) catch Unreadable(damage) {
      // An island that overwrites each slot just as it's being read makes both look torn.
      if stamps(world) == before { fail damage }
      return none
    }

    regions.push(saved)
  }

  if stamps(world) == before { Snapshot { regions } } else { none }
}

fn stamps(world: World) -> List<List<u8>?> {
  var all = List<List<u8>?>()
  for region in world.regions {
    for index in 0..2 { all.push(frame.stamp(world.file, region.slot(index))) }
  }

  all
}

// Returns every living vole and where it is, island by island.
pub fn Snapshot.whereabouts(self) -> List<(Vole, Place)> {
  var found = List<(Vole, Place)>()
  for region in @regions {
    island = region.island
    for vole in island.residents { found.push((vole, :on(island.id))) }
    for to in island.outgoing {
      for vole in island.swimming_to(@regions[to].island) {
        found.push((vole, :swimming(island.id, to)))
      }
    }
  }

  found
}
