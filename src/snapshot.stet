// Reads all the islands as they were at one moment, even while they run. It never waits for a lock,
// because a paused island may hold one, and that's just when the ecologist wants to look.
import ./archipelago { are_in_step, are_well_formed, places, places_at }
import ./ecology { Vole }
import ./island { Island, in_water }
import ./locks
import ./plan { IslandId, Plan }
import ./slots { Saved, Slots, Stamps }
import ./timer
import ./world { World }

pub data Snapshot { regions: List<Saved> }

pub type Place = on(IslandId) | swimming(from: IslandId, to: IslandId)

spec fn Snapshot.is_in_step(self, plan: Plan) -> Bool {
  every route in plan.routes {
    @regions.get(route.from) is some(one)
      and @regions.get(route.to) is some(other)
      and are_in_step(one.island, other.island)
      and are_in_step(other.island, one.island)
  }
}

// How long a reader tries to get by without locks. However often it's run, the islands then have at
// least this long to themselves for each time that it stops them.
const forbearance = 250ms

pub fn Snapshot.read(world: World) -> Snapshot {
  // Whatever is in the file, each two neighbors in a reading are as a run could have left them.
  claim if succeeds { result.is_in_step(world.plan) }

  var regions = List<Saved>()
  for found in take read_at_one_moment(world) { regions.push(world.decode(regions.size, found)) }
  snapshot = Snapshot { regions }
  if snapshot.find_straggler(world.plan) is some(id) { fail world.damaged(id) }
  snapshot
}

// It's the unchanged stamps that show a reading to be whole. The locks only make sure that running
// islands come to a stop, so that there is such a reading.
fn read_at_one_moment(world: World) -> List<Slots> {
  (count, began) = (world.plan.sites.size, Clock.monotonic())
  while Clock.monotonic() - began < forbearance {
    if try_read(world) is some(reading) { return reading }
    timer.sleep(1ms)
  }

  loop {
    for id in 0..count { _ = locks.try_lock_to_read(world, id) }
    if try_read(world) is some(reading) {
      for id in 0..count { locks.unlock_region(world, id) }
      return reading
    }

    timer.sleep(1ms)
  }
}

// Returns none if an island was saved during the reading.
fn try_read(world: World) -> List<Slots>? {
  // A reading is only accepted if the stamps were the same before its first read and after its
  // last.
  claim before World.read_slots(_, _) { stamps returned _ }
  claim if succeeds and result is not none {
    after World.read_slots(_, _) returned _ { stamps returned _ }
      and every stamps(_) returned first {
        every stamps(_) returned second { first == second }
      }
  }

  before = stamps(world)
  var reading = List<Slots>()
  for id in 0..world.plan.sites.size { reading.push(world.read_slots(id)) }
  if stamps(world) == before { reading } else { none }
}

// Returns an island that's further behind a neighbor than any run leaves it. Its latest slot has
// been spoiled, or the file was copied while it changed.
fn Snapshot.find_straggler(self, plan: Plan) -> IslandId? {
  claim (result is none) == @is_in_step(plan)

  for route in plan.routes {
    (one, other) = (@regions[route.from].island, @regions[route.to].island)
    if not one.keeps_up_with(other) { return route.from }
    if not other.keeps_up_with(one) { return route.to }
  }

  none
}

// So no reading of a run has a straggler, even halfway through a crossing.
pub proof fn a_run_is_in_step(plan: Plan, snapshot: Snapshot) {
  require archipelago.are_sound(plan, snapshot.regions.map(region => region.island))

  claim snapshot.is_in_step(plan)
}

fn stamps(world: World) -> List<Stamps> {
  List.filled_by(world.regions.size, id => world.stamps(id))
}

pub spec fn is_at(islands: [Island], vole: Vole, place: Place) -> Bool {
  match place {
    :on(id) => islands.get(id) is some(island) and island.residents.has(vole)
    :swimming(from, to) => islands.get(from) is some(sender)
      and islands.get(to) is some(receiver)
      and in_water(vole, sender, receiver) > 0
  }
}

// Returns every living vole and where it is, island by island.
pub fn Snapshot.whereabouts(self) -> List<(Vole, Place)> {
  spec islands = @regions.map(region => region.island)

  // Each vole is listed once for each place that it's in, and only where it is. runs.stet proves
  // that the islands are always well formed, and that a living vole has one place.
  claim if are_well_formed(islands) {
    every vole: Vole {
      result.count(entry => entry.0 == vole) == places(islands, vole)
    } and every entry in result { is_at(islands, entry.0, entry.1) }
  }

  var found = List<(Vole, Place)>()
  for done, region in @regions {
    invariant if are_well_formed(islands) {
      every vole: Vole {
        found.count(entry => entry.0 == vole)
          == islands[..done].sum(island => places_at(islands, island, vole))
      } and every entry in found { is_at(islands, entry.0, entry.1) }
    }

    found.append(@whereabouts_at(region.island))
  }

  found
}

// Returns the voles that are on this island or swimming away from it.
fn Snapshot.whereabouts_at(self, island: Island) -> List<(Vole, Place)> {
  spec islands = @regions.map(region => region.island)
  spec is_ours = are_well_formed(islands) and islands.get(island.id) == island

  claim if is_ours {
    every vole: Vole {
      result.count(entry => entry.0 == vole) == places_at(islands, island, vole)
    }
  }

  claim if is_ours {
    every entry in result { is_at(islands, entry.0, entry.1) }
  }

  var found: List<(Vole, Place)> = island.residents.map(vole => (vole, Place.on(island.id)))
  for done, to in island.outgoing {
    invariant every vole: Vole {
      found.count(entry => entry.0 == vole)
        == island.residents.count_of(vole)
          + archipelago.swimming_to_each(islands, island, island.outgoing[..done], vole)
    }

    invariant if is_ours {
      every entry in found { is_at(islands, entry.0, entry.1) }
    }

    swimmers = island.swimming_to(@regions[to].island)
    prove every vole in swimmers { in_water(vole, island, islands[to]) > 0 } by {
      count_of_positive(swimmers, vole)
    }

    found.append(swimmers.map(vole => (vole, Place.swimming(island.id, to))))
  }

  prove if is_ours {
    every vole: Vole {
      found.count(entry => entry.0 == vole) == places_at(islands, island, vole)
    }
  } by {
    prove every vole: Vole {
      found.count(entry => entry.0 == vole) == places_at(islands, island, vole)
    } by {
      archipelago.crossings_add_up(islands, island, island.outgoing, vole)
    }
  }

  found
}
