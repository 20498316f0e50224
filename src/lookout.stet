// What a waiting island can find out about the others. No step depends on it, so it takes no lock.
import ./identity { Unreadable }
import ./island { Island }
import ./locks
import ./plan { IslandId }
import ./slots { Stamps }
import ./snapshot { Snapshot }
import ./world { World }

// Remembers what it last saw of each island, so that a long wait doesn't load any over and over.
pub type Lookout { glimpses: Map<IslandId, (Stamps, Island)> = Map() }

pub fn Lookout.new() -> Lookout { Lookout {} }

// Returns an island's outline, or none if its region is damaged or was torn by a save.
pub fn Lookout.glimpse(edit self, world: World, id: IslandId) -> Island? {
  stamps = world.stamps(id)
  if @glimpses.get(id) is some((seen, known)) and seen == stamps { return known }

  saved = world.load(id) catch Unreadable(_) { return none }
  outline = saved.island.outline()
  @glimpses[id] = (stamps, outline)
  outline
}

// Returns the neighbors that aren't running, and that the waiter needs in order to end the season
// that it's in or about to begin.
pub fn Lookout.missing(edit self, world: World, waiter: Island) -> List<IslandId> {
  if waiter.next_step(world.plan) is some(:begin_season) {
    neighbors = world.plan.neighbors(waiter.id).map(neighbor => neighbor.id)
    return neighbors.filter(other => not locks.is_attended(world, other))
  }

  // A neighbor that has landed our migrants has sent its own too. If it was killed halfway through
  // that crossing, it's still on the waiter's list, so this looks at its own state.
  waiter.outgoing.filter(other => {
    not locks.is_attended(world, other)
      and not (@glimpse(world, other) is some(neighbor) and neighbor.has_landed(waiter))
  })
}

// Fails if the waiter's partner is missing and could never go on, because it would refuse the world
// as damaged, or would wait for a missing island that would. Nothing else could end such a wait.
pub fn Lookout.refuse_damage(edit self, world: World, waiter: Island) {
  var id = waiter.partner()
  while not locks.is_attended(world, id) {
    // Running islands can make glimpses look like damage, so a snapshot has the last word.
    absent = @glimpse(world, id) else return fail_if_damaged(world)
    partner = @glimpse(world, absent.partner()) else return fail_if_damaged(world)
    if not absent.must_wait_for(partner) {
      if not absent.keeps_up_with(partner) { fail_if_damaged(world) }
      return
    }

    id = partner.id
  }
}

// Taking a snapshot fails unless every region is sound, and in step with its neighbors.
fn fail_if_damaged(world: World) { _ = Snapshot.read(world) }
