import random
import ./model
import ./plan { Biology }

// All the islands in memory, and every vole that the chapters say is alive.
type Archipelago { plan: Plan, islands: List<Island> = [], living: Set<Vole> = Set() }

fn Archipelago.new(plan: Plan) -> Archipelago {
  var all = Archipelago { plan }
  for id in 0..plan.sites.size {
    (island, chapter) = Island.found(plan, id)
    all.islands.push(island)
    all.record(chapter)
  }

  all
}

fn Archipelago.record(edit self, chapter: Chapter) {
  (born, dead) = match chapter.event {
    :ashore(ashore) => (ashore.born + ashore.released, copy ashore.died)
    :landing(_, landing) => (List<Vole>(), landing.drowned + landing.turned_away)
  }

  for vole in born {
    expect not @living.has(vole)
    @living.add(vole)
  }

  for vole in dead {
    expect @living.has(vole)
    _ = @living.swap_remove(vole)
  }
}

fn Archipelago.can_move(self, id: IslandId) -> Bool {
  match @islands[id].next_step(@plan) else return false {
    :begin_season => true
    :receive(other) | :see_off(other) => not @islands[id].must_wait_for(@islands[other])
  }
}

// With `dies_halfway`, a crossing stops after the receiver's change.
fn Archipelago.move(edit self, id: IslandId, dies_halfway: Bool) {
  match @islands[id].next_step(@plan) else return {
    :begin_season => @record(@islands[id].begin_season(@plan))
    :receive(from) => {
      @record(@islands[id].receive(@plan, @islands[from], @plan.distance(id, from)))
      if not dies_halfway { @islands[from].see_off(@islands[id]) }
    }
    :see_off(to) => @islands[id].see_off(@islands[to])
  }
}

fn Archipelago.check_places(self) {
  var found = List<Vole>()
  for island in @islands {
    expect island.residents.size <= @plan.sites[island.id].room
    found.extend(island.residents)
    for receiver in @islands { found.extend(island.swimming_to(receiver)) }
  }

  expect found.size == @living.size and Set.of(found) == @living
}

fn run_in_any_order(edit rng: random.Rng, plan: Plan) {
  var all = Archipelago(plan)
  loop {
    movable = all.islands.map(island => island.id).filter(id => all.can_move(id))
    all.move(rng.choice(movable) else break, dies_halfway: rng.chance(0.3))
    all.check_places()
  }

  // Nobody can move, so unless they've all finished, that's a deadlock.
  expect all.islands.all(island => island.next_step(plan) is none and island.at_sea == [])
  expect all.islands.map(island => island.residents) == model.ending(plan)
}

test "in any order, with crashes, each vole is in one place and the story is the same" (seed: Int) {
  var rng = random.new(seed)
  plan = model.plan_with_or_without_releases(edit rng)
  run_in_any_order(edit rng, plan)
}

test "for any seed and biology, each vole is in one place and no order or crash changes the story" (
  seed: Int,
  biology: Biology,
) {
  var rng = random.new(seed)
  plan = model.plan_with_or_without_releases(edit rng)
  run_in_any_order(edit rng, Plan { ..plan, seed, biology })
}
