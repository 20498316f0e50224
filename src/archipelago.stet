// What one move does to all the islands together. This is only for proofs, and runs.stet goes on
// from here.
import ./ecology { Migrant, Vole }
import ./island { Chapter, Island, in_water }
import ./moves { is_pending }
import ./plan { IslandId, Plan, routes_go_both_ways }

// Whether the migrant is still in the water. Its sender's list may be out of date.
pub spec fn is_swimming(islands: [Island], sender: Island, migrant: Migrant) -> Bool {
  islands.get(migrant.to) is some(receiver) and is_pending(sender, receiver)
}

// How many times the vole is on this island, or swimming away from it.
pub spec fn places_at(islands: [Island], island: Island, vole: Vole) -> Int {
  island.residents.count_of(vole)
    + island.at_sea.count(migrant => migrant.vole == vole and is_swimming(islands, island, migrant))
}

// How many places the vole is in.
pub spec fn places(islands: [Island], vole: Vole) -> Int {
  islands.sum(island => places_at(islands, island, vole))
}

// What a reader relies on: each island is at its own position, and lists no crossing twice.
pub spec fn are_well_formed(islands: [Island]) -> Bool {
  every id, island in islands {
    island.id == id and every to: IslandId { island.outgoing.count_of(to) <= 1 }
  }
}

// What's true of each island between any two moves.
pub spec fn fits(plan: Plan, island: Island) -> Bool {
  plan.sites.get(island.id) is some(site)
    and island.residents.size <= site.room
    and island.at_sea.size <= site.room
    and island.season <= plan.seasons
    and every other: IslandId {
      island.incoming.count_of(other) <= plan.routes_between(island.id, other)
        and island.outgoing.count_of(other) <= plan.routes_between(island.id, other)
    }
}

// What's true of each two neighbors: a sender keeps a crossing open until it has been landed, and
// is only ever a season ahead of a receiver that has landed the season before.
pub spec fn are_in_step(sender: Island, receiver: Island) -> Bool {
  (not is_pending(sender, receiver) or sender.outgoing.has(receiver.id))
    and (sender.season <= receiver.season
      or (sender.season == receiver.season + 1
        and sender.incoming.has(receiver.id)
        and not receiver.incoming.has(sender.id)))
}

pub spec fn are_sound(plan: Plan, islands: [Island]) -> Bool {
  islands.size == plan.sites.size
    and every id, island in islands { island.id == id and fits(plan, island) }
    and every from in 0..islands.size {
      every to in 0..islands.size {
        plan.routes_between(from, to) == 0 or are_in_step(islands[from], islands[to])
      }
    }
}

// One save: an island's next state, the other island that's involved, and any chapter.
pub spec data Move { next: Island, partner: IslandId, chapter: Chapter? }

pub spec fn Move.is_allowed(self, plan: Plan, islands: [Island]) -> Bool {
  @next.id < islands.size
    and @partner < islands.size
    and moves.is_move(plan, islands[@next.id], islands[@partner], @next, @chapter)
}

pub spec fn Move.applied_to(self, islands: [Island]) -> [Island] {
  if @next.id < islands.size { islands.with_item_at(@next.id, @next) } else { islands }
}

pub spec fn Move.born(self) -> [Vole] {
  if @chapter is some(chapter) and chapter.event is :ashore(ashore) { ashore.newborn() } else { [] }
}

pub spec fn Move.dead(self) -> [Vole] {
  chapter = @chapter else return []
  match chapter.event {
    :ashore(ashore) => ashore.died
    :landing(_, landing) => landing.drowned + landing.turned_away
  }
}

pub proof fn a_move_keeps_islands_sound(plan: Plan, islands: [Island], move: Move) {
  require are_sound(plan, islands), move.is_allowed(plan, islands)

  claim are_sound(plan, move.applied_to(islands))

  (id, later) = (move.next.id, move.applied_to(islands))
  prove every other in 0..islands.size {
    plan.routes_between(id, other) == plan.routes_between(other, id)
      and (plan.routes_between(id, other) == 0
        or (are_in_step(later[id], later[other]) and are_in_step(later[other], later[id])))
  } by {
    routes_go_both_ways(plan, id, other)  // So each is the other's neighbor, or neither is.
    if plan.routes_between(id, other) != 0 {
      stays_in_step(plan, islands[id], islands[move.partner], move, islands[other])
    }
  }
}

proof fn stays_in_step(plan: Plan, before: Island, partner: Island, move: Move, neighbor: Island) {
  require moves.is_move(plan, before, partner, move.next, move.chapter)
  require neighbor.id != partner.id or neighbor == partner
  require plan.routes_between(before.id, neighbor.id) > 0
  require are_in_step(before, neighbor), are_in_step(neighbor, before)

  claim are_in_step(move.next, neighbor) and are_in_step(neighbor, move.next)
}

pub proof fn a_move_loses_and_doubles_no_vole(
  plan: Plan,
  islands: [Island],
  move: Move,
  vole: Vole,
) {
  require are_sound(plan, islands), move.is_allowed(plan, islands)

  claim places(move.applied_to(islands), vole) + move.dead().count_of(vole)
    == places(islands, vole) + move.born().count_of(vole)

  (id, later) = (move.next.id, move.applied_to(islands))
  changes_at_mover(plan, islands, move, vole)
  prove every at, island in islands {
    places_at(later, island, vole)
      == places_at(islands, island, vole) - move.lands_from(island, vole)
  } by {
    changes_elsewhere(plan, islands, move, at, vole)
  }

  sum_differs_at(
    islands,
    move.partner,
    island => places_at(islands, island, vole),
    island => places_at(later, island, vole),
  )
}

// How many times the move takes the vole out of the water that this island sent it into.
spec fn Move.lands_from(self, sender: Island, vole: Vole) -> Int {
  if @chapter is some(chapter) and chapter.event is :landing(_, _) and sender.id == @partner {
    sender.at_sea.count(migrant => migrant.to == @next.id and migrant.vole == vole)
  } else {
    0
  }
}

// A move only changes what another island's list counts for if it lands that island's migrants.
proof fn changes_elsewhere(plan: Plan, islands: [Island], move: Move, at: Int, vole: Vole) {
  require are_sound(plan, islands), move.is_allowed(plan, islands), 0 <= at < islands.size

  claim places_at(move.applied_to(islands), islands[at], vole)
    == places_at(islands, islands[at], vole) - move.lands_from(islands[at], vole)

  (sender, later, id) = (islands[at], move.applied_to(islands), move.next.id)
  is_landed =
    move.chapter is some(chapter) and chapter.event is :landing(_, _) and at == move.partner
  routes_go_both_ways(plan, at, id)
  prove not is_landed or is_pending(sender, islands[id])  // Only voles in the water are landed.
  prove every migrant in sender.at_sea {
    is_swimming(later, sender, migrant)
      == (is_swimming(islands, sender, migrant) and not (is_landed and migrant.to == id))
  }
}

// The island that moves gains its newborn and the migrants that it lands, and loses only the dead.
proof fn changes_at_mover(plan: Plan, islands: [Island], move: Move, vole: Vole) {
  require are_sound(plan, islands), move.is_allowed(plan, islands)

  claim places_at(move.applied_to(islands), move.next, vole) + move.dead().count_of(vole)
    == places_at(move.applied_to(islands), islands[move.next.id], vole)
      + move.born().count_of(vole)
      + move.lands_from(islands[move.partner], vole)

  (before, next, later) = (islands[move.next.id], move.next, move.applied_to(islands))
  if move.chapter is some(chapter) {
    if chapter.event is :ashore(_) {
      prove before.at_sea == []
      prove every migrant in next.at_sea { is_swimming(later, next, migrant) } by {
        routes_go_both_ways(plan, next.id, migrant.to)
      }
    }
  } else {
    prove every migrant in before.at_sea {
      is_swimming(later, before, migrant)
        == (migrant.to != move.partner and is_swimming(later, next, migrant))
    }
  }
}

// How many times the vole is in the water between the sender and these islands.
pub spec fn swimming_to_each(
  islands: [Island],
  sender: Island,
  receivers: [IslandId],
  vole: Vole,
) -> Int {
  receivers.sum(to => if islands.get(to) is some(receiver) {
    in_water(vole, sender, receiver)
  } else {
    0
  })
}

// Going through an island's crossings one at a time finds each of their migrants once.
pub proof fn crossings_add_up(
  islands: [Island],
  sender: Island,
  receivers: [IslandId],
  vole: Vole,
) {
  require are_well_formed(islands), every to: IslandId { receivers.count_of(to) <= 1 }

  claim swimming_to_each(islands, sender, receivers, vole) == sender.at_sea.count(
    migrant => migrant.vole == vole
      and is_swimming(islands, sender, migrant)
      and receivers.has(migrant.to)
  )

  to = receivers.last() else return
  others = receivers[..receivers.size - 1]
  prove receivers == others + [to]
  crossings_add_up(islands, sender, others, vole)
  count_of_positive(others, to)
  prove not others.has(to)
}
