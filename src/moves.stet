// What a save may do to an island. This is only for proofs: world.stet and runner.stet prove that
// they save nothing else, and runs.stet what follows from that for all the islands together.
import ./ecology { Ashore, Landing, Vole }
import ./island { Chapter, Island }
import ./plan { IslandId, Plan }

// Whether the receiver has yet to land the migrants of the sender's current season.
pub spec fn is_pending(sender: Island, receiver: Island) -> Bool {
  receiver.season < sender.season
    or (receiver.season == sender.season and receiver.incoming.has(sender.id))
}

spec fn room(plan: Plan, id: Int) -> Int {
  if plan.sites.get(id) is some(site) { site.room } else { 0 }
}

// Whether these voles have the serials that come after `numbered`, on this island.
pub spec fn are_numbered_on(voles: [Vole], id: Int, numbered: Int) -> Bool {
  every index, vole in voles {
    vole.birthplace == id and vole.serial == numbered + index + 1
  }
}

// An island's first state has its founders and nothing else.
pub spec fn is_new(plan: Plan, island: Island) -> Bool {
  island.season == 0
    and island.at_sea == []
    and island.incoming == []
    and island.outgoing == []
    and island.numbered == island.residents.size <= room(plan, island.id)
    and are_numbered_on(island.residents, island.id, 0)
}

// Its first chapter records their births.
pub spec fn is_founding(plan: Plan, island: Island, chapter: Chapter) -> Bool {
  is_new(plan, island)
    and chapter.describes(island)
    and chapter.event is :ashore(ashore)
    and ashore.born == island.residents
    and ashore.died == []
    and ashore.left == []
    and ashore.released == []
}

// Whether a save may replace `before` with `after` and add the chapter, while the other island that
// it involves is `partner`.
pub spec fn is_move(
  plan: Plan,
  before: Island,
  partner: Island,
  after: Island,
  chapter: Chapter?,
) -> Bool {
  added = chapter else return sees_off(before, partner, after)
  added.describes(after) and match added.event {
    :ashore(ashore) => begins_season(plan, before, after, ashore)
    :landing(from, landing) => from == partner.id and lands(plan, before, partner, after, landing)
  }
}

pub spec fn begins_season(plan: Plan, before: Island, after: Island, ashore: Ashore) -> Bool {
  before.incoming == []
    and before.outgoing == []
    and before.season < plan.seasons
    and after.id == before.id
    and after.season == before.season + 1
    and after.outgoing == after.incoming
    and every other: IslandId {
      after.incoming.count_of(other) == plan.routes_between(before.id, other)
    }
    and after.numbered == before.numbered + ashore.newborn().size
    and are_numbered_on(ashore.newborn(), before.id, before.numbered)
    and after.at_sea == ashore.left
    and ashore.released.size
      <= after.residents.size
      <= max(room(plan, before.id), before.residents.size)
    and after.residents.size - ashore.released.size + after.at_sea.size
      <= max(room(plan, before.id), before.residents.size)
    and every vole: Vole {
      before.residents.count_of(vole) + ashore.newborn().count_of(vole)
        == after.residents.count_of(vole)
          + after.at_sea.count(migrant => migrant.vole == vole)
          + ashore.died.count_of(vole)
    }
}

pub spec fn lands(
  plan: Plan,
  before: Island,
  sender: Island,
  after: Island,
  landing: Landing,
) -> Bool {
  before.incoming.has(sender.id)
    and sender.season == before.season
    and after.id == before.id
    and after.season == before.season
    and after.numbered == before.numbered
    and after.at_sea == before.at_sea
    and after.outgoing == before.outgoing
    and after.incoming == before.incoming.filter(id => id != sender.id)
    and after.residents == before.residents + landing.settled
    and after.residents.size <= max(room(plan, before.id), before.residents.size)
    and every vole: Vole {
      sender.at_sea.count(migrant => migrant.to == before.id and migrant.vole == vole)
        == landing.settled.count_of(vole) + landing.deaths_of(vole)
    }
}

pub spec fn sees_off(before: Island, receiver: Island, after: Island) -> Bool {
  not is_pending(before, receiver)
    and after.id == before.id
    and after.season == before.season
    and after.numbered == before.numbered
    and after.residents == before.residents
    and after.incoming == before.incoming
    and after.at_sea == before.at_sea.filter(migrant => migrant.to != receiver.id)
    and after.outgoing == before.outgoing.filter(id => id != receiver.id)
}
